import ./bench { Bench }

test "WHY names each service that can't spare the machine, and no other" {
  var bench = Bench([
    "SERVICE db 2",
    "SERVICE web 1",
    "SERVICE batch 0",
    "MACHINE a r1 db db web batch",
    "MACHINE b r2 db",
    "MACHINE c r2 web",
  ])
  for machine in ["a", "b"] { expect bench.agent(machine, "CALL") == "OK IDLE" }

  expect bench.operator("WHY a") == "OK 2\ndb required=2 elsewhere=1\nweb required=1 elsewhere=0"
  expect bench.operator("WHY b") == "OK 0"
  expect bench.operator("WHY d") == "ERR no_such_machine"

  expect bench.agent("c", "CALL") == "OK IDLE"
  expect bench.operator("WHY a") == "OK 1\ndb required=2 elsewhere=1"
}

test "WHY says what a silent machine would be told if it called" {
  var bench = Bench(["SERVICE db 1", "MACHINE a r1 db", "MACHINE b r2 db"])
  expect bench.operator("WHY a") == "OK 1\ndb required=1 elsewhere=0"
  expect bench.agent("b", "CALL") == "OK IDLE"
  expect bench.operator("WHY a") == "OK 0"
}
