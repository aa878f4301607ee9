import ./bench { Bench }

// The service db needs two of its three copies, and all three machines have called in.
fn three_copies() -> Bench {
  var bench = Bench(["SERVICE db 2", "MACHINE a r1 db", "MACHINE b r1 db", "MACHINE c r2 db"])
  for machine in ["a", "b", "c"] { expect bench.agent(machine, "CALL") == "OK IDLE" }

  bench
}

test "a machine counts as healthy only while its agent keeps calling" {
  var bench = three_copies()
  expect bench.operator("SERVICES") == "OK 1\ndb required=2 healthy=3"

  bench.now += 3m
  expect bench.agent("a", "CALL") == "OK IDLE"
  expect bench.operator("SERVICES") == "OK 1\ndb required=2 healthy=1"
}

test "a machine has to be in the map" {
  var bench = three_copies()
  expect bench.agent("d", "CALL") == "ERR no_such_machine"
}
