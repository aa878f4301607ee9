import ./bench { Bench }

test "WHY names each service that can't spare the machine, and no other" {
  var bench = Bench(
    [
      "SERVICE db 2",
      "SERVICE web 1",
      "SERVICE batch 0",
      "MACHINE a r1 db db web batch",
      "MACHINE b r2 db",
      "MACHINE c r2 web",
    ],
    callers: ["a", "b"],
  )
  expect bench.operator("WHY a")
    == "OK 2\ndb required=2 elsewhere=1 held=0 ahead= down=\nweb required=1 elsewhere=0 held=0 ahead= down=c"
  expect bench.operator("WHY b") == "OK 0"
  expect bench.operator("WHY d") == "ERR no_such_machine"

  expect bench.agent("c", "CALL") == "OK IDLE"
  expect bench.operator("WHY a") == "OK 1\ndb required=2 elsewhere=1 held=0 ahead= down="
}

test "WHY says what a silent machine would be told if it called" {
  var bench = Bench(["SERVICE db 1", "MACHINE a r1 db", "MACHINE b r2 db"])
  expect bench.operator("WHY a") == "OK 1\ndb required=1 elsewhere=0 held=0 ahead= down=b"
  expect bench.agent("b", "CALL") == "OK IDLE"
  expect bench.operator("WHY a") == "OK 0"
}

test "WHY gives five machines ahead in line order, and five that are down by name" {
  var bench = Bench(["SERVICE db 1", "MACHINE z r1 db"])
  for i in reverse 0..7 {
    for name in ["up{i}", "down{i}"] {
      expect bench.operator("MACHINE {name} r1 db db") == "OK"
      if name.starts_with("up") { expect bench.agent(Name(name), "CALL") == "OK IDLE" }
      expect bench.operator("ORDER {name} k reboot") == "OK pending"
    }
  }

  expect bench.operator("WHY z")
    == "OK 1\ndb required=1 elsewhere=14 held=14 ahead=up6,up5,up4,up3,up2 down=down0,down1,down2,down3,down4"
  expect bench.operator("SHOW z").contains("health=silent")
}
