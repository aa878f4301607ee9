import ./bench { Bench, pair }

fn small_map() -> Bench {
  Bench(["SERVICE db 1", "SERVICE web 0", "MACHINE a r1 db web", "MACHINE b r2 db"])
}

test "machines are listed by rack and by service" {
  var bench = small_map()
  expect bench.operator("MACHINES")
    == "OK 2\na rack=r1 health=silent pending=0 unconfirmed=0\nb rack=r2 health=silent pending=0 unconfirmed=0"
  expect bench.operator("RACK r2") == "OK 1\nb rack=r2 health=silent pending=0 unconfirmed=0"
  expect bench.operator("HOSTS web") == "OK 1\na rack=r1 health=silent pending=0 unconfirmed=0"
}

test "loading a machine again replaces its rack and its replicas" {
  var bench = small_map()
  expect bench.operator("MACHINE a r2 db") == "OK"
  expect bench.operator("SHOW a") == "OK 1\na rack=r2 health=silent pending=0 unconfirmed=0"
  expect bench.operator("RACK r1") == "ERR no_such_rack"
  expect bench.operator("HOSTS web") == "OK 0"
}

test "a MACHINE line that leaves out the rack is refused, before any other reason" {
  var bench =
    Bench(["SERVICE db 1", "SERVICE web 0", "MACHINE a r db web"], callers: ["a"], line: ["a"])
  for line in ["a db web", "b db", "b db nope", "b db{" web".repeat(257)}"] {
    expect bench.operator("MACHINE {line}") == "ERR rack_is_service"
  }

  expect bench.operator("MACHINE b db n:pe") == "ERR bad_arguments"
  expect bench.operator("MACHINES") == "OK 1\na rack=r health=healthy pending=1 unconfirmed=0"
  expect bench.agent("a", "CALL") == "OK WAIT db"
}

test "a service can be dropped once nothing hosts it" {
  var bench = small_map()
  expect bench.operator("DROP web") == "ERR in_use"
  expect bench.operator("RETIRE a") == "OK"
  expect bench.operator("DROP web") == "OK"
  expect bench.operator("HOSTS web") == "ERR no_such_service"
}

test "a machine's orders are listed oldest first" {
  var bench = small_map()
  for request in ["ORDER a kernel reboot", "ORDER a disk repair", "ORDER b kernel reboot"] {
    expect bench.operator(request) == "OK pending"
  }

  expect bench.operator("CANCEL a kernel") == "OK"
  expect bench.operator("ORDERS a") == "OK 2\nkernel reboot canceled\ndisk repair pending"
  expect bench.operator("SHOW b") == "OK 1\nb rack=r2 health=silent pending=1 unconfirmed=0"
}

test "sending an order again queues nothing" {
  var bench = small_map()
  for _ in 0..2 { expect bench.operator("ORDER a x reboot") == "OK pending" }
  expect bench.operator("ORDER a x repair") == "ERR id_taken"
  for _ in 0..2 { expect bench.operator("CANCEL a x") == "OK" }
  expect bench.operator("ORDER a x reboot") == "OK canceled"
  expect bench.operator("ORDERS a") == "OK 1\nx reboot canceled"
}

test "only a pending order can be marked urgent, and it keeps its mark" {
  var bench = small_map()
  for id in ["x", "y"] { expect bench.operator("ORDER a {id} repair") == "OK pending" }
  for _ in 0..2 { expect bench.operator("URGENT a y") == "OK" }
  expect bench.operator("ORDER a y repair") == "OK pending"
  expect bench.operator("ORDERS a") == "OK 2\nx repair pending\ny repair pending urgent"

  expect bench.agent("b", "CALL") == "OK IDLE"
  expect bench.agent("a", "CALL") == "OK OUTAGE 1 x:repair y:repair"
  for id in ["x", "y"] { expect bench.operator("URGENT a {id}") == "ERR not_pending" }
  expect bench.operator("ORDERS a") == "OK 2\nx repair released\ny repair released urgent"
}

test "urgent orders come first in line, by when they were queued, and then the rest" {
  var bench = Bench(["MACHINE a r", "MACHINE b r", "MACHINE c r"])
  for (request, line) in [
    ("ORDER c x reboot", "c"),
    ("ORDER b x reboot", "c b"),
    ("ORDER a x reboot", "c b a"),
    ("ORDER b y repair", "c b a"),
    ("ORDER c y repair", "c b a"),
    ("URGENT b y", "b c a"),
    ("URGENT a x", "a b c"),
    ("URGENT b x", "b a c"),
    ("CANCEL b x", "a b c"),
    ("CANCEL b y", "a c"),
  ] {
    expect bench.operator(request).starts_with("OK")
    expect bench.state.fleet.machines_in_line().join(" ") == line
  }

  expect bench.agent("a", "CALL") == "OK OUTAGE 1 x:reboot"
  expect bench.state.fleet.machines_in_line() == ["c"]
}

test "a machine can't be retired while an order is waiting for it" {
  var bench = small_map()
  expect bench.operator("ORDER a x reboot") == "OK pending"
  expect bench.operator("RETIRE a") == "ERR in_use"
  expect bench.operator("CANCEL a x") == "OK"
  expect bench.operator("RETIRE a") == "OK"
}

test "a retired machine's orders are kept, and new hardware under its name inherits them" {
  var bench = pair(["ORDER a k reboot"])
  expect bench.agent("a", "CALL") == "OK OUTAGE 1 k:reboot"
  for request in ["CONFIRM k", "HEALTHY 1"] { expect bench.agent("a", request) == "OK" }
  bench.send_all(["ORDER a j repair", "CANCEL a j", "RETIRE a"])
  for (request, reply) in [
    ("URGENT a j", "ERR not_pending"),
    ("CANCEL a j", "OK"),
    ("CANCEL a k", "ERR confirmed"),
    ("CANCEL a nope", "ERR no_such_order"),
    ("ORDERS a", "ERR no_such_machine"),
    ("MACHINE a r db", "OK"),
    ("ORDER a k reboot", "OK confirmed"),
  ] {
    expect (request, bench.operator(request)) == (request, reply)
  }

  expect bench.agent("a", "CALL") == "OK IDLE"
}

test "a machine can have a thousand pending orders, and no more" {
  var bench = small_map()
  for i in 0..1_000 { expect bench.operator("ORDER a {i} reboot") == "OK pending" }
  expect bench.operator("ORDER a x reboot") == "ERR over_quota"
  expect bench.operator("ORDER a 0 reboot") == "OK pending"
}

test "a rejected request is told why" {
  var bench = small_map()
  for (line, reason) in [
    ("", "unknown_command"),
    ("service db 1", "unknown_command"),
    ("SERVICE db", "bad_arguments"),
    ("SERVICE db -1", "bad_arguments"),
    ("SERVICE db 99999999999999999999", "bad_arguments"),
    ("SERVICE db 9223372036854775807", "bad_arguments"),
    ("SERVICE d:b 1", "bad_arguments"),
    ("MACHINE c", "bad_arguments"),
    ("MACHINE c r1 db mail", "no_such_service"),
    ("DROP mail", "no_such_service"),
    ("RETIRE c", "no_such_machine"),
    ("SHOW c", "no_such_machine"),
    ("ORDER a x paint", "bad_arguments"),
    ("ORDER c x reboot", "no_such_machine"),
    ("DOWN a", "bad_arguments"),
    ("DOWN MACHINE c", "no_such_machine"),
    ("DOWN RACK r3", "no_such_rack"),
    ("ORDERS c", "no_such_machine"),
    ("CANCEL a x", "no_such_order"),
    ("URGENT a", "bad_arguments"),
    ("URGENT a x", "no_such_order"),
    ("URGENT c x", "no_such_order"),
  ] {
    expect bench.operator(line) == "ERR {reason}"
  }
}

test "names, replicas and racks can fill their quotas, and no more" {
  var bench = small_map()
  expect bench.operator("SERVICE {"s".repeat(128)} 1") == "OK"
  expect bench.operator("SERVICE {"s".repeat(129)} 1") == "ERR bad_arguments"
  expect bench.operator("MACHINE a r1{" db".repeat(256)}") == "OK"
  expect bench.operator("MACHINE a r1{" db".repeat(257)}") == "ERR over_quota"

  for i in 0..1_000 { expect bench.operator("MACHINE m{i} full") == "OK" }
  expect bench.operator("MACHINE m0 full db") == "OK"
  expect bench.operator("MACHINE a full") == "ERR over_quota"
}
