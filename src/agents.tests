import ./bench { Bench }

// The service db needs two of its three copies, and all three machines have called in.
fn three_copies() -> Bench {
  Bench(["SERVICE db 2", "MACHINE a r1 db", "MACHINE b r1 db", "MACHINE c r2 db"], callers: [
    "a", "b", "c",
  ])
}

// The same, with a reboot pending for each machine.
fn three_reboots() -> Bench {
  var bench = three_copies()
  for machine in ["a", "b", "c"] {
    expect bench.operator("ORDER {machine} kernel reboot") == "OK pending"
  }

  bench
}

test "a machine counts as healthy only while its agent keeps calling" {
  var bench = three_copies()
  expect bench.operator("SERVICES") == "OK 1\ndb required=2 healthy=3"

  bench.now += 3m
  expect bench.agent("a", "CALL") == "OK IDLE"
  expect bench.operator("SERVICES") == "OK 1\ndb required=2 healthy=1"
}

test "a call that waited counts from when it was read, and doesn't undo a later one" {
  var bench = three_copies()
  bench.now += 100s
  expect bench.agent("b", "CALL") == "OK IDLE"
  for machine in ["a", "b"] {
    expect bench.agent(machine, "CALL", waited: 90s) == "OK IDLE"
  }

  bench.now += 30s
  expect [health_of(edit bench, "a"), health_of(edit bench, "b")] == ["healthy", "healthy"]
  bench.now += 1ms
  expect [health_of(edit bench, "a"), health_of(edit bench, "b")] == ["silent", "healthy"]
}

test "a CALL or a HEALTHY that waited past the silence limit is refused, but an accident isn't" {
  var bench = three_reboots()
  expect bench.agent("a", "CALL", waited: 2m + 1ms) == "ERR try_again"
  expect bench.agent("a", "DOWN", waited: 1h) == "OK"
  expect bench.agent("a", "HEALTHY 1", waited: 2m + 1ms) == "ERR try_again"
  expect bench.agent("a", "HEALTHY 1", waited: 2m) == "OK"
  bench.now += 1ms
  expect health_of(edit bench, "a") == "silent"
}

test "a machine has to be in the map" {
  var bench = three_copies()
  expect bench.agent("d", "CALL") == "ERR no_such_machine"
}

test "pending orders go out as one outage, and the next machine waits for its end" {
  var bench = three_reboots()
  expect bench.operator("ORDER a disk repair") == "OK pending"
  expect bench.agent("a", "CALL") == "OK OUTAGE 1 kernel:reboot disk:repair"
  expect bench.agent("b", "CALL") == "OK WAIT db"

  expect bench.agent("a", "CONFIRM kernel") == "OK"
  expect bench.agent("a", "HEALTHY 1") == "ERR unconfirmed"
  expect bench.agent("a", "CONFIRM disk") == "OK"
  expect bench.agent("b", "CALL") == "OK WAIT db"

  expect bench.agent("a", "HEALTHY 1") == "OK"
  expect bench.agent("b", "CALL") == "OK OUTAGE 2 kernel:reboot"
  expect bench.agent("a", "CALL") == "OK IDLE"
}

test "a machine that goes silent after taking an order still counts as down" {
  var bench = three_reboots()
  expect bench.agent("a", "CALL") == "OK OUTAGE 1 kernel:reboot"

  bench.now += 24h * 365
  for machine in ["b", "c", "b"] { expect bench.agent(machine, "CALL") == "OK WAIT db" }

  expect bench.operator("MACHINE a r3 db") == "OK"
  expect bench.operator("RETIRE a") == "ERR in_use"
  expect bench.operator("SHOW a") == "OK 1\na rack=r3 health=late pending=0 unconfirmed=1"
}

test "machines that come back from silence aren't released as if they were down" {
  var bench = three_reboots()
  bench.now += 3m
  for machine in ["c", "b"] { expect bench.agent(machine, "CALL") == "OK WAIT db" }

  expect bench.agent("a", "CALL") == "OK OUTAGE 1 kernel:reboot"
}

test "a confirmed order is never sent again, even if it's queued again" {
  var bench = three_copies()
  expect bench.operator("ORDER a kernel reboot") == "OK pending"
  expect bench.operator("ORDER a disk repair") == "OK pending"
  expect bench.agent("a", "CONFIRM kernel") == "ERR not_released"
  for _ in 0..2 {
    expect bench.agent("a", "CALL") == "OK OUTAGE 1 kernel:reboot disk:repair"
  }

  for _ in 0..2 { expect bench.agent("a", "CONFIRM kernel") == "OK" }

  expect bench.operator("ORDER a kernel reboot") == "OK confirmed"
  expect bench.operator("CANCEL a kernel") == "ERR confirmed"
  expect bench.operator("ORDER a bios reboot") == "OK pending"
  expect bench.agent("a", "CALL") == "OK OUTAGE 1 disk:repair"

  expect bench.agent("a", "CONFIRM disk") == "OK"
  for _ in 0..2 { expect bench.agent("a", "HEALTHY 1") == "OK" }
  expect bench.agent("a", "CALL") == "OK OUTAGE 2 bios:reboot"
}

test "a late report can't end a later outage" {
  var bench = three_reboots()
  for request in ["CALL", "CONFIRM kernel", "HEALTHY 1"] {
    expect bench.agent("a", request).starts_with("OK")
  }

  expect bench.operator("ORDER a bios reboot") == "OK pending"
  expect bench.operator("URGENT a bios") == "OK"
  for request in ["CALL", "CONFIRM bios"] { expect bench.agent("a", request).starts_with("OK") }

  expect bench.agent("a", "HEALTHY 1") == "ERR stale_outage"
  expect bench.agent("b", "CALL") == "OK WAIT db"
}

test "canceling a released order doesn't end its outage" {
  var bench = three_reboots()
  expect bench.agent("a", "CALL") == "OK OUTAGE 1 kernel:reboot"
  expect bench.operator("CANCEL a kernel") == "OK"
  expect bench.agent("b", "CALL") == "OK WAIT db"
  expect bench.agent("a", "CONFIRM kernel") == "ERR canceled"
  expect bench.agent("a", "CALL") == "OK OUTAGE 1"
  expect bench.agent("a", "HEALTHY 1") == "OK"
}

test "a machine that's down by accident blocks the others until it reports healthy" {
  var bench = three_reboots()
  reply = if each(true, false) {
    bench.operator("DOWN MACHINE b")
  } else {
    bench.agent("b", "DOWN")
  }

  expect reply == "OK"
  expect bench.agent("b", "CALL") == "OK OUTAGE 1"
  expect bench.agent("a", "CALL") == "OK WAIT db"
  expect bench.agent("b", "HEALTHY 1") == "OK"
  expect bench.agent("a", "CALL") == "OK OUTAGE 2 kernel:reboot"
}

test "a rack that comes back isn't rebooted just because it was reported down" {
  var bench = three_reboots()
  expect bench.operator("DOWN RACK r1") == "OK"
  expect bench.operator("SERVICES") == "OK 1\ndb required=2 healthy=1"
  expect bench.agent("a", "CALL") == "OK OUTAGE 1"
  expect bench.agent("a", "HEALTHY 1") == "OK"
  expect bench.agent("a", "CALL") == "OK WAIT db"
}

test "a broken machine gets its repair even though its service is short" {
  var bench = three_copies()
  expect bench.agent("a", "BROKEN 1") == "ERR stale_outage"
  expect bench.operator("DOWN RACK r1") == "OK"
  expect bench.agent("a", "BROKEN 1") == "OK OUTAGE 3"

  expect bench.operator("ORDER a disk repair") == "OK pending"
  expect bench.operator("WHY a") == "OK 0"
  expect bench.agent("a", "BROKEN 3") == "OK OUTAGE 4 disk:repair"
  expect bench.operator("ORDER a board repair") == "OK pending"
  expect bench.agent("a", "BROKEN 4") == "OK OUTAGE 5 disk:repair"

  // The first repair didn't help.
  expect bench.agent("a", "CONFIRM disk") == "OK"
  expect bench.agent("a", "BROKEN 5") == "OK OUTAGE 6 board:repair"
}

test "a health check that was made before an accident can't undo it" {
  var bench = three_reboots()
  expect bench.agent("a", "CALL") == "OK OUTAGE 1 kernel:reboot"
  expect bench.operator("DOWN MACHINE a") == "OK"
  expect bench.agent("a", "CALL") == "OK OUTAGE 2 kernel:reboot"
  expect bench.agent("a", "CONFIRM kernel") == "OK"

  expect bench.operator("DOWN MACHINE a") == "OK"
  expect bench.agent("a", "HEALTHY 1") == "ERR stale_outage"
  expect bench.operator("SHOW a") == "OK 1\na rack=r1 health=failed pending=0 unconfirmed=0"
}

test "a health check can't undo an accident that was reported while an order was unconfirmed" {
  var bench = three_reboots()
  expect bench.agent("a", "CALL") == "OK OUTAGE 1 kernel:reboot"
  expect bench.operator("DOWN MACHINE a") == "OK"
  reply = if each(true, false) {
    bench.agent("a", "CONFIRM kernel")
  } else {
    bench.operator("CANCEL a kernel")
  }

  expect reply == "OK"
  expect bench.agent("a", "HEALTHY 1") == "ERR stale_outage"
  expect bench.agent("b", "CALL") == "OK WAIT db"
}

test "a health check that was made before a BROKEN can't undo it" {
  var bench = three_reboots()
  expect bench.agent("a", "CALL") == "OK OUTAGE 1 kernel:reboot"
  for request in each(["CONFIRM kernel", "BROKEN 1"], ["BROKEN 1", "CONFIRM kernel"]) {
    expect bench.agent("a", request).starts_with("OK")
  }

  expect bench.agent("a", "HEALTHY 1") == "ERR stale_outage"
  expect bench.agent("b", "CALL") == "OK WAIT db"
}

test "retiring a machine and loading it again doesn't end its outage" {
  var bench = three_reboots()
  expect bench.agent("a", each("CALL", "DOWN")).starts_with("OK")
  for request in ["CANCEL a kernel", "RETIRE a", "MACHINE a r2 db"] {
    expect bench.operator(request) == "OK"
  }

  expect bench.agent("a", "CALL") == "OK OUTAGE 2"
  expect bench.agent("b", "CALL") == "OK WAIT db"
  expect bench.agent("a", "HEALTHY 2") == "OK"

  // Once it has reported healthy, it owes nothing more.
  for request in ["RETIRE a", "MACHINE a r1 db"] { expect bench.operator(request) == "OK" }
  expect bench.agent("a", "CALL") == "OK IDLE"
}

test "no call is answered until all of the quiet machines have been marked" {
  var bench = Bench(["SERVICE db 1"])
  for i in 0..450 {
    name = Name("m{i}")
    expect bench.operator("MACHINE {name} r1 db") == "OK"
    expect bench.agent(name, "CALL") == "OK IDLE"
  }

  expect bench.operator("ORDER m0 kernel reboot") == "OK pending"
  bench.now += 3m
  expect bench.agent("m0", "CALL") == "OK WAIT db"
}

test "an accident is saved at once, however many machines are due to be marked" {
  var bench = Bench(["SERVICE db 1"])
  for i in 0..100 {
    expect bench.operator("MACHINE m{i} r1 db") == "OK"
    expect bench.agent(Name("m{i}"), "CALL") == "OK IDLE"
  }

  now = bench.now + 3m
  expect run(edit bench.state, "m99", :down, now, now, bench.limits) is some(:noted)
  expect bench.state.fleet.machine("m99").health is :failed(_)
}

test "no call is answered until every machine ahead has been given its holds" {
  var bench = Bench(["SERVICE db 101", "SERVICE web 100", "MACHINE z r1 web"])
  for i in 0..100 {
    name = Name("m{i}")
    expect bench.operator("MACHINE {name} r1 db web") == "OK"
    expect bench.operator("ORDER {name} kernel reboot") == "OK pending"
    expect bench.agent(name, "CALL") == "OK WAIT db web"
  }

  expect bench.agent("z", "CALL") == "OK IDLE"
  bench.send_all(["SERVICE db 0", "SERVICE web 1", "ORDER z kernel reboot"])

  if each(true, false) { fleet.restart(edit bench.state.fleet) }
  expect bench.agent("z", "CALL") == "OK WAIT web"
  expect bench.operator("SERVICE db 100") == "OK"
  expect bench.agent("z", "CALL") == "OK OUTAGE 1 kernel:reboot"
}

fn health_of(edit bench: Bench, machine: Str) -> Text {
  bench.operator("SHOW {machine}").words().list()[4].trim_prefix("health=")
}

test "only a new bundle renews the time that a machine has before it's late" {
  var bench = three_reboots()
  expect bench.agent("a", "CALL") == "OK OUTAGE 1 kernel:reboot"
  bench.now += 30m - 1ms
  for request in ["CALL", "DOWN", "BROKEN 2"] { expect bench.agent("a", request).starts_with("OK") }
  for request in ["DOWN RACK r1", "MACHINE a r3 db"] { expect bench.operator(request) == "OK" }
  expect health_of(edit bench, "a") == "maintenance"

  bench.now += 1ms
  expect health_of(edit bench, "a") == "late"
  expect bench.agent("a", "CALL") == "OK OUTAGE 4 kernel:reboot"
  expect bench.agent("a", "CONFIRM kernel") == "OK"
  expect health_of(edit bench, "a") == "late"

  expect bench.operator("ORDER a disk repair") == "OK pending"
  expect bench.agent("a", "BROKEN 4") == "OK OUTAGE 6 disk:repair"
  expect health_of(edit bench, "a") == "maintenance"
}

test "a machine stops being late if the clock is set back, or the limit raised" {
  var bench = three_reboots()
  expect bench.agent("a", "CALL") == "OK OUTAGE 1 kernel:reboot"
  bench.now += 1h
  expect health_of(edit bench, "a") == "late"
  if each(true, false) { bench.now -= 40m } else { bench.limits.outage = 2h }
  expect health_of(edit bench, "a") == "maintenance"
}
