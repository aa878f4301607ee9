// What survives a crash or a bad disk. These run the real main, as main.tests does.
import server/scenarios { move_clock, power_loss, set_disk_fault, start }
import ./main { reconnect, send, with_db_on, with_server, with_three_reboots }

with scenarios

// ## Power failures

test "a service survives a power failure" {
  with_server(() => {
    expect send("ann", "SERVICE db 2") == "OK"
    power_loss()
    start([])
    reconnect("ann")
    expect send("ann", "SERVICES") == "OK 1\ndb required=2 healthy=0"
  })
}

test "a retired machine's outage survives a power failure" {
  with_db_on(["a", "b", "c"], () => {
    for request in ["DOWN MACHINE a", "RETIRE a"] { expect send("ann", request) == "OK" }
    power_loss()
    start([])
    for name in ["ann", "a"] { reconnect(name) }
    expect send("ann", "MACHINE a r db") == "OK"
    expect send("a", "CALL") == "OK OUTAGE 2"
  })
}

test "after the server has been off, or its clock set back, machines count once they call again" {
  with_three_reboots(() => {
    power_loss()
    move_clock(each(1h, -1h))
    start([])
    for machine in ["a", "b", "c"] { reconnect(machine) }
    for machine in ["c", "b"] { expect send(machine, "CALL") == "OK WAIT db" }

    expect send("a", "CALL") == "OK OUTAGE 1 kernel:reboot"
  })
}

test "a machine is late half an hour after its release, even if the power fails meanwhile" {
  with_three_reboots(() => {
    expect send("a", "CALL") == "OK OUTAGE 1 kernel:reboot"
    move_clock(29m)
    power_loss()
    start([])
    reconnect("ann")
    expect send("ann", "SHOW a") == "OK 1\na rack=r health=maintenance pending=0 unconfirmed=1"
    move_clock(1m)
    expect send("ann", "SHOW a") == "OK 1\na rack=r health=late pending=0 unconfirmed=1"
  })
}

// ## A fault at each step of a request

// These run many times, each with a different fault inside `simulate`: a crash, a power loss,
// a full disk or a failed sync, at each write and sync in turn.

test "whatever fails, a machine that was sent an order counts as down" {
  with_three_reboots(() => {
    reply = simulate(() => send("a", "CALL"))

    reconnect("ann")
    shown = send("ann", "SHOW a")
    was_saved = shown == "OK 1\na rack=r health=maintenance pending=0 unconfirmed=1"
    was_dropped = shown == "OK 1\na rack=r health=healthy pending=1 unconfirmed=0"
    expect was_saved or (was_dropped and reply is "" | "ERR try_again")
  })
}

test "whatever fails, an order whose confirmation was acknowledged isn't sent again" {
  with_three_reboots(() => {
    expect send("a", "CALL") == "OK OUTAGE 1 kernel:reboot"
    reply = simulate(() => send("a", "CONFIRM kernel"))

    reconnect("a")
    bundle = send("a", "CALL")
    expect bundle == "OK OUTAGE 1"
      or (bundle == "OK OUTAGE 1 kernel:reboot" and reply is "" | "ERR try_again")
  })
}

test "whatever fails, an order whose requeuing was acknowledged is at the end of the line" {
  with_three_reboots(() => {
    expect send("ann", "CANCEL a kernel") == "OK"
    reply = simulate(() => send("ann", "REQUEUE a kernel"))

    reconnect("ann")
    shown = (send("ann", "ORDERS a"), send("ann", "QUEUE"))
    others = "b routine ready\nc routine waiting"
    was_saved = shown == ("OK 1\nkernel reboot pending", "OK 3\n{others}\na routine waiting")
    was_dropped = shown == ("OK 1\nkernel reboot canceled", "OK 2\n{others}")
    expect was_saved or (was_dropped and reply is "" | "ERR try_again")
  })
}

test "whatever fails, a rack is marked down in full or not at all, and in full if that was acknowledged" {
  with_db_on(["a", "b", "c"], () => {
    reply = simulate(() => send("ann", "DOWN RACK r"))

    reconnect("ann")
    counts = send("ann", "SERVICES")
    expect counts == "OK 1\ndb required=2 healthy=0"
      or (counts == "OK 1\ndb required=2 healthy=3" and reply is "" | "ERR try_again")
  })
}

// ## A full disk

test "a release that can't be saved isn't sent" {
  with_three_reboots(() => {
    set_disk_fault(:full)
    expect send("a", "CALL") == "ERR try_again"
    expect send("ann", "ORDERS a") == "OK 1\nkernel reboot pending"

    set_disk_fault(:ok)
    reconnect("a")
    expect send("a", "CALL") == "OK OUTAGE 1 kernel:reboot"
  })
}

test "the server starts and answers queries while the disk is full" {
  with_three_reboots(() => {
    power_loss()
    set_disk_fault(:full)
    start([])
    reconnect("ann")
    expect send("ann", "WHY b") == "OK 1\ndb required=2 elsewhere=2 held=1 ahead=a down="
  })
}
