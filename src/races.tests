// Requests that are sent at the same time. These run the real main, as main.tests does, and each
// runs many times, with its tasks in different orders.
import tasks
import server/scenarios
import ./main { send, with_three_reboots }

with scenarios

test "when three machines call at once and one can be spared, just the first in line is released" {
  with_three_reboots(() => {
    replies = simulate(only: [], () => tasks.map(["a", "b", "c"], machine => send(machine, "CALL")))
    expect replies == ["OK OUTAGE 1 kernel:reboot", "OK WAIT db", "OK WAIT db"]
  })
}

test "when an accident is reported during a call, it blocks the release or comes after it" {
  with_three_reboots(() => {
    (reply, _) = simulate(
      only: [],
      () => tasks.all(() => send("a", "CALL"), () => send("ann", "DOWN MACHINE b")),
    )
    expect (reply, send("b", "CALL")) is ("OK WAIT db", "OK OUTAGE 1")
      | ("OK OUTAGE 1 kernel:reboot", "OK OUTAGE 2")
  })
}

test "when an accident is reported during a HEALTHY, the machine ends up counting as down" {
  with_three_reboots(() => {
    expect send("a", "CALL") == "OK OUTAGE 1 kernel:reboot"
    expect send("a", "CONFIRM kernel") == "OK"
    replies = simulate(
      only: [],
      () => tasks.all(() => send("a", "HEALTHY 1"), () => send("ann", "DOWN MACHINE a")),
    )
    expect replies is ("OK" | "ERR stale_outage", "OK")
    expect send("a", "CALL") == "OK OUTAGE 2"
    expect send("b", "CALL") == "OK WAIT db"
  })
}

test "when an order is confirmed and canceled at once, just one of the two is acknowledged" {
  with_three_reboots(() => {
    expect send("a", "CALL") == "OK OUTAGE 1 kernel:reboot"
    (confirm, cancel) = simulate(
      only: [],
      () => tasks.all(() => send("a", "CONFIRM kernel"), () => send("ann", "CANCEL a kernel")),
    )
    expect (confirm, cancel, send("ann", "ORDERS a")) is (
      "OK",
      "ERR confirmed",
      "OK 1\nkernel reboot confirmed",
    ) | ("ERR canceled", "OK", "OK 1\nkernel reboot canceled")
  })
}

test "when an order is confirmed and requeued at once, just one of the two is acknowledged" {
  with_three_reboots(() => {
    expect send("a", "CALL") == "OK OUTAGE 1 kernel:reboot"
    (confirm, requeue) = simulate(
      only: [],
      () => tasks.all(() => send("a", "CONFIRM kernel"), () => send("ann", "REQUEUE a kernel")),
    )
    outcome = (confirm, requeue, send("ann", "ORDERS a"))
    expect outcome == ("OK", "ERR confirmed", "OK 1\nkernel reboot confirmed")
      or outcome == ("ERR not_released", "OK", "OK 1\nkernel reboot pending")
  })
}

test "when an order is marked urgent during two calls, just one machine is released" {
  with_three_reboots(() => {
    replies = simulate(only: [], () => {
      tasks.all(
        () => send("a", "CALL"),
        () => send("c", "CALL"),
        () => send("ann", "URGENT c kernel"),
      )
    })

    expect replies is ("OK OUTAGE 1 kernel:reboot", "OK WAIT db", "OK")
      | ("OK WAIT db", "OK OUTAGE 1 kernel:reboot" | "OK WAIT db", "OK")
    if replies.0 == "OK WAIT db" { expect send("c", "CALL") == "OK OUTAGE 1 kernel:reboot" }
  })
}
