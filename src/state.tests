// These tests break each rule in `State.rules` on purpose, which the requests never do.
import ./bench { Bench }
import ./fleet { Outage }
import ./orders
import ./rejection { Rejection }

// Returns whether the rules allow this edit. Before it, db needs one of its two copies, machine a
// has confirmed one of the two orders in its bundle, and b has an order pending.
fn is_allowed(make_edit: fn(edit State) fails Rejection) -> Bool {
  var bench = Bench([
    "SERVICE db 1",
    "MACHINE a r1 db",
    "MACHINE b r1 db",
    "ORDER a x reboot",
    "ORDER a y repair",
    "ORDER b x reboot",
  ])
  for (machine, request) in [("b", "CALL"), ("a", "CALL"), ("a", "CONFIRM x")] {
    expect bench.agent(machine, request).starts_with("OK")
  }

  var after = copy bench.state, tx = saved_state.fake_tx("", Moment.epoch())
  make_edit(edit after)
  saved_state.run_rules(bench.state, after, edit tx)
  tx.broken_rule is none
}

test "a service's last copy can fail, but can't be released" {
  expect is_allowed(state => state.fleet.set_health("b", :failed(Outage(2))))
  expect not is_allowed(state => state.fleet.set_health("b", :maintenance(Outage(2))))
}

test "an order can't be released to a machine that counts as healthy" {
  expect not is_allowed(state => state.orders.release_pending("b"))
}

test "a machine can't come back with an unconfirmed order" {
  expect not is_allowed(state => state.fleet.set_health("a", :healthy(Moment.epoch())))
  expect not is_allowed(state => state.fleet.retire_machine("a"))
}

test "a confirmed order can't be queued again" {
  expect not is_allowed(state => orders.overwrite(edit state.orders, ("a", "x"), :pending))
  expect is_allowed(state => orders.overwrite(edit state.orders, ("a", "y"), :confirmed))
}
