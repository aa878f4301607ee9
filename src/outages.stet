// How a machine goes into an outage, and how it comes back.
//
// Each function's claims come in two groups. Those under "Rules" say what a user can rely on. Those
// under "For callers' proofs" only pass on facts that agents.run, commands.run or State.rules need.
import ./fleet { Outage, Release }
import ./names { Name }
import ./orders { Key, Order }
import ./rejection { Rejection }
import ./state { State }

// What an agent is told to do.
pub type Answer =
  | noted  // The report was saved, and there's nothing more to say.
  | idle
  | wait(blockers: List<Name>)
  | outage(number: Outage, bundle: List<(Key, Order)>)

// ## The terms of the claims

// Whether each order in the answer is this machine's, hadn't ended, and is now saved as released.
spec fn Answer.sends_only_open_orders(self, name: Name, before: State, after: State) -> Bool {
  if self is :outage(_, bundle) {
    every item in bundle {
      item.0.0 == name
        and before.orders.status(item.0) is some(:pending | :released)
        and after.orders.status(item.0) == :released
    }
  } else {
    true
  }
}

// Whether what the answer tells the machine's agent is so in this state.
pub spec fn Answer.is_true_of(self, state: State, name: Name) -> Bool {
  match self {
    :noted => true
    :idle => not state.orders.has_pending(name)
    :wait(blockers) => not blockers.is_empty()
      and every service: Name { blockers.has(service) == state.fleet.blocks(name, service) }
    :outage(number, bundle) =>
      state.fleet.outage_of(name) == number and state.orders.is_bundle_of(name, bundle)
  }
}

// Whether a machine that's in maintenance counts as released now if it has just taken its pending
// orders, and otherwise as released when it did before.
pub spec fn times_only_new_bundles(name: Name, before: State, after: State, now: Moment) -> Bool {
  if before.orders.has_pending(name) and not after.orders.has_pending(name) {
    after.fleet.released_at(name) == now
  } else {
    not after.fleet.is_in_maintenance(name)
      or after.fleet.released_at(name) == before.fleet.released_at(name)
  }
}

// Whether each machine that's in maintenance was so already, with the same release.
pub spec fn starts_no_maintenance(before: State, after: State) -> Bool {
  every name: Name {
    if after.fleet.is_in_maintenance(name) {
      before.fleet.is_in_maintenance(name)
        and after.fleet.machines.row(name)?.release == before.fleet.machines.row(name)?.release
    }
  }
}

// Whether the machine's release, if it has one, is the one that it had or one that's made now.
spec fn keeps_lateness(name: Name, before: State, after: State, now: Moment) -> Bool {
  if after.fleet.machines.row(name)?.release is some(release) {
    release == before.fleet.machines.row(name)?.release or release == Release { at: now }
  }
}

// Whether all that has changed, apart from the line and the holds, is the machine's health, and
// orders of its own that are now released.
spec fn touches_only(name: Name, before: State, after: State) -> Bool {
  after.fleet.machines.differs_only_at(before.fleet.machines, name)
    and after.fleet.has_same_rack_and_replicas(before.fleet, name)
    and every key: Key {
      after.orders.is_unchanged(before.orders, key)
        or (key.0 == name and after.orders.status(key) == :released)
    }
}

// ## Calls

// A machine that's in an outage is told about that one again, in case it missed the reply or has
// rebooted since. Orders that came later wait for its next outage.
//
// Returns none if there were too many machines to seat in one change.
pub fn call_in(edit state: State, name: Name, heard_at: Moment, now: Moment) -> Answer? {
  spec before = old state
  spec was_in_service = before.fleet.outage_of(name) is none
  spec is_released = succeeds and was_in_service and result is some(:outage(_, _))

  // ## Rules

  // Any machine in the map may call, and what it's told is true.
  claim succeeds == before.fleet.machines.has(name)
  claim if succeeds and result is some(answer) and before.fleet.has_true_counts_and_holds() {
    answer.is_true_of(state, name)
  }

  // During an outage, a call gets that outage again and changes nothing.
  claim if before.fleet.outage_of(name) is some(outage) {
    identical(state, before)
      and succeeds
      and result is some(:outage(number, _))
      and number == outage
  }

  // A call never costs a service a copy that it needs, whether or not this machine hosts it.
  claim if before.fleet.has_true_counts() {
    every service: Name {
      state.fleet.healthy_copies(service)
        >= min(before.fleet.healthy_copies(service), before.fleet.required_copies(service))
    }
  }

  // A release leaves enough for those ahead too. Since a WAIT is true as well, a machine is
  // released exactly when nothing blocks it.
  claim if is_released and before.fleet.has_true_counts_and_holds() {
    state.fleet.leaves_enough_for_those_ahead(name, before.fleet.place(name))
  }

  // A new bundle has every pending order, of which there was at least one. No bundle has an order
  // that has ended, and only a new one renews the time before the machine is late.
  claim if succeeds and was_in_service and result is some(:outage(_, bundle)) {
    before.orders.has_pending(name) and not state.orders.has_pending(name) and every id: Name {
      if before.orders.status((name, id)) == :pending { bundle.any(item => item.0 == (name, id)) }
    }
  }

  claim if succeeds and result is some(answer) {
    answer.sends_only_open_orders(name, before, state)
  }

  claim times_only_new_bundles(name, before, state, now)

  // A machine that stays in service counts as heard from when its call was read, and no later
  // unless it already did.
  claim if succeeds and was_in_service and not is_released {
    state.fleet.is_heard_since(name, heard_at)
  }

  claim if state.fleet.last_heard(name) is some(heard) {
    heard == heard_at or heard == before.fleet.last_heard(name)
  }

  // ## For callers' proofs

  // The answer is never a bare OK, and is put off only while the line is being seated.
  claim if succeeds { result is not some(:noted) }
  claim if succeeds and result is none { was_in_service and not state.fleet.is_fully_seated() }

  // What a call leaves alone, and the facts that State.rules asks for.
  claim if fails { identical(state, before) }
  claim touches_only(name, before, state) and keeps_lateness(name, before, state, now)
  claim state.follows_from(before)
  claim if before.fleet.has_true_counts() { state.fleet.released_only_spares(before.fleet) }

  machine = state.fleet.machine(name)
  if machine.health.outage() is some(outage) { return :outage(outage, state.orders.bundle(name)) }

  // A later call may have been answered while this one waited.
  last_heard = if machine.health is :healthy(heard) { max(heard, heard_at) } else { heard_at }
  state.fleet.set_health(name, :healthy(last_heard))
  if state.orders.pending_count(name) == 0 { return :idle }

  if not state.fleet.seat_batch() { return none }
  blockers = state.fleet.blockers(name)
  if blockers.is_empty() { release(edit state, name, now) } else { :wait(blockers) }
}

// Sends out all of the machine's pending orders. Its callers decide whether they may go.
fn release(edit state: State, name: Name, now: Moment) -> Answer {
  spec before = old state

  // ## For callers' proofs

  // The line and the holds stay right, and those ahead hold what they did.
  claim if before.has_true_line() { state.has_true_line() }
  claim if before.fleet.has_true_holds() { state.fleet.has_true_holds() }
  claim if succeeds and before.fleet.last_heard(name) is not none {
    every service: Name {
      state.fleet.held_ahead(service, before.fleet.place(name))
        == before.fleet.held_ahead(service, before.fleet.place(name))
    }
  }

  outage = state.fleet.begin_maintenance(name, now)
  state.orders.release_pending(name)
  state.update_place(name)
  prove every service: Name {
    if before.fleet.last_heard(name) is not none {
      state.fleet.held_ahead(service, before.fleet.place(name))
        == before.fleet.held_ahead(service, before.fleet.place(name))
    }
  } by {
    fleet.a_release_changes_no_hold(before.fleet, state.fleet, name, service)
  }

  :outage(outage, state.orders.bundle(name))
}

// ## The end of an outage

// The report names its outage, so that one which was delayed can't end a later outage.
pub fn report_healthy(edit state: State, name: Name, outage: Outage, heard_at: Moment) {
  // ## Rules

  // An accepted report never leaves the machine in an outage.
  claim if succeeds { state.fleet.outage_of(name) is none }

  // One for the current outage ends it, once no order is unconfirmed. Any other changes nothing.
  claim if (old state).fleet.outage_of(name) == outage
      and not (old state).orders.has_unconfirmed(name) {
    succeeds and state.fleet.last_heard(name) == heard_at
  } else {
    identical(state, old state)
  }

  // ## For callers' proofs

  claim state.follows_from(old state)
  claim touches_only(name, old state, state)
  claim state.fleet.machines.row(name)?.release is none
    or state.fleet.machines.row(name)?.release == (old state).fleet.machines.row(name)?.release

  // With no outage to end, this is a retry of a report whose reply was lost.
  current = state.fleet.machine(name).health.outage() else return
  if current != outage { fail Rejection.stale_outage }
  if state.orders.unconfirmed_count(name) > 0 { fail Rejection.unconfirmed }
  state.fleet.set_health(name, :healthy(heard_at))
}

// The machine already counts as down, and its agent has checked that it really is. So its orders
// cost its services nothing, and they go out even if a service is short of copies.
pub fn report_broken(edit state: State, name: Name, outage: Outage, now: Moment) -> Answer {
  // ## Rules

  // It's accepted for just the current outage, and starts a new one. What the agent is told is
  // true.
  claim succeeds == ((old state).fleet.outage_of(name) == outage)
  claim if fails { identical(state, old state) }
  claim if succeeds {
    result.is_true_of(state, name) and state.fleet.has_new_outage((old state).fleet, name)
  }

  // It takes every pending order once none is unconfirmed, and none before then. No bundle has an
  // order that has ended, and only a new one renews the time before the machine is late.
  claim if succeeds and not (old state).orders.has_unconfirmed(name) {
    result is :outage(_, _) and not state.orders.has_pending(name)
  }

  claim if (old state).orders.has_unconfirmed(name) { identical(state.orders, (old state).orders) }
  claim if succeeds { result.sends_only_open_orders(name, old state, state) }
  claim times_only_new_bundles(name, old state, state, now)

  // It costs no service a copy.
  claim every service: Name {
    state.fleet.healthy_copies(service) == (old state).fleet.healthy_copies(service)
  }

  // ## For callers' proofs

  claim touches_only(name, old state, state)
  claim state.follows_from(old state) and keeps_lateness(name, old state, state, now)

  if state.fleet.machine(name).health.outage() != outage { fail Rejection.stale_outage }
  if state.orders.unconfirmed_count(name) == 0 and state.orders.pending_count(name) > 0 {
    return release(edit state, name, now)
  }

  new_outage = report_down(edit state, name)
  :outage(new_outage, state.orders.bundle(name))
}

// ## Accidents

// Even a machine that's down already gets a new outage, so that a health check which was made
// before this report can't undo it. One that has orders to confirm takes them into the new outage.
pub fn report_down(edit state: State, name: Name) -> Outage {
  // ## Rules

  // It's accepted for any machine in the map, gives that one a new outage, and leaves the rest
  // alone.
  claim if (old state).fleet.machines.has(name) { succeeds }
  claim if succeeds { state.fleet.has_new_outage((old state).fleet, name) }
  claim state.fleet.machines.differs_only_at((old state).fleet.machines, name)

  // ## For callers' proofs

  claim if succeeds { state.follows_from(old state) }
  claim starts_no_maintenance(old state, state)
    and state.fleet.has_same_rack_and_replicas((old state).fleet, name)

  outage = state.fleet.new_outage()
  has_bundle = state.fleet.is_in_maintenance(name) and state.orders.unconfirmed_count(name) > 0
  state.fleet.set_health(name, if has_bundle { :maintenance(outage) } else { :failed(outage) })
  outage
}

pub fn report_rack_down(edit state: State, rack: Name) {
  spec before = old state

  // ## Rules

  // It's accepted for any rack that holds a machine, gives each of those a new outage, and leaves
  // the rest alone.
  claim every name: Name {
    if before.fleet.machines.row(name)?.rack == rack {
      succeeds and state.fleet.has_new_outage(before.fleet, name)
    } else {
      identical(state.fleet.machines.row(name), before.fleet.machines.row(name))
    }
  }

  // ## For callers' proofs

  claim if succeeds { state.follows_from(before) }
  claim starts_no_maintenance(before, state)
  claim every name: Name { state.fleet.has_same_rack_and_replicas(before.fleet, name) }

  names = state.fleet.machines_in(rack)
  for done, name in names {
    invariant state.follows_from(before) and starts_no_maintenance(before, state)
    invariant every other: Name { state.fleet.has_same_rack_and_replicas(before.fleet, other) }
    invariant every other: Name {
      if names[..done].has(other) {
        state.fleet.has_new_outage(before.fleet, other)
      } else {
        identical(state.fleet.machines.row(other), before.fleet.machines.row(other))
      }
    }

    _ = report_down(edit state, name)
  }
}
