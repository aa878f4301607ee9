// An operator's commands. Each one edits a draft of the State, which is discarded if the command
// is rejected, so it doesn't have to undo its earlier edits.
import ./names { Name }
import ./orders { Key, Order, is_urgent_place }
import ./outages
import ./protocol { Command }
import ./rejection { Rejection }
import ./state { State }

// Whether the command says that this machine of the map has had an accident.
spec fn reports_down(command: Command, state: State, name: Name) -> Bool {
  state.fleet.machines.row(name) is some(machine)
    and (command == :machine_down(name) or command == :rack_down(machine.rack))
}

// Returns the reply.
pub fn run(edit state: State, command: Command) -> Text {
  claim if succeeds { state.follows_from(old state) }

  // No command starts maintenance, or renews the time of a release.
  claim outages.starts_no_maintenance(old state, state)

  // No command ends a machine's outage, even by taking it out of the map or putting it back.
  claim every name: Name {
    if (old state).fleet.owes_health_report(name) { state.fleet.owes_health_report(name) }
  }

  // No command makes a machine count as healthy, or renews the time that it was last heard.
  claim every name: Name {
    if state.fleet.last_heard(name) is some(heard) { (old state).fleet.last_heard(name) == heard }
  }

  // Only DOWN changes the health of a machine that stays in the map.
  claim if command is not :machine_down(_) | :rack_down(_) {
    every name: Name {
      if (old state).fleet.machines.row(name) is some(was)
          and state.fleet.machines.row(name) is some(kept) {
        kept.health == was.health
      }
    }
  }

  // No open order is left without its machine.
  claim if succeeds and command is :retire_machine(name) {
    not state.orders.has_pending(name) and not state.orders.has_unconfirmed(name)
  }

  // The map changes just as a command says, so releases are judged by what the operators loaded.
  claim if succeeds {
    every name: Name {
      required = state.fleet.services.row(name)?.required
      match command {
        :set_service(named, count) if named == name => required == count
        :drop_service(named) if named == name => required is none
        else => required == (old state).fleet.services.row(name)?.required
      }
    }
  }

  claim if succeeds {
    every name: Name {
      loaded = state.fleet.machines.row(name)
      match command {
        :set_machine(named, rack, replicas) if named == name =>
          loaded?.rack == rack and loaded?.replicas == replicas
        :retire_machine(named) if named == name => loaded is none
        else => state.fleet.has_same_rack_and_replicas((old state).fleet, name)
      }
    }
  }

  // No service's name is ever taken for a rack, which would lose the replica that it stood for.
  claim every name: Name {
    if state.fleet.machines.row(name)?.rack is some(rack) and state.fleet.services.has(rack) {
      state.fleet.has_same_rack_and_replicas((old state).fleet, name)
    }
  }

  // A command can only queue, mark, cancel or requeue the order that it names. So none releases or
  // confirms one, and only REQUEUE takes one back to pending.
  claim every key: Key {
    if not state.orders.is_unchanged((old state).orders, key) {
      match (command, (old state).orders.status(key), state.orders.status(key)) {
        (:order(machine, id, _), none, some(:pending)) => key == (machine, id)
        (:cancel(machine, id), _, some(:canceled)) => key == (machine, id)
        (:urgent(machine, id), some(:pending), some(:pending)) => key == (machine, id)
        (:requeue(machine, id), some(:released | :canceled), some(:pending)) => key == (machine, id)
        else => false
      }
    }
  }

  // An accepted ORDER leaves the machine with that order, and an accepted CANCEL leaves it
  // canceled.
  claim if succeeds and command is :order(machine, id, kind) {
    state.orders.rows.row((machine, id))?.kind == kind
  }

  claim if succeeds and command is :cancel(machine, id) {
    state.orders.status((machine, id)) == :canceled
  }

  // URGENT is accepted for just the orders that are pending, and leaves the order marked.
  claim if command is :urgent(machine, id) {
    succeeds == ((old state).orders.status((machine, id)) == :pending)
      and if succeeds { state.orders.rows.row((machine, id))?.is_urgent == true }
  }

  // REQUEUE is accepted for an order of a machine in the map, if it's pending already, or else
  // isn't confirmed and fits the quota. A refused one changes nothing.
  claim if command is :requeue(machine, id) {
    succeeds
      == ((old state).fleet.machines.has(machine)
        and match (old state).orders.status((machine, id)) {
          some(:pending) => true
          some(:released | :canceled) => (old state).orders.pending_count(machine) < 1_000
          some(:confirmed) | none => false
        })
  }

  claim if fails and command is :requeue(_, _) { identical(state, old state) }

  // An accepted one leaves the order pending, and numbered as if it were new unless it was pending.
  claim if succeeds
      and command is :requeue(machine, id)
      and (old state).orders.rows.row((machine, id)) is some(was) {
    number = if was.status is :pending { was.number } else { (old state).orders.next_number }
    state.orders.rows.row((machine, id)) == Order { ..was, status: :pending, number }
  }

  // Nobody is overtaken by REQUEUE, except a routine machine by an order that's marked urgent.
  claim if command is :requeue(machine, id)
      and (old state).has_true_line()
      and (old state).orders.has_counted_orders() {
    every other: Name {
      if (old state).fleet.place(other) < (old state).fleet.place(machine) {
        state.fleet.place(other) < state.fleet.place(machine)
          or (state.orders.rows.row((machine, id))?.is_urgent == true
            and not is_urgent_place(state.fleet.place(other)))
      }
    }
  }

  // DOWN is accepted for any machine in the map, and for any rack that holds one. It leaves each
  // machine that it covers counting as down, and the others as they were.
  claim if command is :machine_down(_) | :rack_down(_) {
    every name: Name {
      if reports_down(command, old state, name) {
        succeeds and state.fleet.has_new_outage((old state).fleet, name)
      } else {
        identical(state.fleet.machines.row(name), (old state).fleet.machines.row(name))
      }
    }
  }

  match command {
    :set_service(name, required) => state.fleet.set_service(name, required)
    :drop_service(name) => state.fleet.drop_service(name)
    :set_machine(name, rack, replicas) => state.fleet.set_machine(name, rack, replicas)
    :retire_machine(name) => {
      open_orders = state.orders.pending_count(name) + state.orders.unconfirmed_count(name)
      if open_orders > 0 { fail Rejection.in_use }
      state.fleet.retire_machine(name)
    }
    :order(machine, id, kind) => {
      _ = state.fleet.machine(machine)
      status = state.orders.submit(machine, id, kind)
      state.update_place(machine)
      return "OK {status.name}"
    }
    :cancel(machine, id) => {
      state.orders.cancel(machine, id)
      state.update_place(machine)
    }
    :urgent(machine, id) => {
      state.orders.mark_urgent(machine, id)
      state.update_place(machine)
    }
    :requeue(machine, id) => {
      _ = state.fleet.machine(machine)
      state.orders.requeue(machine, id)
      state.update_place(machine)
    }
    :machine_down(name) => _ = outages.report_down(edit state, name)
    :rack_down(rack) => outages.report_rack_down(edit state, rack)
  }

  "OK"
}
