// The stored data, and the rules that every change to it has to follow.
import server/saved_state
import server/store
import ./fleet { Fleet }
import ./orders { Key, Orders }
import ./names { Name }

pub data State { fleet: Fleet = Fleet.new(), orders: Orders = Orders.new() }

pub State is store.Tables

pub const database = saved_state.Database<State>.new()

pub State is saved_state.Stored {
  // This runs after every change, and nothing is saved if a rule is broken.
  fn rules(before: State, after: State, edit tx: saved_state.Tx) {
    releases_are_spared = after.fleet.machines.all_changes(before.fleet.machines, (_, was, row) => {
      machine = row else return true
      if machine.health is not :maintenance(_)
          or was?.health is some(:maintenance(_) | :failed(_)) {
        return true
      }

      machine.replicas.all(name => after.fleet.healthy_count(name) >= after.fleet.required(name))
    })

    tx.guard_rule("a release leaves each service its required copies", releases_are_spared)

    // This takes two tests, since either the order or the machine may be the one that changes.
    takers_are_down = after.orders.rows.all_changes(before.orders.rows, (key, _, order) => {
      order?.status != :released or after.fleet.is_in_maintenance(key.0)
    })

    takers_stay_down = after.fleet.machines.all_changes(before.fleet.machines, (name, _, _) => {
      after.fleet.is_in_maintenance(name) or after.orders.unconfirmed_count(name) == 0
    })

    tx.guard_rule(
      "a machine with an unconfirmed order counts as down",
      takers_are_down and takers_stay_down,
    )

    confirmed_are_final =
      after.orders.rows.all_old_rows(before.orders.rows, order => order.status is not :confirmed)
    kept_confirmed_are_final =
      tx.keeps_rule("a confirmed order stays confirmed", confirmed_are_final)
    proved require kept_confirmed_are_final

    // These are proved of every change that the server makes, and never run.
    if not tx.skips_proof {
      proved require if before.fleet.has_true_counts() { after.fleet.has_true_counts() }
      proved require if before.fleet.has_true_counts() {
        after.fleet.released_only_spares(before.fleet)
      }

      proved require if before.fleet.hosts_only_known_services() {
        after.fleet.hosts_only_known_services()
      }

      proved require if before.fleet.has_true_holds() { after.fleet.has_true_holds() }

      // Once the holds have been worked out, nothing makes a call wait for that again.
      proved require if before.fleet.has_nobody_to_seat() { after.fleet.has_nobody_to_seat() }

      proved require if before.has_true_line() { after.has_true_line() }
      proved require if before.orders.has_counted_orders() { after.orders.has_counted_orders() }
      proved require if before.has_takers_down() { after.has_takers_down() }
      proved require if before.fleet.has_counted_outages() { after.fleet.has_counted_outages() }
      proved require after.fleet.outages_begun >= before.fleet.outages_begun
      proved require after.fleet.reuses_no_outage(before.fleet)
      proved require every key: Key { after.orders.has_kept_course(before.orders, key) }

      // Nothing forgets the outage of a machine that's out of the map.
      proved require every name: Name {
        if before.fleet.owes_health_report(name) and not before.fleet.machines.has(name) {
          after.fleet.owes_health_report(name)
        }
      }
    }
  }
}

// Call this after any edit to a machine's pending orders.
pub fn State.update_place(edit self, machine: Name) {
  claim if (old self).has_true_line_but_for(machine) { @has_true_line() }

  @fleet.set_place(machine, @orders.best_place(machine))
}

// The facts of State.rules that it takes longest to prove of a request. Each function that
// carries one out claims them, so that the proof is made in small pieces.
pub spec fn State.follows_from(self, before: State) -> Bool {
  (if before.fleet.has_true_counts() { @fleet.has_true_counts() })
    and (if before.fleet.has_true_holds() { @fleet.has_true_holds() })
    and (if before.fleet.has_nobody_to_seat() { @fleet.has_nobody_to_seat() })
    and (if before.has_true_line() { @has_true_line() })
    and (if before.orders.has_counted_orders() { @orders.has_counted_orders() })
    and (if before.has_takers_down() { @has_takers_down() })
    and (if before.fleet.has_counted_outages() { @fleet.has_counted_outages() })
    and @fleet.outages_begun >= before.fleet.outages_begun
    and @fleet.reuses_no_outage(before.fleet)
    and every key: Key { @orders.has_kept_course(before.orders, key) }
}

// Whether every machine stands in line at the best place that any of its orders has.
pub spec fn State.has_true_line(self) -> Bool {
  every name: Name { @orders.is_best_place(name, @fleet.line.row(name)) }
}

pub spec fn State.has_true_line_but_for(self, machine: Name) -> Bool {
  every name: Name {
    name == machine or @orders.is_best_place(name, @fleet.line.row(name))
  }
}

pub proof fn a_new_state_has_a_true_line() { claim State {}.has_true_line() }

// Whether every machine that has an unconfirmed order is in maintenance, and so counts as down.
pub spec fn State.has_takers_down(self) -> Bool {
  every key: Key {
    if @orders.status(key) == :released { @fleet.is_in_maintenance(key.0) }
  }
}

pub proof fn a_new_state_has_takers_down() { claim State {}.has_takers_down() }
