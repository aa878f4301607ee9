// Brings data that was saved before there was a line up to date. This has to finish before any
// request is served, and if it's interrupted, it carries on at the next start.
import server/rules
import ./fleet { machine_batch }
import ./orders { Key }
import ./state { State, database }

const order_batch = 1_000

pub fn run() {
  unnumbered = database.state().orders.unnumbered()
  for keys in unnumbered.chunks(order_batch) {
    database.change(rules.no_caller(), (state, tx) => {
      tx.allow_when_full()
      for key in keys { join_line(edit state, key) }
    })
  }

  undated = database.state().fleet.undated()
  for names in undated.chunks(machine_batch) {
    database.change(rules.no_caller(), (state, tx) => {
      tx.allow_when_full()
      for name in names { state.fleet.date_release(name, tx.now) }
    })
  }
}

fn join_line(edit state: State, key: Key) {
  state.orders.give_number(key)
  state.update_place(key.0)
}
