// Brings data that was saved before there was a line up to date. This has to finish before any
// request is served, and if it's interrupted, it carries on at the next start.
import server/rules
import ./fleet { machine_batch }
import ./orders { Key, Order }
import ./state { State, database }

const order_batch = 1_000

pub fn run() {
  unnumbered = database.state().orders.unnumbered()
  for keys in unnumbered.chunks(order_batch) {
    database.change(rules.no_caller(), (state, tx) => {
      tx.allow_when_full()
      join_line(edit state, keys)
    })
  }

  undated = database.state().fleet.undated()
  for names in undated.chunks(machine_batch) {
    database.change(rules.no_caller(), (state, tx) => {
      tx.allow_when_full()
      for name in names { state.fleet.date_release(name, tx.now) }
    })
  }
}

// Whether the order is as it was, or else was pending with no number and has only been given one.
spec fn is_only_numbered(before: State, after: State, key: Key) -> Bool {
  after.orders.is_unchanged(before.orders, key)
    or (before.orders.rows.row(key) is some(was)
      and after.orders.rows.row(key) is some(order)
      and was.status is :pending
      and was == Order { ..order, number: none })
}

fn join_line(edit state: State, keys: [Key]) {
  claim every key: Key { is_only_numbered(old state, state, key) }

  for key in keys {
    state.orders.give_number(key)
    state.update_place(key.0)
  }
}
