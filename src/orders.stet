// The maintenance orders. An order is kept after it ends, so that sending its ORDER again doesn't
// queue it again.
import server/store
import ./holds { Place, last_place }
import ./names { Name }
import ./rejection { Rejection }

const max_pending_per_machine = 1_000

pub type Kind = reboot | repair
pub type Status = pending | released | confirmed | canceled

// The operator chooses the id, so one campaign can use the same id on every machine.
pub type Key = (Name, Name)  // the machine and the id

// Every urgent order's place is ahead of this one.
const first_routine_place = 1 << 53

// Orders are numbered as they're queued or requeued, across the whole fleet.
pub type Number = Int where 0 <= it < first_routine_place

pub data Order {
  kind: Kind,
  status: Status,
  position: Int,  // how many orders its machine had been given before it
  is_urgent: Bool = false,
  number: Number? = none,  // An order that was saved before there was a line has none.
}

// The place in line that the order entitles its machine to.
pub fn Order.place(self) -> Place? {
  if @status is not :pending { return none }
  number = try @number
  if @is_urgent { number } else { first_routine_place + number }
}

// Urgent orders are ahead of routine ones, and otherwise the one that was queued first is ahead.
pub proof fn places_go_by_urgency_and_age(a: Order, b: Order) {
  claim (a.place() is not none) == (a.status is :pending and a.number is not none)
  claim if (a.place(), b.place(), a.number, b.number)
      is (some(place), some(other), some(m), some(n)) {
    (place < other) == (if a.is_urgent == b.is_urgent { m < n } else { a.is_urgent })
      and is_urgent_place(place) == a.is_urgent
      and place < last_place
  }
}

pub fn is_urgent_place(place: Place) -> Bool { place < first_routine_place }

// Each index finds a machine's orders: those that have one status, or those that have a place.
pub data OrderIndexes {
  pending: store.Index<Name>,
  released: store.Index<Name>,
  place: store.Index<(Name, Int)>,
}

pub OrderIndexes is store.Indexes<Key, Order> {
  fn add_keys(edit self, key: Key, order: Order) {
    if order.status is :pending { @pending.add(key.0) }
    if order.status is :released { @released.add(key.0) }
    if order.place() is some(place) { @place.add((key.0, place)) }
  }
}

pub type Orders {
  pub readonly rows: store.Table<Key, Order, store.InMemory, OrderIndexes> = store.Table(),
  pub readonly next_number: Number = 0,
}

pub Orders is store.Tables

pub fn Orders.new() -> Orders { Orders {} }

pub spec fn Orders.status(self, key: Key) -> Status? { @rows.row(key)?.status }

pub spec fn Orders.is_unchanged(self, before: Orders, key: Key) -> Bool {
  @rows.row(key) == before.rows.row(key)
}

spec fn Order.has_number_of(self, was: Order) -> Bool {
  was.number is none or @number == was.number
}

// Whether the order has stayed as it was, taken one step forward, or been requeued. It's never
// lost, and keeps its kind, its position and its mark. It keeps its number unless it's requeued.
pub spec fn Orders.has_kept_course(self, before: Orders, key: Key) -> Bool {
  match (before.rows.row(key), @rows.row(key)) {
    (none, none) => true
    (none, some(order)) =>
      order.status is :pending and not order.is_urgent and order.number == before.next_number
    (some(_), none) => false
    (some(was), some(order)) => order.kind == was.kind
      and order.position == was.position
      and (order.is_urgent or not was.is_urgent)
      and match (was.status, order.status) {
        (:released | :canceled, :pending) => order.number == before.next_number
        (:pending, :released | :canceled) | (:released, :confirmed | :canceled) =>
          order.has_number_of(was)
        else => order.status == was.status and order.has_number_of(was)
      }
  }
}

// State.rules proves that every change keeps this true, so a new order is behind all of the others.
pub spec fn Orders.has_counted_orders(self) -> Bool {
  every key: Key {
    if @rows.row(key)?.number is some(number) { number < @next_number }
  }
}

pub proof fn new_orders_are_counted() { claim Orders {}.has_counted_orders() }

pub spec fn Orders.place(self, key: Key) -> Place? { @rows.row(key)?.place() }

// Whether this is the best place that any of the machine's orders has, or none if none has one.
pub spec fn Orders.is_best_place(self, machine: Name, best: Place?) -> Bool {
  (best is none or any key: Key { key.0 == machine and @place(key) == best }) and every key: Key {
    if key.0 == machine and @place(key) is some(place) { best is some(given) and given <= place }
  }
}

pub spec fn Orders.has_pending(self, machine: Name) -> Bool {
  any key: Key { key.0 == machine and @status(key) == :pending }
}

pub spec fn Orders.has_unconfirmed(self, machine: Name) -> Bool {
  any key: Key { key.0 == machine and @status(key) == :released }
}

// Whether the list has each of the machine's unconfirmed orders once, as it's saved, and no other.
pub spec fn Orders.is_bundle_of(self, machine: Name, bundle: [(Key, Order)]) -> Bool {
  (every item in bundle { @rows.row(item.0) == item.1 })
    and (every key: Key {
      bundle.any(item => item.0 == key) == (key.0 == machine and @status(key) == :released)
    })
    and (every i in 0..bundle.size {
      every j in 0..i { bundle[i].0 != bundle[j].0 }
    })
}

pub fn Orders.pending_count(self, machine: Name) -> Int {
  claim result >= 0 and (result > 0) == @has_pending(machine)

  @rows.count_by(it => it.pending, machine)
}

pub fn Orders.unconfirmed_count(self, machine: Name) -> Int {
  claim result >= 0 and (result > 0) == @has_unconfirmed(machine)

  @rows.count_by(it => it.released, machine)
}

// A machine stands at the best place that any of its orders has.
pub fn Orders.best_place(self, machine: Name) -> Place? {
  claim @is_best_place(machine, result)

  @rows.all_by(it => it.place).under(machine).limit(1).values().first()?.place()
}

pub fn Orders.history(self, machine: Name) -> List<(Key, Order)> {
  oldest_first(@rows.all().under(machine).to_list())
}

// Returns the orders that a machine has taken and has yet to confirm.
pub fn Orders.bundle(self, machine: Name) -> List<(Key, Order)> {
  claim @is_bundle_of(machine, result)

  oldest_first(@rows.all_with_key(it => it.released, machine).to_list())
}

fn oldest_first(orders: [(Key, Order)]) -> List<(Key, Order)> {
  orders.sorted_by(((_, order)) => order.position)
}

// Queues an order, unless the machine has been given it before. Returns its status either way.
pub fn Orders.submit(edit self, machine: Name, id: Name, kind: Kind) -> Status {
  if @rows.get((machine, id)) is some(order) {
    if order.kind != kind { fail Rejection.id_taken }
    return order.status
  }

  if @pending_count(machine) >= max_pending_per_machine { fail Rejection.over_quota }
  @rows.insert((machine, id), Order {
    kind,
    status: :pending,
    position: @rows.count_under(machine),
    number: @take_number(),
  })

  :pending
}

// Returns the pending orders that have no number, by machine name.
pub fn Orders.unnumbered(self) -> List<Key> {
  @rows.all_by(it => it.pending).keys().filter(key => @rows.get(key)?.number is none)
}

pub fn Orders.give_number(edit self, key: Key) {
  order = @rows.get(key) else panic("an order is never removed")
  if order.status is :pending and order.number is none {
    @rows.put(key, Order { ..order, number: @take_number() })
  }
}

fn Orders.take_number(edit self) -> Number {
  @next_number += 1
  @next_number - 1
}

pub fn Orders.mark_urgent(edit self, machine: Name, id: Name) {
  order = @rows.get((machine, id)) else fail Rejection.no_such_order
  if order.status is not :pending { fail Rejection.not_pending }
  @rows.put((machine, id), Order { ..order, is_urgent: true })
}

pub fn Orders.release_pending(edit self, machine: Name) {
  claim every key: Key {
    if key.0 == machine and (old self).status(key) == :pending {
      @rows.row(key) == (old @rows).row(key).map(order => Order { ..order, status: :released })
    } else {
      @rows.row(key) == (old @rows).row(key)
    }
  }

  keys = @rows.all_with_key(it => it.pending, machine).keys()
  for done, key in keys {
    invariant every other: Key {
      if keys[..done].has(other) {
        @rows.row(other)
          == (old @rows).row(other).map(order => Order { ..order, status: :released })
      } else {
        @rows.row(other) == (old @rows).row(other)
      }
    }

    _ = @rows.update(key, order => { order.status = :released })
  }
}

pub fn Orders.confirm(edit self, machine: Name, id: Name) {
  order = @rows.get((machine, id)) else fail Rejection.no_such_order
  match order.status {
    :pending => fail Rejection.not_released
    :canceled => fail Rejection.canceled
    :released | :confirmed => @rows.put((machine, id), Order { ..order, status: :confirmed })
  }
}

// A released order can be canceled too, since a machine that can't do one would be stuck.
pub fn Orders.cancel(edit self, machine: Name, id: Name) {
  order = @rows.get((machine, id)) else fail Rejection.no_such_order
  if order.status is :confirmed { fail Rejection.confirmed }
  @rows.put((machine, id), Order { ..order, status: :canceled })
}

// Makes an order pending again. Its new number sends it to the back of the line, and it keeps its
// position among its machine's orders. A confirmed one is refused, since it must never be in a
// later bundle.
pub fn Orders.requeue(edit self, machine: Name, id: Name) {
  order = @rows.get((machine, id)) else fail Rejection.no_such_order
  match order.status {
    :pending => {}
    :confirmed => fail Rejection.confirmed
    :released | :canceled => {
      if @pending_count(machine) >= max_pending_per_machine { fail Rejection.over_quota }
      @rows.put((machine, id), Order { ..order, status: :pending, number: @take_number() })
    }
  }
}
