// The maintenance orders. An order is kept after it ends, so that its id can't be used to queue it
// again.
import server/store
import ./names { Name }
import ./rejection { Rejection }

const max_pending_per_machine = 1_000

pub type Kind = reboot | repair
pub type Status = pending | canceled

// The operator chooses the id, so one campaign can use the same id on every machine.
pub type Key = (Name, Name)  // the machine and the id

// `position` is the number of orders that its machine had been given before it.
pub data Order { kind: Kind, status: Status, position: Int }

// Each index finds a machine's orders that have one status.
pub data OrderIndexes { pending: store.Index<Name> }

pub OrderIndexes is store.Indexes<Key, Order> {
  fn add_keys(edit self, key: Key, order: Order) {
    if order.status is :pending { @pending.add(key.0) }
  }
}

pub type Orders {
  pub readonly rows: store.Table<Key, Order, store.InMemory, OrderIndexes> = store.Table(),
}

pub Orders is store.Tables

pub fn Orders.new() -> Orders { Orders {} }

pub fn Orders.pending_count(self, machine: Name) -> Int {
  @rows.count_by(it => it.pending, machine)
}

// Returns all of a machine's orders, oldest first.
pub fn Orders.history(self, machine: Name) -> List<(Key, Order)> {
  @rows.all().under(machine).to_list().sorted_by(((_, order)) => order.position)
}

// Queues an order, unless the machine has been given it before. Returns its status either way.
pub fn Orders.submit(edit self, machine: Name, id: Name, kind: Kind) -> Status {
  if @rows.get((machine, id)) is some(order) {
    if order.kind != kind { fail Rejection.id_taken }
    return order.status
  }

  if @pending_count(machine) >= max_pending_per_machine { fail Rejection.over_quota }
  @rows.insert((machine, id), Order {
    kind,
    status: :pending,
    position: @rows.count_under(machine),
  })

  :pending
}

pub fn Orders.cancel(edit self, machine: Name, id: Name) {
  order = @rows.get((machine, id)) else fail Rejection.no_such_order
  @rows.put((machine, id), Order { ..order, status: :canceled })
}
