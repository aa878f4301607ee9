// The map of the data center: its services, and the machines that host their replicas.
import server/store
import ./names { Name }
import ./rejection { Rejection }

const max_services = 10_000
const max_machines = 50_000
const max_machines_per_rack = 1_000
const max_replicas_per_machine = 256

pub data Service { required: Size }

// `replicas` names a service once for each copy of it that the machine hosts.
pub data Machine { rack: Name, replicas: List<Name> }

pub data MachineIndexes { rack: store.Index<Name> }

pub MachineIndexes is store.Indexes<Name, Machine> {
  fn add_keys(edit self, _name: Name, machine: Machine) { @rack.add(machine.rack) }
}

pub type Fleet {
  pub readonly services: store.Table<Name, Service> = store.Table(),
  pub readonly machines: store.Table<Name, Machine, store.InMemory, MachineIndexes> = store.Table(),
}

pub Fleet is store.Tables

pub fn Fleet.new() -> Fleet { Fleet {} }

// ## Services

pub fn Fleet.set_service(edit self, name: Name, required: Size) {
  if @services.size() >= max_services and not @services.has(name) { fail Rejection.over_quota }
  @services.put(name, Service { required })
}

pub fn Fleet.drop_service(edit self, name: Name) {
  if not @hosts_of(name).is_empty() { fail Rejection.in_use }
  @services.remove(name)
}

pub fn Fleet.hosts_of(self, service: Name) -> List<Name> {
  if not @services.has(service) { fail Rejection.no_such_service }
  var hosts = List<Name>()
  for row in @machines.all() {
    if row.value().replicas.has(service) { hosts.push(row.key()) }
  }

  hosts
}

// ## Machines

pub fn Fleet.machine(self, name: Name) -> Machine {
  @machines.get(name) else fail Rejection.no_such_machine
}

pub fn Fleet.machines_in(self, rack: Name) -> List<Name> {
  names = @machines.all_with_key(it => it.rack, rack).keys()
  if names.is_empty() { fail Rejection.no_such_rack }
  names
}

// Adds a machine, or replaces its rack and its replicas.
pub fn Fleet.set_machine(edit self, name: Name, rack: Name, take replicas: List<Name>) {
  if replicas.size > max_replicas_per_machine { fail Rejection.over_quota }
  if not replicas.all(service => @services.has(service)) { fail Rejection.no_such_service }
  @machines.put(name, Machine { rack, replicas })
  if @machines.size() > max_machines { fail Rejection.over_quota }
  if @machines.count_by(it => it.rack, rack) > max_machines_per_rack { fail Rejection.over_quota }
}

pub fn Fleet.retire_machine(edit self, name: Name) {
  _ = @machine(name)
  @machines.remove(name)
}
