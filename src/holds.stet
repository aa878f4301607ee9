// Which machines in line hold their copies, kept so that a call doesn't have to visit the machines
// ahead of it. None of it is saved, since it all follows from the map and the line.
//
// One accident can stop the whole line from holding, which is too much for one change. So an edit
// to the fleet only marks what it has made stale, and Fleet.settle catches up in batches.
import server/store
import ./names { Name }

pub const max_replicas_per_machine = 256

// A position in the line. The lower one is ahead.
pub type Place = Int where 0 <= it <= last_place

// This is behind every machine that's in line.
pub const last_place = 1 << 54

// A machine that's healthy and in line.
pub data Candidate { place: Place, replicas: List<Name> }
  where replicas.size <= max_replicas_per_machine

// There's a row for each held copy, so that the store can count those ahead of any place.
type Copies = store.Table<(Name, Int), Name, store.Unsaved>

type Marks = store.Table<Name, Bool, store.Unsaved>

pub type Holds {
  // The copies that each service could lose, were every machine in maintenance that isn't late
  // healthy again.
  spares: store.Table<Name, Int, store.Unsaved> = store.Table(),

  candidates: store.Table<Name, Candidate, store.Unsaved> = store.Table(),

  // The candidates that host each service, by how many copies of it they have.
  hosts: Hosts = store.Table(),

  // The candidates that hold their copies.
  holders: store.Table<Name, Candidate, store.Unsaved> = store.Table(),
  copies: Copies = store.Table(),

  // This has one row, except after a start, when everything is stale and has yet to be marked.
  begun: store.Table<Int, Bool, store.Unsaved> = store.Table(),
  pub readonly stale_services: Marks = store.Table(),
  pub readonly stale_machines: Marks = store.Table(),
}

type Hosts = store.Table<(Name, Int, Name), Bool, store.Unsaved>

pub Holds is store.Tables

pub fn Holds.new() -> Holds { Holds {} }

// ## Reading

pub fn Holds.has_begun(self) -> Bool { @begun.has(0) }

pub fn Holds.is_settled(self) -> Bool {
  @has_begun() and @stale_services.size() == 0 and @stale_machines.size() == 0
}

pub fn Holds.is_holding(self, machine: Name) -> Bool { @holders.has(machine) }

pub fn Holds.held_ahead(self, service: Name, place: Place) -> Int {
  @copies.all().from(service).before((service, slot(place, 0))).count()
}

// Returns the first `most` of the machines ahead of a place that hold the service's copies.
pub fn Holds.holders_ahead(self, service: Name, place: Place, most: Size) -> List<Name> {
  var names = List<Name>()
  for row in @copies.all().from(service).before((service, slot(place, 0))) {
    if names.size == most { break }
    names.push_unique(row.value())
  }

  names
}

// Where a machine's replica comes among all of the replicas in line.
fn slot(place: Place, replica: Int) -> Int { place * max_replicas_per_machine + replica }

fn Holds.spare(self, service: Name) -> Int { @spares.get(service) else 0 }

fn Candidate.copies(self, service: Name) -> Int { @replicas.count(replica => replica == service) }

// ## Editing

// Call this once after each start, with all of the services and all of the machines in line.
pub fn Holds.begin(edit self, services: [Name], machines: [Name]) {
  for service in services { @mark_service(service) }
  for machine in machines { @mark_machine(machine) }
  @begun.put(0, true)
}

pub fn Holds.mark_service(edit self, service: Name) { @stale_services.put(service, true) }

pub fn Holds.mark_machine(edit self, machine: Name) { @stale_machines.put(machine, true) }

// Brings a service up to date, and marks the candidates that it has begun or ceased to spare.
pub fn Holds.set_spare(edit self, service: Name, spare: Int) {
  was = @spare(service)
  fewest = max(min(was, spare) + 1, 1)
  most = min(max(was, spare), max_replicas_per_machine)
  if fewest <= most and @hosts.count_under(service) > 0 {
    for copies in fewest..most + 1 {
      for key in @hosts.all().under((service, copies)).keys() { @mark_machine(key.2) }
    }
  }

  if spare == 0 { @spares.remove(service) } else { @spares.put(service, spare) }
  @stale_services.remove(service)
}

// Brings a machine up to date. `candidate` is none unless it's healthy and in line.
pub fn Holds.set_candidate(edit self, machine: Name, candidate: Candidate?) {
  if @candidates.get(machine) != candidate {
    if @candidates.get(machine) is some(was) {
      for service in was.replicas { @hosts.remove((service, was.copies(service), machine)) }
      @candidates.remove(machine)
    }

    if candidate is some(now) {
      for service in now.replicas { @hosts.put((service, now.copies(service), machine), true) }
      @candidates.put(machine, now)
    }
  }

  holder = if candidate is some(now) and @could_spare(now) { candidate } else { none }
  if @holders.get(machine) != holder {
    @stop_holding(machine)
    if holder is some(now) { @start_holding(machine, now) }
  }

  @stale_machines.remove(machine)
}

fn Holds.could_spare(self, candidate: Candidate) -> Bool {
  candidate.replicas.all(service => candidate.copies(service) <= @spare(service))
}

fn Holds.start_holding(edit self, machine: Name, holder: Candidate) {
  for i, service in holder.replicas { @copies.insert((service, slot(holder.place, i)), machine) }
  @holders.insert(machine, holder)
}

fn Holds.stop_holding(edit self, machine: Name) {
  holder = @holders.get(machine) else return
  for i, service in holder.replicas { @copies.remove((service, slot(holder.place, i))) }
  @holders.remove(machine)
}
