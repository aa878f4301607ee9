// Which machines in line hold their copies, kept so that a call doesn't have to visit the machines
// ahead of it. None of it is saved, since it all follows from the map and the line.
//
// One accident can stop the whole line from holding, which is too much for one change. So an edit
// to the fleet only marks the machines that it has made stale, and Fleet.settle catches up in
// batches. Most of a call's time goes on the rows that it edits, so there are as few as will do.
import server/store
import ./names { Name }

pub const max_replicas_per_machine = 256

// A position in the line. The lower one is ahead.
pub type Place = Int where 0 <= it <= last_place

// This is behind every machine that's in line.
pub const last_place = 1 << 54

// A machine that's healthy and in line. It holds its copies, unless it's stuck on a service that
// couldn't spare it.
pub data Seat { place: Place, replicas: List<Name>, stuck_on: Name? }
  where replicas.size <= max_replicas_per_machine

pub type Holds {
  pub readonly seats: store.Table<Name, Seat, store.Unsaved> = store.Table(),

  // The holder of each held copy, by service and slot, so that the store can count those that are
  // ahead of any place.
  copies: store.Table<(Name, Int), Name, store.Unsaved> = store.Table(),

  // The machines to look at again when a service begins or ceases to spare some number of copies,
  // by service, number and machine. Those that hold just one copy are found through `copies`.
  watchers: store.Table<(Name, Int, Name), Bool, store.Unsaved> = store.Table(),

  pub readonly stale: store.Table<Name, Bool, store.Unsaved> = store.Table(),

  // This has one row, except after a start, when every machine is stale and has yet to be marked.
  begun: store.Table<Int, Bool, store.Unsaved> = store.Table(),
}

pub Holds is store.Tables

pub fn Holds.new() -> Holds { Holds {} }

pub fn copies_in(replicas: [Name], service: Name) -> Int {
  replicas.count(replica => replica == service)
}

// The replicas that have a row in `copies`.
fn Seat.held(self) -> [Name] {
  if @stuck_on is none { @replicas } else { [] }
}

// Whether the machine has a row in `watchers` for one of its services.
fn Seat.watches(self, service: Name) -> Bool {
  if @stuck_on is some(short) { service == short } else { copies_in(@replicas, service) > 1 }
}

// Where a machine's replica comes among all of the replicas in line.
fn slot(place: Place, replica: Int) -> Int { place * max_replicas_per_machine + replica }

// ## Reading

pub fn Holds.has_begun(self) -> Bool { @begun.has(0) }

pub fn Holds.is_settled(self) -> Bool { @has_begun() and @stale.size() == 0 }

pub fn Holds.is_holding(self, machine: Name) -> Bool {
  @seats.get(machine) is some(seat) and seat.stuck_on is none
}

pub fn Holds.held_ahead(self, service: Name, place: Place) -> Int {
  @copies.all().from(service).before((service, slot(place, 0))).count()
}

// Returns the first `most` of the machines ahead of a place that hold the service's copies.
pub fn Holds.holders_ahead(self, service: Name, place: Place, most: Size) -> List<Name> {
  var names = List<Name>()
  for row in @copies.all().from(service).before((service, slot(place, 0))) {
    if names.size == most { break }
    names.push_unique(row.value())
  }

  names
}

// ## Marking what's stale

// Call this once after each start, with all of the machines in line.
pub fn Holds.begin(edit self, machines: [Name]) {
  for machine in machines { @mark(machine) }
  @begun.put(0, true)
}

pub fn Holds.mark(edit self, machine: Name) { @stale.put(machine, true) }

// Marks the machines that it may matter to that a service can spare `now` copies, and not `was`.
pub fn Holds.mark_hosts(edit self, service: Name, was: Int, now: Int) {
  if now < 1 <= was {
    for machine in @copies.all().under(service).values() { @mark(machine) }
  }

  fewest = max(min(was, now) + 1, 1)
  most = min(max(was, now), max_replicas_per_machine)
  for copies in fewest..most + 1 {
    for key in @watchers.all().under((service, copies)).keys() { @mark(key.2) }
  }
}

// ## Catching up

// Brings a machine up to date. `seat` is none unless it's healthy and in line.
pub fn Holds.set_seat(edit self, machine: Name, seat: Seat?) {
  if @seats.get(machine) != seat {
    @remove_seat(machine)
    if seat is some(given) { @add_seat(machine, given) }
  }

  @stale.remove(machine)
}

fn Holds.add_seat(edit self, machine: Name, seat: Seat) {
  for i, service in seat.held() { @copies.insert((service, slot(seat.place, i)), machine) }
  for service in seat.replicas {
    if seat.watches(service) {
      @watchers.put((service, copies_in(seat.replicas, service), machine), true)
    }
  }

  @seats.insert(machine, seat)
}

fn Holds.remove_seat(edit self, machine: Name) {
  seat = @seats.get(machine) else return
  for i, service in seat.held() { @copies.remove((service, slot(seat.place, i))) }
  for service in seat.replicas {
    if seat.watches(service) {
      @watchers.remove((service, copies_in(seat.replicas, service), machine))
    }
  }

  @seats.remove(machine)
}
