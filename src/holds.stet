// Which machines in line hold their copies, kept so that a call doesn't have to visit the machines
// ahead of it. None of it is saved, since it all follows from the map and the line.
//
// One accident can stop the whole line from holding, which is too much for one change. So an edit
// to the fleet only marks the machines that it has made stale, and Fleet.settle catches up in
// batches. Most of a call's time goes on the rows that it edits, so there are as few as will do.
import server/store
import ./names { Name }

pub const max_replicas_per_machine = 256

// A position in the line. The lower one is ahead.
pub type Place = Int where 0 <= it <= last_place

// This is behind every machine that's in line.
pub const last_place = 1 << 54

// A machine that's healthy and in line. It holds its copies, unless it's stuck on a service that
// couldn't spare it.
pub data Seat { place: Place, replicas: List<Name>, stuck_on: Name? }
  where replicas.size <= max_replicas_per_machine

type Copies = store.Table<(Name, Int), Name, store.Unsaved>
type Watchers = store.Table<(Name, Int, Name), Bool, store.Unsaved>

pub type Holds {
  pub readonly seats: store.Table<Name, Seat, store.Unsaved> = store.Table(),

  // The holder of each held copy, by service and slot, so that the store can count those that are
  // ahead of any place.
  copies: Copies = store.Table(),

  // The machines to look at again when a service begins or ceases to spare some number of copies,
  // by service, number and machine. Those that hold just one copy are found through `copies`.
  watchers: Watchers = store.Table(),

  pub readonly stale: store.Table<Name, Bool, store.Unsaved> = store.Table(),

  // This has one row, except after a start, when every machine is stale and has yet to be marked.
  begun: store.Table<Int, Bool, store.Unsaved> = store.Table(),
}

pub Holds is store.Tables

pub fn Holds.new() -> Holds { Holds {} }

pub fn copies_in(replicas: [Name], service: Name) -> Int {
  replicas.count(replica => replica == service)
}

// The replicas that have a row in `copies`.
fn Seat.held(self) -> [Name] {
  if @stuck_on is none { @replicas } else { [] }
}

// Whether the machine has a row in `watchers` for one of its services.
fn Seat.watches(self, service: Name) -> Bool {
  if @stuck_on is some(short) { service == short } else { copies_in(@replicas, service) > 1 }
}

// Where a machine's replica comes among all of the replicas in line.
fn slot(place: Place, replica: Int) -> Int { place * max_replicas_per_machine + replica }

// ## The terms of the claims

// The copies of a service that the seat holds, if it's ahead of the place.
pub spec fn Seat.held_ahead(self, service: Name, place: Place) -> Int {
  if @stuck_on is none and @place < place { copies_in(@replicas, service) } else { 0 }
}

// Whether the seat is as it should be, as far as a service that can spare this many copies goes.
pub spec fn Seat.suits(self, service: Name, spare: Int) -> Bool {
  match @stuck_on {
    none => not @replicas.has(service) or copies_in(@replicas, service) <= spare
    some(short) =>
      short != service or (@replicas.has(service) and copies_in(@replicas, service) > spare)
  }
}

pub spec fn Holds.suit(self, service: Name, spare: Int) -> Bool {
  every machine: Name {
    if @seats.row(machine) is some(seat) { @stale.has(machine) or seat.suits(service, spare) }
  }
}

pub spec fn Holds.seated_ahead(self, service: Name, place: Place) -> Int {
  @seats.entries().sum(entry => entry.1.held_ahead(service, place))
}

spec fn rows_ahead(copies: Copies, service: Name, place: Place) -> Int {
  copies.count_in(:between(service, (service, slot(place, 0))))
}

spec fn lists_copies(copies: Copies, machine: Name, seat: Seat) -> Bool {
  every i, service in seat.held() { copies.row((service, slot(seat.place, i))) == machine }
}

spec fn lists_watcher(watchers: Watchers, machine: Name, seat: Seat) -> Bool {
  every service in seat.replicas {
    if seat.watches(service) {
      watchers.has((service, copies_in(seat.replicas, service), machine))
    }
  }
}

// Whether `copies` and `watchers` agree with the seats.
pub spec fn Holds.are_indexed(self) -> Bool {
  opaque
  (every service: Name, place: Place {
    rows_ahead(@copies, service, place) == @seated_ahead(service, place)
  })
    and every machine: Name {
      if @seats.row(machine) is some(seat) {
        lists_copies(@copies, machine, seat) and lists_watcher(@watchers, machine, seat)
      }
    }
}

pub proof fn new_holds_are_indexed() { claim Holds {}.are_indexed() }

pub spec fn Holds.have_begun(self) -> Bool { @begun.row(0) is not none }

// Whether all that has changed is that more machines may be marked as stale.
pub spec fn Holds.have_only_marked(self, before: Holds) -> Bool {
  identical(@seats, before.seats)
    and @has_begun() == before.has_begun()
    and (if before.are_indexed() { @are_indexed() })
    and every machine: Name {
      if before.stale.has(machine) { @stale.has(machine) }
    }
}

// ## Reading

pub fn Holds.has_begun(self) -> Bool { @begun.has(0) }

pub fn Holds.is_settled(self) -> Bool { @has_begun() and @stale.size() == 0 }

pub fn Holds.is_holding(self, machine: Name) -> Bool {
  @seats.get(machine) is some(seat) and seat.stuck_on is none
}

pub fn Holds.held_ahead(self, service: Name, place: Place) -> Int {
  claim result >= 0
  claim if @are_indexed() { result == @seated_ahead(service, place) }

  count = @copies.all().from(service).before((service, slot(place, 0))).count()
  if count == 1 << 50 { panic("the store's counts stop here, far beyond the quotas") }
  count
}

// Returns the first `most` of the machines ahead of a place that hold the service's copies.
pub fn Holds.holders_ahead(self, service: Name, place: Place, most: Size) -> List<Name> {
  var names = List<Name>()
  for row in @copies.all().from(service).before((service, slot(place, 0))) {
    if names.size == most { break }
    names.push_unique(row.value())
  }

  names
}

// ## Marking what's stale

// Call this once after each start, with all of the machines in line.
pub fn Holds.begin(edit self, machines: [Name]) {
  claim @has_begun() and identical(@seats, old @seats)
  claim if (old self).are_indexed() { @are_indexed() }
  claim every machine: Name {
    @stale.has(machine) == ((old @stale).has(machine) or machines.has(machine))
  }

  mark_all(edit @stale, machines)
  @begun.put(0, true)
}

pub fn Holds.mark(edit self, machine: Name) {
  claim @have_only_marked(old self) and @stale.has(machine)

  @stale.put(machine, true)
}

// Marks the machines that it may matter to that a service can spare `now` copies, and not `was`.
pub fn Holds.mark_hosts(edit self, service: Name, was: Int, now: Int) {
  claim @have_only_marked(old self)
  claim if (old self).are_indexed() and (old self).suit(service, was) { @suit(service, now) }

  if now < 1 <= was { mark_all(edit @stale, @holders_of(service)) }
  mark_all(edit @stale, @watchers_of(service, min(was, now), max(was, now)))
}

fn mark_all(edit stale: store.Table<Name, Bool, store.Unsaved>, machines: [Name]) {
  claim every machine: Name {
    stale.has(machine) == ((old stale).has(machine) or machines.has(machine))
  }

  for machine in machines { stale.put(machine, true) }
}

fn Holds.holders_of(self, service: Name) -> List<Name> {
  claim every at: Int {
    if @copies.row((service, at)) is some(machine) { result.has(machine) }
  }

  @copies.all().under(service).values()
}

// Returns the service's watchers that have more than `low` of its copies, and at most `high`.
fn Holds.watchers_of(self, service: Name, low: Int, high: Int) -> List<Name> {
  claim every copies in 1..max_replicas_per_machine + 1 {
    every machine: Name {
      if low < copies <= high and @watchers.has((service, copies, machine)) { result.has(machine) }
    }
  }

  var machines = List<Name>()
  for copies in max(low + 1, 1)..min(high, max_replicas_per_machine) + 1 {
    invariant every done in max(low + 1, 1)..copies {
      every machine: Name {
        if @watchers.has((service, done, machine)) { machines.has(machine) }
      }
    }

    machines.append(@watchers.all().under((service, copies)).keys().map(key => key.2))
  }

  machines
}

// ## Catching up

// Brings a machine up to date. `seat` is none unless it's healthy and in line.
pub fn Holds.set_seat(edit self, machine: Name, seat: Seat?) {
  claim @seats.row(machine) == seat and not @stale.has(machine)
  claim every other: Name {
    if other != machine {
      @seats.row(other) == (old @seats).row(other) and @stale.has(other) == (old @stale).has(other)
    }
  }

  claim @has_begun() == (old self).has_begun()
  claim if (old self).are_indexed() { @are_indexed() }

  if @seats.get(machine) != seat {
    @remove_seat(machine)
    if seat is some(given) { @add_seat(machine, given) }
  }

  @stale.remove(machine)
}

fn Holds.add_seat(edit self, machine: Name, seat: Seat) {
  claim @seats.row(machine) == seat and @seats.differs_only_at(old @seats, machine)
  claim if (old self).are_indexed() { @are_indexed() }

  add_copies(edit @copies, machine, seat)
  add_watcher(edit @watchers, machine, seat)
  @seats.insert(machine, seat)
}

fn Holds.remove_seat(edit self, machine: Name) {
  claim @seats.row(machine) is none
  claim every other: Name {
    other == machine or @seats.row(other) == (old @seats).row(other)
  }

  claim if (old self).are_indexed() { @are_indexed() }

  seat = @seats.get(machine) else return
  remove_copies(edit @copies, machine, seat)
  remove_watcher(edit @watchers, machine, seat)
  @seats.remove(machine)
}

fn add_copies(edit copies: Copies, machine: Name, seat: Seat) {
  claim lists_copies(copies, machine, seat)
  claim every key: (Name, Int) {
    (old copies).row(key) is none or copies.row(key) == (old copies).row(key)
  }

  claim every service: Name, place: Place {
    rows_ahead(copies, service, place)
      == rows_ahead(old copies, service, place) + seat.held_ahead(service, place)
  }

  held = seat.held()
  for i, service in held {
    invariant every name: Name, place: Place {
      rows_ahead(copies, name, place)
        == rows_ahead(old copies, name, place)
          + if seat.place < place { copies_in(held[..i], name) } else { 0 }
    }

    put_copy(edit copies, service, slot(seat.place, i), machine)
  }
}

fn remove_copies(edit copies: Copies, machine: Name, seat: Seat) {
  claim if lists_copies(old copies, machine, seat) {
    (every key: (Name, Int) {
      (old copies).row(key) == machine or copies.row(key) == (old copies).row(key)
    })
      and every service: Name, place: Place {
        rows_ahead(copies, service, place)
          == rows_ahead(old copies, service, place) - seat.held_ahead(service, place)
      }
  }

  spec was_listed = lists_copies(copies, machine, seat)
  held = seat.held()
  for i, service in held {
    invariant if was_listed {
      every j in i..held.size { copies.row((held[j], slot(seat.place, j))) == machine }
    }

    invariant if was_listed {
      every name: Name, place: Place {
        rows_ahead(copies, name, place)
          == rows_ahead(old copies, name, place)
            - if seat.place < place { copies_in(held[..i], name) } else { 0 }
      }
    }

    put_copy(edit copies, service, slot(seat.place, i), none)
  }
}

// Adds a copy that's new, or removes one.
fn put_copy(edit copies: Copies, service: Name, at: Int, holder: Name?) {
  claim copies.row((service, at)) == holder and copies.differs_only_at(old copies, (service, at))
  claim holder is none or not (old copies).has((service, at))
  claim every name: Name, place: Place {
    rows_ahead(copies, name, place) - rows_ahead(old copies, name, place)
      == if name != service or at >= slot(place, 0) {
        0
      } else if holder is not none {
        1
      } else if (old copies).has((service, at)) {
        -1
      } else {
        0
      }
  }

  if holder is some(machine) {
    copies.insert((service, at), machine)
  } else {
    copies.remove((service, at))
  }
}

fn add_watcher(edit watchers: Watchers, machine: Name, seat: Seat) {
  claim lists_watcher(watchers, machine, seat)
  claim every key: (Name, Int, Name) { not (old watchers).has(key) or watchers.has(key) }

  for service in seat.replicas {
    if seat.watches(service) {
      watchers.put((service, copies_in(seat.replicas, service), machine), true)
    }
  }
}

fn remove_watcher(edit watchers: Watchers, machine: Name, seat: Seat) {
  claim every key: (Name, Int, Name) {
    key.2 == machine or watchers.has(key) == (old watchers).has(key)
  }

  for service in seat.replicas {
    if seat.watches(service) {
      watchers.remove((service, copies_in(seat.replicas, service), machine))
    }
  }
}
