// The line that machines wait in, and which services block each of them.
part of fleet

// ## The terms of the claims

// Whether the machine is healthy and in line, and each of its services could spare it, were every
// machine in maintenance that isn't late healthy again.
pub spec fn Fleet.holds_copies(self, name: Name) -> Bool {
  @line.has(name)
    and @machines.row(name) is some(machine)
    and machine.health is :healthy(_)
    and every service in machine.replicas {
      @healthy_copies(service) + @returning_copies(service) - machine.healthy_copies(service)
        >= @required_copies(service)
    }
}

// The copies of a service that a machine holds, if it's ahead of the place.
pub spec fn Fleet.held_by(self, name: Name, service: Name, place: Place) -> Int {
  opaque
  if @holds_copies(name) and @place(name) < place and @machines.row(name) is some(machine) {
    machine.healthy_copies(service)
  } else {
    0
  }
}

// This adds up the machines in line, and doesn't use the holds that are kept.
pub spec fn Fleet.held_ahead(self, service: Name, place: Place) -> Int {
  opaque
  @line.entries().sum(entry => @held_by(entry.0, service, place))
}

// Whether the machine hosts the service, whose copies healthy elsewhere, less those held by
// machines ahead, are fewer than it requires.
pub spec fn Fleet.blocks(self, name: Name, service: Name) -> Bool {
  @machines.row(name) is some(machine)
    and machine.replicas.has(service)
    and @healthy_copies(service)
        - machine.healthy_copies(service)
        - @held_ahead(service, @place(name))
      < @required_copies(service)
}

// Whether the machine has a seat just if it's healthy and in line, with its place and replicas.
// After a start, the seats have yet to be made.
spec fn Fleet.has_true_seat(self, name: Name) -> Bool {
  is_due = @line.has(name) and @machines.row(name)?.health is some(:healthy(_))
  match @holds.seats.row(name) {
    none => not (is_due and @holds.has_begun())
    some(seat) =>
      is_due and @line.row(name) == seat.place and @machines.row(name)?.replicas == seat.replicas
  }
}

// Whether the holds are right for every machine that isn't marked as stale. State.rules proves that
// every change keeps this true.
pub spec fn Fleet.has_true_holds(self) -> Bool {
  opaque
  @holds.are_indexed()
    and (every name: Name { @holds.stale.has(name) or @has_true_seat(name) })
    and every service: Name { @holds.suit(service, spare_in(@counts, @services, service)) }
}

// So they're true after a restart, whatever was saved.
pub proof fn new_holds_are_true(fleet: Fleet) {
  claim Fleet { ..fleet, holds: Holds.new() }.has_true_holds()
}

spec fn spare_in(
  counts: store.Table<Name, Counts>,
  services: store.Table<Name, Service>,
  service: Name,
) -> Int {
  (counts.row(service)?.healthy else 0)
    + (counts.row(service)?.returning else 0)
    - (services.row(service)?.required else 0)
}

// Whether all that has changed is the holds.
pub spec fn Fleet.differs_only_in_holds(self, before: Fleet) -> Bool {
  identical(self, Fleet { ..before, holds: @holds })
}

pub spec fn Fleet.is_sound(self) -> Bool { @has_true_counts() and @has_true_holds() }

pub spec fn Fleet.has_settled_holds(self) -> Bool {
  @holds.have_begun() and @holds.stale.contents().size() == 0
}

// Whether the holds can be taken at their word.
pub spec fn Fleet.is_ready(self) -> Bool { @is_sound() and @holds.is_settled() }

// Whether each of the machine's services would still have its required copies, if every machine
// that's ahead of the place and holds copies went down.
pub spec fn Fleet.leaves_enough_for_those_ahead(self, name: Name, place: Place) -> Bool {
  @machines.row(name) is some(machine) and every service in machine.replicas {
    @healthy_copies(service) - @held_ahead(service, place) >= @required_copies(service)
  }
}

// Whether the machine is healthy, and its services can spare it, ignoring the line.
pub spec fn Fleet.can_go(self, name: Name) -> Bool {
  @machines.row(name) is some(machine)
    and machine.health is :healthy(_)
    and every service: Name { not @cannot_spare(machine, service) }
}

// When every machine in maintenance is late, nothing blocks the first machine in line that can go.
pub proof fn the_line_never_jams(fleet: Fleet, name: Name, service: Name) {
  require every other: Name {
    if fleet.is_in_maintenance(other) { fleet.machines.row(other)?.is_late() == true }
  }

  require fleet.can_go(name)
  require every other: Name {
    if fleet.place(other) < fleet.place(name) { not fleet.can_go(other) }
  }

  claim not fleet.blocks(name, service)

  prove every hosted: Name { fleet.returning_copies(hosted) == 0 } by {
    none_are_returning(fleet, hosted)
  }

  prove every other: Name {
    if fleet.holds_copies(other) { fleet.can_go(other) }
  }

  // No machine ahead can go, so none of them holds anything.
  prove fleet.held_ahead(service, fleet.place(name)) == 0
}

// ## The line

pub fn Fleet.set_place(edit self, name: Name, place: Place?) {
  claim @line.row(name) == place
  claim every other: Name { other == name or @line.row(other) == (old @line).row(other) }
  claim if (old self).has_true_holds() { @has_true_holds() }

  if @line.get(name) == place { return }
  if place is some(given) { @line.put(name, given) } else { @line.remove(name) }
  @holds.mark(name)
}

pub fn Fleet.place(self, name: Name) -> Place { @line.get(name) else last_place }

pub fn Fleet.machines_in_line(self) -> List<Name> {
  @line.all().to_list().sorted_by(((_, place)) => place).map(((name, _)) => name)
}

// Brings the holds of up to `most` machines up to date, and returns whether that was all of them.
pub fn Fleet.settle(edit self, most: Size = machine_batch) -> Bool {
  claim @differs_only_in_holds(old self) and result == @holds.is_settled()
  claim if (old self).has_true_holds() { @has_true_holds() }

  // Each batch settles some machine and unsettles none, so the batches come to an end.
  claim @holds.has_begun()
  claim if (old @holds).has_begun() and not result and most > 0 {
    any name: Name { (old @holds).stale.has(name) and not @holds.stale.has(name) }
  }

  claim if (old @holds).has_begun() {
    every name: Name { (old @holds).stale.has(name) or not @holds.stale.has(name) }
  }

  if not @holds.has_begun() { @holds.begin(@line.all().keys()) }
  names = @holds.stale.all().limit(most).keys()
  for name in names { @settle_machine(name) }

  @holds.is_settled()
}

fn Fleet.settle_machine(edit self, name: Name) {
  claim if (old self).has_true_holds() { @has_true_holds() }
  claim @holds.has_begun() == (old @holds).has_begun()
  claim every other: Name {
    @holds.stale.has(other) == (other != name and (old @holds).stale.has(other))
  }

  @holds.set_seat(name, @seat(name))
}

// The copies that a service could lose, were every machine in maintenance that isn't late healthy
// again.
fn Fleet.spare(self, service: Name) -> Int {
  claim result == spare_in(@counts, @services, service)

  counts = @counts.get(service) else Counts {}
  counts.healthy + counts.returning - (@services.get(service)?.required else 0)
}

// Marks the machines that are affected now that the counts have `gained` in place of `lost`.
fn Fleet.mark_hosts(edit self, lost: [Name], gained: [Name]) {
  claim @holds.have_only_marked(old @holds)
  claim every service: Name {
    if (old @holds).are_indexed()
        and (old @holds).suit(service, @spare_before(service, lost, gained)) {
      @holds.suit(service, spare_in(@counts, @services, service))
    }
  }

  if lost == gained or @holds.seats.size() == 0 { return }
  services = lost + gained
  for done, service in services {
    invariant @holds.have_only_marked(old @holds)
    invariant every other in services[..done] {
      if (old @holds).are_indexed()
          and (old @holds).suit(other, @spare_before(other, lost, gained)) {
        @holds.suit(other, spare_in(@counts, @services, other))
      }
    }

    spare = @spare(service)
    @holds.mark_hosts(service, spare - copies_in(gained, service) + copies_in(lost, service), spare)
  }
}

spec fn Fleet.spare_before(self, service: Name, lost: [Name], gained: [Name]) -> Int {
  spare_in(@counts, @services, service) - copies_in(gained, service) + copies_in(lost, service)
}

fn Fleet.seat(self, name: Name) -> Seat? {
  claim (result is not none)
    == (@line.has(name) and @machines.row(name)?.health is some(:healthy(_)))
  claim if result is some(seat) {
    @line.row(name) == seat.place
      and @machines.row(name)?.replicas == seat.replicas
      and every service: Name { seat.suits(service, spare_in(@counts, @services, service)) }
  }

  place = try @line.get(name)
  machine = try @machines.get(name)
  if not machine.is_healthy() { return none }
  replicas = machine.replicas
  stuck_on = replicas.first_where(service => copies_in(replicas, service) > @spare(service))
  Seat { place, replicas, stuck_on }
}

pub fn Fleet.settled(self) -> Fleet {
  claim result.differs_only_in_holds(self) and result.holds.is_settled()
  claim if @has_true_holds() { result.has_true_holds() }

  var fleet = copy self
  while not fleet.settle() {}

  fleet
}

// Returns a copy of the fleet that's settled, and in which the machine is healthy if it was silent.
pub fn Fleet.as_if_heard_from(self, name: Name) -> Fleet {
  claim succeeds == @machines.has(name)
  claim if succeeds and @is_sound() { result.is_ready() }
  claim if succeeds {
    identical(result.services, @services)
      and identical(result.line, @line)
      and result.has_same_place(self, name)
      and result.outage_of(name) == @outage_of(name)
      and result.machines.row(name)?.health is not some(:silent)
  }

  claim if succeeds {
    every other: Name {
      if other != name or @outage_of(name) is not none {
        identical(result.machines.row(other), @machines.row(other))
      }
    }
  }

  var fleet = copy self
  if @machine(name).health is :silent { fleet.set_health(name, :healthy(Moment.epoch())) }
  fleet.settled()
}

// ## What a service can spare

// The healthy copies that a service would have left without this machine.
pub fn Fleet.healthy_elsewhere(self, machine: Machine, service: Name) -> Int {
  @healthy_count(service)
    - if machine.is_healthy() { copies_in(machine.replicas, service) } else { 0 }
}

// The copies of a service that are held ahead of a place, in a fleet that's settled.
pub fn Fleet.held_count(self, service: Name, place: Place) -> Int {
  claim result >= 0
  claim if @is_ready() { result == @held_ahead(service, place) }

  prove if @is_ready() {
    @holds.seated_ahead(service, place) == @held_ahead(service, place)
  } by {
    seats_add_up(self, service, place)
  }

  @holds.held_ahead(service, place)
}

// Whether a machine holds its copies, in a fleet that's settled.
pub fn Fleet.is_holding(self, name: Name) -> Bool {
  claim if @is_ready() { result == @holds_copies(name) }

  @holds.is_holding(name)
}

// Returns the services that block a machine, in a fleet that's settled. Nothing blocks one that's
// already in an outage.
pub fn Fleet.blockers(self, name: Name) -> List<Name> {
  claim succeeds == @machines.has(name)
  claim if succeeds and @is_ready() {
    every service: Name {
      result.has(service) == (@outage_of(name) is none and @blocks(name, service))
    }
  }

  // Whatever the holds say, nothing is released that a service can't spare.
  claim if succeeds
      and @has_true_counts()
      and @machines.row(name) is some(asked)
      and @outage_of(name) is none {
    every service: Name {
      if @cannot_spare(asked, service) { result.has(service) }
    }
  }

  machine = @machine(name)
  place = @place(name)
  var blockers = List<Name>()
  if machine.health.outage() is not none { return blockers }
  for done, service in machine.replicas {
    invariant if @is_ready() {
      every other: Name {
        blockers.has(other) == (machine.replicas[..done].has(other) and @blocks(name, other))
      }
    }

    invariant if @has_true_counts() {
      every other in machine.replicas[..done] {
        if @cannot_spare(machine, other) { blockers.has(other) }
      }
    }

    free = @healthy_elsewhere(machine, service) - @held_count(service, place)
    if free < @required(service) { blockers.push_unique(service) }
  }

  blockers
}

// Returns the first `most` of each service's hosts that aren't healthy, by name.
pub fn Fleet.down_hosts(self, services: [Name], most: Size) -> Map<Name, List<Name>> {
  var hosts = Map.of(services, service => (service, List<Name>()))
  for row in @machines.all_by(it => it.down) {
    if hosts.all((_, names) => names.size == most) { break }
    for service in row.value().replicas {
      if edit hosts.get(service) is some(names) and names.size < most {
        names.push_unique(row.key())
      }
    }
  }

  hosts
}

// ## Lemmas

proof fn none_are_returning(fleet: Fleet, service: Name) {
  require every name: Name {
    if fleet.machines.row(name) is some(machine) { machine.returning_copies(service) == 0 }
  }

  claim fleet.returning_copies(service) == 0

  rows = fleet.machines.contents().entry_list()
  prove every row in rows { fleet.machines.row(row.key) == row.value }
  prove every row in rows { row.value.returning_copies(service) == 0 }
  prove rows.sum(row => row.value.returning_copies(service)) == 0
}

proof fn a_seat_is_exact(fleet: Fleet, name: Name, service: Name, place: Place) {
  require fleet.is_ready()
  claim fleet.holds.is_holding(name) == fleet.holds_copies(name)
  claim match fleet.holds.seats.row(name) {
    some(seat) => fleet.line.has(name)
      and seat.held_ahead(service, place) == fleet.held_by(name, service, place)
    none => fleet.held_by(name, service, place) == 0
  }

  if fleet.holds.seats.row(name) is some(seat) {
    prove every other: Name {
      seat.suits(other, spare_in(fleet.counts, fleet.services, other))
    }
  }
}

proof fn seats_add_up(fleet: Fleet, service: Name, place: Place) {
  require fleet.is_ready()
  claim fleet.holds.seated_ahead(service, place) == fleet.held_ahead(service, place)

  seats = fleet.holds.seats.entries()
  prove every entry in seats {
    fleet.line.has(entry.0)
      and entry.1.held_ahead(service, place) == fleet.held_by(entry.0, service, place)
  } by {
    a_seat_is_exact(fleet, entry.0, service, place)
  }

  // The machines in line that have no seat add nothing to the sum.
  prove every entry in fleet.line.entries() {
    fleet.holds.seats.has(entry.0) or fleet.held_by(entry.0, service, place) == 0
  } by {
    a_seat_is_exact(fleet, entry.0, service, place)
  }

  sums_agree(
    seats,
    entry => entry.0,
    fleet.line.entries(),
    entry => entry.0,
    name => fleet.held_by(name, service, place),
  )
}

// A machine that's released on time is still expected back, so those ahead hold what they did.
pub proof fn a_release_changes_no_hold(before: Fleet, after: Fleet, name: Name, service: Name) {
  require identical(after.services, before.services) and not after.line.has(name)
  require every other: Name {
    other == name
      or (identical(after.machines.row(other), before.machines.row(other))
        and after.line.row(other) == before.line.row(other))
  }

  require every hosted: Name {
    after.healthy_copies(hosted) + after.returning_copies(hosted)
      == before.healthy_copies(hosted) + before.returning_copies(hosted)
  }

  claim after.held_ahead(service, before.place(name))
    == before.held_ahead(service, before.place(name))

  place = before.place(name)

  prove every other: Name {
    after.held_by(other, service, place) == before.held_by(other, service, place)
  }

  sums_agree(
    after.line.entries(),
    entry => entry.0,
    before.line.entries(),
    entry => entry.0,
    other => before.held_by(other, service, place),
  )
}
