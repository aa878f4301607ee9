// The line that machines wait in, and which services block each of them.
part of fleet

// ## The terms of the claims

// Whether the machine is healthy and in line, and each of its services could spare it, were every
// machine in maintenance that isn't late healthy again.
pub spec fn Fleet.holds_copies(self, name: Name) -> Bool {
  @line.has(name)
    and @machines.row(name) is some(machine)
    and machine.health is :healthy(_)
    and every service in machine.replicas {
      @healthy_copies(service) + @returning_copies(service) - machine.healthy_copies(service)
        >= @required_copies(service)
    }
}

pub spec fn Fleet.held_copies(self, name: Name, service: Name) -> Int {
  if @holds_copies(name) and @machines.row(name) is some(machine) {
    machine.healthy_copies(service)
  } else {
    0
  }
}

// The copies of a service that a machine holds, if it's ahead of the place.
pub spec fn Fleet.held_by(self, name: Name, service: Name, place: Place) -> Int {
  opaque
  if @place(name) < place { @held_copies(name, service) } else { 0 }
}

// This adds up the machines in line, and doesn't use the holds that are kept.
pub spec fn Fleet.held_ahead(self, service: Name, place: Place) -> Int {
  opaque
  @line.entries().sum(entry => @held_by(entry.0, service, place))
}

// Whether the machine hosts the service, whose copies healthy elsewhere, less those held by
// machines ahead, are fewer than it requires.
pub spec fn Fleet.blocks(self, name: Name, service: Name) -> Bool {
  @machines.row(name) is some(machine)
    and machine.replicas.has(service)
    and @healthy_copies(service)
        - machine.healthy_copies(service)
        - @held_ahead(service, @place(name))
      < @required_copies(service)
}

// Whether these are the machines in line, each ahead of the next.
pub spec fn Fleet.is_lined_up_as(self, names: [Name]) -> Bool {
  (every name: Name { names.has(name) == @line.has(name) }) and every j in 0..names.size {
    every i in 0..j { @place(names[i]) < @place(names[j]) }
  }
}

// Whether the machine's seat has its place, its health and its replicas. One that's in line lacks a
// seat only after a start, until its turn comes.
spec fn Fleet.has_true_seat(self, name: Name) -> Bool {
  match @holds.stance(name) {
    none => not @line.has(name) or not @begun.has(0) or @unseated.has(name)
    some((place, is_healthy)) => @line.row(name) == place
      and is_healthy == (@last_heard(name) is not none)
      and @holds.lists(name, @replicas_of(name))
  }
}

spec fn Fleet.is_judged(self, service: Name) -> Bool {
  @holds.spare(service) is none
    or @holds.spare(service) == min(spare_in(@counts, @services, service), max_replicas_per_machine)
}

// Whether the holds are right for every machine that has a seat. State.rules proves that every
// change keeps this true.
pub spec fn Fleet.has_true_holds(self) -> Bool {
  opaque
  @holds.are_valid()
    and (every name: Name { @has_true_seat(name) })
    and every service: Name { @is_judged(service) }
}

// The same, but for one machine that has been edited. Any seat that it has still lists `replicas`.
spec fn Fleet.has_true_holds_but_for(self, edited: Name, replicas: [Name]) -> Bool {
  @holds.are_valid()
    and (@holds.stance(edited) is none or @holds.lists(edited, replicas))
    and (every name: Name { name == edited or @has_true_seat(name) })
    and every service: Name { @is_judged(service) }
}

// So they're true after a restart, whatever was saved.
pub proof fn new_holds_are_true(fleet: Fleet) {
  claim Fleet {
    ..fleet,
    holds: Holds.new(),
    unseated: store.Table(),
    begun: store.Table(),
  }.has_true_holds()
}

spec fn spare_in(
  counts: store.Table<Name, Counts>,
  services: store.Table<Name, Service>,
  service: Name,
) -> Int {
  (counts.row(service)?.healthy else 0)
    + (counts.row(service)?.returning else 0)
    - (services.row(service)?.required else 0)
}

// Whether all that has changed is the holds.
pub spec fn Fleet.differs_only_in_holds(self, before: Fleet) -> Bool {
  identical(self, Fleet { ..before, holds: @holds, unseated: @unseated, begun: @begun })
}

pub spec fn Fleet.is_sound(self) -> Bool { @has_true_counts() and @has_true_holds() }

pub spec fn Fleet.has_settled_holds(self) -> Bool {
  @begun.row(0) is not none and @unseated.contents().size() == 0
}

// Whether the holds can be taken at their word.
pub spec fn Fleet.is_ready(self) -> Bool { @is_sound() and @has_settled_holds() }

// Whether each of the machine's services would still have its required copies, if every machine
// that's ahead of the place and holds copies went down.
pub spec fn Fleet.leaves_enough_for_those_ahead(self, name: Name, place: Place) -> Bool {
  @machines.row(name) is some(machine) and every service in machine.replicas {
    @healthy_copies(service) - @held_ahead(service, place) >= @required_copies(service)
  }
}

// Whether the machine is healthy, and its services can spare it, ignoring the line.
pub spec fn Fleet.can_go(self, name: Name) -> Bool {
  @machines.row(name) is some(machine)
    and machine.health is :healthy(_)
    and every service: Name { not @cannot_spare(machine, service) }
}

// When every machine in maintenance is late, nothing blocks the first machine in line that can go.
pub proof fn the_line_never_jams(fleet: Fleet, name: Name, service: Name) {
  require every other: Name {
    if fleet.is_in_maintenance(other) { fleet.machines.row(other)?.is_late() == true }
  }

  require fleet.can_go(name)
  require every other: Name {
    if fleet.place(other) < fleet.place(name) { not fleet.can_go(other) }
  }

  claim not fleet.blocks(name, service)

  prove every hosted: Name { fleet.returning_copies(hosted) == 0 } by {
    none_are_returning(fleet, hosted)
  }

  prove every other: Name {
    if fleet.holds_copies(other) { fleet.can_go(other) }
  }

  // No machine ahead can go, so none of them holds anything.
  prove fleet.held_ahead(service, fleet.place(name)) == 0
}

// ## The line

pub fn Fleet.set_place(edit self, name: Name, place: Place?) {
  claim @line.row(name) == place
  claim every other: Name { other == name or @line.row(other) == (old @line).row(other) }
  claim if (old self).has_true_holds() { @has_true_holds() }

  if @line.get(name) == place { return }
  if place is some(given) { @line.put(name, given) } else { @line.remove(name) }
  @reseat(name, @replicas_of(name))
}

pub fn Fleet.place(self, name: Name) -> Place { @line.get(name) else last_place }

pub fn Fleet.machines_in_line(self) -> List<Name> {
  claim @is_lined_up_as(result)

  var entries = @line.all().to_list()
  entries.sort_by(entry => entry.1)
  for at in 1..entries.size {
    invariant every j in 0..min(at, entries.size) {
      every i in 0..j { entries[i].1 < entries[j].1 }
    }

    if entries[at - 1].1 == entries[at].1 { panic("no two orders have the same number") }
  }

  prove every name: Name {
    if @line.has(name) {
      any entry in entries { entry.0 == name }
    }
  }

  entries.map(entry => entry.0)
}

// Seats up to `most` of the machines that were in line at the start, and returns whether that was
// all of them.
pub fn Fleet.settle(edit self, most: Size = machine_batch) -> Bool {
  claim @differs_only_in_holds(old self) and result == @is_settled()
  claim if (old self).has_true_holds() { @has_true_holds() }

  claim if (old self).has_settled_holds() { @has_settled_holds() }

  // Each batch seats some machine and unseats none, so the batches come to an end.
  claim @begun.has(0)
  claim if (old @begun).has(0) and not result and most > 0 {
    any name: Name { (old @unseated).has(name) and not @unseated.has(name) }
  }

  claim if (old @begun).has(0) {
    every name: Name { (old @unseated).has(name) or not @unseated.has(name) }
  }

  if not @begun.has(0) { @begin() }
  names = @unseated.all().limit(most).keys()
  for name in names { @settle_machine(name) }

  @is_settled()
}

fn Fleet.begin(edit self) {
  claim @begun.has(0)
  claim if (old self).has_true_holds() { @has_true_holds() }

  mark_all(edit @unseated, @line.all().keys())
  @begun.put(0, true)
}

fn mark_all(edit marks: store.Table<Name, Bool, store.Unsaved>, names: [Name]) {
  claim every name: Name {
    marks.has(name) == ((old marks).has(name) or names.has(name))
  }

  for name in names { marks.put(name, true) }
}

fn Fleet.settle_machine(edit self, name: Name) {
  claim if (old self).has_true_holds() { @has_true_holds() }
  claim every other: Name {
    @unseated.has(other) == (other != name and (old @unseated).has(other))
  }

  @reseat(name, @replicas_of(name))
  @unseated.remove(name)
}

pub fn Fleet.is_settled(self) -> Bool {
  claim result == @has_settled_holds()

  @begun.has(0) and @unseated.size() == 0
}

fn Fleet.replicas_of(self, name: Name) -> List<Name> { @machines.get(name)?.replicas else [] }

// Brings a machine's seat up to date. If it has one, that lists `seated_with`.
fn Fleet.reseat(edit self, name: Name, seated_with: [Name]) {
  claim if (old self).has_true_holds_but_for(name, seated_with) {
    @has_true_holds() and (@holds.stance(name) is not none) == @line.has(name)
  }

  place = @line.get(name) else return @holds.remove_seat(name, seated_with)
  replicas = @replicas_of(name)
  is_healthy = @machines.get(name)?.health is some(:healthy(_))
  if @holds.has_seat(name) and replicas == seated_with {
    return @holds.update_seat(name, place, is_healthy)
  }

  @holds.remove_seat(name, seated_with)
  @holds.add_seat(name, place, is_healthy, replicas)
  @judge_hosts(replicas)
}

// The copies that a service could lose, were every machine in maintenance that isn't late healthy
// again.
fn Fleet.spare(self, service: Name) -> Int {
  claim result == spare_in(@counts, @services, service)

  counts = @counts.get(service) else Counts {}
  counts.healthy + counts.returning - (@services.get(service)?.required else 0)
}

// Call this after any edit to what these services can spare.
fn Fleet.judge_hosts(edit self, services: [Name]) {
  claim if (old @holds).are_valid() {
    @holds.are_valid() and every name: Name { @holds.keep(old @holds, name) }
  }

  claim every service: Name {
    if services.has(service) or (old self).is_judged(service) { @is_judged(service) }
  }

  for done, service in services {
    invariant if (old @holds).are_valid() {
      @holds.are_valid() and every name: Name { @holds.keep(old @holds, name) }
    }

    invariant every other: Name {
      if services[..done].has(other) or (old self).is_judged(other) { @is_judged(other) }
    }

    // Any more than one machine can host makes no difference, and would only cost an edit.
    @holds.set_spare(service, min(@spare(service), max_replicas_per_machine))
  }
}

pub fn Fleet.settled(self) -> Fleet {
  claim result.differs_only_in_holds(self) and result.is_settled()
  claim if @has_true_holds() { result.has_true_holds() }

  var fleet = copy self
  while not fleet.settle() {}

  fleet
}

// Returns a copy of the fleet that's settled, and in which the machine is healthy if it was silent.
pub fn Fleet.as_if_heard_from(self, name: Name) -> Fleet {
  claim succeeds == @machines.has(name)
  claim if succeeds and @is_sound() { result.is_ready() }
  claim if succeeds {
    identical(result.services, @services)
      and identical(result.line, @line)
      and result.has_same_place(self, name)
      and result.outage_of(name) == @outage_of(name)
      and result.machines.row(name)?.health is not some(:silent)
  }

  claim if succeeds {
    every other: Name {
      if other != name or @outage_of(name) is not none {
        identical(result.machines.row(other), @machines.row(other))
      }
    }
  }

  var fleet = copy self
  if @machine(name).health is :silent { fleet.set_health(name, :healthy(Moment.epoch())) }
  fleet.settled()
}

// ## What a service can spare

// The healthy copies that a service would have left without this machine.
pub fn Fleet.healthy_elsewhere(self, machine: Machine, service: Name) -> Int {
  @healthy_count(service)
    - if machine.is_healthy() { copies_in(machine.replicas, service) } else { 0 }
}

// The copies of a service that are held ahead of a place, in a fleet that's settled.
pub fn Fleet.held_count(self, service: Name, place: Place) -> Int {
  claim result >= 0
  claim if @is_ready() { result == @held_ahead(service, place) }

  @holds.count_copies(service, @holders_ahead(place), Int.max_value())
}

// Picks out the machines that are ahead of a place and hold their copies.
fn Fleet.holders_ahead(self, place: Place) -> List<Bool> {
  claim if @is_ready() {
    every service: Name {
      @holds.copies_among(service, result) == @held_ahead(service, place)
    }
  }

  ahead = @holds.ahead_of(place)
  prove every service: Name {
    if @is_ready() {
      @holds.copies_among(service, ahead) == @held_ahead(service, place)
    }
  } by {
    holders_add_up(self, service, place, ahead)
  }

  ahead
}

// Whether a machine holds its copies, in a fleet that's settled.
pub fn Fleet.is_holding(self, name: Name) -> Bool {
  claim if @is_ready() { result == @holds_copies(name) }

  prove if @is_ready() { @holds.lets_hold(name) == @holds_copies(name) } by {
    holding_is_exact(self, name)
  }

  @holds.is_holding(name)
}

// Returns the services that block a machine, in a fleet that's settled. Nothing blocks one that's
// already in an outage.
pub fn Fleet.blockers(self, name: Name) -> List<Name> {
  claim succeeds == @machines.has(name)
  claim if succeeds and @is_ready() {
    every service: Name {
      result.has(service) == (@outage_of(name) is none and @blocks(name, service))
    }
  }

  // Whatever the holds say, nothing is released that a service can't spare.
  claim if succeeds
      and @has_true_counts()
      and @machines.row(name) is some(asked)
      and @outage_of(name) is none {
    every service: Name {
      if @cannot_spare(asked, service) { result.has(service) }
    }
  }

  machine = @machine(name)
  ahead = @holders_ahead(@place(name))
  var blockers = List<Name>()
  if machine.health.outage() is not none { return blockers }
  for done, service in machine.replicas {
    invariant if @is_ready() {
      every other: Name {
        blockers.has(other) == (machine.replicas[..done].has(other) and @blocks(name, other))
      }
    }

    invariant if @has_true_counts() {
      every other in machine.replicas[..done] {
        if @cannot_spare(machine, other) { blockers.has(other) }
      }
    }

    if machine.replicas[..done].has(service) { continue }
    room = @healthy_elsewhere(machine, service) - @required(service)
    if @holds.count_copies(service, ahead, limit: room) > room { blockers.push(service) }
  }

  blockers
}

// Returns the first `most` of each service's hosts that aren't healthy, by name.
pub fn Fleet.down_hosts(self, services: [Name], most: Size) -> Map<Name, List<Name>> {
  var hosts = Map.of(services, service => (service, List<Name>()))
  for row in @machines.all_by(it => it.down) {
    if hosts.all((_, names) => names.size == most) { break }
    for service in row.value().replicas {
      if edit hosts.get(service) is some(names) and names.size < most {
        names.push_unique(row.key())
      }
    }
  }

  hosts
}

// ## Lemmas

proof fn none_are_returning(fleet: Fleet, service: Name) {
  require every name: Name {
    if fleet.machines.row(name) is some(machine) { machine.returning_copies(service) == 0 }
  }

  claim fleet.returning_copies(service) == 0

  rows = fleet.machines.contents().entry_list()
  prove every row in rows { fleet.machines.row(row.key) == row.value }
  prove every row in rows { row.value.returning_copies(service) == 0 }
  prove rows.sum(row => row.value.returning_copies(service)) == 0
}

proof fn holding_is_exact(fleet: Fleet, name: Name) {
  require fleet.is_ready()
  claim fleet.holds.lets_hold(name) == fleet.holds_copies(name)

  prove fleet.has_true_seat(name)
  prove every service in fleet.replicas_of(name) {
    if fleet.line.has(name) {
      fleet.holds.copies(name, service) == copies_in(fleet.replicas_of(name), service)
        and fleet.holds.copies(name, service) > 0
        and fleet.holds.copies(name, service) <= max_replicas_per_machine
        and fleet.holds.spare(service)
          == min(spare_in(fleet.counts, fleet.services, service), max_replicas_per_machine)
    }
  }
}

proof fn holders_add_up(fleet: Fleet, service: Name, place: Place, ahead: [Bool]) {
  require fleet.is_ready()
  require every name: Name {
    fleet.holds.is_among(name, ahead)
      == (fleet.holds.lets_hold(name)
        and fleet.holds.stance(name) is some((own, _))
        and own < place)
  }

  claim fleet.holds.copies_among(service, ahead) == fleet.held_ahead(service, place)

  line = fleet.line.entries()
  prove every entry in line {
    fleet.holds.copies_if_among(entry.0, service, ahead) == fleet.held_by(entry.0, service, place)
  } by {
    holding_is_exact(fleet, entry.0)
  }

  hosts_add_up(fleet.holds, service, ahead, line)
}

pub proof fn those_before_are_ahead(fleet: Fleet, names: [Name], at: Int, service: Name) {
  require fleet.is_lined_up_as(names), 0 <= at < names.size
  claim fleet.held_ahead(service, fleet.place(names[at]))
    == names[..at].sum(name => fleet.held_copies(name, service))

  place = fleet.place(names[at])

  sums_agree(
    names[..at],
    name => name,
    fleet.line.entries(),
    entry => entry.0,
    name => fleet.held_by(name, service, place),
  )
}

// A machine that's released on time is still expected back, so those ahead hold what they did.
pub proof fn a_release_changes_no_hold(before: Fleet, after: Fleet, name: Name, service: Name) {
  require identical(after.services, before.services) and not after.line.has(name)
  require every other: Name {
    other == name
      or (identical(after.machines.row(other), before.machines.row(other))
        and after.line.row(other) == before.line.row(other))
  }

  require every hosted: Name {
    after.healthy_copies(hosted) + after.returning_copies(hosted)
      == before.healthy_copies(hosted) + before.returning_copies(hosted)
  }

  claim after.held_ahead(service, before.place(name))
    == before.held_ahead(service, before.place(name))

  place = before.place(name)

  prove every other: Name {
    after.held_by(other, service, place) == before.held_by(other, service, place)
  }

  sums_agree(
    after.line.entries(),
    entry => entry.0,
    before.line.entries(),
    entry => entry.0,
    other => before.held_by(other, service, place),
  )
}
