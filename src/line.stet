// The line that machines wait in, and which services block each of them.
part of fleet

// ## The terms of the claims

// Whether the machine is healthy and in line, and each of its services could spare it, were every
// machine in maintenance that isn't late healthy again.
pub spec fn Fleet.holds_copies(self, name: Name) -> Bool {
  @line.has(name)
    and @machines.row(name) is some(machine)
    and machine.health is :healthy(_)
    and every service in machine.replicas {
      @healthy_copies(service) + @returning_copies(service) - machine.healthy_copies(service)
        >= @required_copies(service)
    }
}

pub spec fn Fleet.held_copies(self, name: Name, service: Name) -> Int {
  if @holds_copies(name) and @machines.row(name) is some(machine) {
    machine.healthy_copies(service)
  } else {
    0
  }
}

// The copies of a service that a machine holds, if it's ahead of the place.
pub spec fn Fleet.held_by(self, name: Name, service: Name, place: Place) -> Int {
  opaque
  if @place(name) < place { @held_copies(name, service) } else { 0 }
}

// This adds up the machines in line, and doesn't use the holds that are kept.
pub spec fn Fleet.held_ahead(self, service: Name, place: Place) -> Int {
  opaque
  @line.entries().sum(entry => @held_by(entry.0, service, place))
}

// Whether the machine hosts the service, whose copies healthy elsewhere, less those held by
// machines ahead, are fewer than it requires.
pub spec fn Fleet.blocks(self, name: Name, service: Name) -> Bool {
  @machines.row(name) is some(machine)
    and machine.replicas.has(service)
    and @healthy_copies(service)
        - machine.healthy_copies(service)
        - @held_ahead(service, @place(name))
      < @required_copies(service)
}

// Whether these are the machines in line, each ahead of the next.
pub spec fn Fleet.is_lined_up_as(self, names: [Name]) -> Bool {
  (every name: Name { names.has(name) == @line.has(name) }) and every j in 0..names.size {
    every i in 0..j { @place(names[i]) < @place(names[j]) }
  }
}

// Whether each of the machine's services would still have its required copies, if every machine
// that's ahead of the place and holds copies went down.
pub spec fn Fleet.leaves_enough_for_those_ahead(self, name: Name, place: Place) -> Bool {
  @machines.row(name) is some(machine) and every service in machine.replicas {
    @healthy_copies(service) - @held_ahead(service, place) >= @required_copies(service)
  }
}

// Whether the machine is healthy, and its services can spare it, ignoring the line.
pub spec fn Fleet.can_go(self, name: Name) -> Bool {
  @machines.row(name) is some(machine)
    and machine.health is :healthy(_)
    and every service: Name { not @cannot_spare(machine, service) }
}

// ## The line

pub fn Fleet.set_place(edit self, name: Name, place: Place?) {
  claim @line.row(name) == place
  claim every other: Name { other == name or @line.row(other) == (old @line).row(other) }
  claim if (old self).has_true_holds() { @has_true_holds() }

  if @line.get(name) == place { return }
  if place is some(given) { @line.put(name, given) } else { @line.remove(name) }
  @reseat(name, @replicas_of(name))
}

pub fn Fleet.place(self, name: Name) -> Place { @line.get(name) else last_place }

pub fn Fleet.machines_in_line(self) -> List<Name> {
  claim @is_lined_up_as(result)

  var entries = @line.all().to_list()
  entries.sort_by(entry => entry.1)
  for at in 1..entries.size {
    invariant every j in 0..min(at, entries.size) {
      every i in 0..j { entries[i].1 < entries[j].1 }
    }

    if entries[at - 1].1 == entries[at].1 { panic("no two orders have the same number") }
  }

  prove every name: Name {
    if @line.has(name) {
      any entry in entries { entry.0 == name }
    }
  }

  entries.map(entry => entry.0)
}

// ## Who is blocked

// Returns the services that block a machine, in a fleet that's fully seated. Nothing blocks one
// that's already in an outage.
pub fn Fleet.blockers(self, name: Name) -> List<Name> {
  claim succeeds == @machines.has(name)
  claim if succeeds and @can_trust_holds() {
    every service: Name {
      result.has(service) == (@outage_of(name) is none and @blocks(name, service))
    }
  }

  // Whatever the holds say, nothing is released that a service can't spare.
  claim if succeeds
      and @has_true_counts()
      and @machines.row(name) is some(asked)
      and @outage_of(name) is none {
    every service: Name {
      if @cannot_spare(asked, service) { result.has(service) }
    }
  }

  machine = @machine(name)
  ahead = @holders_ahead(@place(name))
  var blockers = List<Name>()
  if machine.health.outage() is not none { return blockers }
  for done, service in machine.replicas {
    invariant if @can_trust_holds() {
      every other: Name {
        blockers.has(other) == (machine.replicas[..done].has(other) and @blocks(name, other))
      }
    }

    invariant if @has_true_counts() {
      every other in machine.replicas[..done] {
        if @cannot_spare(machine, other) { blockers.has(other) }
      }
    }

    if machine.replicas[..done].has(service) { continue }
    room = @healthy_elsewhere(machine, service) - @required(service)
    if @holds.count_copies(service, ahead, limit: room) > room { blockers.push(service) }
  }

  blockers
}

// The healthy copies that a service would have left without this machine.
pub fn Fleet.healthy_elsewhere(self, machine: Machine, service: Name) -> Int {
  @healthy_count(service)
    - if machine.is_healthy() { copies_in(machine.replicas, service) } else { 0 }
}

// The copies of a service that are held ahead of a place, in a fleet that's fully seated.
pub fn Fleet.held_count(self, service: Name, place: Place) -> Int {
  claim result >= 0
  claim if @can_trust_holds() { result == @held_ahead(service, place) }

  @holds.count_copies(service, @holders_ahead(place), Int.max_value())
}

// Picks out the machines that are ahead of a place and hold their copies.
fn Fleet.holders_ahead(self, place: Place) -> SlotSet {
  claim if @can_trust_holds() {
    every service: Name {
      @holds.copies_among(service, result) == @held_ahead(service, place)
    }
  }

  ahead = @holds.ahead_of(place)
  prove every service: Name {
    if @can_trust_holds() {
      @holds.copies_among(service, ahead) == @held_ahead(service, place)
    }
  } by {
    holders_add_up(self, service, place, ahead)
  }

  ahead
}

// Whether a machine holds its copies, in a fleet that's fully seated.
pub fn Fleet.is_holding(self, name: Name) -> Bool {
  claim if @can_trust_holds() { result == @holds_copies(name) }

  prove if @can_trust_holds() { @holds.lets_hold(name) == @holds_copies(name) } by {
    holding_is_exact(self, name)
  }

  @holds.is_holding(name)
}
