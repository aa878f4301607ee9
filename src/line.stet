// The line that machines wait in, and which services block each of them.
part of fleet

// ## The line

pub fn Fleet.set_place(edit self, name: Name, place: Place?) {
  if @line.get(name) == place { return }
  if place is some(given) { @line.put(name, given) } else { @line.remove(name) }
  @holds.mark(name)
}

pub fn Fleet.place(self, name: Name) -> Place { @line.get(name) else last_place }

pub fn Fleet.machines_in_line(self) -> List<Name> {
  @line.all().to_list().sorted_by(((_, place)) => place).map(((name, _)) => name)
}

// Brings the holds of up to `most` machines up to date, and returns whether that was all of them.
pub fn Fleet.settle(edit self, most: Size = machine_batch) -> Bool {
  if not @holds.has_begun() { @holds.begin(@line.all().keys()) }
  for name in @holds.stale.all().limit(most).keys() { @holds.set_seat(name, @seat(name)) }
  @holds.is_settled()
}

// The copies that a service could lose, were every machine in maintenance that isn't late healthy
// again.
fn Fleet.spare(self, service: Name) -> Int {
  counts = @counts.get(service) else Counts {}
  counts.healthy + counts.returning - (@services.get(service)?.required else 0)
}

fn Fleet.seat(self, name: Name) -> Seat? {
  place = try @line.get(name)
  machine = try @machines.get(name)
  if not machine.is_healthy() { return none }
  replicas = machine.replicas
  stuck_on = replicas.first_where(service => copies_in(replicas, service) > @spare(service))
  Seat { place, replicas, stuck_on }
}

pub fn Fleet.settled(self) -> Fleet {
  var fleet = copy self
  while not fleet.settle() {}
  fleet
}

// Returns a copy of the fleet that's settled, and in which the machine is healthy if it was silent.
pub fn Fleet.as_if_heard_from(self, name: Name) -> Fleet {
  var fleet = copy self
  if @machine(name).health is :silent { fleet.set_health(name, :healthy(Moment.epoch())) }
  fleet.settled()
}

// ## What a service can spare

// The healthy copies that a service would have left without this machine.
pub fn Fleet.healthy_elsewhere(self, machine: Machine, service: Name) -> Int {
  @healthy_count(service) - machine.serving().count(replica => replica == service)
}

// Returns the services that block a machine, in a fleet that's settled. Nothing blocks one that's
// already in an outage.
pub fn Fleet.blockers(self, machine: Machine, place: Place) -> List<Name> {
  claim if @has_true_counts() {
    every service: Name {
      result.has(service)
        == (machine.health is :healthy(_) | :silent and @cannot_spare(machine, service))
    }
  }

  var blockers = List<Name>()
  if machine.health.outage() is not none { return blockers }
  for service in machine.replicas {
    free = @healthy_elsewhere(machine, service) - @holds.held_ahead(service, place)
    if free < @required(service) { blockers.push_unique(service) }
  }

  blockers
}

// Returns the first `most` of each service's hosts that aren't healthy, by name.
pub fn Fleet.down_hosts(self, services: [Name], most: Size) -> Map<Name, List<Name>> {
  var hosts = Map.of(services, service => (service, List<Name>()))
  for row in @machines.all_by(it => it.down) {
    if hosts.all((_, names) => names.size == most) { break }
    for service in row.value().replicas {
      if edit hosts.get(service) is some(names) and names.size < most {
        names.push_unique(row.key())
      }
    }
  }

  hosts
}
