// Keeps the holds in step with the map and the line. Each machine in line has a seat there.
part of fleet

// ## The terms of the claims

// Whether the machine's seat has its place, its health and its replicas. One that's in line lacks a
// seat only after a start, until its turn comes.
spec fn Fleet.has_true_seat(self, name: Name) -> Bool {
  match @holds.stance(name) {
    none => not @line.has(name) or not @holds.has_listed_line() or @holds.unseated.has(name)
    some((place, is_healthy)) => @line.row(name) == place
      and is_healthy == (@last_heard(name) is not none)
      and @holds.lists(name, @replicas_of(name))
  }
}

spec fn Fleet.is_judged(self, service: Name) -> Bool {
  @holds.capped_spare(service) is none
    or @holds.capped_spare(service)
      == min(spare_in(@counts, @services, service), max_replicas_per_machine)
}

spec fn spare_in(
  counts: store.Table<Name, Counts>,
  services: store.Table<Name, Service>,
  service: Name,
) -> Int {
  (counts.row(service)?.healthy else 0)
    + (counts.row(service)?.returning else 0)
    - (services.row(service)?.required else 0)
}

// Whether the holds are right for every machine that has a seat. State.rules proves that every
// change keeps this true.
pub spec fn Fleet.has_true_holds(self) -> Bool {
  opaque
  @holds.are_valid()
    and (every name: Name { @has_true_seat(name) })
    and every service: Name { @is_judged(service) }
}

// The same, but for one machine that has been edited. Any seat that it has still lists `replicas`.
spec fn Fleet.has_true_holds_but_for(self, edited: Name, replicas: [Name]) -> Bool {
  @holds.are_valid()
    and (@holds.stance(edited) is none or @holds.lists(edited, replicas))
    and (every name: Name { name == edited or @has_true_seat(name) })
    and every service: Name { @is_judged(service) }
}

// This is so between any two changes, even just after a start.
pub spec fn Fleet.has_true_counts_and_holds(self) -> Bool {
  @has_true_counts() and @has_true_holds()
}

// Whether the holds are right, and leave out no machine in line. Only then can they judge a call.
pub spec fn Fleet.can_trust_holds(self) -> Bool {
  @has_true_counts_and_holds() and @has_nobody_to_seat()
}

// ## After an edit

// Brings a machine's seat up to date. If it has one, that lists `seated_with`.
fn Fleet.reseat(edit self, name: Name, seated_with: [Name]) {
  claim if (old self).has_true_holds_but_for(name, seated_with) {
    @has_true_holds() and (@holds.stance(name) is not none) == @line.has(name)
  }

  place = @line.get(name) else return @holds.remove_seat(name, seated_with)
  replicas = @replicas_of(name)
  is_healthy = @machines.get(name)?.health is some(:healthy(_))
  if @holds.has_seat(name) and replicas == seated_with {
    return @holds.update_seat(name, place, is_healthy)
  }

  @holds.remove_seat(name, seated_with)
  @holds.add_seat(name, place, is_healthy, replicas)
  @judge_hosts(replicas)
}

fn Fleet.replicas_of(self, name: Name) -> List<Name> { @machines.get(name)?.replicas else [] }

// Call this after any edit to what these services can spare.
fn Fleet.judge_hosts(edit self, services: [Name]) {
  claim if (old @holds).are_valid() {
    @holds.are_valid() and every name: Name { @holds.keep(old @holds, name) }
  }

  claim every service: Name {
    if services.has(service) or (old self).is_judged(service) { @is_judged(service) }
  }

  for done, service in services {
    invariant if (old @holds).are_valid() {
      @holds.are_valid() and every name: Name { @holds.keep(old @holds, name) }
    }

    invariant every other: Name {
      if services[..done].has(other) or (old self).is_judged(other) { @is_judged(other) }
    }

    @holds.set_spare(service, @spare(service))
  }
}

// The copies that a service could lose, were every machine in maintenance that isn't late healthy
// again.
fn Fleet.spare(self, service: Name) -> Int {
  claim result == spare_in(@counts, @services, service)

  counts = @counts.get(service) else Counts {}
  counts.healthy + counts.returning - (@services.get(service)?.required else 0)
}
