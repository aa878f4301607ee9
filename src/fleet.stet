// The map of the data center: its services, the machines that host their replicas, and which of
// those machines are healthy.
part line, line_lemmas, seats, startup

import server/store
import ./holds { Holds, Place, copies_in, hosts_add_up, last_place }
import ./hosts { SlotSet, max_replicas_per_machine }
import ./names { Name }
import ./rejection { Rejection }
import ./sums { sums_agree }

const max_services = 10_000
const max_machines = 50_000
const max_machines_per_rack = 1_000

// Marking this many of the largest machines edits under 10,000 rows, which suits one change.
pub const machine_batch = 30

pub data Limits {
  silence: Duration,  // how long a machine counts as healthy after its agent calls
  outage: Duration,   // how long a machine has for its bundle before it's late
}

pub data Service { required: Size }

// Outages are numbered from 1, across the whole fleet.
pub type Outage = distinct Int

// A machine counts as down unless it's `healthy`.
pub type Health =
  | healthy(last_heard: Moment)
  | silent               // Its agent hasn't called lately, or ever.
  | maintenance(Outage)  // It has taken a bundle of orders, and hasn't reported healthy since.
  | failed(Outage)       // It was reported down or retired while down, and has yet to recover.

pub fn Health.outage(self) -> Outage? {
  match self {
    :healthy(_) | :silent => none
    :maintenance(outage) | :failed(outage) => outage
  }
}

// When a bundle went out, and whether Fleet.mark_late last found that to be too long ago.
pub data Release { at: Moment, is_late: Bool = false }

// `replicas` names a service once for each copy of it that the machine hosts. Only a machine in
// maintenance has a `release`.
pub data Machine { rack: Name, replicas: List<Name>, health: Health, release: Release? = none }

pub fn Machine.is_healthy(self) -> Bool { @health is :healthy(_) }

pub fn Machine.is_late(self) -> Bool { @release is some(release) and release.is_late }

pub data MachineIndexes {
  rack: store.Index<Name>,
  last_heard: store.Index<Moment>,
  down: store.Index<Name>,       // the machines that aren't healthy, by name
  on_time: store.Index<Moment>,  // These two go by the time of the release.
  late: store.Index<Moment>,
}

pub MachineIndexes is store.Indexes<Name, Machine> {
  fn add_keys(edit self, name: Name, machine: Machine) {
    @rack.add(machine.rack)
    if machine.health is :healthy(last_heard) {
      @last_heard.add(last_heard)
    } else {
      @down.add(name)
    }

    if machine.release is some(release) {
      if release.is_late { @late.add(release.at) } else { @on_time.add(release.at) }
    }
  }
}

// `returning` is the copies on machines that are in maintenance and aren't late.
pub data Counts { healthy: Int = 0, returning: Int = 0 }

pub Counts is store.Row {
  version = 2
  fn upgrade(take healthy: Int) -> Counts { Counts { healthy } }
}

pub type Fleet {
  pub readonly services: store.Table<Name, Service> = store.Table(),
  pub readonly machines: store.Table<Name, Machine, store.InMemory, MachineIndexes> = store.Table(),

  // Each service's copies, so that a call doesn't have to visit all of the service's hosts. A
  // service that has none to count has no row.
  counts: store.Table<Name, Counts> = store.Table(),

  // The place of each machine that has a pending order.
  pub readonly line: store.Table<Name, Place> = store.Table(),

  // All that isn't saved.
  pub readonly holds: Holds = Holds.new(),

  // The machines that were retired during an outage, and haven't been loaded again.
  retired_outages: store.Table<Name, Outage> = store.Table(),

  pub readonly outages_begun: Int = 0,
}

pub Fleet is store.Tables { counts as "healthy_counts" }

pub fn Fleet.new() -> Fleet { Fleet {} }

// ## The terms of the claims

pub spec fn Machine.healthy_copies(self, service: Name) -> Int {
  if @health is :healthy(_) { @replicas.count(replica => replica == service) } else { 0 }
}

// This adds up the machines themselves, and doesn't use the saved counts.
pub spec fn Fleet.healthy_copies(self, service: Name) -> Int {
  @machines.sum(machine => machine.healthy_copies(service))
}

// The copies on a machine that's in maintenance and isn't late.
pub spec fn Machine.returning_copies(self, service: Name) -> Int {
  if @health is :maintenance(_) and @release?.is_late == false {
    @replicas.count(replica => replica == service)
  } else {
    0
  }
}

pub spec fn Fleet.returning_copies(self, service: Name) -> Int {
  @machines.sum(machine => machine.returning_copies(service))
}

pub spec fn Fleet.required_copies(self, service: Name) -> Int {
  @services.row(service)?.required else 0
}

// State.rules proves that every change keeps this true.
pub spec fn Fleet.has_true_counts(self) -> Bool {
  every service: Name {
    (@counts.row(service)?.healthy else 0) == @healthy_copies(service)
      and (@counts.row(service)?.returning else 0) == @returning_copies(service)
  }
}

pub proof fn a_new_fleet_has_true_counts() { claim Fleet {}.has_true_counts() }

// State.rules proves that every change keeps this true, so no replica's requirement is forgotten.
pub spec fn Fleet.hosts_only_known_services(self) -> Bool {
  every name: Name {
    if @machines.row(name) is some(machine) {
      every service in machine.replicas { @services.has(service) }
    }
  }
}

pub proof fn a_new_fleet_hosts_only_known_services() { claim Fleet {}.hosts_only_known_services() }

pub spec fn Fleet.counts_only_the_recent(self, now: Moment, silence_limit: Duration) -> Bool {
  every name: Name {
    if @machines.row(name)?.health is some(:healthy(heard)) { now - silence_limit <= heard <= now }
  }
}

// This is none unless the machine counts as healthy.
pub spec fn Fleet.last_heard(self, name: Name) -> Moment? {
  if @machines.row(name)?.health is some(:healthy(heard)) { heard } else { none }
}

pub spec fn Fleet.is_heard_since(self, name: Name, since: Moment) -> Bool {
  @last_heard(name) is some(heard) and heard >= since
}

pub spec fn Fleet.is_overdue(self, name: Name, now: Moment, silence_limit: Duration) -> Bool {
  @machines.row(name)?.health is some(:healthy(heard))
    and (heard < now - silence_limit or heard > now)
}

// Whether the machine's mark of lateness is wrong.
pub spec fn Fleet.is_mistimed(self, name: Name, now: Moment, outage_limit: Duration) -> Bool {
  @machines.row(name)?.release is some(release)
    and release.is_late != (release.at <= now - outage_limit)
}

pub spec fn Fleet.knows_who_is_late(self, now: Moment, outage_limit: Duration) -> Bool {
  every name: Name { not @is_mistimed(name, now, outage_limit) }
}

// Whether the machine is still in the map or still out of it, with the same rack and replicas.
pub spec fn Fleet.has_same_rack_and_replicas(self, before: Fleet, name: Name) -> Bool {
  @machines.row(name)?.rack == before.machines.row(name)?.rack
    and @machines.row(name)?.replicas == before.machines.row(name)?.replicas
}

// This is none unless the machine is in maintenance.
pub spec fn Fleet.released_at(self, name: Name) -> Moment? {
  if @is_in_maintenance(name) { @machines.row(name)?.release?.at } else { none }
}

spec fn Fleet.differs_only_in_lateness(self, before: Fleet, name: Name) -> Bool {
  @has_same_rack_and_replicas(before, name)
    and @machines.row(name)?.health == before.machines.row(name)?.health
    and @machines.row(name)?.release?.at == before.machines.row(name)?.release?.at
}

// Whether the machine is as it was, but for its mark of lateness, or else was overdue and has only
// been marked silent.
pub spec fn Fleet.has_only_aged(
  self,
  before: Fleet,
  name: Name,
  now: Moment,
  silence_limit: Duration,
) -> Bool {
  @has_same_rack_and_replicas(before, name)
    and @released_at(name) == before.released_at(name)
    and (@machines.row(name)?.health == before.machines.row(name)?.health
      or (before.is_overdue(name, now, silence_limit)
        and @machines.row(name)?.health is some(:silent)))
}

// Whether some machine that was overdue has been marked silent, or a wrong mark of lateness mended.
pub spec fn Fleet.has_marked_one(self, before: Fleet, now: Moment, limits: Limits) -> Bool {
  any name: Name {
    (before.is_overdue(name, now, limits.silence) and @last_heard(name) is none)
      or (before.is_mistimed(name, now, limits.outage)
        and not @is_mistimed(name, now, limits.outage))
  }
}

// Whether each machine that has gone from service into maintenance has left all of its services
// with the copies that they require.
pub spec fn Fleet.released_only_spares(self, before: Fleet) -> Bool {
  every name: Name {
    if @machines.row(name) is some(machine)
        and machine.health is :maintenance(_)
        and before.outage_of(name) is none {
      every service in machine.replicas { @healthy_copies(service) >= @required_copies(service) }
    }
  }
}

pub spec fn Fleet.outage_of(self, name: Name) -> Outage? {
  match @machines.row(name)?.health {
    some(:maintenance(outage) | :failed(outage)) => outage
    else => none
  }
}

// Whether the machine is in an outage, or is out of the map and was in one when it left.
pub spec fn Fleet.owes_health_report(self, name: Name) -> Bool {
  if @machines.has(name) { @outage_of(name) is not none } else { @retired_outages.has(name) }
}

// State.rules proves that every change keeps this true, and that the counter never goes back. So a
// number above the counter has never been given out.
pub spec fn Fleet.has_counted_outages(self) -> Bool {
  every name: Name {
    if @outage_of(name) is some(outage) { Int(outage) <= @outages_begun }
  }
}

pub proof fn a_new_fleet_has_counted_outages() { claim Fleet {}.has_counted_outages() }

// Whether the machine is in an outage that's newer than any that `before` had begun. Then none of
// its copies count, and no health check that was made before can end that outage.
pub spec fn Fleet.has_new_outage(self, before: Fleet, name: Name) -> Bool {
  @outage_of(name) is some(outage) and Int(outage) > before.outages_begun
}

// Whether no machine has gone back to an earlier outage, which a late HEALTHY could then end.
pub spec fn Fleet.reuses_no_outage(self, before: Fleet) -> Bool {
  every name: Name {
    if @outage_of(name) is some(outage) {
      before.outage_of(name) == outage or @has_new_outage(before, name)
    }
  }
}

// Whether the machine hosts the service, which would have too few healthy copies without it.
pub spec fn Fleet.cannot_spare(self, machine: Machine, service: Name) -> Bool {
  machine.replicas.has(service)
    and @healthy_copies(service) - machine.healthy_copies(service) < @required_copies(service)
}

// ## Services

pub fn Fleet.set_service(edit self, name: Name, required: Size) {
  claim if (old self).has_true_holds() { @has_true_holds() }

  if @services.size() >= max_services and not @services.has(name) { fail Rejection.over_quota }
  @services.put(name, Service { required })
  @judge_hosts([name])
}

pub fn Fleet.drop_service(edit self, name: Name) {
  claim if (old self).has_true_holds() { @has_true_holds() }

  if not @hosts_of(name).is_empty() { fail Rejection.in_use }
  @services.remove(name)
  @judge_hosts([name])
}

pub fn Fleet.required(self, service: Name) -> Size {
  @services.get(service)?.required else panic("a service stays in the map while it has a host")
}

pub fn Fleet.healthy_count(self, service: Name) -> Int { @counts.get(service)?.healthy else 0 }

pub fn Fleet.hosts_of(self, service: Name) -> List<Name> {
  claim if succeeds and result.is_empty() {
    every name: Name {
      if @machines.row(name) is some(machine) { not machine.replicas.has(service) }
    }
  }

  if not @services.has(service) { fail Rejection.no_such_service }
  var hosts = List<Name>()
  for row in @machines.all() {
    if row.value().replicas.has(service) { hosts.push(row.key()) }
  }

  hosts
}

// ## Machines

pub fn Fleet.machine(self, name: Name) -> Machine {
  @machines.get(name) else fail Rejection.no_such_machine
}

pub fn Fleet.machines_in(self, rack: Name) -> List<Name> {
  claim every name: Name {
    (succeeds and result.has(name)) == (@machines.row(name)?.rack == rack)
  }

  names = @machines.all_with_key(it => it.rack, rack).keys()
  if names.is_empty() { fail Rejection.no_such_rack }
  names
}

// Adds a machine, or replaces its rack and its replicas and leaves its health as it is.
pub fn Fleet.set_machine(edit self, name: Name, rack: Name, take replicas: List<Name>) {
  claim if (old self).has_true_counts() { @has_true_counts() }
  claim if (old self).has_true_holds() { @has_true_holds() }

  if @services.has(rack) { fail Rejection.rack_is_service }
  if replicas.size > max_replicas_per_machine { fail Rejection.over_quota }
  if not replicas.all(service => @services.has(service)) { fail Rejection.no_such_service }
  health = @machines.get(name)?.health else @admit(name)
  @put_machine(name, Machine { rack, replicas, health, release: @machines.get(name)?.release })
  if @machines.size() > max_machines { fail Rejection.over_quota }
  if @machines.count_by(it => it.rack, rack) > max_machines_per_rack { fail Rejection.over_quota }
}

// Returns the health that a machine joins the map with. One that left during an outage comes back
// in a new one, since anything may have happened to it meanwhile.
fn Fleet.admit(edit self, name: Name) -> Health {
  if not @retired_outages.has(name) { return :silent }
  @retired_outages.remove(name)
  :failed(@new_outage())
}

pub fn Fleet.retire_machine(edit self, name: Name) {
  claim if (old self).has_true_counts() { @has_true_counts() }
  claim if (old self).has_true_holds() { @has_true_holds() }

  machine = @machine(name)
  if machine.health.outage() is some(outage) { @retired_outages.put(name, outage) }
  @put_machine(name, none)
}

// ## Health

pub fn Fleet.is_in_maintenance(self, name: Name) -> Bool {
  @machines.get(name)?.health is some(:maintenance(_))
}

// A machine that stays in maintenance keeps the time of its release.
pub fn Fleet.set_health(edit self, name: Name, health: Health) {
  machine = @machine(name)
  release = if health is :maintenance(_) { machine.release } else { none }
  @put_machine(name, Machine { ..machine, health, release })
}

// Returns a copy of the fleet that's fully seated, and in which the machine is healthy if it was
// silent.
pub fn Fleet.as_if_heard_from(self, name: Name) -> Fleet {
  claim succeeds == @machines.has(name)
  claim if succeeds and @has_true_counts_and_holds() { result.can_trust_holds() }
  claim if succeeds {
    identical(result.services, @services)
      and identical(result.line, @line)
      and result.has_same_rack_and_replicas(self, name)
      and result.outage_of(name) == @outage_of(name)
      and result.machines.row(name)?.health is not some(:silent)
  }

  claim if succeeds {
    every other: Name {
      if other != name or @outage_of(name) is not none {
        identical(result.machines.row(other), @machines.row(other))
      }
    }
  }

  // The copy is never aged or saved, so nothing reads when it was heard from, and any time will do.
  var fleet = copy self
  if @machine(name).health is :silent { fleet.set_health(name, :healthy(Moment.epoch())) }
  fleet.fully_seated()
}

// Puts a machine in a new outage, for a bundle that goes out now.
pub fn Fleet.begin_maintenance(edit self, name: Name, now: Moment) -> Outage {
  outage = @new_outage()
  machine = @machine(name)
  @put_machine(name, Machine {
    ..machine,
    health: :maintenance(outage),
    release: Release { at: now },
  })

  outage
}

// Returns the machines whose bundles went out before the times of releases were saved.
pub fn Fleet.undated(self) -> List<Name> {
  @machines.all_by(it => it.down).keys().filter(name => {
    @is_in_maintenance(name) and @machines.get(name)?.release is none
  })
}

pub fn Fleet.date_release(edit self, name: Name, now: Moment) {
  // It changes nothing but the time of a release that had none.
  claim every other: Name {
    @has_same_rack_and_replicas(old self, other)
      and @machines.row(other)?.health == (old @machines).row(other)?.health
      and @released_at(other)
        == if other == name and @is_in_maintenance(name) {
          (old self).released_at(name) else now
        } else {
          (old self).released_at(other)
        }
  }

  machine = @machines.get(name) else panic("an undated machine is in the map")
  if machine.health is :maintenance(_) and machine.release is none {
    @put_machine(name, Machine { ..machine, release: Release { at: now } })
  }
}

pub fn Fleet.new_outage(edit self) -> Outage {
  @outages_begun += 1
  Outage(@outages_begun)
}

// Returns up to `most` of the machines that count as healthy but have been quiet for too long. A
// time that's later than now means that the clock was set back, so that machine may have been quiet
// for any length of time.
pub fn Fleet.overdue(self, now: Moment, silence_limit: Duration, most: Size) -> List<Name> {
  claim every name in result { @is_overdue(name, now, silence_limit) }
  claim if most > 0 {
    result.is_empty() == @counts_only_the_recent(now, silence_limit)
  }

  quiet = @machines.all_by(it => it.last_heard).before(now - silence_limit).limit(most).keys()
  quiet + @machines.all_by(it => it.last_heard).after(now).limit(most - quiet.size).keys()
}

// Marks up to `most` overdue machines as silent, and returns whether that was all of them.
pub fn Fleet.mark_silent(
  edit self,
  now: Moment,
  silence_limit: Duration,
  most: Size = machine_batch,
) -> Bool {
  claim if succeeds and result { @counts_only_the_recent(now, silence_limit) }
  claim if succeeds and not result and most > 0 {
    any name: Name {
      (old self).is_overdue(name, now, silence_limit) and @last_heard(name) is none
    }
  }

  claim succeeds and @outages_begun == old @outages_begun
  claim every name: Name { @has_only_aged(old self, name, now, silence_limit) }
  claim every name: Name {
    @machines.row(name)?.release is none
      or @machines.row(name)?.release == (old @machines).row(name)?.release
  }

  claim if (old self).has_true_counts() { @has_true_counts() }
  claim if (old self).has_true_holds() { @has_true_holds() }

  names = @overdue(now, silence_limit, most)
  for done, name in names {
    invariant if done > 0 { @last_heard(names[0]) is none }

    @set_health(name, :silent)
  }

  @overdue(now, silence_limit, 1).is_empty()
}

// Returns up to `most` of the machines whose mark of lateness is wrong. One that's marked late is
// among them if the clock was set back, or the limit raised.
pub fn Fleet.mistimed(self, now: Moment, outage_limit: Duration, most: Size) -> List<Name> {
  claim every name in result { @is_mistimed(name, now, outage_limit) }
  claim if most > 0 { result.is_empty() == @knows_who_is_late(now, outage_limit) }

  due = @machines.all_by(it => it.on_time).through(now - outage_limit).limit(most).keys()
  due + @machines.all_by(it => it.late).after(now - outage_limit).limit(most - due.size).keys()
}

// Corrects up to `most` marks of lateness, and returns whether that was all of them.
pub fn Fleet.mark_late(
  edit self,
  now: Moment,
  outage_limit: Duration,
  most: Size = machine_batch,
) -> Bool {
  claim if succeeds and result { @knows_who_is_late(now, outage_limit) }
  claim if succeeds and not result and most > 0 {
    any name: Name {
      (old self).is_mistimed(name, now, outage_limit) and not @is_mistimed(name, now, outage_limit)
    }
  }

  claim succeeds and @outages_begun == old @outages_begun
  claim every name: Name { @differs_only_in_lateness(old self, name) }
  claim if (old self).has_true_counts() { @has_true_counts() }
  claim if (old self).has_true_holds() { @has_true_holds() }

  names = @mistimed(now, outage_limit, most)
  for done, name in names {
    invariant if done > 0 { not @is_mistimed(names[0], now, outage_limit) }

    machine = @machine(name)
    at = machine.release?.at else panic("a mistimed machine has a release")
    @put_machine(name, Machine {
      ..machine,
      release: Release { at, is_late: at <= now - outage_limit },
    })
  }

  @mistimed(now, outage_limit, 1).is_empty()
}

// Marks a batch of the machines that time has caught up with, and returns whether that was all.
pub fn Fleet.age(edit self, now: Moment, limits: Limits) -> Bool {
  claim if succeeds and result {
    @counts_only_the_recent(now, limits.silence) and @knows_who_is_late(now, limits.outage)
  }

  claim if succeeds and not result { @has_marked_one(old self, now, limits) }
  claim succeeds and @outages_begun == old @outages_begun
  claim every name: Name { @has_only_aged(old self, name, now, limits.silence) }
  claim if (old self).has_true_counts() { @has_true_counts() }
  claim if (old self).has_true_holds() { @has_true_holds() }
  claim every name: Name { @outage_of(name) == (old self).outage_of(name) }

  @mark_silent(now, limits.silence) and @mark_late(now, limits.outage)
}

pub fn Fleet.needs_aging(self, now: Moment, limits: Limits) -> Bool {
  not (@overdue(now, limits.silence, 1).is_empty() and @mistimed(now, limits.outage, 1).is_empty())
}

// Adds, replaces or removes a machine, and keeps the counts and the holds in step.
fn Fleet.put_machine(edit self, name: Name, machine: Machine?) {
  claim identical(@machines.row(name), machine) and @machines.differs_only_at(old @machines, name)
  claim if (old self).has_true_counts() { @has_true_counts() }
  claim if (old self).has_true_holds() { @has_true_holds() }

  before = @machines.get(name)
  if machine is some(given) { @machines.put(name, given) } else { @machines.remove(name) }

  // Most calls change only the time that the machine was last heard.
  (old_share, new_share) = (Share.of(before), Share.of(machine))
  if old_share != new_share {
    add_to_counts(edit @counts, old_share, -1)
    add_to_counts(edit @counts, new_share, 1)
    @judge_hosts(old_share.replicas + new_share.replicas)
  }

  @reseat(name, before?.replicas else [])
}

// What a machine adds to its services' counts: the replicas that are healthy, or else returning.
data Share { replicas: List<Name> = [], is_healthy: Bool = false }

fn Share.of(machine: Machine?) -> Share {
  match machine {
    some(Machine { health: :healthy(_), replicas, .. }) => Share { replicas, is_healthy: true }
    some(Machine {
      health: :maintenance(_),
      release: some(Release { is_late: false, .. }),
      replicas,
      ..,
    }) => Share { replicas }
    else => Share {}
  }
}

// Adds `step` to a service's count for each of its copies in the share.
fn add_to_counts(edit counts: store.Table<Name, Counts>, share: Share, step: Int) {
  claim every service: Name {
    has_gained_copies(
      counts,
      old counts,
      service,
      share.is_healthy,
      step * copies_in(share.replicas, service),
    )
  }

  for done, service in share.replicas {
    invariant every name: Name {
      has_gained_copies(
        counts,
        old counts,
        name,
        share.is_healthy,
        step * copies_in(share.replicas[..done], name),
      )
    }

    var count = counts.get(service) else Counts {}
    if share.is_healthy { count.healthy += step } else { count.returning += step }
    if count == Counts {} { counts.remove(service) } else { counts.put(service, count) }
  }
}

spec fn has_gained_copies(
  counts: store.Table<Name, Counts>,
  before: store.Table<Name, Counts>,
  service: Name,
  is_healthy: Bool,
  gain: Int,
) -> Bool {
  (counts.row(service)?.healthy else 0)
      == (before.row(service)?.healthy else 0) + (if is_healthy { gain } else { 0 })
    and (counts.row(service)?.returning else 0)
      == (before.row(service)?.returning else 0) + (if is_healthy { 0 } else { gain })
}
