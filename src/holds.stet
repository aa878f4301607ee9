// Which machines in line hold their copies. None of it is saved, since it all follows from the map
// and the line.
//
// One accident can stop the whole line from holding, so that mustn't take a row for each machine.
// Each has a seat in one list instead, and each service lists the seats of its hosts. Going through
// those takes nanoseconds for each, so every change keeps them right, and only a machine that joins
// the line or gains a replica takes more memory.
import server/store
import ./hosts { Host, Hosts, Slot, SlotSet, max_replicas_per_machine }
import ./names { Name }
import ./paged { Paged }
import ./sums { sums_agree }

// A position in the line. The lower one is ahead.
pub type Place = Int where 0 <= it <= last_place

// This is behind every machine that's in line.
pub const last_place = 1 << 54

// A machine that's in line. `shortfalls` is how many of its services couldn't spare it.
data Seat { place: Place, is_healthy: Bool, shortfalls: Int = 0 }

fn Seat.is_holding(self) -> Bool { @is_healthy and @shortfalls == 0 }

fn Seat.holds_ahead_of(self, place: Place) -> Bool { @place < place and @is_holding() }

type HostTable = store.Table<Name, Hosts, store.Unsaved>

pub type Holds {
  // Each machine's slot, each slot's machine, and the slots that can be used again.
  slots: store.Table<Name, Slot, store.Unsaved> = store.Table(),
  owners: store.Table<Slot, Name, store.Unsaved> = store.Table(),
  free: store.Table<Slot, Bool, store.Unsaved> = store.Table(),

  // The seats, by slot. This has one row at most, since only a table can be left unsaved.
  seat_list: store.Table<Int, Paged<Seat>, store.Unsaved> = store.Table(),

  // A service has a row while it has a host in line.
  hosts: HostTable = store.Table(),

  // The machines that were in line at the start, and have yet to be seated.
  pub readonly unseated: store.Table<Name, Bool, store.Unsaved> = store.Table(),

  // This has a row once `unseated` has been filled, since that's also empty before then. A plain
  // Bool would be saved, and so would still be set after the next start.
  line_was_listed: store.Table<Int, Bool, store.Unsaved> = store.Table(),
}

pub Holds is store.Tables

pub fn Holds.new() -> Holds { Holds {} }

pub fn copies_in(replicas: [Name], service: Name) -> Int {
  replicas.count(replica => replica == service)
}

// ## The terms of the claims

// The machine's place and whether it's healthy, if it has a seat.
pub spec fn Holds.stance(self, machine: Name) -> (Place, Bool)? {
  if @slots.row(machine) is some(slot) and @seats().items.get(slot) is some(seat) {
    (seat.place, seat.is_healthy)
  } else {
    none
  }
}

// The copies of a service that are listed for a machine.
pub spec fn Holds.copies(self, machine: Name, service: Name) -> Int {
  claim result == 0 or @capped_spare(service) is not none

  if @slots.row(machine) is some(slot) { copies_at(@hosts, slot, service) } else { 0 }
}

// What a service's hosts were last judged by, if it has any in line. See `Hosts.capped_spare`.
pub spec fn Holds.capped_spare(self, service: Name) -> Int? { @hosts.row(service)?.capped_spare }

pub spec fn Holds.has_listed_line(self) -> Bool { @line_was_listed.row(0) is not none }

pub spec fn Holds.lists(self, machine: Name, replicas: [Name]) -> Bool {
  every service: Name { @copies(machine, service) == copies_in(replicas, service) }
}

// Whether the machine has the seat and the copies that it had, or still has none.
pub spec fn Holds.keep(self, before: Holds, machine: Name) -> Bool {
  @stance(machine) == before.stance(machine)
    and every service: Name { @copies(machine, service) == before.copies(machine, service) }
}

pub spec fn Holds.keep_all_but(self, before: Holds, machine: Name) -> Bool {
  every other: Name { other == machine or @keep(before, other) }
}

pub spec fn Holds.is_among(self, machine: Name, ahead: SlotSet) -> Bool {
  @slots.row(machine) is some(slot) and ahead.get(slot) == true
}

pub spec fn Holds.copies_if_among(self, machine: Name?, service: Name, ahead: SlotSet) -> Int {
  if machine is some(name) and @is_among(name, ahead) { @copies(name, service) } else { 0 }
}

pub spec fn Holds.copies_among(self, service: Name, ahead: SlotSet) -> Int {
  opaque
  if @hosts.row(service) is some(hosts) {
    hosts.list.items.sum(host => host.copies_if(ahead))
  } else {
    0
  }
}

// Whether the machine is healthy, and none of its services was last judged unable to spare it.
pub spec fn Holds.lets_hold(self, machine: Name) -> Bool {
  @stance(machine) is some((_, true)) and every service: Name {
    if @capped_spare(service) is some(capped) { @copies(machine, service) <= max(capped, 0) }
  }
}

spec fn copies_at(hosts: HostTable, slot: Slot, service: Name) -> Int {
  if hosts.row(service) is some(row) { row.copies(slot) } else { 0 }
}

spec fn shortfall(hosts: Hosts?, slot: Slot) -> Int {
  if hosts is some(given) and given.cannot_spare(slot) { 1 } else { 0 }
}

spec fn shortfalls_at(hosts: HostTable, slot: Slot) -> Int {
  hosts.sum(row => shortfall(row, slot))
}

// Whether the tables agree with each other.
pub spec fn Holds.are_valid(self) -> Bool {
  opaque
  (every machine: Name {
    if @slots.row(machine) is some(slot) { @owners.row(slot) == machine }
  })
    and (every slot: Slot {
      if @owners.row(slot) is some(machine) {
        @slots.row(machine) == slot
          and slot < @seats().items.size
          and @seats().items[slot].shortfalls == shortfalls_at(@hosts, slot)
      }
    })
    and (every service: Name {
      if @hosts.row(service) is some(hosts) { hosts.are_distinct() }
    })
    and every service: Name, slot: Slot {
      copies_at(@hosts, slot, service) == 0 or @owners.has(slot)
    }
}

pub proof fn new_holds_are_valid() { claim Holds {}.are_valid() }

// ## Reading

fn Holds.seats(self) -> Paged<Seat> { @seat_list.get(0) else Paged.new() }

pub fn Holds.has_seat(self, machine: Name) -> Bool {
  claim if @are_valid() { result == (@stance(machine) is not none) }

  @slots.has(machine)
}

pub fn Holds.is_holding(self, machine: Name) -> Bool {
  claim if @are_valid() { result == @lets_hold(machine) }

  proof a_seat_is_exact(self, machine)
  @slots.get(machine) is some(slot) and @seats().get(slot).is_holding()
}

// Returns the slots of the machines that are ahead of the place and hold their copies.
pub fn Holds.ahead_of(self, place: Place) -> SlotSet {
  claim if @are_valid() {
    every machine: Name {
      @is_among(machine, result)
        == (@lets_hold(machine) and @stance(machine) is some((own, _)) and own < place)
    }
  }

  seats = @seats()
  var ahead: SlotSet = []
  while ahead.size < seats.size {
    invariant every at in 0..ahead.size { ahead[at] == seats.items[at].holds_ahead_of(place) }

    ahead.append(seats.run_from(ahead.size).map(seat => seat.holds_ahead_of(place)))
  }

  prove every machine: Name {
    if @are_valid() and @slots.row(machine) is some(slot) {
      seats.items[slot].is_holding() == @lets_hold(machine)
    }
  } by {
    a_seat_is_exact(self, machine)
  }

  if not ahead.has(true) { ahead.clear() }
  ahead
}

// Adds up a service's copies on the machines that are `ahead`, but may stop once they're over
// `limit`.
pub fn Holds.count_copies(self, service: Name, ahead: SlotSet, limit: Int) -> Int {
  spec total = @copies_among(service, ahead)

  claim result >= 0 and (result == total or limit < result <= total)

  @hosts.read(service, hosts => hosts.count_copies(ahead, limit)) else 0
}

// Returns the first `most` of the machines that are `ahead` and host the service.
pub fn Holds.first_hosts(self, service: Name, ahead: SlotSet, most: Size) -> List<Name> {
  hosts = @hosts.get(service) else return []
  seats = @seats()
  var first = List<Slot>()
  for at in 0..hosts.list.size {
    slot = hosts.list.get(at).slot
    if ahead.get(slot) != true { continue }
    place = seats.get(slot).place
    if first.size == most and first.last() is some(last) and seats.get(last).place < place {
      continue
    }

    first.insert(first.count(other => seats.get(other).place < place), slot)
    first.truncate(most)
  }

  first.map(slot => @owners.get(slot) else panic("a host's slot has an owner"))
}

// ## Editing

// Seats a machine that has no seat. Call `set_spare` for each of its services afterward.
pub fn Holds.add_seat(edit self, machine: Name, place: Place, is_healthy: Bool, replicas: [Name]) {
  claim if (old self).are_valid() {
    @are_valid()
      and @stance(machine) == (place, is_healthy)
      and @lists(machine, replicas)
      and @keep_all_but(old self, machine)
  }

  claim every service: Name {
    replicas.has(service) or @capped_spare(service) == (old self).capped_spare(service)
  }

  slot = @take_slot(machine, Seat { place, is_healthy })
  for done, service in replicas {
    invariant @slots.row(machine) == slot
    invariant if (old self).are_valid() {
      @are_valid()
        and @stance(machine) == (place, is_healthy)
        and @keep_all_but(old self, machine)
        and every other: Name {
          @copies(machine, other)
            == if replicas[..done].has(other) { copies_in(replicas, other) } else { 0 }
        }
    }

    invariant every other: Name {
      replicas.has(other) or @capped_spare(other) == (old self).capped_spare(other)
    }

    if replicas[..done].has(service) { continue }
    @add_host(service, Host { slot, copies: u16(copies_in(replicas, service)) })
  }
}

pub fn Holds.update_seat(edit self, machine: Name, place: Place, is_healthy: Bool) {
  claim if (old self).are_valid() {
    @are_valid() and @stance(machine) == (place, is_healthy) and @keep_all_but(old self, machine)
  }

  claim every service: Name {
    @capped_spare(service) == (old self).capped_spare(service)
      and @copies(machine, service) == (old self).copies(machine, service)
  }

  slot = @slots.get(machine) else panic("only a machine that has a seat is updated")
  var seats = @seats()
  was = seats.get(slot)
  if was.place == place and was.is_healthy == is_healthy { return }
  seats.set(slot, Seat { ..was, place, is_healthy })
  @seat_list.put(0, seats)
}

// Takes away the machine's seat, if it has one. `replicas` are those that it was seated with.
pub fn Holds.remove_seat(edit self, machine: Name, replicas: [Name]) {
  spec was_listed = (old self).are_valid()
    and ((old self).stance(machine) is none or (old self).lists(machine, replicas))

  claim if was_listed {
    @are_valid() and @stance(machine) is none and @keep_all_but(old self, machine)
  }

  claim every service: Name {
    @capped_spare(service) is none or @capped_spare(service) == (old self).capped_spare(service)
  }

  slot = @slots.get(machine) else return
  for done, service in replicas {
    invariant @slots.row(machine) == slot
    invariant if was_listed {
      @are_valid() and @keep_all_but(old self, machine) and every other: Name {
        @copies(machine, other) == 0 or (replicas.has(other) and not replicas[..done].has(other))
      }
    }

    invariant every other: Name {
      @capped_spare(other) is none or @capped_spare(other) == (old self).capped_spare(other)
    }

    if not replicas[..done].has(service) { @remove_host(service, slot) }
  }

  @free_slot(machine, slot)
}

// Judges a service's hosts again, now that it can spare this many copies.
pub fn Holds.set_spare(edit self, service: Name, spare: Int) {
  claim if (old self).are_valid() {
    @are_valid() and every machine: Name { @keep(old self, machine) }
  }

  claim @capped_spare(service) is none
    or @capped_spare(service) == min(spare, max_replicas_per_machine)
  claim every other: Name {
    other == service or @capped_spare(other) == (old self).capped_spare(other)
  }

  capped_spare = min(spare, max_replicas_per_machine)
  was = @hosts.read(service, hosts => hosts.capped_spare) else return
  if was == capped_spare { return }
  hosts = @hosts.get(service) else return
  changed = hosts.slots_between(min(was, capped_spare), max(was, capped_spare))
  step = if capped_spare < was { 1 } else { -1 }
  @put_hosts(service, Hosts { ..hosts, capped_spare }, changed, step)
}

fn Holds.take_slot(edit self, machine: Name, seat: Seat) -> Slot {
  claim @slots.row(machine) == result and identical(@hosts, old @hosts)
  claim if (old self).are_valid() and seat.shortfalls == 0 {
    @are_valid()
      and @stance(machine) == (seat.place, seat.is_healthy)
      and @keep_all_but(old self, machine)
      and every service: Name { @copies(machine, service) == 0 }
  }

  var seats = @seats()
  slot = @free.all().limit(1).keys().first() else Slot(seats.size)
  if slot == seats.size { seats.push(seat) } else { seats.set(slot, seat) }
  proof no_shortfalls(@hosts, slot)
  @seat_list.put(0, seats)
  @free.remove(slot)
  @owners.insert(slot, machine)
  @slots.insert(machine, slot)
  slot
}

fn Holds.free_slot(edit self, machine: Name, slot: Slot) {
  claim identical(@hosts, old @hosts)
    and @stance(machine) is none
    and @keep_all_but(old self, machine)
  claim if (old self).are_valid()
      and (old @slots).row(machine) == slot
      and every service: Name { (old self).copies(machine, service) == 0 } {
    @are_valid()
  }

  @slots.remove(machine)
  @owners.remove(slot)
  @free.put(slot, true)
}

// Whether all that has changed is the copies of one service in one slot, and so its shortfalls.
spec fn Holds.change_only(self, before: Holds, service: Name, slot: Slot, copies: Int) -> Bool {
  @are_valid() and every machine: Name {
    @stance(machine) == before.stance(machine) and every other: Name {
      @copies(machine, other)
        == if other == service and @slots.row(machine) == slot {
          copies
        } else {
          before.copies(machine, other)
        }
    }
  }
}

fn Holds.add_host(edit self, service: Name, host: Host) {
  claim identical(@slots, old @slots)
  claim every other: Name {
    other == service or @capped_spare(other) == (old self).capped_spare(other)
  }

  claim if (old self).are_valid()
      and any machine: Name { @slots.row(machine) == host.slot }
      and copies_at(old @hosts, host.slot, service) == 0 {
    @change_only(old self, service, host.slot, host.copies)
  }

  var hosts = @hosts.get(service) else Hosts {}
  hosts.add(host)
  changed: List<Slot> = if host.copies > hosts.capped_spare { [host.slot] } else { [] }
  @put_hosts(service, hosts, changed, 1)
}

fn Holds.remove_host(edit self, service: Name, slot: Slot) {
  claim identical(@slots, old @slots)
  claim every other: Name {
    @capped_spare(other) is none or @capped_spare(other) == (old self).capped_spare(other)
  }

  claim if (old self).are_valid() { @change_only(old self, service, slot, 0) }

  var hosts = @hosts.get(service) else return
  copies = hosts.remove(slot)
  changed: List<Slot> = if copies > max(hosts.capped_spare, 0) { [slot] } else { [] }
  @put_hosts(service, hosts, changed, -1)
}

// Replaces a service's hosts, which adds `step` to the shortfalls of those that have `changed`.
fn Holds.put_hosts(edit self, service: Name, take hosts: Hosts, changed: [Slot], step: Int) {
  claim identical(@slots, old @slots) and @hosts.differs_only_at(old @hosts, service)
  claim @capped_spare(service) is none or @capped_spare(service) == hosts.capped_spare
  claim every slot: Slot { copies_at(@hosts, slot, service) == hosts.copies(slot) }
  claim every machine: Name { @stance(machine) == (old self).stance(machine) }
  claim if (old self).are_valid()
      and hosts.are_distinct()
      and (every slot: Slot { hosts.copies(slot) == 0 or @owners.has(slot) })
      and every slot: Slot {
        shortfall(hosts, slot) - shortfall((old @hosts).row(service), slot)
          == step * changed.count(it => it == slot)
      } {
    @are_valid()
  }

  if not changed.is_empty() { @seat_list.put(0, with_shortfalls(@seats(), changed, step)) }
  if hosts.list.size == 0 { @hosts.remove(service) } else { @hosts.put(service, hosts) }
}

fn with_shortfalls(before: Paged<Seat>, changed: [Slot], step: Int) -> Paged<Seat> {
  claim has_gained_shortfalls(result.items, before.items, changed, step)

  var seats = copy before
  for done, slot in changed {
    invariant has_gained_shortfalls(seats.items, before.items, changed[..done], step)

    seat = seats.get(slot)
    seats.set(slot, Seat { ..seat, shortfalls: seat.shortfalls + step })
  }

  seats
}

spec fn has_gained_shortfalls(seats: [Seat], before: [Seat], changed: [Slot], step: Int) -> Bool {
  seats.size == before.size and every slot: Slot {
    if slot < before.size {
      seats[slot].place == before[slot].place
        and seats[slot].is_healthy == before[slot].is_healthy
        and seats[slot].shortfalls
          == before[slot].shortfalls + step * changed.count(it => it == slot)
    }
  }
}

// ## After a start

pub fn Holds.needs_line_listed(self) -> Bool {
  claim result == not @has_listed_line()

  not @line_was_listed.has(0)
}

// Notes that each of the machines in line needs a seat.
pub fn Holds.list_line(edit self, line: [Name]) {
  claim @has_listed_line()
  claim every machine: Name {
    @unseated.has(machine) == ((old @unseated).has(machine) or line.has(machine))
  }

  for machine in line { @unseated.put(machine, true) }
  @line_was_listed.put(0, true)
}

// Notes that a machine has been seated, or has left the line and needs no seat.
pub fn Holds.cross_off(edit self, machine: Name) { @unseated.remove(machine) }

// ## Lemmas

proof fn no_shortfalls(hosts: HostTable, slot: Slot) {
  claim (shortfalls_at(hosts, slot) == 0)
    == every service: Name { shortfall(hosts.row(service), slot) == 0 }

  rows = hosts.contents().entry_list()
  prove every row in rows { hosts.row(row.key) == row.value }
  prove shortfalls_at(hosts, slot) == rows.sum(row => shortfall(row.value, slot))
}

proof fn a_seat_is_exact(holds: Holds, machine: Name) {
  claim if holds.are_valid() and holds.slots.row(machine) is some(slot) {
    slot < holds.seats().items.size
      and holds.seats().items[slot].is_holding() == holds.lets_hold(machine)
  }

  if holds.slots.row(machine) is some(slot) { no_shortfalls(holds.hosts, slot) }
}

// A service's hosts add up to the same as any list of machines that has every one that's seated.
pub proof fn hosts_add_up(holds: Holds, service: Name, ahead: SlotSet, line: [(Name, Place)]) {
  require holds.are_valid()
  require sums.has_distinct_keys(line, entry => entry.0)
  require every machine: Name {
    holds.stance(machine) is none or any entry in line { entry.0 == machine }
  }

  claim holds.copies_among(service, ahead)
    == line.sum(entry => holds.copies_if_among(entry.0, service, ahead))

  if holds.hosts.row(service) is some(hosts) {
    list = hosts.list.items
    prove every host in list {
      holds.owners.row(host.slot) is some(machine)
        and holds.slots.row(machine) == host.slot
        and holds.stance(machine) is not none
        and host.copies_if(ahead) == holds.copies_if_among(machine, service, ahead)
    }

    sums_agree(
      list,
      host => holds.owners.row(host.slot),
      line,
      entry => some(entry.0),
      owner => holds.copies_if_among(owner, service, ahead),
    )
  }
}
