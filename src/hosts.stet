// One service's hosts that are in line.
import ./paged { Paged }

pub const max_replicas_per_machine = 256

// The number of a machine's seat. There are enough for every machine that the quota allows.
pub type Slot = u16

pub data Host { slot: Slot, copies: u16 } where 1 <= copies <= max_replicas_per_machine

pub data Hosts {
  list: Paged<Host> = Paged.new(),
  spare: Int = max_replicas_per_machine,  // what the service could spare, up to that many
}

// ## The terms of the claims

pub spec fn Hosts.are_distinct(self) -> Bool {
  every j in 0..@list.items.size {
    every i in 0..j { @list.items[i].slot != @list.items[j].slot }
  }
}

pub spec fn Hosts.copies(self, slot: Slot) -> Int {
  opaque

  claim 0 <= result <= max_replicas_per_machine
  claim result == 0 or any host in @list.items { host.slot == slot and host.copies == result }
  claim every host in @list.items {
    if host.slot == slot {
      result > 0 and (result == host.copies or not @are_distinct())
    }
  }

  match @list.items.find_where(host => host.slot == slot) {
    some(at) => Int(@list.items[at].copies)
    none => 0
  }
}

// Whether the slot's machine is a host that the service couldn't spare.
pub spec fn Hosts.cannot_spare(self, slot: Slot) -> Bool { @copies(slot) > max(@spare, 0) }

pub spec fn Host.copies_if(self, is_wanted: [Bool]) -> Int {
  if is_wanted.get(@slot) == true { Int(@copies) } else { 0 }
}

// ## Reading

// Adds up the copies of the hosts whose slots are wanted, but may stop once they're over `limit`.
pub fn Hosts.count_copies(self, is_wanted: [Bool], limit: Int) -> Int {
  spec total = @list.items.sum(host => host.copies_if(is_wanted))

  claim result >= 0 and (result == total or limit < result <= total)

  if is_wanted.is_empty() { return 0 }
  var count = 0, done: Size = 0
  while done < @list.size and count <= limit {
    invariant count == @list.items[..done].sum(host => host.copies_if(is_wanted))

    run = @list.run_from(done)
    count += run.sum(host => if is_wanted[host.slot] { Int(host.copies) } else { 0 })
    done += run.size
  }

  count
}

// Returns the slots of the hosts that have more than `low` copies, and at most `high`.
pub fn Hosts.slots_between(self, low: Int, high: Int) -> List<Slot> {
  claim if @are_distinct() {
    every slot: Slot {
      result.count(it => it == slot) == if max(low, 0) < @copies(slot) <= high { 1 } else { 0 }
    }
  }

  var slots = List<Slot>()
  if high < 1 or low >= max_replicas_per_machine { return slots }
  for at in 0..@list.size {
    invariant if @are_distinct() {
      every slot: Slot {
        slots.count(it => it == slot)
          == if low < @copies(slot) <= high and any i in 0..at { @list.items[i].slot == slot } {
            1
          } else {
            0
          }
      }
    }

    host = @list.get(at)
    if low < host.copies <= high { slots.push(host.slot) }
  }

  slots
}

// ## Editing

pub fn Hosts.add(edit self, host: Host) {
  claim @spare == old @spare
  claim if (old self).are_distinct() and (old self).copies(host.slot) == 0 {
    @are_distinct() and every slot: Slot {
      @copies(slot) == if slot == host.slot { Int(host.copies) } else { (old self).copies(slot) }
    }
  }

  @list.push(host)
}

// Returns the copies that the host had.
pub fn Hosts.remove(edit self, gone: Slot) -> Int {
  claim @spare == old @spare
  claim if (old self).are_distinct() {
    @are_distinct() and result == (old self).copies(gone) and every slot: Slot {
      @copies(slot) == if slot == gone { 0 } else { (old self).copies(slot) }
    }
  }

  for at in 0..@list.size {
    host = @list.get(at)
    if host.slot == gone {
      @list.swap_remove(at)
      return host.copies
    }
  }

  0
}
