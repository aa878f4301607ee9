// One service's hosts that are in line.
import ./paged { Paged }

pub const max_replicas_per_machine = 256

// The number of a machine's seat. There are enough for every machine that the quota allows.
pub type Slot = u16

// Some of the slots, as a list that says of every slot whether it's one of them. An empty list
// stands for none, as after an accident that stops the line, and saves going through any hosts.
pub type SlotSet = List<Bool>

pub data Host { slot: Slot, copies: u16 } where 1 <= copies <= max_replicas_per_machine

pub data Hosts {
  list: Paged<Host> = Paged.new(),

  // What the service can spare, but no more than one machine can host. Any more makes no difference
  // to who holds, and would only cost an edit.
  capped_spare: Int = max_replicas_per_machine,
}

// ## The terms of the claims

pub spec fn Hosts.are_distinct(self) -> Bool {
  every j in 0..@list.items.size {
    every i in 0..j { @list.items[i].slot != @list.items[j].slot }
  }
}

pub spec fn Hosts.copies(self, slot: Slot) -> Int {
  opaque

  claim 0 <= result <= max_replicas_per_machine
  claim result == 0 or any host in @list.items { host.slot == slot and host.copies == result }
  claim every host in @list.items {
    if host.slot == slot {
      result > 0 and (result == host.copies or not @are_distinct())
    }
  }

  match @list.items.find_where(host => host.slot == slot) {
    some(at) => Int(@list.items[at].copies)
    none => 0
  }
}

// Whether the slot's machine is a host that the service couldn't spare.
pub spec fn Hosts.cannot_spare(self, slot: Slot) -> Bool { @copies(slot) > max(@capped_spare, 0) }

pub spec fn Host.copies_if(self, ahead: SlotSet) -> Int {
  if ahead.get(@slot) == true { Int(@copies) } else { 0 }
}

// ## Reading

// Adds up the copies of the hosts that are `ahead`, but may stop once they're over `limit`.
pub fn Hosts.count_copies(self, ahead: SlotSet, limit: Int) -> Int {
  spec total = @list.items.sum(host => host.copies_if(ahead))

  claim result >= 0 and (result == total or limit < result <= total)

  if ahead.is_empty() { return 0 }
  var count = 0, done: Size = 0
  while done < @list.size and count <= limit {
    invariant count == @list.items[..done].sum(host => host.copies_if(ahead))

    run = @list.run_from(done)
    count += run.sum(host => if ahead[host.slot] { Int(host.copies) } else { 0 })
    done += run.size
  }

  count
}

// Returns the slots of the hosts that have more than `low` copies, and at most `high`.
pub fn Hosts.slots_between(self, low: Int, high: Int) -> List<Slot> {
  claim if @are_distinct() {
    every slot: Slot {
      result.count(it => it == slot) == if max(low, 0) < @copies(slot) <= high { 1 } else { 0 }
    }
  }

  var slots = List<Slot>()
  if high < 1 or low >= max_replicas_per_machine { return slots }
  for at in 0..@list.size {
    invariant if @are_distinct() {
      every slot: Slot {
        slots.count(it => it == slot)
          == if low < @copies(slot) <= high and any i in 0..at { @list.items[i].slot == slot } {
            1
          } else {
            0
          }
      }
    }

    host = @list.get(at)
    if low < host.copies <= high { slots.push(host.slot) }
  }

  slots
}

// ## Editing

pub fn Hosts.add(edit self, host: Host) {
  claim @capped_spare == old @capped_spare
  claim if (old self).are_distinct() and (old self).copies(host.slot) == 0 {
    @are_distinct() and every slot: Slot {
      @copies(slot) == if slot == host.slot { Int(host.copies) } else { (old self).copies(slot) }
    }
  }

  @list.push(host)
}

// Returns the copies that the host had.
pub fn Hosts.remove(edit self, gone: Slot) -> Int {
  claim @capped_spare == old @capped_spare
  claim if (old self).are_distinct() {
    @are_distinct() and result == (old self).copies(gone) and every slot: Slot {
      @copies(slot) == if slot == gone { 0 } else { (old self).copies(slot) }
    }
  }

  for at in 0..@list.size {
    host = @list.get(at)
    if host.slot == gone {
      @list.swap_remove(at)
      return host.copies
    }
  }

  0
}
