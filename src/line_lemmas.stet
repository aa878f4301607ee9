// Lemmas about the line. None of this is compiled.
part of fleet

// ## That the line never jams

// When every machine in maintenance is late, nothing blocks the first machine in line that can go.
pub proof fn the_line_never_jams(fleet: Fleet, name: Name, service: Name) {
  require every other: Name {
    if fleet.is_in_maintenance(other) { fleet.machines.row(other)?.is_late() == true }
  }

  require fleet.can_go(name)
  require every other: Name {
    if fleet.place(other) < fleet.place(name) { not fleet.can_go(other) }
  }

  claim not fleet.blocks(name, service)

  prove every hosted: Name { fleet.returning_copies(hosted) == 0 } by {
    none_are_returning(fleet, hosted)
  }

  prove every other: Name {
    if fleet.holds_copies(other) { fleet.can_go(other) }
  }

  // No machine ahead can go, so none of them holds anything.
  prove fleet.held_ahead(service, fleet.place(name)) == 0
}

proof fn none_are_returning(fleet: Fleet, service: Name) {
  require every name: Name {
    if fleet.machines.row(name) is some(machine) { machine.returning_copies(service) == 0 }
  }

  claim fleet.returning_copies(service) == 0

  rows = fleet.machines.contents().entry_list()
  prove every row in rows { fleet.machines.row(row.key) == row.value }
  prove every row in rows { row.value.returning_copies(service) == 0 }
  prove rows.sum(row => row.value.returning_copies(service)) == 0
}

// ## That the holds agree with the rule for holding

proof fn holding_is_exact(fleet: Fleet, name: Name) {
  require fleet.can_trust_holds()
  claim fleet.holds.lets_hold(name) == fleet.holds_copies(name)

  prove fleet.has_true_seat(name)
  prove every service in fleet.replicas_of(name) {
    if fleet.line.has(name) {
      fleet.holds.copies(name, service) == copies_in(fleet.replicas_of(name), service)
        and fleet.holds.copies(name, service) > 0
        and fleet.holds.copies(name, service) <= max_replicas_per_machine
        and fleet.holds.capped_spare(service)
          == min(spare_in(fleet.counts, fleet.services, service), max_replicas_per_machine)
    }
  }
}

proof fn holders_add_up(fleet: Fleet, service: Name, place: Place, ahead: SlotSet) {
  require fleet.can_trust_holds()
  require every name: Name {
    fleet.holds.is_among(name, ahead)
      == (fleet.holds.lets_hold(name)
        and fleet.holds.stance(name) is some((own, _))
        and own < place)
  }

  claim fleet.holds.copies_among(service, ahead) == fleet.held_ahead(service, place)

  line = fleet.line.entries()
  prove every entry in line {
    fleet.holds.copies_if_among(entry.0, service, ahead) == fleet.held_by(entry.0, service, place)
  } by {
    holding_is_exact(fleet, entry.0)
  }

  hosts_add_up(fleet.holds, service, ahead, line)
}

// ## For the proofs of QUEUE and of a release

pub proof fn those_before_are_ahead(fleet: Fleet, names: [Name], at: Int, service: Name) {
  require fleet.is_lined_up_as(names), 0 <= at < names.size
  claim fleet.held_ahead(service, fleet.place(names[at]))
    == names[..at].sum(name => fleet.held_copies(name, service))

  place = fleet.place(names[at])

  sums_agree(
    names[..at],
    name => name,
    fleet.line.entries(),
    entry => entry.0,
    name => fleet.held_by(name, service, place),
  )
}

// A machine that's released on time is still expected back, so those ahead hold what they did.
pub proof fn a_release_changes_no_hold(before: Fleet, after: Fleet, name: Name, service: Name) {
  require identical(after.services, before.services) and not after.line.has(name)
  require every other: Name {
    other == name
      or (identical(after.machines.row(other), before.machines.row(other))
        and after.line.row(other) == before.line.row(other))
  }

  require every hosted: Name {
    after.healthy_copies(hosted) + after.returning_copies(hosted)
      == before.healthy_copies(hosted) + before.returning_copies(hosted)
  }

  claim after.held_ahead(service, before.place(name))
    == before.held_ahead(service, before.place(name))

  place = before.place(name)

  prove every other: Name {
    after.held_by(other, service, place) == before.held_by(other, service, place)
  }

  sums_agree(
    after.line.entries(),
    entry => entry.0,
    before.line.entries(),
    entry => entry.0,
    other => before.held_by(other, service, place),
  )
}
