// The holds aren't saved, so after a start the machines in line have to be seated again. That's
// done in batches, and other requests run in between.
part of fleet

// ## The terms of the claims

pub spec fn Fleet.differs_only_in_holds(self, before: Fleet) -> Bool {
  identical(self, Fleet { ..before, holds: @holds })
}

// Whether every machine that was in line at the start has had its turn to be seated.
pub spec fn Fleet.has_nobody_to_seat(self) -> Bool {
  @holds.has_listed_line() and @holds.unseated.contents().size() == 0
}

// The holds are true after a start, whatever was saved.
pub proof fn new_holds_are_true(fleet: Fleet) {
  claim Fleet { ..fleet, holds: Holds.new() }.has_true_holds()
}

// ## Seating the line

pub fn Fleet.is_fully_seated(self) -> Bool {
  claim result == @has_nobody_to_seat()

  not @holds.needs_line_listed() and @holds.unseated.size() == 0
}

// Seats up to `most` of the machines that were in line at the start, and returns whether that was
// all of them.
pub fn Fleet.seat_batch(edit self, most: Size = machine_batch) -> Bool {
  claim @differs_only_in_holds(old self) and result == @is_fully_seated()
  claim if (old self).has_true_holds() { @has_true_holds() }

  claim if (old self).has_nobody_to_seat() { @has_nobody_to_seat() }

  // Each batch seats some machine and unseats none, so the batches come to an end.
  claim @holds.has_listed_line()
  claim if (old @holds).has_listed_line() and not result and most > 0 {
    any name: Name {
      (old @holds).unseated.has(name) and not @holds.unseated.has(name)
    }
  }

  claim if (old @holds).has_listed_line() {
    every name: Name {
      (old @holds).unseated.has(name) or not @holds.unseated.has(name)
    }
  }

  if @holds.needs_line_listed() { @list_line() }
  names = @holds.unseated.all().limit(most).keys()
  for name in names { @seat_and_cross_off(name) }

  @is_fully_seated()
}

fn Fleet.list_line(edit self) {
  claim @holds.has_listed_line()
  claim if (old self).has_true_holds() { @has_true_holds() }

  @holds.list_line(@line.all().keys())
}

fn Fleet.seat_and_cross_off(edit self, name: Name) {
  claim if (old self).has_true_holds() { @has_true_holds() }
  claim every other: Name {
    @holds.unseated.has(other) == (other != name and (old @holds).unseated.has(other))
  }

  @reseat(name, @replicas_of(name))
  @holds.cross_off(name)
}

pub fn Fleet.fully_seated(self) -> Fleet {
  claim result.differs_only_in_holds(self) and result.is_fully_seated()
  claim if @has_true_holds() { result.has_true_holds() }

  var fleet = copy self
  while not fleet.seat_batch() {}

  fleet
}
