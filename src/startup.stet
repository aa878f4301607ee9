// The holds aren't saved, so after a start the machines in line have to be seated again. That's
// done in batches, and other requests run in between.
part of fleet

// ## The terms of the claims

// Whether all that has changed is the holds.
pub spec fn Fleet.differs_only_in_holds(self, before: Fleet) -> Bool {
  identical(self, Fleet { ..before, holds: @holds, unseated: @unseated, begun: @begun })
}

pub spec fn Fleet.has_settled_holds(self) -> Bool {
  @begun.row(0) is not none and @unseated.contents().size() == 0
}

// So they're true after a restart, whatever was saved.
pub proof fn new_holds_are_true(fleet: Fleet) {
  claim Fleet {
    ..fleet,
    holds: Holds.new(),
    unseated: store.Table(),
    begun: store.Table(),
  }.has_true_holds()
}

// ## Seating the line

pub fn Fleet.is_settled(self) -> Bool {
  claim result == @has_settled_holds()

  @begun.has(0) and @unseated.size() == 0
}

// Seats up to `most` of the machines that were in line at the start, and returns whether that was
// all of them.
pub fn Fleet.settle(edit self, most: Size = machine_batch) -> Bool {
  claim @differs_only_in_holds(old self) and result == @is_settled()
  claim if (old self).has_true_holds() { @has_true_holds() }

  claim if (old self).has_settled_holds() { @has_settled_holds() }

  // Each batch seats some machine and unseats none, so the batches come to an end.
  claim @begun.has(0)
  claim if (old @begun).has(0) and not result and most > 0 {
    any name: Name { (old @unseated).has(name) and not @unseated.has(name) }
  }

  claim if (old @begun).has(0) {
    every name: Name { (old @unseated).has(name) or not @unseated.has(name) }
  }

  if not @begun.has(0) { @begin() }
  names = @unseated.all().limit(most).keys()
  for name in names { @settle_machine(name) }

  @is_settled()
}

fn Fleet.begin(edit self) {
  claim @begun.has(0)
  claim if (old self).has_true_holds() { @has_true_holds() }

  mark_all(edit @unseated, @line.all().keys())
  @begun.put(0, true)
}

fn mark_all(edit marks: store.Table<Name, Bool, store.Unsaved>, names: [Name]) {
  claim every name: Name {
    marks.has(name) == ((old marks).has(name) or names.has(name))
  }

  for name in names { marks.put(name, true) }
}

fn Fleet.settle_machine(edit self, name: Name) {
  claim if (old self).has_true_holds() { @has_true_holds() }
  claim every other: Name {
    @unseated.has(other) == (other != name and (old @unseated).has(other))
  }

  @reseat(name, @replicas_of(name))
  @unseated.remove(name)
}

pub fn Fleet.settled(self) -> Fleet {
  claim result.differs_only_in_holds(self) and result.is_settled()
  claim if @has_true_holds() { result.has_true_holds() }

  var fleet = copy self
  while not fleet.settle() {}

  fleet
}
