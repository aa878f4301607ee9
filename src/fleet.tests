const limit = 2m

fn at(seconds: Int) -> Moment { Moment.from_seconds(seconds) }

// Machine a has two copies of db, and b has one. They were last heard at 100 and at 200 seconds.
fn two_machines() -> Fleet {
  var fleet = Fleet.new()
  fleet.set_service("db", 1)
  fleet.set_machine("a", "r1", ["db", "db"])
  fleet.set_machine("b", "r1", ["db"])
  expect fleet.healthy_count("db") == 0

  fleet.set_health("a", :healthy(at(100)))
  fleet.set_health("b", :healthy(at(200)))
  fleet
}

// Loses all that isn't saved.
pub fn restart(edit fleet: Fleet) { fleet.holds = Holds.new() }

test "the count of healthy copies follows edits to the map" {
  var fleet = two_machines()
  expect fleet.healthy_count("db") == 3
  fleet.set_machine("a", "r2", ["db"])
  expect fleet.healthy_count("db") == 2
  fleet.retire_machine("b")
  expect fleet.healthy_count("db") == 1
}

test "a machine stops counting just after the silence limit" {
  var fleet = two_machines()
  expect fleet.mark_silent(at(220), limit, 10)
  expect fleet.healthy_count("db") == 3
  expect fleet.mark_silent(at(220) + 1ms, limit, 10)
  expect fleet.healthy_count("db") == 1
}

test "a machine stops counting if the clock is set back past its last call" {
  var fleet = two_machines()
  expect fleet.mark_silent(at(200), limit, 10)
  expect fleet.healthy_count("db") == 3
  expect fleet.mark_silent(at(199), limit, 10)
  expect fleet.healthy_count("db") == 2
}

test "machines are marked silent in batches" {
  var fleet = two_machines()
  expect not fleet.mark_silent(at(999), limit, 1)
  expect fleet.mark_silent(at(999), limit, 1)
  expect fleet.healthy_count("db") == 0
}

test "machines are marked late in batches" {
  var fleet = two_machines()
  for name in ["a", "b"] { _ = fleet.begin_maintenance(name, at(300)) }
  expect not fleet.mark_late(at(999), limit, 1)
  expect fleet.mark_late(at(999), limit, 1)
  expect fleet.machine("a").is_late() and fleet.machine("b").is_late()
}
