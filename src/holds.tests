// Machines a and b hold their copies, and c is stuck.
fn three_seats() -> Holds {
  var holds = Holds.new()
  holds.begin(["a", "b", "c"])
  holds.set_seat("b", Seat { place: 2, replicas: ["db"], stuck_on: none })
  holds.set_seat("a", Seat { place: 1, replicas: ["db", "web", "db"], stuck_on: none })
  holds.set_seat("c", Seat { place: 0, replicas: ["db", "mail"], stuck_on: "mail" })
  holds
}

test "only the copies that are ahead of a place are counted" {
  holds = three_seats()
  expect [1, 2, last_place].map(place => holds.held_ahead("db", Place(place))) == [0, 2, 3]
  expect holds.held_ahead("web", last_place) == 1
  expect holds.holders_ahead("db", last_place, 5) == ["a", "b"]
  expect holds.holders_ahead("db", last_place, 1) == ["a"]
}

test "a change to what a service can spare marks just the machines that it matters to" {
  for (service, was, now, marked) in [
    ("db", 2, 999, ""),
    ("db", 2, 1, "a"),
    ("db", 999, -5, "a b"),
    ("mail", -3, 0, ""),
    ("mail", 0, 1, "c"),
  ] {
    var holds = three_seats()
    holds.mark_hosts(Name(service), was, now)
    expect holds.stale.all().keys().join(" ") == marked
  }
}

test "a machine that leaves the line leaves nothing behind" {
  var holds = three_seats()
  for machine in ["a", "b", "c"] { holds.set_seat(machine, none) }
  expect [holds.seats.size(), holds.copies.size(), holds.watchers.size()] == [0, 0, 0]
}
