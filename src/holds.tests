// Machines a and b hold their copies, and c is stuck on mail.
fn three_seats() -> Holds {
  var holds = Holds.new()
  holds.add_seat("b", 2, true, ["db"])
  holds.add_seat("a", 1, true, ["db", "web", "db"])
  holds.add_seat("c", 0, true, ["db", "mail"])
  holds.set_spare("mail", 0)
  holds
}

fn held_ahead(holds: Holds, service: Name, place: Place) -> Int {
  holds.count_copies(service, holds.ahead_of(place), limit: 999)
}

test "only the copies that are ahead of a place are counted" {
  var holds = three_seats()
  expect [1, 2, last_place].map(place => held_ahead(holds, "db", Place(place))) == [0, 2, 3]
  expect held_ahead(holds, "web", last_place) == 1
  expect holds.first_hosts("db", holds.ahead_of(last_place), 5) == ["a", "b"]
  expect holds.first_hosts("db", holds.ahead_of(last_place), 1) == ["a"]

  holds.update_seat("a", 3, true)
  expect holds.first_hosts("db", holds.ahead_of(last_place), 5) == ["b", "a"]
  holds.update_seat("b", 2, false)
  expect held_ahead(holds, "db", last_place) == 2
}

test "a change to what a service can spare affects just the machines that it matters to" {
  var holds = three_seats()
  for (service, spare, holders) in [
    ("db", 2, "a b"),
    ("db", 1, "b"),
    ("mail", -3, "b"),
    ("mail", 1, "b c"),
    ("db", -5, ""),
    ("mail", 0, ""),
    ("db", 999, "a b"),
  ] {
    holds.set_spare(Name(service), spare)
    expect ["a", "b", "c"].filter(name => holds.is_holding(Name(name))).join(" ") == holders
  }
}

test "a machine that leaves the line leaves nothing behind but a slot to use again" {
  var holds = three_seats()
  holds.remove_seat("a", ["db", "web", "db"])
  holds.remove_seat("b", ["db"])
  holds.remove_seat("c", ["db", "mail"])
  expect [holds.slots.size(), holds.owners.size(), holds.hosts.size()] == [0, 0, 0]

  for name in ["d", "e", "f"] { holds.add_seat(name, 5, true, ["db"]) }
  expect holds.seats().size == 3 and held_ahead(holds, "db", last_place) == 3
}
