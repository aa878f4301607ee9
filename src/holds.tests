const a = Candidate { place: 1, replicas: ["db", "web", "db"] }
const b = Candidate { place: 2, replicas: ["db"] }

// The services can spare two copies each, so both machines hold theirs.
fn two_holders() -> Holds {
  var holds = Holds.new()
  holds.begin(["db", "web"], ["a", "b"])
  for service in ["db", "web"] { holds.set_spare(service, 2) }
  holds.set_candidate("b", b)
  holds.set_candidate("a", a)
  holds
}

test "only the copies that are ahead of a place are counted" {
  holds = two_holders()
  expect [1, 2, last_place].map(place => holds.held_ahead("db", Place(place))) == [0, 2, 3]
  expect holds.held_ahead("web", last_place) == 1
  expect holds.holders_ahead("db", last_place, 5) == ["a", "b"]
  expect holds.holders_ahead("db", last_place, 1) == ["a"]
}

test "a change to what a service can spare marks just the machines that it matters to" {
  var holds = two_holders()
  holds.set_spare("db", 999)
  expect holds.is_settled()

  holds.set_spare("db", 1)
  expect holds.stale_machines.all().keys() == ["a"]
  holds.set_candidate("a", a)
  expect not holds.is_holding("a") and holds.held_ahead("web", last_place) == 0

  holds.set_spare("db", -5)
  expect holds.stale_machines.all().keys() == ["b"]
}

test "a machine that leaves the line leaves nothing behind" {
  var holds = two_holders()
  for machine in ["a", "b"] { holds.set_candidate(machine, none) }
  expect [holds.candidates.size(), holds.hosts.size(), holds.holders.size(), holds.copies.size()]
    == [0, 0, 0, 0]
}
