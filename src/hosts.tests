// Slot 0 has one copy, slot 1 has 256, and slot 2 has two.
fn three_hosts() -> Hosts {
  var hosts = Hosts {}
  hosts.add(Host { slot: 0, copies: 1 })
  hosts.add(Host { slot: 1, copies: 256 })
  hosts.add(Host { slot: 2, copies: 2 })
  hosts
}

test "only the copies of the hosts ahead are counted" {
  var hosts = three_hosts()
  expect hosts.count_copies([true, false, true], limit: 999) == 3
  expect [hosts.remove(0), hosts.remove(0)] == [1, 0]
  expect hosts.count_copies([true, true, true], limit: 999) == 258
}

test "counting stops early only once it's over the limit" {
  var hosts = Hosts {}
  for slot in 0..2_000 { hosts.add(Host { slot: Slot(slot), copies: 1 }) }
  everyone = List.filled(2_000, true)
  for limit in [-1, 0, 511, 512, 1_999] { expect hosts.count_copies(everyone, limit) > limit }
  expect hosts.count_copies(everyone, limit: 0) < 2_000
  expect hosts.count_copies(everyone, limit: 2_000) == 2_000
}

test "hosts are found by how many copies they have" {
  hosts = three_hosts()
  expect hosts.slots_between(-5, 999) == [0, 1, 2]
  expect hosts.slots_between(1, 2) == [2]
  expect hosts.slots_between(255, 256) == [1]
  expect hosts.slots_between(256, 999).is_empty() and hosts.slots_between(-5, 0).is_empty()
}
