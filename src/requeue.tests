// Worked examples of REQUEUE. The one for a canceled order has a restart, and is in main.tests.
import ./bench { pair }

const queue_a = "ORDER a k reboot"
const queue_b = "ORDER b k reboot"

test "a released order leaves its bundle, and waits its turn" {
  var bench = pair(["ORDER a disk repair", queue_a, queue_b])
  expect bench.agent("a", "CALL") == "OK OUTAGE 1 disk:repair k:reboot"
  expect bench.operator("REQUEUE a disk") == "OK"
  expect bench.operator("ORDERS a") == "OK 2\ndisk repair pending\nk reboot released"
  expect bench.agent("a", "CALL") == "OK OUTAGE 1 k:reboot"
  expect bench.agent("a", "CONFIRM disk") == "ERR not_released"

  for request in ["CONFIRM k", "HEALTHY 1"] { expect bench.agent("a", request) == "OK" }
  expect bench.agent("a", "CALL") == "OK WAIT db"
  expect bench.agent("b", "CALL") == "OK OUTAGE 2 k:reboot"

  for request in ["CONFIRM k", "HEALTHY 2"] { expect bench.agent("b", request) == "OK" }
  expect bench.agent("a", "CALL") == "OK OUTAGE 3 disk:repair"
  expect bench.agent("a", "CONFIRM disk") == "OK"
}

test "requeuing a bundle's last order neither ends the outage nor renews its time" {
  var bench = pair([queue_a, queue_b])
  expect bench.agent("a", "CALL") == "OK OUTAGE 1 k:reboot"
  bench.now += 29m
  expect bench.operator("REQUEUE a k") == "OK"
  expect bench.agent("a", "CALL") == "OK OUTAGE 1"
  expect bench.agent("b", "CALL") == "OK WAIT db"

  bench.now += 1m
  expect bench.operator("SHOW a") == "OK 1\na rack=r health=late pending=1 unconfirmed=0"

  // A broken machine gets it at once, as it would any pending order.
  expect bench.agent("a", "BROKEN 1") == "OK OUTAGE 2 k:reboot"
}

test "an order that's already pending keeps its place" {
  var bench = pair([queue_a, queue_b])
  expect bench.operator("REQUEUE a k") == "OK"
  expect bench.operator("QUEUE") == "OK 2\na routine ready\nb routine waiting"
}

test "a requeued order keeps its mark, and its position among its machine's orders" {
  var bench = pair([queue_b, "ORDER a disk repair", queue_a, "URGENT a disk", "CANCEL a disk"])
  expect bench.operator("QUEUE") == "OK 2\nb routine ready\na routine waiting"
  expect bench.operator("REQUEUE a disk") == "OK"
  expect bench.operator("QUEUE") == "OK 2\na urgent ready\nb routine waiting"
  expect bench.operator("ORDERS a") == "OK 2\ndisk repair pending urgent\nk reboot pending"
  expect bench.agent("a", "CALL") == "OK OUTAGE 1 disk:repair k:reboot"
}

test "an urgent order that's requeued goes behind the other urgent ones" {
  var bench = pair([queue_a, queue_b, "URGENT a k", "URGENT b k", "CANCEL a k"])
  expect bench.operator("REQUEUE a k") == "OK"
  expect bench.operator("QUEUE") == "OK 2\nb urgent ready\na urgent waiting"
}

test "a confirmed order can't be requeued" {
  var bench = pair([queue_a])
  expect bench.agent("a", "CALL") == "OK OUTAGE 1 k:reboot"
  for request in ["CONFIRM k", "HEALTHY 1"] {
    expect bench.agent("a", request) == "OK"
    expect bench.operator("REQUEUE a k") == "ERR confirmed"
  }

  expect bench.operator("ORDERS a") == "OK 1\nk reboot confirmed"
  expect bench.agent("a", "CALL") == "OK IDLE"
}

test "a CONFIRM that was meant for an order's first release counts for its second" {
  var bench = pair([queue_a])
  expect bench.agent("a", "CALL") == "OK OUTAGE 1 k:reboot"
  expect bench.operator("REQUEUE a k") == "OK"
  expect bench.agent("a", "HEALTHY 1") == "OK"
  expect bench.agent("a", "CALL") == "OK OUTAGE 2 k:reboot"

  expect bench.agent("a", "CONFIRM k") == "OK"
  expect bench.listing("ORDERS a") == ["k reboot confirmed"]
  expect bench.agent("a", "CALL") == "OK OUTAGE 2"
}

test "REQUEUE needs an operator, a machine that's in the map, and one of its orders" {
  var bench = pair([queue_a, queue_b])
  expect bench.operator("REQUEUE a nope") == "ERR no_such_order"
  expect bench.operator("REQUEUE nobody k") == "ERR no_such_machine"
  expect bench.operator("REQUEUE a") == "ERR bad_arguments"
  expect bench.agent("a", "REQUEUE a k") == "ERR not_allowed"

  for request in ["CANCEL a k", "RETIRE a"] { expect bench.operator(request) == "OK" }
  expect bench.operator("REQUEUE a k") == "ERR no_such_machine"
  for request in ["MACHINE a r db", "REQUEUE a k"] { expect bench.operator(request) == "OK" }
  expect bench.operator("QUEUE") == "OK 2\nb routine stuck\na routine away"
}

test "a machine with a thousand pending orders has no room for a requeued one" {
  was_released = each(false, true)
  var bench = pair([queue_a])
  if was_released {
    expect bench.agent("a", "CALL") == "OK OUTAGE 1 k:reboot"
  } else {
    expect bench.operator("CANCEL a k") == "OK"
  }

  for i in 1..=1_000 { expect bench.operator("ORDER a o{i} reboot") == "OK pending" }
  expect bench.operator("REQUEUE a k") == "ERR over_quota"
  for request in ["REQUEUE a o1", "CANCEL a o1", "REQUEUE a k"] {
    expect bench.operator(request) == "OK"
  }

  health = if was_released { "maintenance" } else { "healthy" }
  expect bench.operator("SHOW a") == "OK 1\na rack=r health={health} pending=1000 unconfirmed=0"
}
