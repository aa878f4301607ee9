// Worked examples of the line. The one for urgent work has a restart, and is in main.tests.
import ./bench { Bench }
import ./names { Name }

const reboot_1 = "OK OUTAGE 1 k:reboot"
const reboot_2 = "OK OUTAGE 2 k:reboot"

// Loads a map, has some of its machines call, and then queues a reboot for some.
fn queued(map: [Str], callers: [Name], line: [Name]) -> Bench {
  var bench = Bench(map)
  for machine in callers { expect bench.agent(machine, "CALL") == "OK IDLE" }
  for machine in line {
    expect bench.operator("ORDER {machine} k reboot") == "OK pending"
  }

  bench
}

fn listing(edit bench: Bench, request: Str) -> List<Text> {
  bench.operator(request).lines()[1..].map(line => "{line}")
}

fn finish_outage_1(edit bench: Bench, machine: Name) {
  for request in ["CONFIRM k", "HEALTHY 1"] { expect bench.agent(machine, request) == "OK" }
}

test "machines take turns" {
  var bench = queued(["SERVICE db 1", "MACHINE a r db", "MACHINE b r db"], ["a", "b"], ["a", "b"])
  expect bench.agent("b", "CALL") == "OK WAIT db"
  expect listing(edit bench, "WHY b") == ["db required=1 elsewhere=1 held=1 ahead=a down="]
  expect listing(edit bench, "QUEUE") == ["a routine ready", "b routine waiting"]
  expect bench.agent("a", "CALL") == reboot_1
  expect listing(edit bench, "WHY b") == ["db required=1 elsewhere=0 held=0 ahead= down=a"]

  expect bench.operator("ORDER a k2 reboot") == "OK pending"
  finish_outage_1(edit bench, "a")
  expect bench.agent("a", "CALL") == "OK WAIT db"
  expect bench.agent("b", "CALL") == reboot_2
}

fn two_services() -> Bench {
  queued(
    ["SERVICE x 1", "SERVICE y 1", "MACHINE a r x", "MACHINE b r x y", "MACHINE c r y"],
    ["a", "b", "c"],
    ["a", "b", "c"],
  )
}

test "a machine that waits for one service holds its copies of another" {
  var bench = two_services()
  expect bench.agent("a", "CALL") == reboot_1
  expect bench.agent("b", "CALL") == "OK WAIT x"
  expect bench.agent("c", "CALL") == "OK WAIT y"

  finish_outage_1(edit bench, "a")
  expect bench.agent("c", "CALL") == "OK WAIT y"
  expect bench.agent("b", "CALL") == reboot_2
}

test "a machine that waits for a late one holds nothing" {
  var bench = two_services()
  bench.limits.outage = 2s
  expect bench.agent("a", "CALL") == reboot_1
  bench.now += 3s
  expect bench.agent("a", "CALL") == reboot_1
  expect listing(edit bench, "SHOW a") == ["a rack=r health=late pending=0 unconfirmed=1"]
  expect listing(edit bench, "QUEUE") == ["b routine stuck", "c routine ready"]
  expect bench.agent("c", "CALL") == reboot_2
  expect bench.agent("b", "CALL") == "OK WAIT x y"

  finish_outage_1(edit bench, "a")
  expect listing(edit bench, "QUEUE") == ["b routine waiting"]
}

test "a machine can go early if there's enough for those ahead of it too" {
  var bench = queued(
    [
      "SERVICE db 2", "MACHINE a r db db", "MACHINE b r db", "MACHINE c r db", "MACHINE d r db",
      "MACHINE e r db",
    ],
    ["a", "b", "c", "d"],
    ["a", "b", "c"],
  )
  expect listing(edit bench, "WHY c") == ["db required=2 elsewhere=4 held=3 ahead=a,b down=e"]
  expect listing(edit bench, "WHY d") == ["db required=2 elsewhere=4 held=4 ahead=a,b,c down=e"]
  expect bench.agent("c", "CALL") == "OK WAIT db"
  expect bench.agent("b", "CALL") == reboot_1
  expect bench.agent("a", "CALL") == reboot_2
}

test "machines that are stuck or away hold nothing" {
  var bench = queued(
    ["SERVICE solo 1", "SERVICE db 1", "MACHINE a r solo db", "MACHINE b r db", "MACHINE c r db"],
    ["a", "c"],
    ["a", "b", "c"],
  )
  expect bench.operator("URGENT a k") == "OK"
  expect listing(edit bench, "QUEUE") == ["a urgent stuck", "b routine away", "c routine ready"]
  expect bench.agent("a", "CALL") == "OK WAIT solo"
  expect bench.agent("c", "CALL") == reboot_1
}

test "a silent machine is judged as if it were healthy, and a broken one skips the line" {
  var bench = queued(["SERVICE db 1", "MACHINE a r db", "MACHINE b r db"], ["a"], ["a", "b"])
  expect listing(edit bench, "QUEUE") == ["a routine stuck", "b routine away"]
  expect listing(edit bench, "WHY b") == ["db required=1 elsewhere=1 held=1 ahead=a down="]
  expect bench.agent("b", "CALL") == "OK WAIT db"

  expect bench.agent("b", "DOWN") == "OK"
  expect bench.agent("b", "CALL") == "OK OUTAGE 1"
  expect bench.agent("b", "BROKEN 1") == reboot_2
}
