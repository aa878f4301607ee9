// Worked examples of the line. Those that have a restart are in main.tests.
import ./bench { Bench }
import ./names { Name }

const reboot_1 = "OK OUTAGE 1 k:reboot"
const reboot_2 = "OK OUTAGE 2 k:reboot"

fn finish_outage_1(edit bench: Bench, machine: Name) {
  for request in ["CONFIRM k", "HEALTHY 1"] { expect bench.agent(machine, request) == "OK" }
}

test "machines take turns" {
  var bench = Bench(
    ["SERVICE db 1", "MACHINE a r db", "MACHINE b r db"],
    callers: ["a", "b"],
    line: ["a", "b"],
  )
  expect bench.agent("b", "CALL") == "OK WAIT db"
  expect bench.listing("WHY b") == ["db required=1 elsewhere=1 held=1 ahead=a down="]
  expect bench.listing("QUEUE") == ["a routine ready", "b routine waiting"]
  expect bench.agent("a", "CALL") == reboot_1
  expect bench.listing("WHY b") == ["db required=1 elsewhere=0 held=0 ahead= down=a"]

  expect bench.operator("ORDER a k2 reboot") == "OK pending"
  finish_outage_1(edit bench, "a")
  expect bench.agent("a", "CALL") == "OK WAIT db"
  expect bench.agent("b", "CALL") == reboot_2
}

fn two_services() -> Bench {
  Bench(
    ["SERVICE x 1", "SERVICE y 1", "MACHINE a r x", "MACHINE b r x y", "MACHINE c r y"],
    callers: ["a", "b", "c"],
    line: ["a", "b", "c"],
  )
}

test "a machine that waits for one service holds its copies of another" {
  var bench = two_services()
  expect bench.agent("a", "CALL") == reboot_1
  expect bench.agent("b", "CALL") == "OK WAIT x"
  expect bench.agent("c", "CALL") == "OK WAIT y"

  finish_outage_1(edit bench, "a")
  expect bench.agent("c", "CALL") == "OK WAIT y"
  expect bench.agent("b", "CALL") == reboot_2
}

test "a machine that waits for a late one holds nothing" {
  var bench = two_services()
  bench.limits.outage = 2s
  expect bench.agent("a", "CALL") == reboot_1
  bench.now += 3s
  expect bench.agent("a", "CALL") == reboot_1
  expect bench.listing("SHOW a") == ["a rack=r health=late pending=0 unconfirmed=1"]
  expect bench.listing("QUEUE") == ["b routine stuck", "c routine ready"]
  expect bench.agent("c", "CALL") == reboot_2
  expect bench.agent("b", "CALL") == "OK WAIT x y"

  finish_outage_1(edit bench, "a")
  expect bench.listing("QUEUE") == ["b routine waiting"]
}

test "a routine machine can pass an urgent one that waits for a late one" {
  var bench = Bench(
    ["SERVICE db 3", "MACHINE a r db db", "MACHINE b r db", "MACHINE c r db", "MACHINE d r db"],
    callers: ["a", "b", "c", "d"],
    line: ["b"],
  )
  bench.limits.outage = 2s
  expect bench.agent("b", "CALL") == reboot_1
  bench.send_all(["ORDER a disk repair", "URGENT a disk", "ORDER c k reboot"])
  expect bench.listing("QUEUE") == ["a urgent waiting", "c routine waiting"]
  expect bench.agent("c", "CALL") == "OK WAIT db"

  bench.now += 3s
  expect bench.listing("QUEUE") == ["a urgent stuck", "c routine ready"]
  expect bench.agent("c", "CALL") == reboot_2
}

test "a machine can go early if there's enough for those ahead of it too" {
  var bench = Bench(
    [
      "SERVICE db 2", "MACHINE a r db db", "MACHINE b r db", "MACHINE c r db", "MACHINE d r db",
      "MACHINE e r db",
    ],
    callers: ["a", "b", "c", "d"],
    line: ["a", "b", "c"],
  )
  expect bench.listing("WHY c") == ["db required=2 elsewhere=4 held=3 ahead=a,b down=e"]
  expect bench.listing("WHY d") == ["db required=2 elsewhere=4 held=4 ahead=a,b,c down=e"]
  expect bench.agent("c", "CALL") == "OK WAIT db"
  expect bench.agent("b", "CALL") == reboot_1
  expect bench.agent("a", "CALL") == reboot_2
}

test "machines that are stuck or away hold nothing" {
  var bench = Bench(
    ["SERVICE solo 1", "SERVICE db 1", "MACHINE a r solo db", "MACHINE b r db", "MACHINE c r db"],
    callers: ["a", "c"],
    line: ["a", "b", "c"],
  )
  expect bench.operator("URGENT a k") == "OK"
  expect bench.listing("QUEUE") == ["a urgent stuck", "b routine away", "c routine ready"]
  expect bench.agent("a", "CALL") == "OK WAIT solo"
  expect bench.agent("c", "CALL") == reboot_1
}

test "a silent machine is judged as if it were healthy, and a broken one skips the line" {
  var bench =
    Bench(["SERVICE db 1", "MACHINE a r db", "MACHINE b r db"], callers: ["a"], line: ["a", "b"])
  expect bench.listing("QUEUE") == ["a routine stuck", "b routine away"]
  expect bench.listing("WHY b") == ["db required=1 elsewhere=1 held=1 ahead=a down="]
  expect bench.agent("b", "CALL") == "OK WAIT db"

  expect bench.agent("b", "DOWN") == "OK"
  expect bench.agent("b", "CALL") == "OK OUTAGE 1"
  expect bench.agent("b", "BROKEN 1") == reboot_2
}
