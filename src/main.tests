// These tests run the real main on a simulated network, disk and clock.
import random
import tasks
import server/scenarios {
  checkpoint, close, count_writes_containing, kill, move_clock, power_loss, send_sigterm,
  set_disk_fault, start, wait, write_bytes, write_file,
}
import ./fleet { machine_batch }
import ./model

with scenarios

fn token_of(name: Str) -> Text { "token-for-tests-{name}" }

fn agent_tokens(machines: [Str]) -> Text {
  machines.map(machine => "{machine} 0 {token_of(machine)}\n").join("")
}

// Starts the server, with an operator who is signed in on the connection "ann". The machines a to d
// have tokens.
fn with_server(scenario: fn(), more_flags: [Text] = []) {
  operators = "OPERATOR_TOKENS=ann:{token_of("ann")}"
  flags: List<Text> = ["--listen", "127.0.0.1:8090", "--data", "data", "--agents", "agents"]
  scenarios.run(
    main,
    settings: [operators] + flags + more_flags,
    files: [("agents", agent_tokens(["a", "b", "c", "d"]))],
    () => {
      sign_in("ann")
      scenario()
    },
  )
}

// Each of the hosts is in rack r, has one copy of db and has called in. db can spare one of them.
fn with_db_on(hosts: [Str], scenario: fn()) {
  with_server(() => {
    expect send("ann", "SERVICE db {hosts.size - 1}") == "OK"
    for machine in hosts {
      expect send("ann", "MACHINE {machine} r db") == "OK"
      sign_in(machine)
      expect send(machine, "CALL") == "OK IDLE"
    }

    scenario()
  })
}

// The same for a, b and c, with a reboot pending for each.
fn with_three_reboots(scenario: fn()) {
  with_db_on(["a", "b", "c"], () => {
    for machine in ["a", "b", "c"] {
      expect send("ann", "ORDER {machine} kernel reboot") == "OK pending"
    }

    scenario()
  })
}

// Sends a request on the named connection, which stays open. Returns the reply, which is empty if
// there wasn't one.
fn send(connection: Str, request: Str) -> Text {
  write_bytes(connection, "{request}\n", 10s).bytes().utf8_lossy().trim_end()
}

// Opens a new connection, which is named after its caller.
fn sign_in(name: Str) {
  role = if name == "ann" { "OPERATOR" } else { "AGENT" }
  expect send(name, "AUTH {role} {token_of(name)}") == "OK"
}

fn reconnect(name: Str) {
  close(name)
  sign_in(name)
}

test "a service survives a power failure" {
  with_server(() => {
    expect send("ann", "SERVICE db 2") == "OK"
    power_loss()
    start([])
    reconnect("ann")
    expect send("ann", "SERVICES") == "OK 1\ndb required=2 healthy=0"
  })
}

test "a retired machine's outage survives a power failure" {
  with_db_on(["a", "b", "c"], () => {
    for request in ["DOWN MACHINE a", "RETIRE a"] { expect send("ann", request) == "OK" }
    power_loss()
    start([])
    for name in ["ann", "a"] { reconnect(name) }
    expect send("ann", "MACHINE a r db") == "OK"
    expect send("a", "CALL") == "OK OUTAGE 2"
  })
}

test "a rack keeps working when a service takes its name, but no machine is loaded into it" {
  with_db_on(["a", "b"], () => {
    expect send("ann", "SERVICE r 0") == "OK"
    power_loss()
    start([])
    reconnect("ann")
    expect send("ann", "RACK r").starts_with("OK 2\na rack=r ")
    expect send("ann", "DOWN RACK r") == "OK"
    expect send("ann", "MACHINE a r db") == "ERR rack_is_service"
    expect send("ann", "MACHINE a r2 db") == "OK"
  })
}

test "nothing runs without a good token" {
  with_server(() => {
    first_line =
      each("SERVICE db 2", "AUTH", "AUTH OPERATOR {token_of("a")}", "AUTH AGENT {token_of("ann")}")
    reply = write_bytes("stranger", "{first_line}\nSERVICE db 2\n", 1s)
    expect reply.bytes() == "ERR bad_token\n"
    expect reply.is_closed()
    expect send("ann", "SERVICES") == "OK 0"
  })
}

test "neither role can use the other's commands" {
  with_db_on(["a", "b", "c"], () => {
    expect send("ann", "CALL") == "ERR not_allowed"
    for request in ["SERVICE db 0", "SERVICES", "URGENT a k", "QUEUE", "REQUEUE a k"] {
      expect send("a", request) == "ERR not_allowed"
    }
  })
}

test "agents' tokens can be added and withdrawn while the server runs" {
  with_db_on(["a", "b", "c"], () => {
    write_file("agents", agent_tokens(["b", "e"]))
    wait(3s)
    expect send("a", "CALL") == "ERR bad_token"
    expect send("b", "CALL") == "OK IDLE"
    sign_in("e")
  })
}

test "a token that's moved to another machine speaks only for that one, even on an open connection" {
  with_three_reboots(() => {
    expect send("a", "CALL") == "OK OUTAGE 1 kernel:reboot"
    write_file("agents", "b 0 {token_of("a")}\n")
    wait(3s)
    expect send("a", "CONFIRM kernel") == "ERR not_released"
    expect send("ann", "ORDERS a") == "OK 1\nkernel reboot released"
  })
}

test "a token that's listed under something other than a name is refused" {
  with_server(() => {
    write_file("agents", agent_tokens(["a:b"]))
    wait(3s)
    expect send("a:b", "AUTH AGENT {token_of("a:b")}") == "ERR bad_token"
  })
}

test "no token is echoed, logged or saved, whether it's right, wrong or in the wrong place" {
  with_server(() => {
    since = checkpoint()
    prefix = token_of("")
    writes_at_start = count_writes_containing(prefix)
    expect send("ann", "MACHINE a r") == "OK"
    sign_in("a")
    expect send("a", "CALL") == "OK IDLE"
    expect send("a", "AUTH AGENT {token_of("a")}") == "ERR unknown_command"
    expect send("guesser", "AUTH AGENT {token_of("nobody")}") == "ERR bad_token"
    expect send("climber", "AUTH OPERATOR {token_of("b")}") == "ERR bad_token"

    send_sigterm()
    expect not since.log_lines().any(line => line.contains(prefix))
    expect not since.output().contains(prefix)
    expect count_writes_containing(prefix) == writes_at_start
  })
}

test "a line that isn't UTF-8 is refused" {
  with_server(() => {
    expect write_bytes("stranger", [0xff, '\n'], 1s).bytes() == "ERR bad_token\n"
    expect write_bytes("ann", [0xff, '\n'], 1s).bytes() == "ERR unknown_command\n"
  })
}

test "operators see machines go silent even when no agent is calling" {
  with_db_on(["a", "b", "c"], () => {
    wait(110s)
    expect send("ann", "SERVICES") == "OK 1\ndb required=2 healthy=3"
    wait(20s)
    expect send("ann", "SERVICES") == "OK 1\ndb required=2 healthy=0"
  })
}

// Adds machines that call once and then go quiet, and waits until they're overdue. The next report
// has to wait for a change to be saved for each batch of them.
fn add_overdue_machines(batches: Size) {
  quiet = List.filled_by(batches * machine_batch + 1, i => "q{i}")
  write_file("agents", agent_tokens(["a", "b"]) + quiet.map(name => agent_tokens([name])).join(""))
  wait(3s)
  for name in quiet {
    expect send("ann", "MACHINE {name} r") == "OK"
    expect send(name, "AUTH AGENT {token_of(name)}\nCALL") == "OK\nOK IDLE"
  }

  move_clock(2m)
}

test "a machine that dies while its call waits is silent two minutes after the call" {
  with_db_on(["a", "b"], () => {
    expect send("ann", "ORDER a k reboot") == "OK pending"
    add_overdue_machines(3)
    set_disk_fault(:slow(10s))
    expect write_bytes("b", "CALL\n", 1s).bytes().is_empty()
    close("b")
    wait(100s)
    set_disk_fault(:ok)
    expect send("ann", "SHOW b") == "OK 1\nb rack=r health=healthy pending=0 unconfirmed=0"

    wait(24s)
    expect send("ann", "SHOW b") == "OK 1\nb rack=r health=silent pending=0 unconfirmed=0"
    expect send("a", "CALL") == "OK WAIT db"
  })
}

type SyncSeconds = Int where 1 <= it <= 100

// The report waits for other machines to be marked, or behind requests that were sent with it. Some
// of these waits are longer than the silence limit.
test "however a report waits, its machine is silent two minutes after it was read" (
  sync_seconds: SyncSeconds,
  is_recovering: Bool,
  has_overdue_machines: Bool,
  earlier_requests: u8,
) {
  set_time_limit(120s)
  with_db_on(["a", "b"], () => {
    if is_recovering { expect send("b", "DOWN") == "OK" }
    if has_overdue_machines { add_overdue_machines(2) }
    report = if is_recovering { "HEALTHY 1\n" } else { "CALL\n" }
    set_disk_fault(:slow(1s * sync_seconds))
    _ = write_bytes("b", "CALL\n".repeat(earlier_requests % 3) + report, 100ms)
    wait(121s)
    set_disk_fault(:ok)

    // Whatever was still waiting finishes in this time.
    for _ in 0..3 {
      shown = write_bytes("ann", "SHOW b\n", 200s).bytes().utf8_lossy()
      expect shown.starts_with("OK 1") and not shown.contains("health=healthy")
      wait(50s)
    }
  })
}

test "a client has ten seconds to sign in, and may then be idle for longer" {
  with_server(() => {
    expect write_bytes("stranger", "", 11s).is_closed()
    wait(4m)
    expect send("ann", "SERVICES") == "OK 0"
  })
}

test "sending a byte now and then doesn't extend the time to sign in" {
  with_server(() => {
    for _ in 0..3 { expect not write_bytes("stranger", "A", 3s).is_closed() }
    expect write_bytes("stranger", "A", 2s).is_closed()
  })
}

test "a machine may have 32 connections, and gets one back however it ends" {
  with_server(() => {
    request = "AUTH AGENT {token_of("a")}"
    for i in 0..32 { expect send("a{i}", request) == "OK" }
    expect send("one more", request) == "ERR try_again"
    sign_in("b")

    match each("closed", "rejected", "idle") {
      "closed" => close("a0")
      "rejected" => expect send("a0", "HELLO") == "ERR unknown_command"
      else => wait(5m)
    }

    wait(1s)
    sign_in("a")
  })
}

test "an agent that abandons a connection after each call is never refused" {
  with_db_on(["a", "b", "c"], () => {
    for i in 0..40 {
      expect send("a{i}", "AUTH AGENT {token_of("a")}\nCALL") == "OK\nOK IDLE"
      wait(30s)
    }
  })
}

test "a line that isn't a command closes the connection, and the lines after it aren't run" {
  with_server(() => {
    reply = write_bytes("ann", "SERVICE db\nHELLO\nSERVICE db 2\n", 1s)
    expect reply.bytes() == "ERR bad_arguments\nERR unknown_command\n"
    expect reply.is_closed()
    reconnect("ann")
    expect send("ann", "SERVICES") == "OK 0"
  })
}

test "a line that's cut off by a lost connection isn't run" {
  with_server(() => {
    expect write_bytes("ann", "SERVICE db 1", 1s).bytes().is_empty()
    reconnect("ann")
    expect send("ann", "SERVICES") == "OK 0"
  })
}

test "a line that's too long is refused" {
  with_server(() => {
    expect send("ann", "x".repeat(40_001)) == "ERR line_too_long"
  })
}

test "a shutdown doesn't wait for an idle client" {
  with_server(() => {
    since = checkpoint()
    send_sigterm()
    expect since.exit_codes() == [0]
    expect checkpoint().at - since.at < 1000
  })
}

test "when three machines call at once and one can be spared, just the first in line is released" {
  with_three_reboots(() => {
    replies = simulate(only: [], () => tasks.map(["a", "b", "c"], machine => send(machine, "CALL")))
    expect replies == ["OK OUTAGE 1 kernel:reboot", "OK WAIT db", "OK WAIT db"]
  })
}

test "when an accident is reported during a call, it blocks the release or comes after it" {
  with_three_reboots(() => {
    (reply, _) = simulate(
      only: [],
      () => tasks.all(() => send("a", "CALL"), () => send("ann", "DOWN MACHINE b")),
    )
    expect (reply, send("b", "CALL")) is ("OK WAIT db", "OK OUTAGE 1")
      | ("OK OUTAGE 1 kernel:reboot", "OK OUTAGE 2")
  })
}

test "when an accident is reported during a HEALTHY, the machine ends up counting as down" {
  with_three_reboots(() => {
    expect send("a", "CALL") == "OK OUTAGE 1 kernel:reboot"
    expect send("a", "CONFIRM kernel") == "OK"
    replies = simulate(
      only: [],
      () => tasks.all(() => send("a", "HEALTHY 1"), () => send("ann", "DOWN MACHINE a")),
    )
    expect replies is ("OK" | "ERR stale_outage", "OK")
    expect send("a", "CALL") == "OK OUTAGE 2"
    expect send("b", "CALL") == "OK WAIT db"
  })
}

test "when an order is confirmed and canceled at once, just one of the two is acknowledged" {
  with_three_reboots(() => {
    expect send("a", "CALL") == "OK OUTAGE 1 kernel:reboot"
    (confirm, cancel) = simulate(
      only: [],
      () => tasks.all(() => send("a", "CONFIRM kernel"), () => send("ann", "CANCEL a kernel")),
    )
    expect (confirm, cancel, send("ann", "ORDERS a")) is (
      "OK",
      "ERR confirmed",
      "OK 1\nkernel reboot confirmed",
    ) | ("ERR canceled", "OK", "OK 1\nkernel reboot canceled")
  })
}

test "when an order is confirmed and requeued at once, just one of the two is acknowledged" {
  with_three_reboots(() => {
    expect send("a", "CALL") == "OK OUTAGE 1 kernel:reboot"
    (confirm, requeue) = simulate(
      only: [],
      () => tasks.all(() => send("a", "CONFIRM kernel"), () => send("ann", "REQUEUE a kernel")),
    )
    outcome = (confirm, requeue, send("ann", "ORDERS a"))
    expect outcome == ("OK", "ERR confirmed", "OK 1\nkernel reboot confirmed")
      or outcome == ("ERR not_released", "OK", "OK 1\nkernel reboot pending")
  })
}

// These four run many times, each with a different fault inside `simulate`: a crash, a power loss,
// a full disk or a failed sync, at each write and sync in turn.
test "whatever fails, a machine that was sent an order counts as down" {
  with_three_reboots(() => {
    reply = simulate(() => send("a", "CALL"))

    reconnect("ann")
    shown = send("ann", "SHOW a")
    was_saved = shown == "OK 1\na rack=r health=maintenance pending=0 unconfirmed=1"
    was_dropped = shown == "OK 1\na rack=r health=healthy pending=1 unconfirmed=0"
    expect was_saved or (was_dropped and reply is "" | "ERR try_again")
  })
}

test "whatever fails, an order whose confirmation was acknowledged isn't sent again" {
  with_three_reboots(() => {
    expect send("a", "CALL") == "OK OUTAGE 1 kernel:reboot"
    reply = simulate(() => send("a", "CONFIRM kernel"))

    reconnect("a")
    bundle = send("a", "CALL")
    expect bundle == "OK OUTAGE 1"
      or (bundle == "OK OUTAGE 1 kernel:reboot" and reply is "" | "ERR try_again")
  })
}

test "whatever fails, an order whose requeuing was acknowledged is at the end of the line" {
  with_three_reboots(() => {
    expect send("ann", "CANCEL a kernel") == "OK"
    reply = simulate(() => send("ann", "REQUEUE a kernel"))

    reconnect("ann")
    shown = (send("ann", "ORDERS a"), send("ann", "QUEUE"))
    others = "b routine ready\nc routine waiting"
    was_saved = shown == ("OK 1\nkernel reboot pending", "OK 3\n{others}\na routine waiting")
    was_dropped = shown == ("OK 1\nkernel reboot canceled", "OK 2\n{others}")
    expect was_saved or (was_dropped and reply is "" | "ERR try_again")
  })
}

test "whatever fails, a rack is marked down in full or not at all, and in full if that was acknowledged" {
  with_db_on(["a", "b", "c"], () => {
    reply = simulate(() => send("ann", "DOWN RACK r"))

    reconnect("ann")
    counts = send("ann", "SERVICES")
    expect counts == "OK 1\ndb required=2 healthy=0"
      or (counts == "OK 1\ndb required=2 healthy=3" and reply is "" | "ERR try_again")
  })
}

test "a release that can't be saved isn't sent" {
  with_three_reboots(() => {
    set_disk_fault(:full)
    expect send("a", "CALL") == "ERR try_again"
    expect send("ann", "ORDERS a") == "OK 1\nkernel reboot pending"

    set_disk_fault(:ok)
    reconnect("a")
    expect send("a", "CALL") == "OK OUTAGE 1 kernel:reboot"
  })
}

test "the server starts and answers queries while the disk is full" {
  with_three_reboots(() => {
    power_loss()
    set_disk_fault(:full)
    start([])
    reconnect("ann")
    expect send("ann", "WHY b") == "OK 1\ndb required=2 elsewhere=2 held=1 ahead=a down="
  })
}

test "after the server has been off, or its clock set back, machines count once they call again" {
  with_three_reboots(() => {
    power_loss()
    move_clock(each(1h, -1h))
    start([])
    for machine in ["a", "b", "c"] { reconnect(machine) }
    for machine in ["c", "b"] { expect send(machine, "CALL") == "OK WAIT db" }

    expect send("a", "CALL") == "OK OUTAGE 1 kernel:reboot"
  })
}

test "urgent work goes first, also after the server is killed" {
  with_db_on(["a", "b"], () => {
    for order in ["a k reboot", "b k reboot", "b disk repair"] {
      expect send("ann", "ORDER {order}") == "OK pending"
    }

    for _ in 0..2 { expect send("ann", "URGENT b disk") == "OK" }
    expect send("ann", "ORDERS b") == "OK 2\nk reboot pending\ndisk repair pending urgent"
    expect send("ann", "QUEUE") == "OK 2\nb urgent ready\na routine waiting"
    if each(true, false) { kill() } else { power_loss() }
    start([])
    reconnect("ann")
    expect send("ann", "QUEUE") == "OK 2\nb urgent ready\na routine waiting"

    expect send("ann", "CANCEL b disk") == "OK"
    expect send("ann", "QUEUE") == "OK 2\na routine ready\nb routine waiting"
    expect send("ann", "URGENT b disk") == "ERR not_pending"
    expect send("ann", "URGENT b nope") == "ERR no_such_order"
  })
}

test "when an order is marked urgent during two calls, just one machine is released" {
  with_three_reboots(() => {
    replies = simulate(only: [], () => {
      tasks.all(
        () => send("a", "CALL"),
        () => send("c", "CALL"),
        () => send("ann", "URGENT c kernel"),
      )
    })

    expect replies is ("OK OUTAGE 1 kernel:reboot", "OK WAIT db", "OK")
      | ("OK WAIT db", "OK OUTAGE 1 kernel:reboot" | "OK WAIT db", "OK")
    if replies.0 == "OK WAIT db" { expect send("c", "CALL") == "OK OUTAGE 1 kernel:reboot" }
  })
}

test "a canceled order comes back at the end of the line, also after the server is killed" {
  with_db_on(["a", "b"], () => {
    for machine in ["a", "b"] {
      expect send("ann", "ORDER {machine} k reboot") == "OK pending"
    }

    expect send("ann", "CANCEL a k") == "OK"
    expect send("ann", "ORDER a k reboot") == "OK canceled"
    expect send("ann", "REQUEUE a k") == "OK"
    expect send("ann", "ORDERS a") == "OK 1\nk reboot pending"
    expect send("ann", "QUEUE") == "OK 2\nb routine ready\na routine waiting"
    if each(true, false) { kill() } else { power_loss() }
    start([])
    for name in ["ann", "a", "b"] { reconnect(name) }
    expect send("ann", "QUEUE") == "OK 2\nb routine ready\na routine waiting"

    expect send("a", "CALL") == "OK WAIT db"
    expect send("b", "CALL") == "OK OUTAGE 1 k:reboot"
    for request in ["CONFIRM k", "HEALTHY 1"] { expect send("b", request) == "OK" }
    expect send("a", "CALL") == "OK OUTAGE 2 k:reboot"
  })
}

test "a machine is late half an hour after its release, even if the power fails meanwhile" {
  with_three_reboots(() => {
    expect send("a", "CALL") == "OK OUTAGE 1 kernel:reboot"
    move_clock(29m)
    power_loss()
    start([])
    reconnect("ann")
    expect send("ann", "SHOW a") == "OK 1\na rack=r health=maintenance pending=0 unconfirmed=1"
    move_clock(1m)
    expect send("ann", "SHOW a") == "OK 1\na rack=r health=late pending=0 unconfirmed=1"
  })
}

// Every reply has to be the one that a server which never stopped would give. Requests take time
// here, so each of the model's seconds is an hour, and each limit has half an hour to spare.
test "the server agrees with the plain model, whenever the power fails between requests" (
  seed: u32,
) {
  set_time_limit(120s)
  with_server(more_flags: ["--silence-limit", "7230m", "--outage-limit", "5370m"], scenario: () => {
    var rng = random.new(seed), signed_in = Set<Text>.of(["ann"])
    for step in model.random_run(seed, 150) {
      (caller, request, reply) = match step {
        :operator(request, reply) => ("ann", request, reply)
        :agent(machine, request, reply) => (machine, request, reply)
        :wait(seconds) => {
          move_clock(1h * seconds)
          continue
        }
      }

      if signed_in.add(caller) { sign_in(caller) }
      expect (request, send(caller, request)) == (request, reply)
      if rng.below(10) == 0 {
        power_loss()
        start([])
        for name in signed_in { close(name) }
        signed_in.clear()
      }
    }
  })
}
