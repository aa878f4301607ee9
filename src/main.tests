// These tests run the real main on a simulated network, disk and clock. So do access.tests,
// talk.tests, races.tests and crashes.tests, which use the helpers here.
import random
import server/scenarios {
  checkpoint, close, kill, move_clock, power_loss, run_command, send_sigterm, start, write_bytes,
}
import ./model

with scenarios

// ## Helpers

pub fn token_of(name: Str) -> Text { "token-for-tests-{name}" }

pub fn agent_tokens(machines: [Str]) -> Text {
  machines.map(machine => "{machine} 0 {token_of(machine)}\n").join("")
}

// Starts the server, with an operator who is signed in on the connection "ann". The machines a to d
// have tokens.
pub fn with_server(scenario: fn(), more_flags: [Text] = []) {
  operators = "OPERATOR_TOKENS=ann:{token_of("ann")}"
  flags: List<Text> = ["--listen", "127.0.0.1:8090", "--data", "data", "--agents", "agents"]
  scenarios.run(
    main,
    settings: [operators] + flags + more_flags,
    files: [("agents", agent_tokens(["a", "b", "c", "d"]))],
    () => {
      sign_in("ann")
      scenario()
    },
  )
}

// Each of the hosts is in rack r, has one copy of db and has called in. db can spare one of them.
pub fn with_db_on(hosts: [Str], scenario: fn()) {
  with_server(() => {
    expect send("ann", "SERVICE db {hosts.size - 1}") == "OK"
    for machine in hosts {
      expect send("ann", "MACHINE {machine} r db") == "OK"
      sign_in(machine)
      expect send(machine, "CALL") == "OK IDLE"
    }

    scenario()
  })
}

// The same for a, b and c, with a reboot pending for each.
pub fn with_three_reboots(scenario: fn()) {
  with_db_on(["a", "b", "c"], () => {
    for machine in ["a", "b", "c"] {
      expect send("ann", "ORDER {machine} kernel reboot") == "OK pending"
    }

    scenario()
  })
}

// Sends a request on the named connection, which stays open. Returns the reply, which is empty if
// there wasn't one.
pub fn send(connection: Str, request: Str) -> Text {
  write_bytes(connection, "{request}\n", 10s).bytes().utf8_lossy().trim_end()
}

// Opens a new connection, which is named after its caller.
pub fn sign_in(name: Str) {
  role = if name == "ann" { "OPERATOR" } else { "AGENT" }
  expect send(name, "AUTH {role} {token_of(name)}") == "OK"
}

pub fn reconnect(name: Str) {
  close(name)
  sign_in(name)
}

// ## Starting and stopping

const other_server = "--listen 127.0.0.1:8091 --agents agents"

test "a limit of no time is refused" {
  with_server(() => {
    flag = each("--silence-limit", "--outage-limit")
    ended = run_command("{other_server} --data other {flag} 0s")
    expect ended.exit_code == 2 and ended.stderr.contains("{flag} has to be positive")
  })
}

test "a server doesn't start if its data should be there and isn't, or is in use" {
  with_server(() => {
    expect run_command("DATA_THERE=1 {other_server} --data other").exit_code == 2
    expect run_command("{other_server} --data data").exit_code == 3
  })
}

test "a shutdown doesn't wait for an idle client" {
  with_server(() => {
    since = checkpoint()
    send_sigterm()
    expect since.exit_codes() == [0]
    expect checkpoint().at - since.at < 1000
  })
}

// ## Worked examples that have a restart

test "a rack keeps working when a service takes its name, but no machine is loaded into it" {
  with_db_on(["a", "b"], () => {
    expect send("ann", "SERVICE r 0") == "OK"
    power_loss()
    start([])
    reconnect("ann")
    expect send("ann", "RACK r").starts_with("OK 2\na rack=r ")
    expect send("ann", "DOWN RACK r") == "OK"
    expect send("ann", "MACHINE a r db") == "ERR rack_is_service"
    expect send("ann", "MACHINE a r2 db") == "OK"
  })
}

test "a machine in line holds the replicas that it has now, also after the server is killed" {
  with_db_on(["a", "b"], () => {
    for request in ["SERVICE web 0", "ORDER a k reboot", "ORDER b k reboot", "MACHINE a r web"] {
      expect send("ann", request).starts_with("OK")
    }

    expect send("ann", "QUEUE") == "OK 2\na routine ready\nb routine stuck"
    expect send("ann", "WHY b") == "OK 1\ndb required=1 elsewhere=0 held=0 ahead= down="

    expect send("ann", "MACHINE a r db db") == "OK"
    if each(false, true) {
      kill()
      start([])
      reconnect("ann")
    }

    expect send("ann", "QUEUE") == "OK 2\na routine ready\nb routine waiting"
    expect send("ann", "WHY b") == "OK 1\ndb required=1 elsewhere=2 held=2 ahead=a down="
  })
}

test "urgent work goes first, also after the server is killed" {
  with_db_on(["a", "b"], () => {
    for order in ["a k reboot", "b k reboot", "b disk repair"] {
      expect send("ann", "ORDER {order}") == "OK pending"
    }

    for _ in 0..2 { expect send("ann", "URGENT b disk") == "OK" }
    expect send("ann", "ORDERS b") == "OK 2\nk reboot pending\ndisk repair pending urgent"
    expect send("ann", "QUEUE") == "OK 2\nb urgent ready\na routine waiting"
    if each(true, false) { kill() } else { power_loss() }
    start([])
    reconnect("ann")
    expect send("ann", "QUEUE") == "OK 2\nb urgent ready\na routine waiting"

    expect send("ann", "CANCEL b disk") == "OK"
    expect send("ann", "QUEUE") == "OK 2\na routine ready\nb routine waiting"
    expect send("ann", "URGENT b disk") == "ERR not_pending"
    expect send("ann", "URGENT b nope") == "ERR no_such_order"
  })
}

test "a canceled order comes back at the end of the line, also after the server is killed" {
  with_db_on(["a", "b"], () => {
    for machine in ["a", "b"] {
      expect send("ann", "ORDER {machine} k reboot") == "OK pending"
    }

    expect send("ann", "CANCEL a k") == "OK"
    expect send("ann", "ORDER a k reboot") == "OK canceled"
    expect send("ann", "REQUEUE a k") == "OK"
    expect send("ann", "ORDERS a") == "OK 1\nk reboot pending"
    expect send("ann", "QUEUE") == "OK 2\nb routine ready\na routine waiting"
    if each(true, false) { kill() } else { power_loss() }
    start([])
    for name in ["ann", "a", "b"] { reconnect(name) }
    expect send("ann", "QUEUE") == "OK 2\nb routine ready\na routine waiting"

    expect send("a", "CALL") == "OK WAIT db"
    expect send("b", "CALL") == "OK OUTAGE 1 k:reboot"
    for request in ["CONFIRM k", "HEALTHY 1"] { expect send("b", request) == "OK" }
    expect send("a", "CALL") == "OK OUTAGE 2 k:reboot"
  })
}

// ## The plain model

// Every reply has to be the one that a server which never stopped would give. Requests take time
// here, so each of the model's seconds is an hour, and each limit has half an hour to spare.
test "the server agrees with the plain model, whenever the power fails between requests" (
  seed: u32,
) {
  set_time_limit(120s)
  with_server(more_flags: ["--silence-limit", "7230m", "--outage-limit", "5370m"], scenario: () => {
    var rng = random.new(seed), signed_in = Set<Text>.of(["ann"])
    for step in model.random_run(seed, 150) {
      (caller, request, reply) = match step {
        :operator(request, reply) => ("ann", request, reply)
        :agent(machine, request, reply) => (machine, request, reply)
        :wait(seconds) => {
          move_clock(1h * seconds)
          continue
        }
      }

      if signed_in.add(caller) { sign_in(caller) }
      expect (request, send(caller, request)) == (request, reply)
      if rng.below(10) == 0 {
        power_loss()
        start([])
        for name in signed_in { close(name) }
        signed_in.clear()
      }
    }
  })
}
