// How connections and their lines are handled. These run the real main, as main.tests does.
import server/scenarios { close, move_clock, set_disk_fault, wait, write_bytes, write_file }
import ./fleet { machine_batch }
import ./main { agent_tokens, reconnect, send, sign_in, token_of, with_db_on, with_server }

with scenarios

// ## Odd lines

test "words may be split by tabs or several spaces, and a line may end in CR LF" {
  with_db_on(["a", "b"], () => {
    expect send("ann", "SERVICE\tweb  0\r") == "OK"
    expect send("ann", "SERVICES") == "OK 2\ndb required=1 healthy=2\nweb required=0 healthy=0"
  })
}

test "a line that isn't UTF-8 is refused" {
  with_server(() => {
    expect write_bytes("stranger", [0xff, '\n'], 1s).bytes() == "ERR bad_token\n"
    expect write_bytes("ann", [0xff, '\n'], 1s).bytes() == "ERR unknown_command\n"
  })
}

test "a line that isn't a command closes the connection, and the lines after it aren't run" {
  with_server(() => {
    reply = write_bytes("ann", "SERVICE db\nHELLO\nSERVICE db 2\n", 1s)
    expect reply.bytes() == "ERR bad_arguments\nERR unknown_command\n"
    expect reply.is_closed()
    reconnect("ann")
    expect send("ann", "SERVICES") == "OK 0"
  })
}

test "a line that's cut off by a lost connection isn't run" {
  with_server(() => {
    expect write_bytes("ann", "SERVICE db 1", 1s).bytes().is_empty()
    reconnect("ann")
    expect send("ann", "SERVICES") == "OK 0"
  })
}

test "a line that's too long is refused" {
  with_server(() => {
    expect send("ann", "x".repeat(40_001)) == "ERR line_too_long"
  })
}

// ## Limits on connections

test "a client has ten seconds to sign in, and may then be idle for longer" {
  with_server(() => {
    expect write_bytes("stranger", "", 11s).is_closed()
    wait(4m)
    expect send("ann", "SERVICES") == "OK 0"
  })
}

test "sending a byte now and then doesn't extend the time to sign in" {
  with_server(() => {
    for _ in 0..3 { expect not write_bytes("stranger", "A", 3s).is_closed() }
    expect write_bytes("stranger", "A", 2s).is_closed()
  })
}

test "a machine may have 32 connections, and gets one back however it ends" {
  with_server(() => {
    request = "AUTH AGENT {token_of("a")}"
    for i in 0..32 { expect send("a{i}", request) == "OK" }
    expect send("one more", request) == "ERR try_again"
    sign_in("b")

    match each("closed", "rejected", "idle") {
      "closed" => close("a0")
      "rejected" => expect send("a0", "HELLO") == "ERR unknown_command"
      else => wait(5m)
    }

    wait(1s)
    sign_in("a")
  })
}

test "an agent that abandons a connection after each call is never refused" {
  with_db_on(["a", "b", "c"], () => {
    for i in 0..40 {
      expect send("a{i}", "AUTH AGENT {token_of("a")}\nCALL") == "OK\nOK IDLE"
      wait(30s)
    }
  })
}

// ## Silence

test "operators see machines go silent even when no agent is calling" {
  with_db_on(["a", "b", "c"], () => {
    wait(110s)
    expect send("ann", "SERVICES") == "OK 1\ndb required=2 healthy=3"
    wait(20s)
    expect send("ann", "SERVICES") == "OK 1\ndb required=2 healthy=0"
  })
}

// Adds machines that call once and then go quiet, and waits until they're overdue. The next report
// has to wait for a change to be saved for each batch of them.
fn add_overdue_machines(batches: Size) {
  quiet = List.filled_by(batches * machine_batch + 1, i => "q{i}")
  write_file("agents", agent_tokens(["a", "b"]) + quiet.map(name => agent_tokens([name])).join(""))
  wait(3s)
  for name in quiet {
    expect send("ann", "MACHINE {name} r") == "OK"
    expect send(name, "AUTH AGENT {token_of(name)}\nCALL") == "OK\nOK IDLE"
  }

  move_clock(2m)
}

test "a machine that dies while its call waits is silent two minutes after the call" {
  with_db_on(["a", "b"], () => {
    expect send("ann", "ORDER a k reboot") == "OK pending"
    add_overdue_machines(3)
    set_disk_fault(:slow(10s))
    expect write_bytes("b", "CALL\n", 1s).bytes().is_empty()
    close("b")
    wait(100s)
    set_disk_fault(:ok)
    expect send("ann", "SHOW b") == "OK 1\nb rack=r health=healthy pending=0 unconfirmed=0"

    wait(24s)
    expect send("ann", "SHOW b") == "OK 1\nb rack=r health=silent pending=0 unconfirmed=0"
    expect send("a", "CALL") == "OK WAIT db"
  })
}

type SyncSeconds = Int where 1 <= it <= 100

// The report waits for other machines to be marked, or behind requests that were sent with it. Some
// of these waits are longer than the silence limit.
test "however a report waits, its machine is silent two minutes after it was read" (
  sync_seconds: SyncSeconds,
  is_recovering: Bool,
  has_overdue_machines: Bool,
  earlier_requests: u8,
) {
  set_time_limit(120s)
  with_db_on(["a", "b"], () => {
    if is_recovering { expect send("b", "DOWN") == "OK" }
    if has_overdue_machines { add_overdue_machines(2) }
    report = if is_recovering { "HEALTHY 1\n" } else { "CALL\n" }
    set_disk_fault(:slow(1s * sync_seconds))
    _ = write_bytes("b", "CALL\n".repeat(earlier_requests % 3) + report, 100ms)
    wait(121s)
    set_disk_fault(:ok)

    // Whatever was still waiting finishes in this time.
    for _ in 0..3 {
      shown = write_bytes("ann", "SHOW b\n", 200s).bytes().utf8_lossy()
      expect shown.starts_with("OK 1") and not shown.contains("health=healthy")
      wait(50s)
    }
  })
}
