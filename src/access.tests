// Who can sign in, and what each token allows. These run the real main, as main.tests does.
import codec
import sha256
import server/scenarios {
  checkpoint, close, count_writes_containing, send_sigterm, wait, write_bytes, write_file,
}
import ./main { agent_tokens, send, sign_in, token_of, with_db_on, with_server, with_three_reboots }

with scenarios

// ## Tokens and roles

test "nothing runs without a good token" {
  with_server(() => {
    first_line =
      each("SERVICE db 2", "AUTH", "AUTH OPERATOR {token_of("a")}", "AUTH AGENT {token_of("ann")}")
    reply = write_bytes("stranger", "{first_line}\nSERVICE db 2\n", 1s)
    expect reply.bytes() == "ERR bad_token\n"
    expect reply.is_closed()
    expect send("ann", "SERVICES") == "OK 0"
  })
}

test "neither role can use the other's commands" {
  with_db_on(["a", "b", "c"], () => {
    expect send("ann", "CALL") == "ERR not_allowed"
    for request in ["SERVICE db 0", "SERVICES", "URGENT a k", "QUEUE", "REQUEUE a k"] {
      expect send("a", request) == "ERR not_allowed"
    }
  })
}

test "a request's arguments are judged first, then its sender's role, and then the map" {
  with_db_on(["a", "b"], () => {
    expect send("a", "MACHINE a") == "ERR bad_arguments"
    for request in ["MACHINE a db", "DOWN MACHINE b"] {
      expect send("a", request) == "ERR not_allowed"
    }

    expect send("ann", "MACHINE a db") == "ERR rack_is_service"
  })
}

test "no token is echoed, logged or saved, whether it's right, wrong or in the wrong place" {
  with_server(() => {
    since = checkpoint()
    prefix = token_of("")
    writes_at_start = count_writes_containing(prefix)
    expect send("ann", "MACHINE a r") == "OK"
    sign_in("a")
    expect send("a", "CALL") == "OK IDLE"
    expect send("a", "AUTH AGENT {token_of("a")}") == "ERR unknown_command"
    expect send("guesser", "AUTH AGENT {token_of("nobody")}") == "ERR bad_token"
    expect send("climber", "AUTH OPERATOR {token_of("b")}") == "ERR bad_token"

    send_sigterm()
    expect not since.log_lines().any(line => line.contains(prefix))
    expect not since.output().contains(prefix)
    expect count_writes_containing(prefix) == writes_at_start
  })
}

// ## Edits to the agents file

test "agents' tokens can be added and withdrawn while the server runs" {
  with_db_on(["a", "b", "c"], () => {
    write_file("agents", agent_tokens(["b", "e"]))
    wait(3s)
    expect send("a", "CALL") == "ERR bad_token"
    expect send("b", "CALL") == "OK IDLE"
    sign_in("e")
  })
}

test "a token that's moved to another machine speaks only for that one, even on an open connection" {
  with_three_reboots(() => {
    expect send("a", "CALL") == "OK OUTAGE 1 kernel:reboot"
    write_file("agents", "b 0 {token_of("a")}\n")
    wait(3s)
    expect send("a", "CONFIRM kernel") == "ERR not_released"
    expect send("ann", "ORDERS a") == "OK 1\nkernel reboot released"
  })
}

test "a token that's listed under something other than a name is refused" {
  with_server(() => {
    write_file("agents", agent_tokens(["a:b"]))
    wait(3s)
    expect send("a:b", "AUTH AGENT {token_of("a:b")}") == "ERR bad_token"
  })
}

test "a token can be listed by its hash, and a file with a bad line changes no token" {
  with_server(() => {
    hashed = "a 0 sha256:{codec.hex(sha256.sha256(token_of("a")))}\n"
    for file in [hashed, agent_tokens(["b"]) + "c {token_of("c")}\n"] {
      write_file("agents", file)
      wait(3s)
      sign_in("a")
      expect send("b", "AUTH AGENT {token_of("b")}") == "ERR bad_token"
      for name in ["a", "b"] { close(name) }
    }
  })
}
