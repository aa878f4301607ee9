// Handles one connection. A write gets its reply only once it's safely on disk, and a read sees
// only what's on disk.
import cores
import error
import net
import tasks
import server/config
import server/listener
import server/rules
import server/slots
import ./access { Caller, Credential }
import ./agents
import ./commands
import ./fleet { Fleet, Limits }
import ./names { Name }
import ./protocol { Command, Report }
import ./queries
import ./rejection { Rejection }
import ./room
import ./state { database }

const max_line_size = 40_000
const sign_in_timeout = 10s

// One agent mustn't be able to fill the listener. Even one that abandons a connection after each
// call has only about ten open, since they time out.
const agent_connections = slots.Limit { name: "agent connections", max_per_key: 32 }

pub const options: listener.Options = listener.Options {
  idle_timeout: 5m,
  request_read_timeout: 30s,
  shutdown_timeout: 4s,
}

pub data Settings { operators: config.Tokens, limits: Limits }

// What a connection's first line said, and when the server read it.
data SignIn { credential: Credential, read_at: MonotonicTime }

pub fn handle_connection(edit connection: listener.Connection, settings: Settings) {
  converse(edit connection, settings) catch Rejection(reason) {
    connection.send("ERR {reason.name}\n")
  }
}

// Fails with a Rejection if it's one that ends the connection.
fn converse(edit connection: listener.Connection, settings: Settings) {
  // Every machine is judged by the limits that were set.
  claim before agents.run(_, _, _, _, _, limits) { limits == settings.limits }
  claim before Fleet.age(_, _, limits) { limits == settings.limits }

  first_line = tasks.limit_waits(sign_in_timeout, () => next_line(edit connection))
  sign_in = SignIn { read_at: Clock.monotonic(), credential: protocol.parse_sign_in(first_line) }
  match access.identify(connection.socket, sign_in.credential, settings.operators) {
    :operator => answer_requests(edit connection, sign_in, settings)
    :agent(machine) => slots.try_run(agent_connections, machine, () => {
      answer_requests(edit connection, sign_in, settings)
    }) else fail Rejection.try_again
  }
}

// Acknowledges the sign-in, and then answers each request until the connection ends.
fn answer_requests(edit connection: listener.Connection, sign_in: SignIn, settings: Settings) {
  connection.send("OK\n")

  var read_at = sign_in.read_at
  loop {
    // A line that came along with an earlier one was read with it, and has been waiting ever since.
    was_waiting = connection.buffered().has('\n')
    line = next_line(edit connection)
    if not was_waiting { read_at = Clock.monotonic() }

    // The token may have been withdrawn since the last request.
    caller = access.identify(connection.socket, sign_in.credential, settings.operators)
    reply = respond(caller, line, read_at, settings.limits) catch e {
      match e {
        Rejection(reason) => if reason.ends_connection { fail reason } else { "ERR {reason.name}" }
        error.Error(failure) => {
          Log.line("can't save a change: {failure}")
          fail Rejection.try_again
        }
      }
    }

    connection.send("{reply}\n")
  }
}

fn next_line(edit connection: listener.Connection) -> List<u8> {
  connection.mark_idle()  // A shutdown doesn't wait for a connection that is between requests.
  connection.read_line(max_line_size)
}

pub fn send_goodbye(socket: net.Conn, reason: listener.EndReason) {
  match reason {
    :full => _ = Net.write(socket, "ERR try_again\n")
    :too_long => _ = Net.write(socket, "ERR line_too_long\n")
    :draining | :idle | :stopped(_) | :closed | :aborted => {}
  }
}

fn respond(caller: Caller, line: [u8], read_at: MonotonicTime, limits: Limits) -> Text {
  match (caller, protocol.parse(line)) {
    (:operator, :query(query)) => {
      age_machines(limits)
      if not queries.reads_holds(query) { return queries.run(database.state(), query) }

      // These may go through every replica in line, so they let other requests run meanwhile.
      seat_line()
      state = database.state()
      cores.compute(() => queries.run(state, query)) else fail Rejection.try_again
    }
    (:operator, :command(command)) => save_command(command)
    (:agent(machine), :report(report)) => save_report(machine, report, read_at, limits)
    (:operator, :report(_)) | (:agent(_), :query(_) | :command(_)) => fail Rejection.not_allowed
  }
}

fn save_command(command: Command) -> Text {
  claim before commands.run(_, given) { given == command }
  claim if succeeds { commands.run returned _ }

  is_memory_short = room.is_down_to_reserve(database.state())
  database.change(rules.no_caller(), (state, tx) => {
    if not room.can_add_data(command) { tx.allow_when_full() }
    room.run_command(edit state, command, is_memory_short)
  })
}

fn save_report(machine: Name, report: Report, read_at: MonotonicTime, limits: Limits) -> Text {
  claim before agents.run(_, named, said, _, _, given) {
    named == machine and said == report and given == limits
  }

  loop {
    answer = database.change(rules.no_caller(), (state, tx) => {
      tx.allow_when_full()  // Outages that have begun have to be able to end.

      // The wait is measured by a clock that can't be set, so a change of date can't hide it.
      heard_at = tx.now - (Clock.monotonic() - read_at)
      agents.run(edit state, machine, report, heard_at, tx.now, limits)
    })

    return agents.reply_for(answer else continue)
  }
}

// Agents' reports do this too, but a query has to be right even when no agent is calling.
fn age_machines(limits: Limits) {
  var is_done = not database.state().fleet.needs_aging(Clock.now(), limits)
  while not is_done {
    is_done = database.change(rules.no_caller(), (state, tx) => {
      tx.allow_when_full()
      state.fleet.age(tx.now, limits)
    })
  }
}

// A call that needs the holds finishes this itself, and a query can seat a copy. So it can be
// skipped while the store is read-only.
pub fn seat_line() {
  var is_done = database.state().fleet.is_fully_seated()
  while not is_done {
    is_done = database.change(rules.no_caller(), (state, tx) => {
      tx.allow_when_full()
      state.fleet.seat_batch()
    }) catch _ {
      return
    }
  }
}
