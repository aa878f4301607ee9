// Handles one connection. A write gets its reply only once it's safely on disk, and a read sees
// only what's on disk.
import error
import net
import server/config
import server/listener
import server/rules
import ./access
import ./commands
import ./protocol
import ./queries
import ./rejection { Rejection }
import ./state { database }

const max_line_size = 40_000
const sign_in_timeout = 10s

pub const options: listener.Options = listener.Options {
  idle_timeout: 5m,
  request_read_timeout: 30s,
  shutdown_timeout: 4s,
}

pub fn handle_connection(edit connection: listener.Connection, operators: config.Tokens) {
  converse(edit connection, operators) catch Rejection(reason) {
    connection.send("ERR {reason.name}\n")
  }
}

// Fails with a Rejection if it's one that ends the connection.
fn converse(edit connection: listener.Connection, operators: config.Tokens) {
  connection.idle_timeout = sign_in_timeout
  token = protocol.parse_sign_in(next_line(edit connection))
  :operator(name) = access.identify(connection.socket, token, operators)
  connection.send("OK operator {name}\n")
  connection.idle_timeout = options.idle_timeout

  loop {
    line = next_line(edit connection)
    reply = respond(line) catch e {
      match e {
        Rejection(reason) => if reason.ends_connection { fail reason } else { "ERR {reason.name}" }
        error.Error(failure) => {
          Log.line("can't save a change: {failure}")
          fail Rejection.try_again
        }
      }
    }

    connection.send("{reply}\n")
  }
}

fn next_line(edit connection: listener.Connection) -> List<u8> {
  connection.mark_idle()  // A shutdown doesn't wait for a connection that is between requests.
  connection.read_line(max_line_size)
}

pub fn send_goodbye(socket: net.Conn, reason: listener.EndReason) {
  match reason {
    :full => _ = Net.write(socket, "ERR try_again\n")
    :too_long => _ = Net.write(socket, "ERR line_too_long\n")
    :draining | :idle | :stopped(_) | :closed | :aborted => {}
  }
}

fn respond(line: [u8]) -> Text {
  match protocol.parse(line) {
    :query(query) => queries.run(database.state(), query)
    :command(command) =>
      database.change(rules.no_caller(), (state, _) => commands.run(edit state, command))
  }
}
