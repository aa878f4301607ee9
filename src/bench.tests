// Runs requests as talk.stet does, but with no network or disk, and checks State.rules after each.
import server/saved_state
import ./commands
import ./protocol
import ./queries
import ./state { State }

pub type Bench { pub state: State = State {} }

// Makes a bench from an operator's requests, which all have to succeed.
pub fn Bench.new(requests: [Str]) -> Bench {
  var bench = Bench {}
  for request in requests { expect bench.operator(request).starts_with("OK") }

  bench
}

pub fn Bench.operator(edit self, line: Str) -> Text {
  var draft = copy @state, tx = saved_state.fake_tx("", Moment.epoch())
  reply = respond(edit draft, line) catch e { return "ERR {e.name}" }
  saved_state.run_rules(@state, draft, edit tx)
  expect tx.broken_rule is none
  @state = draft
  reply
}

fn respond(edit state: State, line: Str) -> Text {
  match protocol.parse(line) {
    :query(query) => queries.run(state, query)
    :command(command) => commands.run(edit state, command)
  }
}
