// Runs requests as talk.stet does, but with no network or disk, and checks State.rules after each.
import server/saved_state
import ./agents
import ./commands
import ./fleet { Limits }
import ./names { Name }
import ./protocol
import ./queries
import ./rejection { Rejection }
import ./state { State }

pub type Bench {
  pub state: State = State {},
  pub now: Moment = Moment.epoch(),
  pub limits: Limits = Limits { silence: 2m, outage: 30m },
}

// Makes a bench from an operator's requests, which all have to succeed.
pub fn Bench.new(requests: [Str]) -> Bench {
  var bench = Bench {}
  for request in requests { expect bench.operator(request).starts_with("OK") }

  bench
}

pub fn Bench.operator(edit self, line: Str) -> Text {
  (now, limits) = (@now, @limits)
  @change(state => match protocol.parse(line) {
    :query(query) => {
      while not state.fleet.age(now, limits) {}
      queries.run(state, query)
    }
    :command(command) => commands.run(edit state, command)
    :report(_) => fail Rejection.not_allowed
  })
}

// `waited` is how long ago the server read the line.
pub fn Bench.agent(edit self, machine: Name, line: Str, waited: Duration = 0s) -> Text {
  (now, limits) = (@now, @limits)
  @change(state => {
    :report(report) = protocol.parse(line) else fail Rejection.not_allowed
    loop {
      answer = agents.run(edit state, machine, report, now - waited, now, limits) else continue
      return agents.reply_for(answer)
    }
  })
}

fn Bench.change(edit self, respond: fn(edit State) -> Text fails Rejection) -> Text {
  var draft = copy @state, tx = saved_state.fake_tx("", @now)
  reply = respond(edit draft) catch e { return "ERR {e.name}" }
  saved_state.run_rules(@state, draft, edit tx)
  expect tx.broken_rule is none
  @state = draft
  reply
}
