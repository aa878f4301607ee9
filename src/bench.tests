// Runs requests as talk.stet does, but with no network or disk, and checks State.rules after each.
import server/saved_state
import ./agents
import ./fleet { Limits }
import ./names { Name }
import ./protocol
import ./queries
import ./rejection { Rejection }
import ./room
import ./state { State }

pub type Bench {
  pub state: State = State {},
  pub now: Moment = Moment.epoch(),
  pub limits: Limits = Limits { silence: 2m, outage: 30m },
  pub is_memory_short: Bool = false,
}

// Sends an operator's requests, and has the `callers` call in. Then each machine in `line` is given
// a reboot whose id is k.
pub fn Bench.new(requests: [Str], callers: [Name] = [], line: [Name] = []) -> Bench {
  var bench = Bench {}
  bench.send_all(requests)
  for machine in callers { expect bench.agent(machine, "CALL") == "OK IDLE" }
  for machine in line {
    expect bench.operator("ORDER {machine} k reboot") == "OK pending"
  }

  bench
}

// The service db needs one of its copies on a and b. Both call in, and then the requests are sent.
pub fn pair(requests: [Str]) -> Bench {
  var bench = Bench(["SERVICE db 1", "MACHINE a r db", "MACHINE b r db"], callers: ["a", "b"])
  bench.send_all(requests)
  bench
}

// Sends an operator's requests, which all have to succeed.
pub fn Bench.send_all(edit self, requests: [Str]) {
  for request in requests { expect @operator(request).starts_with("OK") }
}

// Returns a listing's lines, without its count.
pub fn Bench.listing(edit self, query: Str) -> List<Text> {
  @operator(query).lines()[1..].map(line => "{line}")
}

pub fn Bench.operator(edit self, line: Str) -> Text {
  (now, limits, is_memory_short) = (@now, @limits, @is_memory_short)
  @change(state => match protocol.parse(line) {
    :query(query) => {
      while not state.fleet.age(now, limits) {}
      queries.run(state, query)
    }
    :command(command) => room.run_command(edit state, command, is_memory_short)
    :report(_) => fail Rejection.not_allowed
  })
}

// `waited` is how long ago the server read the line.
pub fn Bench.agent(edit self, machine: Name, line: Str, waited: Duration = 0s) -> Text {
  (now, limits) = (@now, @limits)
  @change(state => {
    :report(report) = protocol.parse(line) else fail Rejection.not_allowed
    loop {
      answer = agents.run(edit state, machine, report, now - waited, now, limits) else continue
      return agents.reply_for(answer)
    }
  })
}

fn Bench.change(edit self, respond: fn(edit State) -> Text fails Rejection) -> Text {
  var draft = copy @state, tx = saved_state.fake_tx("", @now)
  reply = respond(edit draft) catch e { return "ERR {e.name}" }
  saved_state.run_rules(@state, draft, edit tx)
  expect tx.broken_rule is none
  @state = draft
  reply
}
