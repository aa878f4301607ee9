// What an agent's reports do. Like an operator's commands, they edit a draft of the State.
import ./names { Name }
import ./outages { Answer }
import ./protocol { Report }
import ./state { State }

// Returns the reply, or none if there were too many quiet machines to mark in one change. Then save
// the draft and call this again, so that no report is answered while a quiet machine still counts.
pub fn run(
  edit state: State,
  machine: Name,
  report: Report,
  now: Moment,
  silence_limit: Duration,
) -> Text? {
  if not state.fleet.mark_silent(now, silence_limit) { return none }
  match report {
    :call => reply_for(outages.call_in(edit state, machine, now))
    :confirm(id) => {
      state.orders.confirm(machine, id)
      "OK"
    }
    :healthy(outage) => {
      outages.report_healthy(edit state, machine, outage, now)
      "OK"
    }
    :broken(outage) => reply_for(outages.report_broken(edit state, machine, outage))
    :down => {
      outages.report_down(edit state, machine)
      "OK"
    }
  }
}

fn reply_for(answer: Answer) -> Text {
  match answer {
    :idle => "OK IDLE"
    :wait(blockers) => "OK WAIT {blockers.join(" ")}"
    :outage(number, bundle) => {
      var reply = "OK OUTAGE {number}"
      for (key, order) in bundle { reply.add(" {key.1}:{order.kind.name}") }

      reply
    }
  }
}
