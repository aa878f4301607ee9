// What an agent's reports do. Like an operator's commands, they edit a draft of the State.
import ./names { Name }
import ./protocol { Report }
import ./state { State }

// Returns the reply, or none if there were too many quiet machines to mark in one change. Then save
// the draft and call this again, so that no report is answered while a quiet machine still counts.
pub fn run(
  edit state: State,
  machine: Name,
  report: Report,
  now: Moment,
  silence_limit: Duration,
) -> Text? {
  if not state.fleet.mark_silent(now, silence_limit) { return none }
  match report {
    :call => {
      state.fleet.set_health(machine, :healthy(now))
      "OK IDLE"
    }
  }
}
