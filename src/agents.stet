// What an agent's reports do. Like an operator's commands, they edit a draft of the State.
import ./fleet { Limits }
import ./names { Name }
import ./orders { Key }
import ./outages { Answer }
import ./protocol { Report }
import ./rejection { Rejection }
import ./state { State }

// Returns the answer, or none if there were too many machines to mark or to seat in one change.
// Then save the draft and call this again, so that no report but DOWN is answered while a quiet
// machine still counts. `heard_at` is when the server read the report, however long it has waited
// since.
pub fn run(
  edit state: State,
  machine: Name,
  report: Report,
  heard_at: Moment,
  now: Moment,
  limits: Limits,
) -> Answer? {
  spec is_recent = now - limits.silence <= heard_at <= now

  claim if succeeds and result is not none and report is not :down {
    state.fleet.counts_only_the_recent(now, limits.silence)
  }

  // A report is put off only if one more machine has been marked, or it's a CALL that's
  // waiting for the line to be seated after a start. So its turn comes.
  claim if succeeds and result is none {
    state.fleet.has_marked_one((old state).fleet, now, limits)
      or (report is :call and not state.fleet.is_fully_seated())
  }

  // Whenever any other report is answered, just those machines are late whose time is up. Only a
  // new bundle renews that time. The condition leaves out a limit of 0s, and the earliest time that
  // there is.
  claim if succeeds and result is not none and report is not :down and now - limits.outage < now {
    state.fleet.knows_who_is_late(now, limits.outage)
  }

  claim outages.times_only_new_bundles(machine, old state, state, now)
  claim if succeeds { state.follows_from(old state) }

  // A machine leaves an outage only when its own agent reports it healthy after that very outage.
  claim every name: Name {
    if (old state).fleet.outage_of(name) is some(outage) and state.fleet.outage_of(name) is none {
      name == machine and report == :healthy(outage)
    }
  }

  // A machine starts to count as healthy, or counts for longer, only by its own CALL or HEALTHY,
  // and only from when that was read.
  claim every name: Name {
    if state.fleet.last_heard(name) is some(heard) and (old state).fleet.last_heard(name) != heard {
      name == machine and heard == heard_at and report is :call | :healthy(_)
    }
  }

  // A report can't change the map, and does nothing to another machine that time alone wouldn't.
  claim identical(state.fleet.services, (old state).fleet.services)
  claim state.fleet.has_same_rack_and_replicas((old state).fleet, machine)
  claim every name: Name {
    if name != machine {
      state.fleet.has_only_aged((old state).fleet, name, now, limits.silence)
    }
  }

  // Nor does CONFIRM to its own machine, or a HEALTHY that has no outage to end.
  claim if report is :confirm(_)
      or (report is :healthy(_) and (old state).fleet.outage_of(machine) is none) {
    state.fleet.has_only_aged((old state).fleet, machine, now, limits.silence)
  }

  // A report changes only its own machine's orders. It confirms just the one that CONFIRM names. It
  // releases one only by a CALL from a machine that's in service, or by BROKEN for the current
  // outage once that has no orders left.
  claim every key: Key {
    if not state.orders.is_unchanged((old state).orders, key) {
      key.0 == machine and match report {
        :confirm(id) => key.1 == id and state.orders.status(key) == :confirmed
        :call =>
          (old state).fleet.outage_of(machine) is none and state.orders.status(key) == :released
        :broken(outage) => (old state).fleet.outage_of(machine) == outage
          and not (old state).orders.has_unconfirmed(machine)
          and state.orders.status(key) == :released
        :healthy(_) | :down => false
      }
    }
  }

  // CONFIRM is accepted for an order that's released or confirmed, and leaves it confirmed.
  claim if report is :confirm(id) {
    if (old state).orders.status((machine, id)) is some(:released | :confirmed) { succeeds }
  }

  claim if report is :confirm(id) and succeeds and result is not none {
    state.orders.status((machine, id)) == :confirmed
  }

  // WAIT names just the services that block the machine, and OUTAGE has all of its
  // unconfirmed orders.
  claim if succeeds and result is some(answer) and (old state).fleet.has_true_counts_and_holds() {
    answer.is_true_of(state, machine)
  }

  // A release by CALL leaves the required copies, even if all who hold copies ahead then go too.
  claim if report is :call
      and succeeds
      and result is some(:outage(_, _))
      and (old state).fleet.outage_of(machine) is none
      and (old state).fleet.has_true_counts_and_holds() {
    state.fleet.leaves_enough_for_those_ahead(machine, (old state).fleet.place(machine))
  }

  // A recent CALL is accepted from any machine in the map. During an outage, it gets that outage
  // again. Otherwise the machine takes all of its pending orders, or else counts as healthy.
  claim if report is :call and is_recent and (old state).fleet.machines.has(machine) { succeeds }
  claim if report is :call and succeeds and result is some(answer) {
    match ((old state).fleet.outage_of(machine), answer) {
      (some(outage), :outage(number, _)) => number == outage
      (none, :outage(_, _)) =>
        (old state).orders.has_pending(machine) and not state.orders.has_pending(machine)
      (none, :idle | :wait(_)) => state.fleet.is_heard_since(machine, heard_at)
      else => false
    }
  }

  // Once an outage has no orders left to confirm, a recent HEALTHY that names it is accepted and
  // ends it. A BROKEN that names it is accepted too, and takes all of the machine's pending orders.
  claim if report is :healthy(outage) | :broken(outage)
      and (is_recent or report is :broken(_))
      and (old state).fleet.outage_of(machine) == outage
      and not (old state).orders.has_unconfirmed(machine) {
    succeeds and match (report, result) {
      (_, none) => true
      (:healthy(_), some(answer)) =>
        answer is :noted and state.fleet.is_heard_since(machine, heard_at)
      (_, some(answer)) => answer is :outage(_, _) and not state.orders.has_pending(machine)
    }
  }

  // An agent whose HEALTHY was acknowledged is never left in an outage without knowing it.
  claim if report is :healthy(_) and succeeds and result is not none {
    state.fleet.outage_of(machine) is none
  }

  // DOWN is accepted from any machine in the map, and is never put off.
  claim if report is :down and (old state).fleet.machines.has(machine) {
    succeeds and result is not none
  }

  // Once an agent has said that its machine isn't serving, no earlier health check can undo that.
  claim if report is :down | :broken(_) and succeeds and result is not none {
    state.fleet.has_new_outage((old state).fleet, machine)
  }

  // By now, such a report may be from a machine that has died.
  if report is :call | :healthy(_) and not (now - limits.silence <= heard_at <= now) {
    fail Rejection.try_again
  }

  // Other reports wait until every quiet or late machine is marked, which can take half a minute.
  // DOWN doesn't, since its answer depends on none of those marks, and its machine counts as
  // healthy until it's saved.
  is_up_to_date = state.fleet.age(now, limits)
  if not is_up_to_date and report is not :down { return none }
  match report {
    :call => outages.call_in(edit state, machine, heard_at, now)
    :confirm(id) => {
      state.orders.confirm(machine, id)
      :noted
    }
    :healthy(outage) => {
      outages.report_healthy(edit state, machine, outage, heard_at)
      :noted
    }
    :broken(outage) => outages.report_broken(edit state, machine, outage, now)
    :down => {
      _ = outages.report_down(edit state, machine)
      :noted
    }
  }
}

pub fn reply_for(answer: Answer) -> Text {
  match answer {
    :noted => "OK"
    :idle => "OK IDLE"
    :wait(blockers) => "OK WAIT {blockers.join(" ")}"
    :outage(number, bundle) => {
      var reply = "OK OUTAGE {number}"
      for (key, order) in bundle { reply.add(" {key.1}:{order.kind.name}") }

      reply
    }
  }
}
