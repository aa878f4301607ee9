// Which commands are refused when room is short, so that the server can still hear of accidents and
// finish the work that it has accepted. There are two checks:
// - The store refuses a change when the disk or its share of memory is nearly full, unless the
//   change is let off. That goes by the kind of command, in `can_add_data`.
// - Sooner than that, the server stops adding data to keep a reserve of memory. The store can still
//   save, so this refuses only a command that `would_add_data`, and not a repeat or an adjustment.
import server/config
import ./commands
import ./protocol { Command }
import ./rejection { Rejection }
import ./state { State }

// The bytes of memory in the reserve. That's mostly for QUEUE and MACHINES, since the store stops
// any large request once its own share is full.
const reserve_per_machine = 512

// Whether the reserve is all the memory that's left.
pub fn is_down_to_reserve(state: State) -> Bool {
  not config.has_memory_for_growth(state.fleet.machines.size() * reserve_per_machine)
}

// Carries out the command, unless it would add data out of the reserve.
pub fn run_command(edit state: State, command: Command, is_memory_short: Bool) -> Text {
  is_refused = is_memory_short and would_add_data(state, command)
  reply = commands.run(edit state, command)  // Any other reason to refuse it comes first.
  if is_refused { fail Rejection.try_again }
  reply
}

// Whether a command of this kind adds data to some state.
pub fn can_add_data(command: Command) -> Bool {
  match command {
    :set_service(_, _) | :set_machine(_, _, _) | :order(_, _, _) | :requeue(_, _) => true
    :drop_service(_) | :retire_machine(_) | :cancel(_, _) | :urgent(_, _) => false
    :machine_down(_) | :rack_down(_) => false
  }
}

// Whether this command adds data to this state.
fn would_add_data(state: State, command: Command) -> Bool {
  match command {
    :set_service(name, _) => not state.fleet.services.has(name)
    :set_machine(name, _, replicas) => state.fleet.machines.get(name)?.replicas != replicas
    :order(machine, id, _) => not state.orders.rows.has((machine, id))
    :requeue(machine, id) => state.orders.rows.get((machine, id))?.status != :pending
    else => false
  }
}
