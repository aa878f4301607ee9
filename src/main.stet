// A queue that releases maintenance orders to machines only while their services can spare them.
// README.md has the protocol.
import cli
import net
import system
import tasks
import server/config
import server/listener
import server/saved_state
import ./access
import ./agents
import ./commands
import ./fleet { Fleet, Limits }
import ./orders { Orders }
import ./queries
import ./state { database }
import ./talk
import ./upgrade

// A request runs only for the caller that the connection's token was last found to belong to.
claim before talk.save_command(_) inside talk.converse { last access.identify returned :operator }
claim before queries.run(_, _) inside talk.converse { last access.identify returned :operator }

claim before talk.save_report(machine, _, _, _) inside talk.converse {
  last access.identify returned :agent(own) and own == machine
}

// There's no way around the claims on agents.run, commands.run, Fleet.age, Fleet.seat_batch and the
// upgrade's steps. Each of the functions that may save calls one of those, and nothing else edits
// the map, a health or an order. Fleet.as_if_heard_from only edits a copy.
claim never uses saved_state.Database.change except [
  talk.save_command,
  talk.save_report,
  talk.age_machines,
  talk.seat_line,
  upgrade.run,
]

claim never uses commands.run except [talk.save_command]
claim never uses agents.run except [talk.save_report]

claim never uses Fleet.put_machine except [
  agents.run,
  commands.run,
  Fleet.age,
  Fleet.as_if_heard_from,
  Fleet.date_release,
]

claim never uses Fleet.date_release except [upgrade.run]
claim never uses Orders.give_number except [upgrade.run]
claim never uses Fleet.set_service except [commands.run]
claim never uses Fleet.drop_service except [commands.run]
claim never uses Fleet.retire_machine except [commands.run]
claim never uses Fleet.as_if_heard_from except [queries.run]
claim never uses Orders.submit except [commands.run]
claim never uses Orders.mark_urgent except [commands.run]
claim never uses Orders.cancel except [commands.run]
claim never uses Orders.requeue except [commands.run]
claim never uses Orders.release_pending except [agents.run]
claim never uses Orders.confirm except [agents.run]

data Options is cli.Cli {
  listen: net.Address,  // where agents and operators connect
  data: cli.File,  // the folder that holds the map and the orders
  agents: cli.File,  // the agents' tokens, which are read again whenever the file changes
  silence_limit: Duration = 2m,  // how long a machine counts as healthy after its agent calls
  outage_limit: Duration = 30m,  // how long a machine has for its bundle before it's late
}

fn serve(address: net.Address, agents_file: Path, settings: talk.Settings) {
  has_listened = listener.serve(
    address.host,
    address.port,
    talk.options,
    port => Console.line("listening on {address.line_with_port(port)}"),
    connection => talk.handle_connection(edit connection, settings),
    talk.send_goodbye,
    background: () => {
      // The holds take their memory now, before new orders can.
      _ = tasks.all(talk.seat_line, () => config.reload_tokens(agents_file, 1s))
    },
  )
  if not has_listened { tasks.quit(1) }
}

// The exit code is 2 for a bad setting, 3 if the data is in use, 4 if it's damaged, and 1 for any
// other failure.
fn main() {
  system.private_file_modes()  // so that this machine's other users can't read what it saves
  options = cli.read<Options>("fleet-queue")
  if options.silence_limit <= 0s {
    fail cli.invalid("fleet-queue", "--silence-limit has to be positive")
  }

  if options.outage_limit <= 0s {
    fail cli.invalid("fleet-queue", "--outage-limit has to be positive")
  }

  settings = talk.Settings {
    operators: config.tokens_from_env("OPERATOR_TOKENS"),
    limits: Limits { silence: options.silence_limit, outage: options.outage_limit },
  }

  agents_file = options.agents.path()
  var agent_tokens = config.LiveTokensState.new(config.tokens_from_file(agents_file))
  with config.LiveTokens = edit agent_tokens,
      saved_state.Store = database.open_in(options.data.path()) {
    database.upkeep().run(() => {
      upgrade.run()
      serve(options.listen, agents_file, settings)
    })
  }
}
