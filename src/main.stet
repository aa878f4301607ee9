// A queue that releases maintenance orders to machines only while their services can spare them.
// README.md has the protocol.
import cli
import net
import system
import tasks
import server/config
import server/listener
import server/saved_state
import ./state { database }
import ./talk

data Options is cli.Cli {
  listen: net.Address,  // where agents and operators connect
  data: cli.File,  // the folder that holds the map and the orders
  agents: cli.File,  // the agents' tokens, which are read again whenever the file changes
  silence_limit: Duration = 2m,  // how long a machine counts as healthy after its agent calls
}

fn serve(address: net.Address, agents_file: Path, settings: talk.Settings) {
  has_listened = listener.serve(
    address.host,
    address.port,
    talk.options,
    port => Console.line("listening on {address.line_with_port(port)}"),
    connection => talk.handle_connection(edit connection, settings),
    talk.send_goodbye,
    background: () => config.reload_tokens(agents_file, 1s),
  )
  if not has_listened { tasks.quit(1) }
}

// The exit code is 2 for a bad setting, 3 if the data is in use, 4 if it's damaged, and 1 for any
// other failure.
fn main() {
  system.private_file_modes()  // so that this machine's other users can't read what it saves
  options = cli.read<Options>("fleet-queue")
  if options.silence_limit <= 0s {
    fail cli.invalid("fleet-queue", "--silence-limit has to be positive")
  }

  settings = talk.Settings {
    operators: config.tokens_from_env("OPERATOR_TOKENS"),
    silence_limit: options.silence_limit,
  }

  agents_file = options.agents.path()
  var agent_tokens = config.LiveTokensState.new(config.tokens_from_file(agents_file))
  with config.LiveTokens = edit agent_tokens,
      saved_state.Store = database.open_in(options.data.path()) {
    database.upkeep().run(() => serve(options.listen, agents_file, settings))
  }
}
