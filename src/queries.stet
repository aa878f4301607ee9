// The requests that only read.
import ./protocol { Query }
import ./state { State }

// Returns the reply, which is a count and then that many lines.
pub fn run(state: State, query: Query) -> Text {
  lines = match query {
    :services =>
      state.fleet.services.all().map(row => "{row.key()} required={row.value().required}")
  }

  var reply = "OK {lines.size}"
  for line in lines { reply.add("\n{line}") }

  reply
}
