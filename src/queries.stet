// The requests that only read.
import zone { Zone }
import ./days { Day }
import ./protocol { Query }
import ./state { State }

// Returns the reply.
pub fn run(state: State, query: Query, local: Zone) -> Text {
  lines = match query {
    :events(date) => state.log.during(Day.of(date, local)).map(event => event.line())
  }

  var reply = "OK {lines.size}\n"
  for line in lines { reply.add("{line}\n") }
  reply
}
