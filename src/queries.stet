// The requests that only read.
import zone { Zone }
import ./days { Day }
import ./protocol { Query }
import ./register { Setup }
import ./state { State }

// Returns the reply.
pub fn run(state: State, query: Query, local: Zone) -> Text {
  lines = match query {
    :events(date) => state.log.during(Day.of(date, local)).map(event => event.line())
    :setup(date) => setup_lines(state.register.on(date))
  }

  var reply = "OK {lines.size}\n"
  for line in lines { reply.add("{line}\n") }
  reply
}

fn setup_lines(setup: Setup) -> List<Text> {
  var lines = List<Text>()
  if setup.ratios is some(ratios) {
    bands = ratios.bands.map(band => "{band.from_months}:{band.ratio}")
    lines.push("ratios {ratios.mixed_ages.name} {bands.join(" ")}")
  }

  for name, needs in setup.rooms { lines.push("room {name} {needs.join(" ")}".trim_end()) }
  for name, holds in setup.adults { lines.push("adult {name} {holds.join(" ")}".trim_end()) }
  for name, born in setup.children { lines.push("child {name} {born}") }
  lines
}
