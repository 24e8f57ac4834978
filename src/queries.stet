// The requests that only read.
import zone { Zone }
import ./account { Records }
import ./attendance { Attendance }
import ./days { Day }
import ./event_log { Logged }
import ./protocol { Query }
import ./register { Setup }
import ./rejection { Rejection }
import ./report
import ./state { State }
import ./whereabouts { Kind }

// Returns the reply.
pub fn run(state: State, query: Query, local: Zone, now: Moment) -> Text {
  lines = match query {
    :events(date) => state.log.logged(Day.of(date, local)).map(logged => event_line(logged))
    :setup(date) => setup_lines(state.register.on(date))
    :who(at) => who_lines(state, Day.of(local.to_local(at).date, local), at)
    :account(date) => report.lines(records_of(state, Day.of(date, local), now), local)
  }

  var reply = "OK {lines.size}\n"
  for line in lines { reply.add("{line}\n") }
  reply
}

pub fn records_of(state: State, day: Day, now: Moment) -> Records {
  if day.start >= now { fail Rejection.future }
  setup = state.register.on(day.date)
  ratios = setup.ratios else fail Rejection.no_ratios
  Records {
    day,
    until: min(day.end, now),
    setup,
    ratios,
    earlier: state.log.last_before(day),
    events: state.log.during(day).filter(event => event.at < now),
  }
}

fn event_line(logged: Logged) -> Text {
  if logged.is_void { "VOID {logged.event.line()}" } else { logged.event.line() }
}

fn setup_lines(setup: Setup) -> List<Text> {
  var lines = List<Text>()
  if setup.ratios is some(ratios) {
    bands = ratios.bands.map(band => "{band.from_months}:{band.ratio}")
    lines.push("ratios {ratios.mixed_ages.name} {bands.join(" ")}")
  }

  for name, needs in setup.rooms { lines.push("room {name} {needs.join(" ")}".trim_end()) }
  for name, holds in setup.adults { lines.push("adult {name} {holds.join(" ")}".trim_end()) }
  for name, born in setup.children { lines.push("child {name} {born}") }
  lines
}

fn who_lines(state: State, day: Day, at: Moment) -> List<Text> {
  setup = state.register.on(day.date)
  var present = Attendance.at_midnight(setup, state.log.last_before(day))
  for event in state.log.during(day) {
    if event.at <= at { present.observe(setup, event) }
  }

  var lines = List<Text>()
  for room in present.rooms() {
    for kind in Kind.all {
      for name in present.in_room(room, kind) { lines.push("{room} {kind.name} {name}") }
    }
  }

  lines
}
