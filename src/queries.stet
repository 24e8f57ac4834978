// The requests that only read.
import time { Date }
import zone { Zone }
import ./account { Records }
import ./attendance { Attendance }
import ./closing
import ./days { Day }
import ./event_log { EventLog, Logged }
import ./events { Event }
import ./protocol { Query }
import ./register { Setup }
import ./rejection { Rejection }
import ./report
import ./state { State }
import ./summary { Summary }
import ./summary_report
import ./whereabouts { Kind }

const max_summary_days = 366

// Returns the reply.
pub fn run(state: State, query: Query, local: Zone, now: Moment) -> Text {
  lines = match query {
    :events(date) => state.log.logged(Day.of(date, local)).map(logged => event_line(logged))
    :setup(date) => setup_lines(state.register.on(date))
    :who(at) => who_lines(state, at, local)
    :account(date) => account_lines(state, Day.of(date, local), local, now)
    :summary(from, to) => summary_lines(state, from, to, local, now)
  }

  var reply = "OK {lines.size}\n"
  for line in lines { reply.add("{line}\n") }
  reply
}

fn account_lines(state: State, day: Day, local: Zone, now: Moment) -> List<Text> {
  report.lines(records_of(state, day, state.log.last_before(day), local, now), local)
}

pub fn records_of(
  state: State,
  day: Day,
  take earlier: List<Event>,
  local: Zone,
  now: Moment,
) -> Records {
  claim if succeeds {
    any EventLog.during(_, asked) returned logged {
      asked == result.day and result.are_drawn_from(logged, local)
    }
  }

  if day.start >= now { fail Rejection.future }
  setup = state.register.on(day.date)
  ratios = setup.ratios else fail Rejection.no_ratios
  logged = state.log.during(day)
  guessed = closing.guess_departures(logged, setup, day, local)
  until = min(day.end, now)
  Records {
    day,
    until,
    setup,
    ratios,
    earlier,
    events: logged.filter(event => event.at < until),
    guessed: guessed.filter(event => event.at <= until),
  }
}

fn summary_lines(state: State, from: Date, to: Date, local: Zone, now: Moment) -> List<Text> {
  if not (0 <= time.days_between(from, to) < max_summary_days) { fail Rejection.bad_range }
  var day = Day.of(from, local), found = Summary()
  if day.start >= now { fail Rejection.future }

  // This looks up everyone who ever came, so it's only done for the first day.
  var earlier = state.log.last_before(day)
  for date in from.through(to) {
    day = Day.of(date, local)

    // At the instant of midnight, today has no account yet.
    if day.start < now {
      records = records_of(state, day, earlier, local, now)
      found.add_day(records, local)
      earlier = attendance.left_open(records.earlier + records.events)
    }

    if now < day.end { break }
  }

  ["Summary of {from} to {report.day_so_far(day, now, local)}"] + summary_report.lines(found)
}

fn event_line(logged: Logged) -> Text {
  if logged.is_void { "VOID {logged.event.line()}" } else { logged.event.line() }
}

fn setup_lines(setup: Setup) -> List<Text> {
  var lines = List<Text>()
  if setup.ratios is some(ratios) {
    bands = ratios.bands.map(band => "{band.from_months}:{band.ratio}")
    lines.push("ratios {ratios.mixed_ages.name} {bands.join(" ")}")
  }

  if setup.closing is some(at) {
    lines.push("closing {at.hour.zero_pad(2)}:{at.minute.zero_pad(2)}")
  }

  for name, needs in setup.rooms { lines.push("room {name} {needs.join(" ")}".trim_end()) }
  for name, holds in setup.adults { lines.push("adult {name} {holds.join(" ")}".trim_end()) }
  for name, born in setup.children { lines.push("child {name} {born}") }
  lines
}

fn who_lines(state: State, at: Moment, local: Zone) -> List<Text> {
  day = Day.of(local.to_local(at).date, local)
  setup = state.register.on(day.date)
  var present = Attendance.at_midnight(setup, state.log.last_before(day))
  logged = state.log.during(day)
  for event in logged + closing.guess_departures(logged, setup, day, local) {
    if event.at <= at { present.observe(setup, event) }
  }

  var lines = List<Text>()
  for room in present.rooms() {
    for kind in Kind.all {
      for name in present.in_room(room, kind) { lines.push("{room} {kind.name} {name}") }
    }
  }

  lines
}
