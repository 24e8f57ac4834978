// The requests that only read. This looks up their answers, and listings.stet, report.stet and
// summary_report.stet put them into words.
import time { Date }
import zone { Zone }
import ./account { Records }
import ./attendance { Attendance }
import ./closing
import ./days { Day }
import ./event_log { EventLog }
import ./events { Event }
import ./listings
import ./protocol { Query }
import ./rejection { Rejection }
import ./report
import ./state { State }
import ./summary { Summary }
import ./summary_report

const max_summary_days = 366

// Returns the reply.
pub fn run(state: State, query: Query, local: Zone, now: Moment) -> Text {
  lines = match query {
    :events(date) => listings.event_lines(state.log.logged(Day.of(date, local)))
    :setup(date) => listings.setup_lines(state.register.on(date))
    :who(at) => listings.who_lines(attendance_at(state, at, local))
    :account(date) => account_lines(state, Day.of(date, local), local, now)
    :summary(from, to) => summary_lines(state, from, to, local, now)
  }

  var reply = "OK {lines.size}\n"
  for line in lines { reply.add("{line}\n") }
  reply
}

fn account_lines(state: State, day: Day, local: Zone, now: Moment) -> List<Text> {
  report.lines(records_of(state, day, state.log.last_before(day), local, now), local)
}

pub fn records_of(
  state: State,
  day: Day,
  take earlier: List<Event>,
  local: Zone,
  now: Moment,
) -> Records {
  claim if succeeds {
    any EventLog.during(_, asked) returned logged {
      asked == result.day and result.are_drawn_from(logged, local)
    }
  }

  if day.start >= now { fail Rejection.future }
  setup = state.register.on(day.date)
  ratios = setup.ratios else fail Rejection.no_ratios
  logged = state.log.during(day)
  guessed = closing.guess_departures(logged, setup, day, local)
  until = min(day.end, now)
  Records {
    day,
    until,
    setup,
    ratios,
    earlier,
    events: logged.filter(event => event.at < until),
    guessed: guessed.filter(event => event.at <= until),
  }
}

fn summary_lines(state: State, from: Date, to: Date, local: Zone, now: Moment) -> List<Text> {
  covered = days_to_summarize(from, to, local, now)
  [summary_report.heading(from, covered[covered.size - 1], now, local)]
    + summary_report.lines(add_up(state, covered, local, now))
}

// The days from `from` until `to` or today, whichever is first. There's always at least one.
fn days_to_summarize(from: Date, to: Date, local: Zone, now: Moment) -> List<Day> {
  if not (0 <= time.days_between(from, to) < max_summary_days) { fail Rejection.bad_range }
  if Day.of(from, local).start >= now { fail Rejection.future }

  var found = List<Day>()
  for date in from.through(to) {
    day = Day.of(date, local)
    found.push(day)
    if now < day.end { break }
  }

  found
}

// `last_before` looks up everyone who ever came, so it's only called for the first day. Each day
// then hands the next what it left open.
fn add_up(state: State, covered: [Day], local: Zone, now: Moment) -> Summary {
  var found = Summary(), earlier = state.log.last_before(covered[0])
  for day in covered {
    if day.start >= now { continue }  // At the instant of midnight, today has no account yet.
    records = records_of(state, day, earlier, local, now)
    found.add_day(records, local)
    earlier = attendance.left_open(records.earlier + records.events)
  }

  found
}

fn attendance_at(state: State, at: Moment, local: Zone) -> Attendance {
  day = Day.of(local.to_local(at).date, local)
  setup = state.register.on(day.date)
  var present = Attendance.at_midnight(setup, state.log.last_before(day))
  logged = state.log.during(day)
  for event in logged + closing.guess_departures(logged, setup, day, local) {
    if event.at <= at { present.observe(setup, event) }
  }

  present
}
