// The requests that only read. This looks up their answers, and listings.stet, report.stet and
// summary_report.stet put them into words.
import time { Date }
import zone { Zone }
import ./account { Records }
import ./attendance { Attendance }
import ./closing
import ./days { Day }
import ./event_log { EventLog }
import ./events { Event }
import ./listings
import ./protocol { Query }
import ./register { Setup }
import ./rejection { Rejection }
import ./report
import ./state { State }
import ./summary { Summary }
import ./summary_report

const max_summary_days = 366

// Returns the reply.
pub fn run(state: State, query: Query, local: Zone, now: Moment) -> Text {
  lines = match query {
    :events(date) => listings.event_lines(state.log.logged(Day.of(date, local)))
    :setup(date) => listings.setup_lines(state.register.on(date))
    :who(at) => listings.who_lines(attendance_at(state, at, local))
    :account(date) => account_lines(state, Day.of(date, local), local, now)
    :summary(from, to) => summary_lines(state, from, to, local, now)
  }

  var reply = "OK {lines.size}\n"
  for line in lines { reply.add("{line}\n") }
  reply
}

// ## Reading a day

// All that's known of a day, whatever the time is. WHO and the accounts both start from this.
data WholeDay {
  setup: Setup,
  earlier: List<Event>,  // the last events before the day, of at least those who weren't signed out
  logged: List<Event>,   // all of its own that aren't void, even those ahead of the server's clock
  guessed: List<Event>,  // the departures that are supposed at closing
}

fn WholeDay.read(state: State, day: Day, take earlier: List<Event>, local: Zone) -> WholeDay {
  setup = state.register.on(day.date)
  logged = state.log.during(day)
  guessed = closing.guess_departures(logged, setup, day, local)
  WholeDay { setup, earlier, logged, guessed }
}

// WHO is about one instant, so the events at that instant count. It judges no shortage, so unlike
// an account it needs no ratios, and answers for a time that's still to come.
fn attendance_at(state: State, at: Moment, local: Zone) -> Attendance {
  day = Day.of(local.to_local(at).date, local)
  whole = WholeDay.read(state, day, state.log.last_before(day), local)
  var present = Attendance.at_midnight(whole.setup, whole.earlier)
  for event in whole.logged + whole.guessed {
    if event.at <= at { present.observe(whole.setup, event) }
  }

  present
}

// An account is about the time before the present, so an event at that instant doesn't count yet. A
// guessed departure at it is kept, so that its check is there from the very instant of closing.
fn records_of(
  state: State,
  day: Day,
  take earlier: List<Event>,
  local: Zone,
  now: Moment,
) -> Records {
  claim if succeeds {
    any EventLog.during(_, asked) returned logged {
      asked == result.day and result.are_drawn_from(logged, local)
    }
  }

  if day.start >= now { fail Rejection.future }
  ratios = state.register.ratios_on(day.date) else fail Rejection.no_ratios
  whole = WholeDay.read(state, day, earlier, local)
  until = min(day.end, now)
  Records {
    day,
    until,
    setup: take whole.setup,
    ratios,
    earlier: take whole.earlier,
    events: whole.logged.filter(event => event.at < until),
    guessed: whole.guessed.filter(event => event.at <= until),
  }
}

// ## Accounts and summaries

fn account_lines(state: State, day: Day, local: Zone, now: Moment) -> List<Text> {
  report.lines(records_of(state, day, state.log.last_before(day), local, now), local)
}

fn summary_lines(state: State, from: Date, to: Date, local: Zone, now: Moment) -> List<Text> {
  covered = days_to_summarize(from, to, local, now)
  [summary_report.heading(from, covered[covered.size - 1], now, local)]
    + summary_report.lines(add_up(state, covered, local, now))
}

// The days from `from` until `to` or today, whichever is first. There's always at least one.
fn days_to_summarize(from: Date, to: Date, local: Zone, now: Moment) -> List<Day> {
  if not (0 <= time.days_between(from, to) < max_summary_days) { fail Rejection.bad_range }
  if Day.of(from, local).start >= now { fail Rejection.future }

  var found = List<Day>()
  for date in from.through(to) {
    day = Day.of(date, local)
    found.push(day)
    if now < day.end { break }
  }

  found
}

// `last_before` looks up everyone who ever came, so it's only called for the first day. Each day
// then hands the next what it left open.
fn add_up(state: State, covered: [Day], local: Zone, now: Moment) -> Summary {
  var found = Summary(), earlier = state.log.last_before(covered[0])
  for day in covered {
    if day.start >= now { continue }  // At the instant of midnight, today has no account yet.
    records = records_of(state, day, earlier, local, now)
    found.add_day(records, local)
    earlier = attendance.left_open(records.earlier + records.events)
  }

  found
}
