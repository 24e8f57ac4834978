// Draws a day at a small centre, as the requests that were sent about it. Its events share a few
// awkward instants, so they often tie, fall in one minute, or straddle a midnight or a clock
// change.
import random { Rng }
import time { Date }
import zone

// The offsets are in minutes. If the clocks don't change, `change` is just some time in the day.
pub data Calendar {
  zone: Text,
  date: Date,
  start: Moment,
  change: Moment,
  end: Moment,
  offsets: (Int, Int),
}

// These are written out by hand, so that they don't depend on the server's idea of a day. They are
// in the past, so a newer time zone database won't change them.
const calendars: List<Text> = [
  "Europe/London       2025-01-07  2025-01-07T00:00 2025-01-07T12:00 2025-01-08T00:00     0    0",
  "Europe/London       2025-03-30  2025-03-30T00:00 2025-03-30T01:00 2025-03-30T23:00     0   60",
  "Europe/London       2025-10-26  2025-10-25T23:00 2025-10-26T01:00 2025-10-27T00:00    60    0",
  "America/Havana      2025-03-09  2025-03-09T05:00 2025-03-09T05:00 2025-03-10T04:00  -300 -240",
  "America/Havana      2025-11-02  2025-11-02T04:00 2025-11-02T05:00 2025-11-03T05:00  -240 -300",
  "America/Santiago    2025-04-05  2025-04-05T03:00 2025-04-06T03:00 2025-04-06T04:00  -180 -240",
  "Australia/Lord_Howe 2025-10-05  2025-10-04T13:30 2025-10-04T15:30 2025-10-05T13:00   630  660",
  "Pacific/Chatham     2025-04-06  2025-04-05T10:15 2025-04-05T14:00 2025-04-06T11:15   825  765",
  "Asia/Kolkata        2025-02-28  2025-02-27T18:30 2025-02-28T00:00 2025-02-28T18:30   330  330",
  "Pacific/Kiritimati  2025-03-01  2025-02-28T10:00 2025-03-01T00:00 2025-03-01T10:00   840  840",
  "America/New_York    2024-02-29  2024-02-29T05:00 2024-03-01T00:00 2024-03-01T05:00  -300 -300",
]

fn Calendar.read(row: Str) -> Calendar? {
  [zone, date, start, change, end, before, after] = row.words().list() else return none
  Calendar {
    zone,
    date: try Date.parse(date),
    start: try time.parse("{start}:00Z"),
    change: try time.parse("{change}:00Z"),
    end: try time.parse("{end}:00Z"),
    offsets: (try before.to_int(), try after.to_int()),
  }
}

// A nearby day. The clocks don't change on any but this one.
pub fn Calendar.plus_days(self, days: Int) -> Calendar {
  if days == 0 { return self }
  start = if days < 0 { @start + 24h * days } else { @end + 24h * (days - 1) }
  offset = if days < 0 { @offsets.0 } else { @offsets.1 }
  Calendar {
    zone: @zone,
    date: shifted(@date, days),
    start,
    change: start,
    end: start + 24h,
    offsets: (offset, offset),
  }
}

pub type Verb = arrive | move | end_break | start_break | leave

// `room` is none for a break or a departure.
pub data Tap { at: Moment, person: Text, verb: Verb, room: Text? }

pub type Step =
  | tap(Tap)
  | void(Tap)
  | ratios(from: Date, rule: Text, bands: List<(Int, Int)>)
  | closing(from: Date, at: Text)
  | room(from: Date, name: Text, needs: List<Text>)
  | adult(from: Date, name: Text, holds: List<Text>)
  | child(name: Text, born: Date)
  | forget(name: Text)

// Every step is sent, and the account is asked for, at `now`.
pub data SampleDay { calendar: Calendar, now: Moment, steps: List<Step> }

pub const room_names: List<Text> = ["attic", "blue", "green", "red"]
pub const adult_names: List<Text> = ["ann", "bea", "cy", "dee", "eve", "flo", "gus"]
pub const child_names: List<Text> = ["al", "al-b", "kit", "lou", "max", "nia", "zed"]

pub fn SampleDay.draw(edit rng: Rng) -> SampleDay {
  calendar = Calendar.read(pick(edit rng, calendars)) else panic("a calendar is mistyped")
  instants = List.filled_by(2 + rng.below(8), _ => draw_instant(edit rng, calendar))
  var now = calendar.end + 48h
  if rng.below(3) == 0 { now = max(pick(edit rng, instants), calendar.start + 20s) }

  // The attic and zed are left out, unless a later entry has them.
  long_ago = shifted(calendar.date, -400)
  var steps: List<Step> = [draw_ratios(edit rng, long_ago)]
  for name in room_names[1..] {
    steps.push(:room(long_ago, name, draw_qualifications(edit rng)))
  }

  for name in adult_names {
    steps.push(:adult(long_ago, name, draw_qualifications(edit rng)))
  }

  for name in child_names[..6] {
    steps.push(:child(name, draw_birth(edit rng, calendar.date)))
  }

  var taps = List<Tap>()
  for _ in 0..rng.below(70) {
    kind = rng.below(10)
    if kind == 0 {
      steps.push(draw_entry(edit rng, calendar.date))
    } else if kind == 1 and not taps.is_empty() {
      steps.insert(rng.below(steps.size + 1), :void(pick(edit rng, taps)))
    } else {
      tap = draw_tap(edit rng, instants)
      taps.push(tap)
      steps.push(:tap(tap))
    }
  }

  for _ in 0..rng.below(4) {
    steps.insert(rng.below(steps.size + 1), draw_closing(edit rng, calendar, instants))
  }

  SampleDay { calendar, now, steps }
}

fn pick<T: Copy>(edit rng: Rng, choices: [T]) -> T { choices[rng.below(choices.size)] }

fn shifted(date: Date, days: Int) -> Date { date.plus_days(days) else panic("that is a date") }

// No two of these are in the same second, so the account shows each in its own way.
fn draw_instant(edit rng: Rng, calendar: Calendar) -> Moment {
  near =
    pick(edit rng, [calendar.start, calendar.start, calendar.change, calendar.change, calendar.end])
  near
    + pick(edit rng, [-72h, -30m, -30s, -1us, 0s, 0s, 20s, 40.5s, 1m, 90s, 2m + 1us, 5m, 30m, 2h])
}

fn draw_tap(edit rng: Rng, instants: [Moment]) -> Tap {
  verb = pick(edit rng, Verb.all[..] + [:arrive, :arrive, :move])
  Tap {
    at: pick(edit rng, instants),
    person: pick(edit rng, adult_names + child_names),
    verb,
    room: if verb is :start_break | :leave { none } else { pick(edit rng, room_names) },
  }
}

fn draw_entry(edit rng: Rng, date: Date) -> Step {
  from = shifted(date, pick(edit rng, [-400, -1, 0, 0, 1]))
  match rng.below(5) {
    0 => draw_ratios(edit rng, from)
    1 => :room(from, pick(edit rng, room_names), draw_qualifications(edit rng))
    2 => :adult(from, pick(edit rng, adult_names), draw_qualifications(edit rng))
    3 => :child(pick(edit rng, child_names), draw_birth(edit rng, date))
    else => :forget(pick(edit rng, adult_names + child_names))
  }
}

// The time is near that of some events, by either offset, so the clocks may skip it or repeat it.
fn draw_closing(edit rng: Rng, calendar: Calendar, instants: [Moment]) -> Step {
  from = shifted(calendar.date, pick(edit rng, [-400, -1, 0, 0, 1]))
  near = pick(edit rng, instants) + pick(edit rng, [-1m, 0s, 0s, 1m, 10m])
  offset = pick(edit rng, [calendar.offsets.0, calendar.offsets.1])
  at = zone.format("%H:%M", near + 1m * offset)
  :closing(from, if at == "00:00" { "none" } else { at })
}

// The youngest don't always have the strictest ratio.
fn draw_ratios(edit rng: Rng, from: Date) -> Step {
  rule: Text = pick(edit rng, ["strictest", "majority", "weighted"])
  var bands = List<(Int, Int)>()
  for months in [0, 12, 36] { bands.push((months, pick(edit rng, [1, 2, 3, 6]))) }
  :ratios(from, rule, bands)
}

fn draw_qualifications(edit rng: Rng) -> List<Text> {
  var drawn = List<Text>()
  for name in ["first-aid", "lead"] {
    if rng.below(3) == 0 { drawn.push(name) }
  }

  drawn
}

// The child is born, or reaches a band, within a day of this date.
fn draw_birth(edit rng: Rng, date: Date) -> Date {
  birthday = date.plus_months(pick(edit rng, [0, -12, -36])) else panic("that is a date")
  shifted(birthday, pick(edit rng, [-1, 0, 1]))
}

pub fn Tap.line(self) -> Text {
  word = match @verb {
    :arrive => "ARRIVE"
    :move => "MOVE"
    :end_break => "RETURN"
    :start_break => "BREAK"
    :leave => "LEAVE"
  }

  "{word} {time.Timestamp.of(@at)} {@person} {@room else ""}".trim_end()
}

pub fn Step.line(self) -> Text {
  match self {
    :tap(tap) => tap.line()
    :void(tap) => "VOID {tap.line()}"
    :ratios(from, rule, bands) =>
      "RATIOS {from} {rule} {bands.map(((months, ratio)) => "{months}:{ratio}").join(" ")}"
    :closing(from, at) => "CLOSING {from} {at}"
    :room(from, name, needs) => "ROOM {from} {name} {needs.join(" ")}"
    :adult(from, name, holds) => "ADULT {from} {name} {holds.join(" ")}"
    :child(name, born) => "CHILD {name} {born}"
    :forget(name) => "FORGET {name}"
  }
}
