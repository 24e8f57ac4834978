// Puts a day's account into words for the coordinator.
import zone { Zone }
import ./account { Account, Records, Spell }
import ./cover { Cover }
import ./days { Day }
import ./doubts { Doubt }
import ./lending { Helper }
import ./rooms { Room }

pub fn lines(records: Records, local: Zone) -> List<Text> {
  clock = WallClock { day: records.day, local }
  var out: List<Text> = ["Account of {day_so_far(records.day, records.until, local)}"]

  found = Account.of(records)
  for name in found.spells.keys().sorted() {
    spells = found.spells[name]
    if spells.is_empty() {
      out.push("{name}: never short")
    } else {
      out.push("{name}: short in {minutes(spells)}")
      add_stretches(edit out, spells, clock)
    }
  }

  out += checks(records, local)
  out
}

pub fn checks(records: Records, local: Zone) -> List<Text> {
  clock = WallClock { day: records.day, local }
  doubts.find(records).map(doubt => "check: {explain(doubt, clock)}")
}

// The day's date, with the time if it isn't over by then.
pub fn day_so_far(day: Day, until: Moment, local: Zone) -> Text {
  clock = WallClock { day, local }
  if until < day.end { "{day.date}, until {clock.show(until)}" } else { "{day.date}" }
}

fn add_stretches(edit out: List<Text>, spells: [Spell], clock: WallClock) {
  for span in joined(spells.map(spell => Span { start: spell.start, end: spell.end })) {
    stretch = spells.filter(spell => span.start <= spell.start < span.end)
    out.push("  SHORT {clock.span(span)} ({minutes(stretch)})")
    for part in stretch.chunks_by(spell => spell.shortage.room) {
      out.push("    {clock.span(span_of(part))} {describe(part[0].shortage.room)}")
      add_suggestions(edit out, part, clock)
      add_spare_adults(edit out, part, clock)
    }
  }
}

fn describe(room: Room) -> Text {
  children = room.children.with_noun("child", "children")
  adults: Text = if room.adults.is_empty() {
    "no adult"
  } else {
    room.adults.map(adult => adult.name).join(", ")
  }

  "{children} with {adults}; lacks {lack(room)}"
}

// A suggestion has times of its own only if it doesn't hold for the whole part.
fn add_suggestions(edit out: List<Text>, part: [Spell], clock: WallClock) {
  for run in part.chunks_by(spell => suggestion(spell.shortage.cover)) {
    times: Text = if run.size == part.size { "" } else { "{clock.span(span_of(run))} " }
    out.push("      {times}{suggestion(run[0].shortage.cover)}")
  }
}

// Names each adult once, and says nothing if that would only repeat the suggestions.
fn add_spare_adults(edit out: List<Text>, part: [Spell], clock: WallClock) {
  var times = Map<Text, List<Span>>(), has_alternatives = false
  for spell in part {
    for helper in spell.shortage.cover.spare {
      times.get_or_insert(introduce(helper), []).push(Span { start: spell.start, end: spell.end })
      if not spell.shortage.cover.suggested.has(helper) { has_alternatives = true }
    }
  }

  if not has_alternatives { return }
  adults = times.map((adult, spans) => {
    free = joined(spans)
    if free == [span_of(part)] { return "{adult}" }
    "{adult} ({free.map(span => clock.span(span)).join(" and ")})"
  })

  out.push("      could spare any one of: {adults.join(", ")}")
}

fn suggestion(help: Cover) -> Text {
  if help.spare.is_empty() { return "nobody could be spared" }
  if help.suggested.is_empty() { return "no cover left after the other short rooms" }
  label = if help.is_complete { "cover" } else { "partial cover" }
  "{label}: {help.suggested.map(introduce).join(", ")}"
}

fn introduce(helper: Helper) -> Text { "{helper.adult.name} from {helper.from}" }

fn lack(room: Room) -> Text {
  var missing = List<Text>()
  if room.missing_adults() > 0 {
    missing.push(room.missing_adults().with_noun("adult", "adults"))
  }

  for qualification in room.missing_qualifications() { missing.push(qualification) }
  missing.join(", ")
}

fn explain(doubt: Doubt, clock: WallClock) -> Text {
  match doubt {
    :unknown_room(room) =>
      "room {room} isn't entered for this day, so no qualification is asked of it"
    :unknown_age(child) =>
      "{child} isn't entered for this day, so counts as a child at the strictest ratio"
    :carried_over(child) => "{child} still counts as present from an earlier day"
    :ignored_break(child, at) => "{child} is a child, so the break at {clock.show(at)} is ignored"
    :conflict(person, kind, at) => {
      place = if kind is :adult { "no room" } else { "each room named" }
      "{person} has events at {clock.show(at)} that disagree, so counts in {place} until the next"
    }
    :came_in_again(adult, at, since) =>
      "{adult} came in again at {clock.show(at)}, so may have been away since {clock.show(since)}"
    :no_arrival(person, at) =>
      "{person} has an event at {clock.show(at)} without having been signed in"
    :no_departure(person) => "{person} was never signed out"
    :taken_to_have_left(adult, at) =>
      "{adult} was never signed out, and is taken to have left at {clock.show(at)}"
  }
}

fn minutes(spells: [Spell]) -> Text { account.minutes_in(spells).with_noun("minute", "minutes") }

type Span { start: Moment, end: Moment }

fn span_of(spells: [Spell]) -> Span {
  require not spells.is_empty()

  Span { start: spells[0].start, end: spells[spells.size - 1].end }
}

// Joins each span to the one before it, if there's no gap between them.
fn joined(spans: [Span]) -> List<Span> {
  var runs = List<Span>()
  for span in spans {
    if edit runs.last() is some(last) and last.end == span.start {
      last.end = span.end
    } else {
      runs.push(span)
    }
  }

  runs
}

type WallClock { day: Day, local: Zone }

fn WallClock.show(self, at: Moment) -> Text {
  if at == @day.end { return "24:00" }
  seconds = if at.micros() % 1m.micros() == 0 { "" } else { ":%S" }

  // On a day when the clocks change, a time needs its offset, since 01:30 may happen twice.
  offset = if @day.end - @day.start == 24h { "" } else { "(%z)" }
  @local.format("%H:%M{seconds}{offset}", at)
}

fn WallClock.span(self, span: Span) -> Text { "{@show(span.start)}-{@show(span.end)}" }
