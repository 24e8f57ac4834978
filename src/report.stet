// Puts a day's account into words for the coordinator.
import zone { Zone }
import ./account { Account, Records, Spell }
import ./cover { Cover, Helper }
import ./days { Day }
import ./doubts { Doubt }
import ./rooms { Room }

pub fn lines(records: Records, local: Zone) -> List<Text> {
  clock = WallClock { day: records.day, local }
  so_far: Text = if records.until < records.day.end {
    ", until {clock.show(records.until)}"
  } else {
    ""
  }

  var out: List<Text> = ["Account of {records.day.date}{so_far}"]

  found = Account.of(records)
  for name in found.spells.keys().sorted() {
    spells = found.spells[name]
    if spells.is_empty() {
      out.push("{name}: never short")
    } else {
      out.push("{name}: short in {minutes(spells)}")
      add_stretches(edit out, spells, clock)
    }
  }

  for doubt in doubts.find(records) { out.push("check: {explain(doubt, clock)}") }
  out
}

// A stretch is a run of spells with no gap between them.
fn add_stretches(edit out: List<Text>, spells: [Spell], clock: WallClock) {
  var first = 0
  for index, spell in spells {
    if spells.get(index + 1)?.start == spell.end { continue }
    stretch = spells[first..index + 1]
    out.push("  SHORT {clock.span(stretch[0].start, spell.end)} ({minutes(stretch)})")
    for part in stretch { add_spell(edit out, part, clock) }
    first = index + 1
  }
}

fn add_spell(edit out: List<Text>, spell: Spell, clock: WallClock) {
  room = spell.shortage.room
  children = room.children.with_noun("child", "children")
  adults: Text = if room.adults.is_empty() {
    "no adult"
  } else {
    room.adults.map(adult => adult.name).join(", ")
  }

  out.push("    {clock.span(spell.start, spell.end)} {children} with {adults}; lacks {lack(room)}")

  help = spell.shortage.cover
  out.push("      {suggestion(help)}")
  if help.spare.any(helper => not help.suggested.has(helper)) {
    out.push("      could spare any one of: {list_helpers(help.spare)}")
  }
}

fn suggestion(help: Cover) -> Text {
  if help.spare.is_empty() { return "nobody could be spared" }
  if help.suggested.is_empty() { return "no cover left after the other short rooms" }
  "{if help.is_complete { "cover" } else { "partial cover" }}: {list_helpers(help.suggested)}"
}

fn list_helpers(adults: [Helper]) -> Text {
  adults.map(helper => "{helper.adult.name} from {helper.from}").join(", ")
}

fn lack(room: Room) -> Text {
  var missing = List<Text>()
  if room.missing_adults() > 0 {
    missing.push(room.missing_adults().with_noun("adult", "adults"))
  }

  for qualification in room.missing_qualifications() { missing.push(qualification) }
  missing.join(", ")
}

fn explain(doubt: Doubt, clock: WallClock) -> Text {
  match doubt {
    :unknown_room(room) =>
      "room {room} isn't entered for this day, so no qualification is asked of it"
    :unknown_age(child) =>
      "{child} isn't entered for this day, so counts as a child at the strictest ratio"
    :carried_over(child) => "{child} still counts as present from an earlier day"
    :ignored_break(child, at) => "{child} is a child, so the break at {clock.show(at)} is ignored"
    :conflict(person, kind, at) => {
      place = if kind is :adult { "no room" } else { "each room named" }
      "{person} has events at {clock.show(at)} that disagree, so counts in {place} until the next"
    }
    :no_arrival(person, at) =>
      "{person} has an event at {clock.show(at)} without having been signed in"
    :no_departure(person) => "{person} was never signed out"
  }
}

fn minutes(spells: [Spell]) -> Text { account.minutes_in(spells).with_noun("minute", "minutes") }

type WallClock { day: Day, local: Zone }

fn WallClock.show(self, at: Moment) -> Text {
  if at == @day.end { return "24:00" }
  seconds = if at.micros() % 1m.micros() == 0 { "" } else { ":%S" }

  // On a day when the clocks change, a time needs its offset, since 01:30 may happen twice.
  offset = if @day.end - @day.start == 24h { "" } else { "(%z)" }
  @local.format("%H:%M{seconds}{offset}", at)
}

fn WallClock.span(self, start: Moment, end: Moment) -> Text { "{@show(start)}-{@show(end)}" }
