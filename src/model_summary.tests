// The summary that the model expects, line for line. It looks at every minute of every day.
import time { Date }
import zone
import ./model { Model }
import ./model_account { Slot }
import ./sample_days { room_names }

pub data ModelDay { expected: Model, slots: List<Slot> }

// A minute in which some room was short. `adults` and `qualifications` are lacking after cover.
data Minute {
  date: Date,
  half_hour: Text,
  short: Set<Text> = Set(),
  unattended: Set<Text> = Set(),
  adults: Int = 0,
  qualifications: List<Text> = [],
}

// The lines that follow the heading.
pub fn lines(days: [ModelDay]) -> List<Text> {
  minutes = days.flat_map(day => day.short_minutes())
  listed = room_names.filter(
    room => days.any(day => day.expected.rooms.has(room) or day.expected.was_used(room))
  )
  listed.flat_map(room => room_lines(room, minutes.filter(minute => minute.short.has(room))))
    + lack_lines(minutes.filter(minute => minute.adults > 0))
    + check_lines(days)
}

fn ModelDay.short_minutes(self) -> List<Minute> {
  short = @slots.filter(slot => not slot.lacks.is_empty()).map(slot => (slot, @after_cover(slot)))
  var found = List<Minute>()
  for n in 0..25 * 60 {
    start = @expected.calendar.start + 1m * n
    inside = short.filter(((slot, _)) => slot.start < start + 1m and start < slot.end)
    if inside.is_empty() { continue }

    var minute = Minute { date: @expected.calendar.date, half_hour: around(@expected.show(start)) }
    for (slot, lack) in inside {
      minute.short.add(slot.group.room)
      if slot.group.adults.is_empty() { minute.unattended.add(slot.group.room) }
      at_once = inside.sum(((other, its)) => if other.start == slot.start { its.0 } else { 0 })
      minute.adults = max(minute.adults, at_once)
      minute.qualifications += lack.1
    }

    found.push(minute)
  }

  found
}

// The adults and the qualifications that the room still lacks.
fn ModelDay.after_cover(self, slot: Slot) -> (Int, List<Text>) {
  helped = slot.group.joined_by(slot.loans().map(loan => loan.adult))
  lacks = @expected.lacks(helped)
  missing = @expected.adults_needed(helped) - helped.adults.size
  if missing > 0 { (missing, copy lacks[1..]) } else { (Int(not lacks.is_empty()), lacks) }
}

// The half hour of a time such as 09:41.
fn around(clock: Str) -> Text {
  hour = clock[..2]
  next = (hour.to_int() else panic("that is an hour")) + 1
  if clock[3] < '3' { "{hour}:00-{hour}:30" } else { "{hour}:30-{next.zero_pad(2)}:00" }
}

fn room_lines(room: Text, short: [Minute]) -> List<Text> {
  if short.is_empty() { return ["{room}: never short"] }
  var out: List<Text> = ["{room}: short in {minutes_and_days(short)}"]
  alone = short.count(minute => minute.unattended.has(room))
  if alone > 0 { out[0].add(", unattended in {counted(alone, "minute")}") }
  for part in by_half_hour(short) {
    fell_on = dates_of(part).map(date => zone.format("%a", date.start_of_day()))
    weekdays = "Mon Tue Wed Thu Fri Sat Sun".words()
      .filter(name => fell_on.any(it => it == name))
      .map(name => "{name} {fell_on.count(it => it == name)}")
    out.push("  {part[0].half_hour} {minutes_and_days(part)} ({weekdays.join(", ")})")
  }

  out
}

fn lack_lines(lacking: [Minute]) -> List<Text> {
  if lacking.is_empty() { return ["Still lacking after cover: nothing"] }
  var out: List<Text> = ["Still lacking after cover:"]
  for part in by_half_hour(lacking) {
    figures = dates_of(part)
      .map(date => part.filter(minute => minute.date == date).map(minute => minute.adults).max())
    var counts = List<Text>()
    for adults in 1..=sample_days.child_names.size * room_names.size {
      days = figures.count(figure => figure == adults)
      if days > 0 {
        counts.push("{counted(adults, "adult")} on {counted(days, "day")}")
      }
    }

    names = Set.of(part.flat_map(minute => minute.qualifications)).keys().sorted()
    ending: Text = if names.is_empty() { "" } else { "; with {names.join(", ")}" }
    out.push("  {part[0].half_hour} {counts.join(", ")}{ending}")
  }

  out
}

fn check_lines(days: [ModelDay]) -> List<Text> {
  checks = days.map(day => model_account.checks(day.expected))
  var out = List<Text>()
  for i, own in checks {
    for at, words in own {
      if own[..at].has(words) or checks[..i].any(earlier => earlier.has(words)) { continue }
      count = counted(checks.count(other => other.has(words)), "day")
      out.push("check: {words} ({count}, first {days[i].expected.calendar.date})")
    }
  }

  out
}

fn by_half_hour(minutes: [Minute]) -> List<List<Minute>> {
  minutes.group_by(minute => minute.half_hour).values().sorted_by(part => part[0].half_hour)
}

fn dates_of(minutes: [Minute]) -> List<Date> { Set.of(minutes.map(minute => minute.date)).keys() }

fn minutes_and_days(minutes: [Minute]) -> Text {
  "{counted(minutes.size, "minute")} on {counted(dates_of(minutes).size, "day")}"
}

fn counted(count: Int, noun: Str) -> Text {
  if count == 1 { "1 {noun}" } else { "{count.with_commas()} {noun}s" }
}
