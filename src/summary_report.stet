// Puts a summary into words for the coordinator.
import time { Date }
import zone { Zone }
import ./days { Day }
import ./half_hours { HalfHour }
import ./names { Name }
import ./report
import ./summary { LackTotals, RoomTotals, Summary, Tally }

const weekday_names: List<Text> = ["Mon", "Tue", "Wed", "Thu", "Fri", "Sat", "Sun"]

pub fn heading(from: Date, last: Day, now: Moment, local: Zone) -> Text {
  "Summary of {from} to {report.day_so_far(last, now, local)}"
}

// The lines that follow the heading.
pub fn lines(found: Summary) -> List<Text> {
  found.rooms.keys().sorted().flat_map(name => room_lines(name, found.rooms[name]))
    + lack_lines(found.still_lacking)
    + found.checks.map((line, seen) => "{line} ({days(seen.days)}, first {seen.first})")
}

fn room_lines(name: Name, room: RoomTotals) -> List<Text> {
  if room.days == 0 { return ["{name}: never short"] }
  var out: List<Text> = ["{name}: short in {minutes(room.minutes)} on {days(room.days)}"]
  if room.unattended_minutes > 0 {
    out[0].add(", unattended in {minutes(room.unattended_minutes)}")
  }

  for half_hour, tally in room.by_half_hour {
    if tally.minutes > 0 { out.push("  {span(half_hour)} {describe(tally)}") }
  }

  out
}

fn describe(tally: Tally) -> Text {
  var weekdays = List<Text>()
  for i, count in tally.weekdays {
    if count > 0 { weekdays.push("{weekday_names[i]} {count}") }
  }

  "{minutes(tally.minutes)} on {days(tally.weekdays.sum())} ({weekdays.join(", ")})"
}

fn lack_lines(still_lacking: [LackTotals]) -> List<Text> {
  var out: List<Text> = ["Still lacking after cover:"]
  for half_hour, lack in still_lacking {
    if not lack.figures.is_empty() { out.push("  {span(half_hour)} {describe_lack(lack)}") }
  }

  if out.size == 1 { out[0].add(" nothing") }
  out
}

fn describe_lack(lack: LackTotals) -> Text {
  figures = lack.figures.sorted().chunks_by(adults => adults)
  var text = figures.map(same => "{same[0].with_noun("adult")} on {days(same.size)}").join(", ")
  if not lack.qualifications.is_empty() {
    text.add("; with {lack.qualifications.keys().sorted().join(", ")}")
  }

  text
}

fn span(half_hour: HalfHour) -> Text { "{clock(30 * half_hour)}-{clock(30 * half_hour + 30)}" }

fn clock(minute: Int) -> Text { "{(minute / 60).zero_pad(2)}:{(minute % 60).zero_pad(2)}" }

fn minutes(count: Int) -> Text { count.with_noun("minute") }

fn days(count: Int) -> Text { count.with_noun("day") }
