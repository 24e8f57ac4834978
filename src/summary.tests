import ./helpers { Centre, centre_with }

const monday = "2027-01-04"
const tuesday = "2027-01-05"
const wednesday = "2027-01-06"

// These people are in the room from 09:00.
fn Centre.stay(edit self, date: Str, room: Str, people: [Str], until: Str = "15:00") {
  for person in people {
    @enter("ARRIVE {date}@09:00 {person} {room}\nLEAVE {date}@{until} {person}")
  }
}

fn Centre.take_break(edit self, date: Str, room: Str, adult: Str, from: Str, to: Str) {
  @enter("BREAK {date}@{from} {adult}\nRETURN {date}@{to} {adult} {room}")
}

test "a summary says when each room was short, and what cover wouldn't have mended" {
  var centre = centre_with(["babies first-aid", "office"], ["ann first-aid", "bea first-aid"])
  for date in ["2026-12-28", monday, tuesday] { centre.stay(date, "babies", ["kit", "ann"]) }
  centre.take_break("2026-12-28", "babies", "ann", "12:15", "12:45")
  centre.take_break(monday, "babies", "ann", "12:15", "12:45")
  centre.take_break(tuesday, "babies", "ann", "12:00", "12:20")
  centre.stay(tuesday, "office", ["bea"])
  expect centre.ask("SUMMARY 2026-12-28 {tuesday}").join("\n") == """
    Summary of 2026-12-28 to 2027-01-05
    babies: short in 80 minutes on 3 days, unattended in 80 minutes
      12:00-12:30 50 minutes on 3 days (Mon 2, Tue 1)
      12:30-13:00 30 minutes on 2 days (Mon 2)
    office: never short
    Still lacking after cover:
      12:00-12:30 1 adult on 2 days; with first-aid
      12:30-13:00 1 adult on 2 days; with first-aid
    """
}

test "what two rooms lack is only added up if they lack it at the same moment" {
  var centre = centre_with(["blue", "red"], ["ann", "bea"])
  for date in [monday, tuesday] {
    centre.stay(date, "blue", ["kit", "ann"])
    centre.stay(date, "red", ["lou", "bea"])
    centre.take_break(date, "blue", "ann", "12:00", "12:10")
  }

  centre.take_break(monday, "red", "bea", "12:10", "12:30")
  centre.take_break(tuesday, "red", "bea", "12:05", "12:25")
  expect centre.ask("SUMMARY {monday} {tuesday}").join("\n") == """
    Summary of 2027-01-04 to 2027-01-05
    blue: short in 20 minutes on 2 days, unattended in 20 minutes
      12:00-12:30 20 minutes on 2 days (Mon 1, Tue 1)
    red: short in 40 minutes on 2 days, unattended in 40 minutes
      12:00-12:30 40 minutes on 2 days (Mon 1, Tue 1)
    Still lacking after cover:
      12:00-12:30 1 adult on 1 day, 2 adults on 1 day
    """
}

test "partial cover counts, and a room that lacks only a qualification lacks one adult" {
  var centre = centre_with(["babies", "red lead", "office"], ["ann", "cy"])
  babies = ["a", "b", "c", "d", "e", "f", "g"]
  for child in babies { centre.enter("CHILD {child} 2026-05-14") }
  centre.stay(monday, "babies", babies, until: "09:30")
  centre.stay(monday, "red", ["lou", "ann"], until: "09:30")
  centre.stay(monday, "office", ["cy"], until: "09:30")
  expect centre.ask("SUMMARY {monday} {monday}").join("\n") == """
    Summary of 2027-01-04 to 2027-01-04
    babies: short in 30 minutes on 1 day, unattended in 30 minutes
      09:00-09:30 30 minutes on 1 day (Mon 1)
    office: never short
    red: short in 30 minutes on 1 day
      09:00-09:30 30 minutes on 1 day (Mon 1)
    Still lacking after cover:
      09:00-09:30 3 adults on 1 day; with lead
    """
}

test "a minute on the clock counts once, however many parts of it were short" {
  var centre = centre_with(["red", "office"], ["ann", "bea"])
  centre.stay(monday, "red", ["kit", "ann"])
  centre.stay(monday, "office", ["bea"])
  centre.take_break(monday, "red", "ann", "09:29:40", "09:30:10")
  centre.take_break(monday, "red", "ann", "09:30:30", "09:30:50")
  expect centre.ask("SUMMARY {monday} {monday}").join("\n") == """
    Summary of 2027-01-04 to 2027-01-04
    office: never short
    red: short in 2 minutes on 1 day, unattended in 2 minutes
      09:00-09:30 1 minute on 1 day (Mon 1)
      09:30-10:00 1 minute on 1 day (Mon 1)
    Still lacking after cover: nothing
    """
}

test "each day of a summary has its own entries and ages" {
  var centre = centre_with(["red"], ["ann"])
  for child in ["a", "b", "c", "d"] { centre.enter("CHILD {child} 2025-01-05") }
  for date in [monday, tuesday, wednesday] {
    centre.stay(date, "red", ["ann", "a", "b", "c", "d"], until: "09:30")
  }

  centre.enter("ROOM 2027-01-06 red lead")
  expect centre.ask("SUMMARY {monday} {wednesday}").join("\n") == """
    Summary of 2027-01-04 to 2027-01-06
    red: short in 60 minutes on 2 days
      09:00-09:30 60 minutes on 2 days (Mon 1, Wed 1)
    Still lacking after cover:
      09:00-09:30 1 adult on 2 days; with lead
    """
}

test "when the clocks go back, both passes of a half hour share a line" {
  var centre = centre_with(["red"], [])
  centre.enter("ARRIVE 2026-10-25@00:00 kit red\nLEAVE 2026-10-25@02:00 kit")
  expect centre.ask("SUMMARY 2026-10-24 2026-10-26").join("\n") == """
    Summary of 2026-10-24 to 2026-10-26
    red: short in 120 minutes on 1 day, unattended in 120 minutes
      01:00-01:30 60 minutes on 1 day (Sun 1)
      01:30-02:00 60 minutes on 1 day (Sun 1)
    Still lacking after cover:
      01:00-01:30 1 adult on 1 day
      01:30-02:00 1 adult on 1 day
    """
}

// There the clocks go from 02:45 to 03:45.
test "the clocks can change in the middle of a half hour" {
  var centre = Centre { ..centre_with([], []), zone: "Pacific/Chatham" }
  centre.enter("""
    RATIOS 2026-09-01 strictest 0:3
    ROOM 2026-09-01 red
    ARRIVE 2026-09-27T02:40:00+12:45 kit red
    LEAVE 2026-09-27T03:55:00+13:45 kit
    """)
  expect centre.ask("SUMMARY 2026-09-27 2026-09-27").join("\n") == """
    Summary of 2026-09-27 to 2026-09-27
    red: short in 15 minutes on 1 day, unattended in 15 minutes
      02:30-03:00 5 minutes on 1 day (Sun 1)
      03:30-04:00 10 minutes on 1 day (Sun 1)
    Still lacking after cover:
      02:30-03:00 1 adult on 1 day
      03:30-04:00 1 adult on 1 day
    """
}

test "a forgotten sign-out swamps the figures, and the checks say so until it's sent" {
  var centre = centre_with(["red"], ["ann"])
  centre.stay(monday, "red", ["ann"])
  centre.enter("ARRIVE 2027-01-04@09:00 kit red")
  lines = centre.ask("SUMMARY {monday} {wednesday}")
  expect lines.size == 101
  expect lines[1] == "red: short in 3,420 minutes on 3 days, unattended in 3,420 minutes"
  expect lines[2] == "  00:00-00:30 60 minutes on 2 days (Tue 1, Wed 1)"
  expect lines[49] == "  23:30-24:00 90 minutes on 3 days (Mon 1, Tue 1, Wed 1)"
  expect lines[99..].join("\n") == """
    check: kit was never signed out (3 days, first 2027-01-04)
    check: kit still counts as present from an earlier day (2 days, first 2027-01-05)
    """

  centre.enter("LEAVE 2027-01-04@15:00 kit")
  expect centre.ask("SUMMARY {monday} {wednesday}").join("\n") == """
    Summary of 2027-01-04 to 2027-01-06
    red: never short
    Still lacking after cover: nothing
    """
}

test "a check that an account has twice counts as one day" {
  var centre = centre_with([], [])
  centre.enter("BREAK 2027-01-04@09:00:01.2 kit\nBREAK 2027-01-04@09:00:01.7 kit")
  expect centre.ask("SUMMARY {monday} {tuesday}").join("\n") == """
    Summary of 2027-01-04 to 2027-01-05
    Still lacking after cover: nothing
    check: kit is a child, so the break at 09:00:01 is ignored (1 day, first 2027-01-04)
    """
}

test "a summary is refused for its range, then for the future, and then for want of ratios" {
  centre = centre_with([], []).at("{wednesday}@10:00")
  expect centre.ask("SUMMARY {tuesday} {monday}") fails :bad_range
  expect centre.ask("SUMMARY {monday} 2028-01-05") fails :bad_range
  expect centre.ask("SUMMARY 2027-01-08 {each("2027-01-07", "2029-01-01")}") fails :bad_range
  expect centre.ask("SUMMARY 0000-01-01 9999-12-31") fails :bad_range
  expect centre.ask("SUMMARY 2027-01-07 2027-01-08") fails :future
  expect Centre {}.at("{wednesday}@10:00").ask("SUMMARY 9999-12-31 9999-12-31") fails :future
  expect centre.ask("SUMMARY 2026-09-30 2026-10-02") fails :no_ratios
}

test "a summary that reaches today stops at the present" {
  var centre = centre_with(["red"], [])
  centre.stay(wednesday, "red", ["kit"])
  to = each(wednesday, "2028-01-04")
  expect centre.at("{wednesday}@09:10:30").ask("SUMMARY {monday} {to}").join("\n") == """
    Summary of 2027-01-04 to 2027-01-06, until 09:10:30
    red: short in 11 minutes on 1 day, unattended in 11 minutes
      09:00-09:30 11 minutes on 1 day (Wed 1)
    Still lacking after cover:
      09:00-09:30 1 adult on 1 day
    """
}

test "a summary of a centre with no rooms lacks nothing" {
  centre = centre_with([], []).at("{wednesday}@10:00")
  expect centre.ask("SUMMARY {monday} 2028-01-04").join("\n") == """
    Summary of 2027-01-04 to 2027-01-06, until 10:00
    Still lacking after cover: nothing
    """
}

test "at midnight, a summary can end with the new day but can't begin with it" {
  var centre = centre_with([], []).at("{wednesday}@00:00")
  centre.enter("ROOM 2027-01-06 red")
  expect centre.ask("SUMMARY {wednesday} {wednesday}") fails :future
  expect centre.ask("SUMMARY {monday} {tuesday}")[0] == "Summary of {monday} to {tuesday}"
  expect centre.ask("SUMMARY {monday} {wednesday}").join("\n") == """
    Summary of 2027-01-04 to 2027-01-06, until 00:00
    Still lacking after cover: nothing
    """
}

test "a child who was never signed out counts in a summary, however long ago they arrived" {
  var centre = centre_with([], [])
  centre.stay("1999-01-01", "red", ["kit", "lou", "zed"])
  child = each("kit", "zed")
  centre.enter("VOID LEAVE 1999-01-01@15:00 {child}\nBREAK {monday}@09:00 {child}")
  expect centre.ask("SUMMARY {monday} {wednesday}")[1]
    == "red: short in 4,320 minutes on 3 days, unattended in 4,320 minutes"

  centre.enter("LEAVE {tuesday}@01:00 {child}")
  expect centre.ask("SUMMARY {monday} {wednesday}")[1]
    == "red: short in 1,500 minutes on 2 days, unattended in 1,500 minutes"
}
