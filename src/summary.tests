import time
import tzdata
import ./helpers { enter }
import ./protocol
import ./queries
import ./state { State }

const monday = "2027-01-04"
const tuesday = "2027-01-05"
const wednesday = "2027-01-06"

// Each room and adult is a name, and then any qualifications. Kit and lou are babies.
fn nursery(rooms: [Str], adults: [Str]) -> State {
  var centre = State {}
  enter(edit centre, "RATIOS 2026-10-01 strictest 0:3 24:5 36:8")
  enter(edit centre, "CHILD kit 2026-05-14\nCHILD lou 2026-05-14")
  for room in rooms { enter(edit centre, "ROOM 2026-10-01 {room}") }
  for adult in adults { enter(edit centre, "ADULT 2026-10-01 {adult}") }
  centre
}

// These people are in the room from 09:00.
fn State.stay(edit self, date: Str, room: Str, people: [Str], until: Str = "15:00") {
  for person in people {
    enter(edit self, "ARRIVE {date}T09:00:00Z {person} {room}\nLEAVE {date}T{until}:00Z {person}")
  }
}

fn State.take_break(edit self, date: Str, room: Str, adult: Str, from: Str, to: Str) {
  enter(edit self, "BREAK {date}T{from}Z {adult}\nRETURN {date}T{to}Z {adult} {room}")
}

fn State.summary(
  self,
  from: Str,
  to: Str,
  now: Str = "2027-01-08T12:00:00Z",
  zone: Str = "Europe/London",
) -> Text {
  :query(query) = protocol.parse("SUMMARY {from} {to}") else panic("that is a query")
  local = tzdata.load(zone) else panic("that is a zone")
  queries.run(self, query, local, time.parse(now) else panic("that is a time")).trim_end()
}

test "a summary says when each room was short, and what cover wouldn't have mended" {
  var centre = nursery(["babies first-aid", "office"], ["ann first-aid", "bea first-aid"])
  for date in ["2026-12-28", monday, tuesday] { centre.stay(date, "babies", ["kit", "ann"]) }
  centre.take_break("2026-12-28", "babies", "ann", "12:15:00", "12:45:00")
  centre.take_break(monday, "babies", "ann", "12:15:00", "12:45:00")
  centre.take_break(tuesday, "babies", "ann", "12:00:00", "12:20:00")
  centre.stay(tuesday, "office", ["bea"])
  expect centre.summary("2026-12-28", tuesday) == """
    OK 8
    Summary of 2026-12-28 to 2027-01-05
    babies: short in 80 minutes on 3 days, unattended in 80 minutes
      12:00-12:30 50 minutes on 3 days (Mon 2, Tue 1)
      12:30-13:00 30 minutes on 2 days (Mon 2)
    office: never short
    Still lacking after cover:
      12:00-12:30 1 adult on 2 days; with first-aid
      12:30-13:00 1 adult on 2 days; with first-aid
    """
}

test "what two rooms lack is only added up if they lack it at the same moment" {
  var centre = nursery(["blue", "red"], ["ann", "bea"])
  for date in [monday, tuesday] {
    centre.stay(date, "blue", ["kit", "ann"])
    centre.stay(date, "red", ["lou", "bea"])
    centre.take_break(date, "blue", "ann", "12:00:00", "12:10:00")
  }

  centre.take_break(monday, "red", "bea", "12:10:00", "12:30:00")
  centre.take_break(tuesday, "red", "bea", "12:05:00", "12:25:00")
  expect centre.summary(monday, tuesday) == """
    OK 7
    Summary of 2027-01-04 to 2027-01-05
    blue: short in 20 minutes on 2 days, unattended in 20 minutes
      12:00-12:30 20 minutes on 2 days (Mon 1, Tue 1)
    red: short in 40 minutes on 2 days, unattended in 40 minutes
      12:00-12:30 40 minutes on 2 days (Mon 1, Tue 1)
    Still lacking after cover:
      12:00-12:30 1 adult on 1 day, 2 adults on 1 day
    """
}

test "partial cover counts, and a room that lacks only a qualification lacks one adult" {
  var centre = nursery(["babies", "red lead", "office"], ["ann", "cy"])
  babies = ["a", "b", "c", "d", "e", "f", "g"]
  for child in babies { enter(edit centre, "CHILD {child} 2026-05-14") }
  centre.stay(monday, "babies", babies, until: "09:30")
  centre.stay(monday, "red", ["lou", "ann"], until: "09:30")
  centre.stay(monday, "office", ["cy"], until: "09:30")
  expect centre.summary(monday, monday) == """
    OK 8
    Summary of 2027-01-04 to 2027-01-04
    babies: short in 30 minutes on 1 day, unattended in 30 minutes
      09:00-09:30 30 minutes on 1 day (Mon 1)
    office: never short
    red: short in 30 minutes on 1 day
      09:00-09:30 30 minutes on 1 day (Mon 1)
    Still lacking after cover:
      09:00-09:30 3 adults on 1 day; with lead
    """
}

test "a minute on the clock counts once, however many parts of it were short" {
  var centre = nursery(["red", "office"], ["ann", "bea"])
  centre.stay(monday, "red", ["kit", "ann"])
  centre.stay(monday, "office", ["bea"])
  centre.take_break(monday, "red", "ann", "09:29:40", "09:30:10")
  centre.take_break(monday, "red", "ann", "09:30:30", "09:30:50")
  expect centre.summary(monday, monday) == """
    OK 6
    Summary of 2027-01-04 to 2027-01-04
    office: never short
    red: short in 2 minutes on 1 day, unattended in 2 minutes
      09:00-09:30 1 minute on 1 day (Mon 1)
      09:30-10:00 1 minute on 1 day (Mon 1)
    Still lacking after cover: nothing
    """
}

test "each day of a summary has its own entries and ages" {
  var centre = nursery(["red"], ["ann"])
  for child in ["a", "b", "c", "d"] { enter(edit centre, "CHILD {child} 2025-01-05") }
  for date in [monday, tuesday, wednesday] {
    centre.stay(date, "red", ["ann", "a", "b", "c", "d"], until: "09:30")
  }

  enter(edit centre, "ROOM 2027-01-06 red lead")
  expect centre.summary(monday, wednesday) == """
    OK 5
    Summary of 2027-01-04 to 2027-01-06
    red: short in 60 minutes on 2 days
      09:00-09:30 60 minutes on 2 days (Mon 1, Wed 1)
    Still lacking after cover:
      09:00-09:30 1 adult on 2 days; with lead
    """
}

test "when the clocks go back, both passes of a half hour share a line" {
  var centre = nursery(["red"], [])
  enter(edit centre, "ARRIVE 2026-10-25T00:00:00Z kit red\nLEAVE 2026-10-25T02:00:00Z kit")
  expect centre.summary("2026-10-24", "2026-10-26") == """
    OK 7
    Summary of 2026-10-24 to 2026-10-26
    red: short in 120 minutes on 1 day, unattended in 120 minutes
      01:00-01:30 60 minutes on 1 day (Sun 1)
      01:30-02:00 60 minutes on 1 day (Sun 1)
    Still lacking after cover:
      01:00-01:30 1 adult on 1 day
      01:30-02:00 1 adult on 1 day
    """
}

// There the clocks go from 02:45 to 03:45.
test "the clocks can change in the middle of a half hour" {
  var centre = nursery([], [])
  enter(edit centre, """
    RATIOS 2026-09-01 strictest 0:3
    ROOM 2026-09-01 red
    ARRIVE 2026-09-27T02:40:00+12:45 kit red
    LEAVE 2026-09-27T03:55:00+13:45 kit
    """)
  expect centre.summary("2026-09-27", "2026-09-27", zone: "Pacific/Chatham") == """
    OK 7
    Summary of 2026-09-27 to 2026-09-27
    red: short in 15 minutes on 1 day, unattended in 15 minutes
      02:30-03:00 5 minutes on 1 day (Sun 1)
      03:30-04:00 10 minutes on 1 day (Sun 1)
    Still lacking after cover:
      02:30-03:00 1 adult on 1 day
      03:30-04:00 1 adult on 1 day
    """
}

test "a forgotten sign-out swamps the figures, and the checks say so until it's sent" {
  var centre = nursery(["red"], ["ann"])
  centre.stay(monday, "red", ["ann"])
  enter(edit centre, "ARRIVE 2027-01-04T09:00:00Z kit red")
  reply = centre.summary(monday, wednesday)
  lines = reply.lines()
  expect lines[0] == "OK 101"
  expect lines[2] == "red: short in 3,420 minutes on 3 days, unattended in 3,420 minutes"
  expect lines[3] == "  00:00-00:30 60 minutes on 2 days (Tue 1, Wed 1)"
  expect lines[50] == "  23:30-24:00 90 minutes on 3 days (Mon 1, Tue 1, Wed 1)"
  expect lines[100..].join("\n") == """
    check: kit was never signed out (3 days, first 2027-01-04)
    check: kit still counts as present from an earlier day (2 days, first 2027-01-05)
    """

  enter(edit centre, "LEAVE 2027-01-04T15:00:00Z kit")
  expect centre.summary(monday, wednesday) == """
    OK 3
    Summary of 2027-01-04 to 2027-01-06
    red: never short
    Still lacking after cover: nothing
    """
}

test "a check that an account has twice counts as one day" {
  var centre = nursery([], [])
  enter(edit centre, "BREAK 2027-01-04T09:00:01.2Z kit\nBREAK 2027-01-04T09:00:01.7Z kit")
  expect centre.summary(monday, tuesday) == """
    OK 3
    Summary of 2027-01-04 to 2027-01-05
    Still lacking after cover: nothing
    check: kit is a child, so the break at 09:00:01 is ignored (1 day, first 2027-01-04)
    """
}

test "a summary is refused for its range, then for the future, and then for want of ratios" {
  (centre, now) = (nursery([], []), "2027-01-06T10:00:00Z")
  expect centre.summary(tuesday, monday, now) fails :bad_range
  expect centre.summary(monday, "2028-01-05", now) fails :bad_range
  expect centre.summary("2027-01-08", each("2027-01-07", "2029-01-01"), now) fails :bad_range
  expect centre.summary("0000-01-01", "9999-12-31", now) fails :bad_range
  expect centre.summary("2027-01-07", "2027-01-08", now) fails :future
  expect State {}.summary("9999-12-31", "9999-12-31", now) fails :future
  expect centre.summary("2026-09-30", "2026-10-02", now) fails :no_ratios
}

test "a summary that reaches today stops at the present" {
  var centre = nursery(["red"], [])
  centre.stay(wednesday, "red", ["kit"])
  expect centre.summary(monday, each(wednesday, "2028-01-04"), "2027-01-06T09:10:30Z") == """
    OK 5
    Summary of 2027-01-04 to 2027-01-06, until 09:10:30
    red: short in 11 minutes on 1 day, unattended in 11 minutes
      09:00-09:30 11 minutes on 1 day (Wed 1)
    Still lacking after cover:
      09:00-09:30 1 adult on 1 day
    """
}

test "a summary of a centre with no rooms lacks nothing" {
  expect nursery([], []).summary(monday, "2028-01-04", "2027-01-06T10:00:00Z") == """
    OK 2
    Summary of 2027-01-04 to 2027-01-06, until 10:00
    Still lacking after cover: nothing
    """
}

test "at midnight, a summary can end with the new day but can't begin with it" {
  var centre = nursery([], [])
  enter(edit centre, "ROOM 2027-01-06 red")
  midnight = "2027-01-06T00:00:00Z"
  expect centre.summary(wednesday, wednesday, midnight) fails :future
  expect centre.summary(monday, tuesday, midnight).lines()[1] == "Summary of {monday} to {tuesday}"
  expect centre.summary(monday, wednesday, midnight) == """
    OK 2
    Summary of 2027-01-04 to 2027-01-06, until 00:00
    Still lacking after cover: nothing
    """
}

test "a child who was never signed out counts in a summary, however long ago they arrived" {
  var centre = nursery([], [])
  centre.stay("1999-01-01", "red", ["kit", "lou", "zed"])
  child = each("kit", "zed")
  enter(edit centre, "VOID LEAVE 1999-01-01T15:00:00Z {child}\nBREAK {monday}T09:00:00Z {child}")
  expect centre.summary(monday, wednesday).lines()[2]
    == "red: short in 4,320 minutes on 3 days, unattended in 4,320 minutes"

  enter(edit centre, "LEAVE {tuesday}T01:00:00Z {child}")
  expect centre.summary(monday, wednesday).lines()[2]
    == "red: short in 1,500 minutes on 2 days, unattended in 1,500 minutes"
}
