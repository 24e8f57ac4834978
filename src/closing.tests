import tzdata
import ./helpers { enter }
import ./protocol
import ./queries
import ./state { State }

// A centre that closes at 18:00, after these lines.
fn nursery(lines: Str) -> State {
  var centre = State {}
  enter(edit centre, """
    RATIOS 2026-10-01 strictest 0:3 24:5 36:8
    CLOSING 2026-10-01 18:00
    ROOM 2026-10-01 red
    ROOM 2026-10-01 office
    ADULT 2026-10-01 ann
    ADULT 2026-10-01 bea
    CHILD kit 2026-05-14
    {lines}
    """)
  centre
}

// Returns the lines that follow the count.
fn State.ask(self, line: Str, now: Str = "2027-12-01T12:00:00Z") -> List<Text> {
  :query(query) = protocol.parse(line) else panic("that is a query")
  local = tzdata.load("Europe/London") else panic("that is a zone")
  reply = queries.run(self, query, local, time.parse(now) else panic("that is a time"))
  reply.lines()[1..].map(it => "{it}")
}

// Ann never signs out.
const late_pickup = """
  ARRIVE 2027-01-04T09:00:00Z ann red
  ARRIVE 2027-01-04T09:00:00Z kit red
  LEAVE 2027-01-04T18:30:00Z kit
  """

test "an adult who forgot to sign out stops counting at closing, and no event is added" {
  centre = nursery(late_pickup)
  expect centre.ask("WHO 2027-01-04T17:59:59Z") == ["red child kit", "red adult ann"]
  expect centre.ask("WHO 2027-01-04T18:00:00Z") == ["red child kit"]
  expect centre.ask("EVENTS 2027-01-04").join("\n") == late_pickup
}

test "when the clocks go back, closing is the first time that they show it" {
  centre = nursery("CLOSING 2026-10-25 01:30\nARRIVE 2026-10-25T00:00:00Z ann red")
  expect centre.ask("WHO 2026-10-25T00:29:59Z") == ["red adult ann"]
  expect centre.ask("WHO 2026-10-25T{each("00:30", "01:15")}:00Z").is_empty()
}

test "closing is the day's first moment at which the clocks show that time or later" {
  (name, date, hour, minute, expected) = each(
    ("Europe/London", "2025-03-30", 1, 30, "2025-03-30T01:00:00Z"),  // 01:00 becomes 02:00.
    ("Europe/London", "2025-03-30", 2, 1, "2025-03-30T01:01:00Z"),
    ("Europe/London", "2025-10-26", 2, 0, "2025-10-26T02:00:00Z"),       // 02:00 becomes 01:00.
    ("America/Havana", "2025-03-09", 0, 1, "2025-03-09T05:00:00Z"),      // The day begins at 01:00.
    ("America/Santiago", "2025-04-05", 23, 59, "2025-04-06T02:59:00Z"),  // 24:00 becomes 23:00.
    ("America/St_Johns", "2010-11-07", 18, 0, "2010-11-07T21:30:00Z"),   // 00:01 becomes 23:01.
    ("America/Nuuk", "2025-03-29", 23, 30, "never"),                     // The day ends at 23:00.
  )
  local = tzdata.load(name) else panic("that is a zone")
  day = Day.of(time.Date.parse(date) else panic("that is a date"), local)
  expect ClosingTime { hour, minute }.on(day, local) == time.parse(expected)
}
