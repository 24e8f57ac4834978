import tzdata
import ./helpers { enter, one_of_each }
import ./protocol
import ./queries
import ./state { State }

// A centre that closes at 18:00, after these lines.
fn nursery(lines: Str) -> State {
  var centre = State {}
  enter(edit centre, """
    RATIOS 2026-10-01 strictest 0:3 24:5 36:8
    CLOSING 2026-10-01 18:00
    ROOM 2026-10-01 red
    ROOM 2026-10-01 office
    ADULT 2026-10-01 ann
    ADULT 2026-10-01 bea
    CHILD kit 2026-05-14
    {lines}
    """)
  centre
}

// Returns the lines that follow the count.
fn State.ask(self, line: Str, now: Str = "2027-12-01T12:00:00Z") -> List<Text> {
  :query(query) = protocol.parse(line) else panic("that is a query")
  local = tzdata.load("Europe/London") else panic("that is a zone")
  reply = queries.run(self, query, local, time.parse(now) else panic("that is a time"))
  reply.lines()[1..].map(it => "{it}")
}

// Ann never signs out.
const late_pickup = """
  ARRIVE 2027-01-04T09:00:00Z ann red
  ARRIVE 2027-01-04T09:00:00Z kit red
  LEAVE 2027-01-04T18:30:00Z kit
  """

test "an adult who forgot to sign out stops counting at closing, and no event is added" {
  centre = nursery(late_pickup)
  expect centre.ask("WHO 2027-01-04T17:59:59Z") == ["red child kit", "red adult ann"]
  expect centre.ask("WHO 2027-01-04T18:00:00Z") == ["red child kit"]
  expect centre.ask("EVENTS 2027-01-04").join("\n") == late_pickup
}

const ann_left = "check: ann was never signed out, and is taken to have left at 18:00"
const bea_left = "check: bea was never signed out, and is taken to have left at 18:00"

// The lines of that day's account that begin with these words, without their indent.
fn State.lines_of(self, words: Str, now: Str = "2027-12-01T12:00:00Z") -> List<Text> {
  @ask("ACCOUNT 2027-01-04", now).map(line => "{line.trim()}").filter(it => it.starts_with(words))
}

test "a room is short from closing if its only adult forgot to sign out" {
  expect nursery(late_pickup).ask("ACCOUNT 2027-01-04").join("\n") == """
    Account of 2027-01-04
    office: never short
    red: short in 30 minutes
      SHORT 18:00-18:30 (30 minutes)
        18:00-18:30 1 child with no adult; lacks 1 adult
          nobody could be spared
    check: ann was never signed out, and is taken to have left at 18:00
    """
}

test "a sign-out that turns up later replaces the guess, until it's voided" {
  departure = "LEAVE 2027-01-04T18:20:00Z ann"
  var centre = nursery("{late_pickup}\n{departure}")
  expect centre.lines_of("SHORT") == ["SHORT 18:20-18:30 (10 minutes)"]
  expect centre.lines_of("check").is_empty()
  expect centre.ask("WHO 2027-01-04T18:10:00Z") == ["red child kit", "red adult ann"]

  enter(edit centre, "VOID {departure}")
  expect centre.ask("ACCOUNT 2027-01-04") == nursery(late_pickup).ask("ACCOUNT 2027-01-04")
}

// Kit is alone from 17:45, and bea never signs out.
const left_alone = """
  ARRIVE 2027-01-04T09:00:00Z ann red
  ARRIVE 2027-01-04T09:00:00Z bea office
  ARRIVE 2027-01-04T09:00:00Z kit red
  LEAVE 2027-01-04T17:45:00Z ann
  LEAVE 2027-01-04T18:15:00Z kit
  """

test "an adult who is taken to have left is no longer cover, in the account or a summary" {
  centre = nursery(left_alone)
  expect centre.lines_of("17:45-18:00") == ["17:45-18:00 cover: bea from office"]
  expect centre.lines_of("18:00") == ["18:00-18:15 nobody could be spared"]
  expect centre.ask("SUMMARY 2027-01-04 2027-01-04").last_items(3) == [
    "Still lacking after cover:",
    "  18:00-18:30 1 adult on 1 day",
    "{bea_left} (1 day, first 2027-01-04)",
  ]
}

test "an adult with an event at closing was there late" {
  centre = nursery("{left_alone}\nMOVE 2027-01-04T18:00:00Z bea office")
  expect centre.lines_of("cover") == ["cover: bea from office"]
  expect centre.lines_of("check") == ["check: bea was never signed out"]
}

test "an adult who taps after closing, and again at midnight, counts all night" {
  var centre = State {}
  enter(edit centre, """
    {one_of_each}
    ARRIVE 2027-01-04T09:00:00Z ann red
    ARRIVE 2027-01-04T09:00:00Z kit red
    MOVE 2027-01-04T18:30:00Z ann red
    ARRIVE 2027-01-05T00:00:00Z ann red
    LEAVE 2027-01-05T00:30:00Z ann
    LEAVE 2027-01-05T00:30:00Z kit
    """)
  expect centre.ask("ACCOUNT 2027-01-04")[2..]
    == ["red: never short", "check: ann was never signed out", "check: kit was never signed out"]
  expect centre.ask("ACCOUNT 2027-01-05")[2..]
    == ["red: never short", "check: kit still counts as present from an earlier day"]
}

test "a break leaves an adult signed in, even if a departure shares its instant" {
  tie = each("", "\nLEAVE 2027-01-04T12:00:00Z bea")
  centre = nursery("{left_alone}\nBREAK 2027-01-04T12:00:00Z bea{tie}")
  expect centre.lines_of("nobody") == ["nobody could be spared"]
  expect centre.lines_of("check") == [bea_left]
}

test "an account goes by the closing time of its own day" {
  var centre = nursery("{late_pickup}\nCLOSING 2027-01-05 17:00")
  expect centre.ask("ACCOUNT 2027-01-04") == nursery(late_pickup).ask("ACCOUNT 2027-01-04")

  enter(edit centre, "CLOSING 2027-01-04 none")
  expect centre.lines_of("red") == ["red: never short"]
  expect centre.lines_of("check") == ["check: ann was never signed out"]
}

test "a child or a stranger who wasn't signed out still counts after closing" {
  child = each("kit", "zed")
  centre = nursery("ARRIVE 2027-01-04T09:00:00Z {child} red")
  expect centre.ask("WHO 2027-01-{each("04", "05")}T18:00:00Z") == ["red child {child}"]
  expect centre.lines_of("SHORT") == ["SHORT 09:00-24:00 (900 minutes)"]
  expect centre.lines_of("check: {child} was") == ["check: {child} was never signed out"]
}

test "today's account has the check from closing on" {
  centre = nursery("ARRIVE 2027-01-04T09:00:00Z ann red")
  expect centre.lines_of("check", "2027-01-04T{each("17:00:00", "17:59:59")}Z").is_empty()
  expect centre.lines_of("check", "2027-01-04T{each("18:00:00", "18:20:00")}Z") == [ann_left]
}

test "an event that's still ahead of the server's clock shows that its adult was there late" {
  centre = nursery("{late_pickup}\nLEAVE 2027-01-04T18:04:00Z ann")
  now = "2027-01-04T18:02:00Z"
  expect centre.ask("WHO 2027-01-04T18:01:00Z", now) == ["red child kit", "red adult ann"]
  expect centre.ask("ACCOUNT 2027-01-04", now)[1..] == ["office: never short", "red: never short"]
}

test "a closing time is on the local clock" {
  centre = nursery("""
    ARRIVE 2026-10-05T08:00:00Z ann red
    ARRIVE 2026-10-05T08:00:00Z kit red
    LEAVE 2026-10-05T17:30:00Z kit
    """)
  expect centre.ask("ACCOUNT 2026-10-05").has("  SHORT 18:00-18:30 (30 minutes)")
}

test "if the clocks skip the closing time, the check has the time that they jump to" {
  centre = nursery("CLOSING 2027-03-28 01:30\nARRIVE 2027-03-28T00:00:00Z ann red")
  expect centre.ask("ACCOUNT 2027-03-28").last()
    == "check: ann was never signed out, and is taken to have left at 02:00(+0100)"
}

test "when the clocks go back, closing is the first time that they show it" {
  centre = nursery("CLOSING 2026-10-25 01:30\nARRIVE 2026-10-25T00:00:00Z ann red")
  expect centre.ask("WHO 2026-10-25T00:29:59Z") == ["red adult ann"]
  expect centre.ask("WHO 2026-10-25T{each("00:30", "01:15")}:00Z").is_empty()
}

test "closing is the day's first moment at which the clocks show that time or later" {
  (name, date, hour, minute, expected) = each(
    ("Europe/London", "2025-03-30", 1, 30, "2025-03-30T01:00:00Z"),  // 01:00 becomes 02:00.
    ("Europe/London", "2025-03-30", 2, 1, "2025-03-30T01:01:00Z"),
    ("Europe/London", "2025-10-26", 2, 0, "2025-10-26T02:00:00Z"),       // 02:00 becomes 01:00.
    ("America/Havana", "2025-03-09", 0, 1, "2025-03-09T05:00:00Z"),      // The day begins at 01:00.
    ("America/Santiago", "2025-04-05", 23, 59, "2025-04-06T02:59:00Z"),  // 24:00 becomes 23:00.
    ("America/St_Johns", "2010-11-07", 18, 0, "2010-11-07T21:30:00Z"),   // 00:01 becomes 23:01.
    ("America/Nuuk", "2025-03-29", 23, 30, "never"),                     // The day ends at 23:00.
  )
  local = tzdata.load(name) else panic("that is a zone")
  day = Day.of(time.Date.parse(date) else panic("that is a date"), local)
  expect ClosingTime { hour, minute }.on(day, local) == time.parse(expected)
}
