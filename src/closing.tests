import tzdata
import ./helpers { Centre, centre_with, small_centre }

// Ann never signs out.
const late_pickup = """
  ARRIVE @09:00 ann red
  ARRIVE @09:00 kit red
  LEAVE @18:30 kit
  """

test "an adult who forgot to sign out stops counting at closing, and no event is added" {
  centre = small_centre(late_pickup)
  expect centre.ask("WHO @17:59:59") == ["red child kit", "red adult ann"]
  expect centre.ask("WHO @18:00") == ["red child kit"]
  expect centre.ask("EVENTS 2027-01-04") == [
    "ARRIVE 2027-01-04T09:00:00Z ann red",
    "ARRIVE 2027-01-04T09:00:00Z kit red",
    "LEAVE 2027-01-04T18:30:00Z kit",
  ]
}

const ann_left = "check: ann was never signed out, and is taken to have left at 18:00"
const bea_left = "check: bea was never signed out, and is taken to have left at 18:00"

// The lines of that day's account that begin with these words, without their indent.
fn Centre.lines_of(self, words: Str) -> List<Text> {
  @ask("ACCOUNT 2027-01-04").map(line => "{line.trim()}").filter(it => it.starts_with(words))
}

test "a room is short from closing if its only adult forgot to sign out" {
  expect small_centre(late_pickup).ask("ACCOUNT 2027-01-04").join("\n") == """
    Account of 2027-01-04
    office: never short
    red: short in 30 minutes
      SHORT 18:00-18:30 (30 minutes)
        18:00-18:30 1 child with no adult; lacks 1 adult
          nobody could be spared
    check: ann was never signed out, and is taken to have left at 18:00
    """
}

test "a sign-out that turns up later replaces the guess, until it's voided" {
  departure = "LEAVE @18:20 ann"
  var centre = small_centre("{late_pickup}\n{departure}")
  expect centre.lines_of("SHORT") == ["SHORT 18:20-18:30 (10 minutes)"]
  expect centre.lines_of("check").is_empty()
  expect centre.ask("WHO @18:10") == ["red child kit", "red adult ann"]

  centre.enter("VOID {departure}")
  expect centre.ask("ACCOUNT 2027-01-04") == small_centre(late_pickup).ask("ACCOUNT 2027-01-04")
}

// Kit is alone from 17:45, and bea never signs out.
const left_alone = """
  ADULT 2027-01-04 bea
  ARRIVE @09:00 ann red
  ARRIVE @09:00 bea office
  ARRIVE @09:00 kit red
  LEAVE @17:45 ann
  LEAVE @18:15 kit
  """

test "an adult who is taken to have left is no longer cover, in the account or a summary" {
  centre = small_centre(left_alone)
  expect centre.lines_of("17:45-18:00") == ["17:45-18:00 cover: bea from office"]
  expect centre.lines_of("18:00") == ["18:00-18:15 nobody could be spared"]
  expect centre.ask("SUMMARY 2027-01-04 2027-01-04").last_items(3) == [
    "Still lacking after cover:",
    "  18:00-18:30 1 adult on 1 day",
    "{bea_left} (1 day, first 2027-01-04)",
  ]
}

test "an adult with an event at closing was there late" {
  centre = small_centre("{left_alone}\nMOVE @18:00 bea office")
  expect centre.lines_of("cover") == ["cover: bea from office"]
  expect centre.lines_of("check") == ["check: bea was never signed out"]
}

test "an adult who taps after closing, and again at midnight, counts all night" {
  centre = small_centre("""
    ARRIVE @09:00 ann red
    ARRIVE @09:00 kit red
    MOVE @18:30 ann red
    ARRIVE 2027-01-05@00:00 ann red
    LEAVE 2027-01-05@00:30 ann
    LEAVE 2027-01-05@00:30 kit
    """)
  expect centre.ask("ACCOUNT 2027-01-04")[2..]
    == ["red: never short", "check: ann was never signed out", "check: kit was never signed out"]
  expect centre.ask("ACCOUNT 2027-01-05")[2..]
    == ["red: never short", "check: kit still counts as present from an earlier day"]
}

test "a break leaves an adult signed in, even if a departure shares its instant" {
  tie = each("", "\nLEAVE @12:00 bea")
  centre = small_centre("{left_alone}\nBREAK @12:00 bea{tie}")
  expect centre.lines_of("nobody") == ["nobody could be spared"]
  expect centre.lines_of("check") == [bea_left]
}

test "an account goes by the closing time of its own day" {
  var centre = Centre { ..centre_with(["red", "office"], ["ann"]), date: "2027-01-04" }
  centre.enter("CLOSING 2026-10-01 18:00\n{late_pickup}\nCLOSING 2027-01-05 17:00")
  expect centre.ask("ACCOUNT 2027-01-04") == small_centre(late_pickup).ask("ACCOUNT 2027-01-04")

  centre.enter("CLOSING 2027-01-04 none")
  expect centre.lines_of("red") == ["red: never short"]
  expect centre.lines_of("check") == ["check: ann was never signed out"]
}

test "a child or a stranger who wasn't signed out still counts after closing" {
  child = each("kit", "zed")
  centre = small_centre("ARRIVE @09:00 {child} red")
  expect centre.ask("WHO 2027-01-{each("04", "05")}@18:00") == ["red child {child}"]
  expect centre.lines_of("SHORT") == ["SHORT 09:00-24:00 (900 minutes)"]
  expect centre.lines_of("check: {child} was") == ["check: {child} was never signed out"]
}

test "today's account has the check from closing on" {
  centre = small_centre("ARRIVE @09:00 ann red")
  expect centre.at(each("@17:00", "@17:59:59")).lines_of("check").is_empty()
  expect centre.at(each("@18:00", "@18:20")).lines_of("check") == [ann_left]
}

test "an event that's still ahead of the server's clock shows that its adult was there late" {
  centre = small_centre("{late_pickup}\nLEAVE @18:04 ann").at("@18:02")
  expect centre.ask("WHO @18:01") == ["red child kit", "red adult ann"]
  expect centre.ask("ACCOUNT 2027-01-04")[1..] == ["office: never short", "red: never short"]
}

test "a closing time is on the local clock" {
  var centre = centre_with(["red"], ["ann"])
  centre.enter("""
    CLOSING 2026-10-01 18:00
    ARRIVE 2026-10-05@08:00 ann red
    ARRIVE 2026-10-05@08:00 kit red
    LEAVE 2026-10-05@17:30 kit
    """)
  expect centre.ask("ACCOUNT 2026-10-05").has("  SHORT 18:00-18:30 (30 minutes)")
}

test "if the clocks skip the closing time, the check has the time that they jump to" {
  centre = small_centre("CLOSING 2027-03-28 01:30\nARRIVE 2027-03-28@00:00 ann red")
  expect centre.ask("ACCOUNT 2027-03-28").last()
    == "check: ann was never signed out, and is taken to have left at 02:00(+0100)"
}

test "when the clocks go back, closing is the first time that they show it" {
  var centre = centre_with(["red"], ["ann"])
  centre.enter("CLOSING 2026-10-25 01:30\nARRIVE 2026-10-25@00:00 ann red")
  expect centre.ask("WHO 2026-10-25@00:29:59") == ["red adult ann"]
  expect centre.ask("WHO 2026-10-25@{each("00:30", "01:15")}").is_empty()
}

test "closing is the day's first moment at which the clocks show that time or later" {
  (name, date, hour, minute, expected) = each(
    ("Europe/London", "2025-03-30", 1, 30, "2025-03-30T01:00:00Z"),  // 01:00 becomes 02:00.
    ("Europe/London", "2025-03-30", 2, 1, "2025-03-30T01:01:00Z"),
    ("Europe/London", "2025-10-26", 2, 0, "2025-10-26T02:00:00Z"),       // 02:00 becomes 01:00.
    ("America/Havana", "2025-03-09", 0, 1, "2025-03-09T05:00:00Z"),      // The day begins at 01:00.
    ("America/Santiago", "2025-04-05", 23, 59, "2025-04-06T02:59:00Z"),  // 24:00 becomes 23:00.
    ("America/St_Johns", "2010-11-07", 18, 0, "2010-11-07T21:30:00Z"),   // 00:01 becomes 23:01.
    ("America/Nuuk", "2025-03-29", 23, 30, "never"),                     // The day ends at 23:00.
  )
  local = tzdata.load(name) else panic("that is a zone")
  day = Day.of(time.Date.parse(date) else panic("that is a date"), local)
  expect ClosingTime { hour, minute }.on(day, local) == time.parse(expected)
}
