import ./helpers { account_of, after_prefix, small_centre }

fn checks(events: Str, date: Str = "2027-01-07") -> List<Text> {
  after_prefix(account_of(events, date), "check: ")
}

test "an orderly day has nothing to check, and nor has the next" {
  events = """
    ARRIVE @08:00 ann red
    BREAK @10:00 ann
    RETURN @10:15 ann red
    MOVE @11:00 ann blue
    LEAVE @17:00 ann
    ARRIVE @09:00 b1 red
    LEAVE @16:00 b1
    """
  expect checks(events, each("2027-01-07", "2027-01-08")).is_empty()
}

test "a missing departure is pointed out once the day is over" {
  events = "ARRIVE @08:00 ann red\nARRIVE @08:00 b1 red"
  expect checks(events) == ["ann was never signed out", "b1 was never signed out"]
  expect checks(events, "2027-12-01") == ["b1 still counts as present from an earlier day"]
}

test "a missing arrival is pointed out" {
  expect checks("LEAVE @16:00 b1") == ["b1 has an event at 16:00 without having been signed in"]
}

test "a person or a room that wasn't entered is pointed out" {
  expect checks("ARRIVE @08:00 zed attic\nLEAVE @09:00 zed") == [
    "room attic isn't entered for this day, so no qualification is asked of it",
    "zed isn't entered for this day, so counts as a child at the strictest ratio",
  ]
}

test "events that can't be right are pointed out" {
  events = """
    ARRIVE @08:00 ann red
    ARRIVE @08:00 ann blue
    LEAVE @17:00 ann
    ARRIVE @09:00 b1 red
    LEAVE @09:00 b1
    BREAK @10:00 b1
    LEAVE @16:00 b1
    """
  expect checks(events) == [
    "ann has events at 08:00 that disagree, so counts in no room until the next",
    "b1 has events at 09:00 that disagree, so counts in each room named until the next",
    "b1 is a child, so the break at 10:00 is ignored",
  ]
}

// ## A missed tap

const both_arrive = "ARRIVE @09:00 ann red\nARRIVE @09:00 kit red"

test "an adult who comes back without having signed out is pointed out, until the tap is sent" {
  var centre = small_centre(both_arrive)
  centre.enter("LEAVE @18:30 kit\nARRIVE @19:30 ann office\nLEAVE @21:00 ann")
  missed_tap = "check: ann came in again at 19:30, so may have been away since 09:00"
  unmended: List<Text> = [
    "Account of 2027-01-04",
    "office: never short",
    "red: never short",
    missed_tap,
  ]
  expect centre.ask("ACCOUNT 2027-01-04") == unmended
  expect centre.ask("SUMMARY 2027-01-04 2027-01-04").last()
    == "{missed_tap} (1 day, first 2027-01-04)"

  expect centre.send("LEAVE @17:00 ann", tablet: "front") == "OK"
  mended = centre.ask("ACCOUNT 2027-01-04").join("\n")
  expect mended.contains("SHORT 17:00-18:30 (90 minutes)") and not mended.contains("check")

  centre.enter("VOID LEAVE @17:00 ann")
  expect centre.ask("ACCOUNT 2027-01-04") == unmended
}

test "coming in again is only pointed out for an adult who still counted in a room" {
  (events, expected) = each(
    (
      "MOVE @11:00 ann red\nRETURN @13:00 ann red",
      "ann came in again at 13:00, so may have been away since 11:00",
    ),
    (
      "ARRIVE @15:00 ann red\nRETURN @15:00 ann red",
      "ann came in again at 15:00, so may have been away since 09:00",
    ),
    ("BREAK @12:00 ann\nARRIVE @13:00 ann red\nARRIVE @14:00 kit red", ""),
    (
      "BREAK @10:00 ann\nRETURN @10:00 ann red",
      "ann has events at 10:00 that disagree, so counts in no room until the next",
    ),
  )
  centre = small_centre("{both_arrive}\nLEAVE @16:30 kit\nLEAVE @17:00 ann\n{events}")
  expect after_prefix(centre.ask("ACCOUNT 2027-01-04"), "check: ").join("\n") == expected
}

test "one adult's checks are in order of time, and events that disagree end a stay in a room" {
  centre = small_centre("""
    {both_arrive}
    LEAVE @16:00 kit
    RETURN @10:00 ann red
    BREAK @11:00 ann
    RETURN @11:00 ann red
    RETURN @11:30 ann red
    ARRIVE @15:00 ann red
    """)
  account = centre.ask("ACCOUNT 2027-01-04")
  expect account.filter(line => line.contains("SHORT")) == ["  SHORT 11:00-11:30 (30 minutes)"]
  expect account.filter(line => line.starts_with("check")) == [
    "check: ann came in again at 10:00, so may have been away since 09:00",
    "check: ann has events at 11:00 that disagree, so counts in no room until the next",
    "check: ann came in again at 15:00, so may have been away since 11:30",
    "check: ann was never signed out, and is taken to have left at 18:00",
  ]
}
