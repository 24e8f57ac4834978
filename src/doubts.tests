import ./helpers { account_of }

fn checks(events: Str, date: Str = "2027-01-07") -> List<Text> {
  account = account_of(events, date)
  account.lines().filter_map(line => line.strip_prefix("check: ").map(rest => "{rest}"))
}

test "an orderly day has nothing to check, and nor has the next" {
  events = """
    ARRIVE @08:00 ann red
    BREAK @10:00 ann
    RETURN @10:15 ann red
    MOVE @11:00 ann blue
    LEAVE @17:00 ann
    ARRIVE @09:00 b1 red
    LEAVE @16:00 b1
    """
  expect checks(events, each("2027-01-07", "2027-01-08")).is_empty()
}

test "a missing departure is pointed out once the day is over" {
  events = "ARRIVE @08:00 ann red\nARRIVE @08:00 b1 red"
  expect checks(events) == ["ann was never signed out", "b1 was never signed out"]
  expect checks(events, "2027-12-01") == ["b1 still counts as present from an earlier day"]
}

test "a missing arrival is pointed out" {
  expect checks("LEAVE @16:00 b1") == ["b1 has an event at 16:00 without having been signed in"]
}

test "a person or a room that wasn't entered is pointed out" {
  expect checks("ARRIVE @08:00 zed attic\nLEAVE @09:00 zed") == [
    "room attic isn't entered for this day, so no qualification is asked of it",
    "zed isn't entered for this day, so counts as a child at the strictest ratio",
  ]
}

test "events that can't be right are pointed out" {
  events = """
    ARRIVE @08:00 ann red
    ARRIVE @08:00 ann blue
    LEAVE @17:00 ann
    ARRIVE @09:00 b1 red
    LEAVE @09:00 b1
    BREAK @10:00 b1
    LEAVE @16:00 b1
    """
  expect checks(events) == [
    "ann has events at 08:00 that disagree, so counts in no room until the next",
    "b1 has events at 09:00 that disagree, so counts in each room named until the next",
    "b1 is a child, so the break at 10:00 is ignored",
  ]
}
