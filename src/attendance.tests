import ./helpers { Centre, small_centre, small_centre_entries, three_room_centre }

fn who(events: Str, at: Str = "@12:00") -> List<Text> { three_room_centre(events).ask("WHO {at}") }

test "a person is wherever their latest event puts them, whenever it arrived" {
  expect who("MOVE @12:00 ann blue\nARRIVE @08:00 ann red\nLEAVE @12:00:01 ann")
    == ["blue adult ann"]
}

test "an adult doesn't count during a break" {
  expect who("ARRIVE @08:00 ann red\nBREAK @11:00 ann").is_empty()
  expect who("BREAK @11:00 ann\nRETURN @11:30 ann blue") == ["blue adult ann"]
}

test "only a departure stops a child from counting" {
  at = each("@12:00", "2027-06-01@12:00")
  expect who("ARRIVE @08:00 b1 red\nBREAK @09:00 b1", at) == ["red child b1"]
  expect who("ARRIVE @08:00 b1 red\nLEAVE @09:00 b1", at).is_empty()
}

test "an adult who wasn't signed out stops counting at midnight" {
  expect who("ARRIVE @08:00 ann red", "@23:59:59") == ["red adult ann"]
  expect who("ARRIVE @08:00 ann red", "2027-01-08@00:00").is_empty()
}

test "an adult whose events disagree counts nowhere" {
  other = each("MOVE @08:00 ann blue", "LEAVE @08:00 ann", "BREAK @08:00 ann")
  expect who("ARRIVE @08:00 ann red\n{other}").is_empty()
  expect who("ARRIVE @08:00 ann red\nMOVE @08:00 ann red") == ["red adult ann"]
}

test "a child whose events disagree counts in each room" {
  at = each("@12:00", "2027-01-09@12:00")
  expect who("ARRIVE @08:00 b1 red\nLEAVE @08:00 b1\nMOVE @08:00 b1 blue", at)
    == ["blue child b1", "red child b1"]
}

test "someone who was never entered counts as a child" {
  expect who("ARRIVE @08:00 zed red") == ["red child zed"]
}

test "children whose names begin alike are all carried over" {
  expect who(
    "ARRIVE @08:00 al red\nARRIVE @08:00 al-b red\nARRIVE @08:00 ali red",
    "2027-01-08@12:00",
  ).size == 3
}

test "WHO answers for a day that has no account" {
  var centre = Centre { date: "2027-01-04" }
  centre.enter(small_centre_entries.lines()[1..].join("\n"))  // all but the ratios
  centre.enter("ARRIVE @09:00 ann red\nARRIVE @09:00 kit red")
  expect centre.ask("WHO @12:00") == ["red child kit", "red adult ann"]
  expect centre.ask("ACCOUNT 2027-01-04") fails :no_ratios
  expect centre.ask("WHO 2200-01-01@12:00") == ["red child kit"]
  expect centre.ask("ACCOUNT 2200-01-01") fails :future
}

test "a stranger who was never signed out is carried over until they're entered as an adult" {
  centre = small_centre("ARRIVE @23:00 zed red\nADULT 2027-01-06 zed")
  expect centre.ask("WHO 2027-01-05@23:59:59") == ["red child zed"]
  expect centre.ask("WHO 2027-01-06@00:00").is_empty()

  summary = centre.ask("SUMMARY 2027-01-04 2027-01-07")
  expect summary.has("red: short in 1,500 minutes on 2 days, unattended in 1,500 minutes")
  expect summary.last_items(3).join("\n") == """
    check: zed isn't entered for this day, so counts as a child at the strictest ratio (2 days, first 2027-01-04)
    check: zed was never signed out (2 days, first 2027-01-04)
    check: zed still counts as present from an earlier day (1 day, first 2027-01-05)
    """
}
