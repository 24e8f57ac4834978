import ./helpers { centre, enter, send }

fn who(events: Str, at: Str = "2027-01-07T12:00:00Z") -> List<Text> {
  var state = centre()
  enter(edit state, events)
  reply = send(edit state, "WHO {at}")
  reply.lines()[1..].map(line => "{line}")
}

test "a person is wherever their latest event puts them, whenever it arrived" {
  expect who("MOVE @12:00 ann blue\nARRIVE @08:00 ann red\nLEAVE @12:00:01 ann")
    == ["blue adult ann"]
}

test "an adult doesn't count during a break" {
  expect who("ARRIVE @08:00 ann red\nBREAK @11:00 ann").is_empty()
  expect who("BREAK @11:00 ann\nRETURN @11:30 ann blue") == ["blue adult ann"]
}

test "only a departure stops a child from counting" {
  at = each("2027-01-07T12:00:00Z", "2027-06-01T12:00:00Z")
  expect who("ARRIVE @08:00 b1 red\nBREAK @09:00 b1", at) == ["red child b1"]
  expect who("ARRIVE @08:00 b1 red\nLEAVE @09:00 b1", at).is_empty()
}

test "an adult who wasn't signed out stops counting at midnight" {
  expect who("ARRIVE @08:00 ann red", "2027-01-07T23:59:59Z") == ["red adult ann"]
  expect who("ARRIVE @08:00 ann red", "2027-01-08T00:00:00Z").is_empty()
}

test "an adult whose events disagree counts nowhere" {
  other = each("MOVE @08:00 ann blue", "LEAVE @08:00 ann", "BREAK @08:00 ann")
  expect who("ARRIVE @08:00 ann red\n{other}").is_empty()
  expect who("ARRIVE @08:00 ann red\nMOVE @08:00 ann red") == ["red adult ann"]
}

test "a child whose events disagree counts in each room" {
  at = each("2027-01-07T12:00:00Z", "2027-01-09T12:00:00Z")
  expect who("ARRIVE @08:00 b1 red\nLEAVE @08:00 b1\nMOVE @08:00 b1 blue", at)
    == ["blue child b1", "red child b1"]
}

test "someone who was never entered counts as a child" {
  expect who("ARRIVE @08:00 zed red") == ["red child zed"]
}

test "children whose names begin alike are all carried over" {
  expect who(
    "ARRIVE @08:00 al red\nARRIVE @08:00 al-b red\nARRIVE @08:00 ali red",
    "2027-01-08T12:00:00Z",
  ).size == 3
}
