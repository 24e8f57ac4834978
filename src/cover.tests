import ./helpers { account_of }

// The account's lines about cover, when these people are in these rooms from 08:00.
fn cover_when(red: Str, blue: Str, green: Str) -> List<Text> {
  var events = ""
  for (room, people) in [("red", red), ("blue", blue), ("green", green)] {
    for person in people.words() { events.add("ARRIVE @08:00 {person} {room}\n") }
  }

  account = account_of(events)
  account.lines().filter_map(line => line.strip_prefix("      ").map(rest => "{rest}"))
}

test "everyone who could be spared is named, and one of them is suggested" {
  expect cover_when(red: "", blue: "b1", green: "k1 cy dee")
    == ["cover: cy from green", "could spare any one of: cy from green, dee from green"]
}

test "a room keeps the only holder of its qualification" {
  expect cover_when(red: "k1 ann dee", blue: "b1", green: "") == ["cover: dee from red"]
}

test "a room with just enough adults lends nobody" {
  expect cover_when(red: "b2 b3 b4 ann bea", blue: "b1", green: "") == ["nobody could be spared"]
}

test "a room with no children can lend everyone" {
  expect cover_when(red: "ann bea", blue: "b1 b2 b3", green: "")
    == ["cover: ann from red, bea from red"]
}

test "two short rooms can't each take one of two adults who cover for each other" {
  either = "could spare any one of: ann from red, bea from red"
  expect cover_when(red: "k1 ann bea", blue: "b1", green: "b2")
    == ["cover: ann from red", either, "no cover left after the other short rooms", either]
}

test "an adult without the missing qualification is no help" {
  expect cover_when(red: "k1 cy", blue: "dee", green: "") == ["nobody could be spared"]
}

test "a qualified adult goes to the room that needs one" {
  expect cover_when(red: "k1", blue: "k2", green: "ann cy")
      .filter(line => line.starts_with("cover"))
    == ["cover: cy from green", "cover: ann from green"]
}

test "a cover that isn't enough says so" {
  expect cover_when(red: "", blue: "b1 b2 b3", green: "cy") == ["partial cover: cy from green"]
}

test "an adult on a break isn't suggested" {
  expect account_of("ARRIVE @07:00 cy green\nBREAK @07:30 cy\nARRIVE @08:00 b1 blue")
    .contains("nobody could be spared")
}

test "a room that can lend just one adult lends the one whom nobody else could stand in for" {
  account = account_of("""
    ROOM 2027-01-01 red first-aid lead
    ADULT 2027-01-01 cy lead
    ARRIVE @08:00 b1 red
    ARRIVE @08:00 k1 blue
    ARRIVE @08:00 ann blue
    ARRIVE @08:00 cy blue
    ARRIVE @08:00 bea green
    """)
  expect account.contains("      cover: bea from green, cy from blue\n")
}

test "one room's cover isn't completed by taking away another's" {
  account = account_of("""
    ROOM 2027-01-01 blue first-aid
    ARRIVE @08:00 b1 red
    ARRIVE @08:00 b2 red
    ARRIVE @08:00 b3 red
    ARRIVE @08:00 b4 blue
    ARRIVE @08:00 b5 blue
    ARRIVE @08:00 k1 blue
    ARRIVE @08:00 ann green
    ARRIVE @08:00 bea green
    """)
  expect account.lines().count(line => line.contains("partial cover: ")) == 2
}
