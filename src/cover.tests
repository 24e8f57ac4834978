import ./helpers { Centre, account_of, after_prefix, hour_in, small_centre }

// The account's lines about cover, when these people are in these rooms from 08:00.
fn cover_when(red: Str, blue: Str, green: Str) -> List<Text> {
  var events = ""
  for (room, people) in [("red", red), ("blue", blue), ("green", green)] {
    for person in people.words() { events.add("ARRIVE @08:00 {person} {room}\n") }
  }

  after_prefix(account_of(events), "      ")
}

test "everyone who could be spared is named, and one of them is suggested" {
  expect cover_when(red: "", blue: "b1", green: "k1 cy dee")
    == ["cover: cy from green", "could spare any one of: cy from green, dee from green"]
}

test "a room keeps the only holder of its qualification" {
  expect cover_when(red: "k1 ann dee", blue: "b1", green: "") == ["cover: dee from red"]
}

test "a room with just enough adults lends nobody" {
  expect cover_when(red: "b2 b3 b4 ann bea", blue: "b1", green: "") == ["nobody could be spared"]
}

test "a room with no children can lend everyone" {
  expect cover_when(red: "ann bea", blue: "b1 b2 b3", green: "")
    == ["cover: ann from red, bea from red"]
}

test "two short rooms can't each take one of two adults who cover for each other" {
  either = "could spare any one of: ann from red, bea from red"
  expect cover_when(red: "k1 ann bea", blue: "b1", green: "b2")
    == ["cover: ann from red", either, "no cover left after the other short rooms", either]
}

test "an adult without the missing qualification is no help" {
  expect cover_when(red: "k1 cy", blue: "dee", green: "") == ["nobody could be spared"]
}

test "a qualified adult goes to the room that needs one" {
  expect cover_when(red: "k1", blue: "k2", green: "ann cy")
      .filter(line => line.starts_with("cover"))
    == ["cover: cy from green", "cover: ann from green"]
}

test "a cover that isn't enough says so" {
  expect cover_when(red: "", blue: "b1 b2 b3", green: "cy") == ["partial cover: cy from green"]
}

test "an adult on a break isn't suggested" {
  expect account_of("ARRIVE @07:00 cy green\nBREAK @07:30 cy\nARRIVE @08:00 b1 blue")
    .has("      nobody could be spared")
}

test "a room that can lend just one adult lends the one whom nobody else could stand in for" {
  account = account_of("""
    ROOM 2027-01-01 red first-aid lead
    ADULT 2027-01-01 cy lead
    ARRIVE @08:00 b1 red
    ARRIVE @08:00 k1 blue
    ARRIVE @08:00 ann blue
    ARRIVE @08:00 cy blue
    ARRIVE @08:00 bea green
    """)
  expect account.has("      cover: bea from green, cy from blue")
}

test "one room's cover isn't completed by taking away another's" {
  account = account_of("""
    ROOM 2027-01-01 blue first-aid
    ARRIVE @08:00 b1 red
    ARRIVE @08:00 b2 red
    ARRIVE @08:00 b3 red
    ARRIVE @08:00 b4 blue
    ARRIVE @08:00 b5 blue
    ARRIVE @08:00 k1 blue
    ARRIVE @08:00 ann green
    ARRIVE @08:00 bea green
    """)
  expect account.count(line => line.contains("partial cover: ")) == 2
}

test "an adult whom the others make needless goes to another room" {
  var centre = Centre {}
  centre.enter("""
    RATIOS 2027-01-04 strictest 0:1
    CLOSING 2027-01-04 10:00
    ROOM 2027-01-04 red first-aid lead meds sen
    ROOM 2027-01-04 blue
    ROOM 2027-01-04 office
    ADULT 2027-01-04 ann meds sen
    ADULT 2027-01-04 bea first-aid sen
    ADULT 2027-01-04 cy lead meds
    ADULT 2027-01-04 dee
    ARRIVE @09:00 dee blue
    """)
  for adult in ["ann", "bea", "cy"] { centre.enter("ARRIVE @09:00 {adult} office") }
  for child in ["lou", "max", "ned"] { centre.enter(hour_in("blue", child)) }
  centre.enter(hour_in("red", "kit"))

  expect centre.ask("ACCOUNT 2027-01-07").filter(line => line.contains("cover"))
    == ["      partial cover: ann from office", "      cover: bea from office, cy from office"]
  expect centre.ask("SUMMARY 2027-01-07 2027-01-07")
    .join("\n")
    .contains("after cover:\n  09:00-09:30 1 adult on 1 day\n  09:30-10:00 1 adult on 1 day\n")
}

test "an adult who was needless is sent once the one who made them so has left" {
  centre = small_centre("""
    ROOM 2027-01-04 red first-aid lead meds sen
    ADULT 2027-01-04 ann meds sen
    ADULT 2027-01-04 bea first-aid sen
    ADULT 2027-01-04 cy lead meds
    ARRIVE @09:00 ann office
    ARRIVE @09:00 bea office
    ARRIVE @09:00 cy office
    ARRIVE @09:00 kit red
    LEAVE @09:30 bea
    LEAVE @10:00 ann
    LEAVE @10:00 cy
    LEAVE @10:00 kit
    """)
  expect centre.ask("ACCOUNT 2027-01-04")[2..].join("\n") == """
    red: short in 60 minutes
      SHORT 09:00-10:00 (60 minutes)
        09:00-10:00 1 child with no adult; lacks 1 adult, first-aid, lead, meds, sen
          09:00-09:30 cover: bea from office, cy from office
          09:30-10:00 partial cover: ann from office, cy from office
          could spare any one of: ann from office, bea from office (09:00-09:30), cy from office
    """
  expect centre.ask("SUMMARY 2027-01-04 2027-01-04").last_items(2)
    == ["Still lacking after cover:", "  09:30-10:00 1 adult on 1 day; with first-aid"]
}

// ## Unattended rooms

// The requests that fill a room for an hour. The room and each adult is a name and then any
// qualifications.
fn room_with(room: Str, children: Int, adults: [Str], born: Str = "2026-05-14") -> Text {
  name = room.cut(' ').0
  var lines = "ROOM 2027-01-07 {room}\n"
  for n in 0..children {
    lines.add("CHILD {name}-{n} {born}\n{hour_in(name, "{name}-{n}")}")
  }

  for adult in adults {
    lines.add("ADULT 2027-01-07 {adult}\n{hour_in(name, adult.cut(' ').0)}")
  }

  lines
}

// Each room's heading in the account, with its suggestion if it has one.
fn outcome_of(filled_rooms: [Text]) -> List<Text> {
  var centre = Centre {}, found = List<Text>()
  centre.enter("RATIOS 2027-01-07 strictest 0:3 24:5 36:8\n{filled_rooms.join("")}")
  for line in centre.ask("ACCOUNT 2027-01-07")[1..] {
    if not line.starts_with(" ") { found.push(line) }
    if line.strip_prefix("      ") is some(words) and not words.starts_with("could spare") {
      found[found.size - 1].add("; {words}")
    }
  }

  found
}

test "an unattended room gets an adult before another gets its second" {
  expect outcome_of([
    room_with("babies", 6, []),
    room_with("red", 4, ["ann"]),
    room_with("office", 0, ["cy"]),
  ])
    == [
      "babies: short in 60 minutes; partial cover: cy from office",
      "office: never short",
      "red: short in 60 minutes; no cover left after the other short rooms",
    ]
}

test "an unattended room gets an adult before another gets a qualification" {
  expect outcome_of([
    room_with("babies", 1, []),
    room_with("red first-aid", 1, ["ann"]),
    room_with("office", 0, ["bea first-aid"]),
  ])
    == [
      "babies: short in 60 minutes; cover: bea from office",
      "office: never short",
      "red: short in 60 minutes; no cover left after the other short rooms",
    ]
}

test "an unattended room leaves a qualified adult for the room that needs one" {
  expect outcome_of([
    room_with("babies", 1, []),
    room_with("red first-aid", 1, ["ann"]),
    room_with("office", 0, ["bea first-aid", "cy"]),
  ])
    == [
      "babies: short in 60 minutes; cover: cy from office",
      "office: never short",
      "red: short in 60 minutes; cover: bea from office",
    ]
}

test "two unattended rooms share two adults" {
  expect outcome_of([
    room_with("babies", 4, []),
    room_with("red", 5, []),
    room_with("office", 0, ["bea", "cy"]),
  ])
    == [
      "babies: short in 60 minutes; partial cover: bea from office",
      "office: never short",
      "red: short in 60 minutes; partial cover: cy from office",
    ]
}

test "unattended rooms come in order of adults needed, then of children, and then of name" {
  (helped, left) = ("partial cover: cy from office", "no cover left after the other short rooms")
  (in_red, born, for_babies, for_red) = each(
    (5, "2023-03-01", helped, left),
    (5, "2026-05-14", left, helped),
    (4, "2026-05-14", helped, left),
  )
  expect outcome_of([
    room_with("babies", 4, []),
    room_with("red", in_red, [], born),
    room_with("office", 0, ["cy"]),
  ])
    == [
      "babies: short in 60 minutes; {for_babies}",
      "office: never short",
      "red: short in 60 minutes; {for_red}",
    ]
}

test "a room keeps its best qualified adult if that lets it lend to two unattended rooms" {
  expect outcome_of([
    room_with("babies first-aid lead", 1, []),
    room_with("red", 1, []),
    room_with("blue first-aid lead", 1, ["ann first-aid lead", "bea first-aid", "cy lead"]),
  ])
    == [
      "babies: short in 60 minutes; partial cover: bea from blue",
      "blue: never short",
      "red: short in 60 minutes; cover: cy from blue",
    ]
}

test "no room is left short for the sake of an unattended one" {
  expect outcome_of([room_with("babies", 6, []), room_with("red", 4, ["ann", "cy"])])
    == ["babies: short in 60 minutes; nobody could be spared", "red: never short"]
}

test "an adult still supplies the most qualifications if an unattended room can have another" {
  expect outcome_of([
    room_with("babies first-aid", 1, []),
    room_with("red first-aid lead", 1, ["ann"]),
    room_with("office", 0, ["bea first-aid lead", "cy"]),
  ])
    == [
      "babies: short in 60 minutes; partial cover: cy from office",
      "office: never short",
      "red: short in 60 minutes; cover: bea from office",
    ]
}

// Without a search, blue seems able to lend just one adult, so the draft sends the second to red.
test "unattended rooms still come first when there are too many qualifications to search" {
  many = List.filled_by(64, n => "q{n}").join(" ")
  expect outcome_of([
    room_with("babies", 1, []),
    room_with("blue lead {many}", 1, ["bea lead", "cy {many}", "dee lead {many}"]),
    room_with("green", 1, []),
    room_with("red lead", 1, ["ann"]),
  ])
    == [
      "babies: short in 60 minutes; cover: cy from blue",
      "blue: never short",
      "green: short in 60 minutes; cover: bea from blue",
      "red: short in 60 minutes; no cover left after the other short rooms",
    ]
}

// Blue's qualifications overlap so that finding the fewest holders would take far too long.
test "unattended rooms still come first when the search for whom to keep gives up" {
  needs = List.filled_by(64, n => "q{n}").join(" ")
  staff = List.filled_by(128, n => "a{n} q{n % 64} q{n * 7 % 61} q{n * 19 % 59}")
  outcome = outcome_of(
    [
      room_with("blue {needs}", 1, staff.map(adult => adult[..])),
      room_with("red {needs}", 1, ["ann"]),
    ] + List.filled_by(110, n => room_with("room{n.zero_pad(3)}", 4, []))
  )

  expect outcome[..2]
    == ["blue: never short", "red: short in 60 minutes; no cover left after the other short rooms"]

  sent = outcome[2..].map(line => line.count(" from blue"))
  expect sent[0] == 1 and sent.reversed().is_sorted() and sent.sum() >= 128 - 64
}
