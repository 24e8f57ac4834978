import ./helpers { Centre, account_of, after_prefix, three_room_centre }

fn stretches(events: Str, date: Str = "2027-01-07") -> List<Text> {
  after_prefix(account_of(events, date), "  SHORT ")
}

test "a stretch is split wherever what the room lacked changed" {
  events = """
    ARRIVE @08:00 ann red
    ARRIVE @08:00 b1 red
    ARRIVE @08:00 k1 red
    ARRIVE @09:00 k2 red
    BREAK @09:10 ann
    RETURN @09:25 ann red
    LEAVE @09:25 b1
    """
  expect account_of(events).join("\n") == """
    Account of 2027-01-07
    blue: never short
    green: never short
    red: short in 25 minutes
      SHORT 09:00-09:25 (25 minutes)
        09:00-09:10 3 children with ann; lacks 1 adult
          nobody could be spared
        09:10-09:25 3 children with no adult; lacks 2 adults, first-aid
          nobody could be spared
    check: ann was never signed out
    check: k1 was never signed out
    check: k2 was never signed out
    """
}

test "a room with enough adults is short without its qualification" {
  expect account_of("ARRIVE @08:00 cy red\nARRIVE @09:00 b1 red\nARRIVE @10:00 ann red")
    .has("    09:00-10:00 1 child with cy; lacks first-aid")
}

test "a handover at one instant leaves no gap" {
  expect stretches(
    "ARRIVE @08:00 ann red\nARRIVE @08:00 b1 red\nLEAVE @12:00 ann\nARRIVE @12:00 bea red"
  ).is_empty()
}

test "a minute counts once if the room was short in any part of it" {
  events = "ARRIVE @08:00:50 b1 red\nLEAVE @08:01:10 b1\nARRIVE @08:01:30 b1 red\nLEAVE @08:02 b1"
  expect stretches(events) == ["08:00:50-08:01:10 (2 minutes)", "08:01:30-08:02 (1 minute)"]
  expect account_of(events).has("red: short in 2 minutes")
}

test "a child who was never signed out leaves the room short on later days, however long they are" {
  events = "ARRIVE @08:00 ann red\nARRIVE @08:00 b1 red\nLEAVE @18:00 ann"
  expect stretches(events) == ["18:00-24:00 (360 minutes)"]
  expect stretches(events, "2027-01-08") == ["00:00-24:00 (1,440 minutes)"]
  expect stretches(events, "2027-03-28") == ["00:00(+0000)-24:00 (1,380 minutes)"]
  expect stretches(events, "2027-10-31") == ["00:00(+0100)-24:00 (1,500 minutes)"]
}

test "today's account stops at the present" {
  events = "ARRIVE 2027-12-01@11:00 b1 red\nLEAVE 2027-12-01@12:03 b1"
  expect stretches(events, "2027-12-01") == ["11:00-12:00 (60 minutes)"]
  expect account_of(events, "2027-12-01")[0] == "Account of 2027-12-01, until 12:00"
}

test "a child's ratio changes on their birthday, and is the strictest if their age isn't known" {
  events =
    "ARRIVE @08:00 cy blue\nARRIVE @08:00 k1 blue\nARRIVE @08:00 k2 blue\nARRIVE @08:00 zed blue"
  expect stretches("CHILD zed 2025-01-07\n{events}").is_empty()
  expect stretches("CHILD zed {each("2025-01-08", "2072-01-01")}\n{events}").size == 1
  expect stretches(events).size == 1
}

test "there's no account of a day without ratios, or of one that hasn't begun" {
  centre = three_room_centre()
  expect centre.ask("ACCOUNT {each("2026-12-31", "0000-01-01")}") fails :no_ratios
  expect centre.ask("ACCOUNT {each("2027-12-02", "9999-12-31")}") fails :future
}

test "when only the cover changes, the room is described once and each adult is named once" {
  events = """
    ARRIVE @08:00 cy green
    ARRIVE @08:00 dee green
    ARRIVE @09:00 b1 blue
    BREAK @09:10 dee
    RETURN @09:20 dee green
    LEAVE @09:30 dee
    LEAVE @09:40 cy
    LEAVE @10:00 b1
    """
  expect account_of(events).join("\n") == """
    Account of 2027-01-07
    blue: short in 60 minutes
      SHORT 09:00-10:00 (60 minutes)
        09:00-10:00 1 child with no adult; lacks 1 adult
          09:00-09:40 cover: cy from green
          09:40-10:00 nobody could be spared
          could spare any one of: cy from green (09:00-09:40), dee from green (09:00-09:10 and 09:20-09:30)
    green: never short
    red: never short
    """
}

const readme: [u8] = embed "../README.md"

test "README.md's example gives the account and the summary that it shows" {
  text = readme.utf8() else panic("README.md is text")
  script = text.cut_text("<<'END'\n").1?.cut_text("\nEND\n").0 else panic("it has an example")
  requests = script.lines()[1..]  // after the AUTH
  var centre = Centre {}
  for write in requests[..requests.size - 1] { expect centre.send(write) == "OK" }
  for request in [requests[requests.size - 1], "SUMMARY 2027-01-04 2027-01-07"] {
    lines = centre.ask(request)
    expect text.contains("```text\nOK {lines.size}\n{lines.join("\n")}\n```")
  }
}
