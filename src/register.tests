import random
import ./helpers { Centre, three_room_centre }

test "an entry applies from its date until the next, whichever was entered first" {
  var centre = Centre {}
  centre.enter("""
    RATIOS 2027-02-01 weighted 0:4
    RATIOS 2027-01-01 strictest 24:5 0:3
    ROOM 2027-01-01 red
    ROOM 2027-02-01 red lead first-aid lead
    ADULT 2027-02-01 ann
    ADULT 2027-01-01 ann first-aid
    """)
  expect centre.ask("SETUP 2026-12-31").is_empty()
  expect centre.ask("SETUP 2027-01-31")
    == ["ratios strictest 0:3 24:5", "room red", "adult ann first-aid"]
  expect centre.ask("SETUP 2027-02-01")
    == ["ratios weighted 0:4", "room red first-aid lead", "adult ann"]
}

test "a name is a child's or an adult's until it's forgotten" {
  var centre = three_room_centre()
  expect centre.send("CHILD ann 2025-01-01") fails :name_taken
  expect centre.send("ADULT 2027-01-01 b1") fails :name_taken

  centre.enter("FORGET ann\nCHILD ann 2025-01-01\nFORGET b1\nADULT 2027-01-01 b1")
  setup = centre.ask("SETUP 2027-01-07")
  expect setup.filter(line => line.contains("ann") or line.contains("b1"))
    == ["adult b1", "child ann 2025-01-01"]
}

test "ratios have to give every age one ratio" {
  var centre = Centre {}
  bad = each(
    "weighted",
    "weighted 12:3",
    "weighted 0:3 0:4",
    "weighted 0:0",
    "weighted 0:41",
    "weighted 0",
    "oldest 0:3",
  )
  expect centre.send("RATIOS 2027-01-01 {bad}") fails :bad_ratios
}

test "the store's rule lets a child be added or forgotten, but not given another date at one go" {
  var centre = three_room_centre()
  before = copy centre.state
  centre.enter("CHILD oliver 2023-03-01\nFORGET b1")
  expect centre.state.register.keeps_births_of(before.register)
  centre.enter("CHILD b1 2023-03-01")
  expect not centre.state.register.keeps_births_of(before.register)
}

test "a closing time applies until a later entry, and replaces one with the same date" {
  var centre = Centre {}
  centre.enter("""
    CLOSING 2027-01-05 17:00
    CLOSING 2027-01-04 16:00
    CLOSING 2027-01-04 none
    CLOSING 2026-10-01 18:00
    ROOM 2027-01-06 red
    RATIOS 2027-01-06 weighted 0:4
    """)
  expect centre.ask("SETUP 2026-09-30").is_empty()
  expect centre.ask("SETUP 2027-01-03") == ["closing 18:00"]
  expect centre.ask("SETUP 2027-01-04").is_empty()
  expect centre.ask("SETUP 2027-01-06") == ["ratios weighted 0:4", "closing 17:00", "room red"]
}

test "a closing time reads back as it was written" {
  var centre = Centre {}
  at = each("00:01", "01:00", "09:05", "23:59")
  centre.enter("CLOSING 2027-01-04 {at}")
  expect centre.ask("SETUP 2027-01-04") == ["closing {at}"]
}

test "an entry's reply gives the date of the next entry for the same thing" {
  var centre = Centre {}
  centre.enter("""
    RATIOS 2027-01-04 strictest 0:3
    CLOSING 2027-01-04 18:00
    ROOM 2027-01-04 red
    ROOM 2027-01-04 office
    ADULT 2027-01-04 ann
    """)
  for (request, reply) in [
    ("ADULT 2027-06-01 ann first-aid", "OK"),
    ("ADULT 2027-01-06 ann first-aid", "OK until 2027-06-01"),
    ("ADULT 2027-03-01 ann", "OK until 2027-06-01"),
    ("ADULT 2027-06-01 ann", "OK"),
    ("ADULT 2027-01-04 ann", "OK until 2027-01-06"),
    ("ADULT 2027-01-01 an", "OK"),
    ("RATIOS 2027-01-01 strictest 0:4", "OK until 2027-01-04"),
    ("CLOSING 2027-01-01 none", "OK until 2027-01-04"),
    ("ROOM 2027-01-01 red", "OK until 2027-01-04"),
    ("ROOM 2027-01-01 blue", "OK"),
  ] {
    expect centre.send(request) == reply
  }

  expect centre.ask("SETUP 2027-02-01").has("adult ann first-aid")
  expect centre.ask("SETUP 2027-06-01").has("adult ann")
}

// An entry that reads like none with another serial number, and its line in SETUP. The names begin
// alike, and rooms share them with adults.
fn draw_entry(edit rng: random.Rng, from: Str, serial: Int) -> (Text, Text) {
  name = ["an", "ann", "ann-b"][rng.below(3)]
  match rng.below(4) {
    0 => ("RATIOS {from} weighted 0:{serial}", "ratios weighted 0:{serial}")
    1 => ("CLOSING {from} 18:{serial.zero_pad(2)}", "closing 18:{serial.zero_pad(2)}")
    2 => ("ROOM {from} {name} q{serial}", "room {name} q{serial}")
    else => ("ADULT {from} {name} q{serial}", "adult {name} q{serial}")
  }
}

test "an entry applies on just the days that its reply says" (seed: Int) {
  var rng = random.new(seed), centre = Centre {}
  dates = ["1969-12-31", "2027-01-04", "2027-01-05", "2027-06-01", "2207-01-04", "9999-12-31"]
  for serial in 1..=40 {
    if rng.below(10) == 0 { centre.enter("FORGET ann") }
    first = rng.below(dates.size)
    (request, line) = draw_entry(edit rng, dates[first], serial)
    reply = centre.send(request)

    applies = dates.map(date => centre.ask("SETUP {date}").has(line))
    end = first + applies.count(it => it)
    expect applies[first..end].all(it => it)
    expect reply == if end == dates.size { "OK" } else { "OK until {dates[end]}" }
  }
}
