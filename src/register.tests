import random
import ./helpers { centre, enter, send }
import ./state { State }

test "an entry applies from its date until the next, whichever was entered first" {
  var state = State {}
  enter(edit state, """
    RATIOS 2027-02-01 weighted 0:4
    RATIOS 2027-01-01 strictest 24:5 0:3
    ROOM 2027-01-01 red
    ROOM 2027-02-01 red lead first-aid lead
    ADULT 2027-02-01 ann
    ADULT 2027-01-01 ann first-aid
    """)
  expect send(edit state, "SETUP 2026-12-31") == "OK 0"
  expect send(edit state, "SETUP 2027-01-31")
    == "OK 3\nratios strictest 0:3 24:5\nroom red\nadult ann first-aid"
  expect send(edit state, "SETUP 2027-02-01")
    == "OK 3\nratios weighted 0:4\nroom red first-aid lead\nadult ann"
}

test "a name is a child's or an adult's until it's forgotten" {
  var state = centre()
  expect send(edit state, "CHILD ann 2025-01-01") fails :name_taken
  expect send(edit state, "ADULT 2027-01-01 b1") fails :name_taken

  enter(edit state, "FORGET ann\nCHILD ann 2025-01-01\nFORGET b1\nADULT 2027-01-01 b1")
  setup = send(edit state, "SETUP 2027-01-07")
  expect setup.lines().filter(line => line.contains("ann") or line.contains("b1"))
    == ["adult b1", "child ann 2025-01-01"]
}

test "ratios have to give every age one ratio" {
  var state = State {}
  bad = each(
    "weighted",
    "weighted 12:3",
    "weighted 0:3 0:4",
    "weighted 0:0",
    "weighted 0:41",
    "weighted 0",
    "oldest 0:3",
  )
  expect send(edit state, "RATIOS 2027-01-01 {bad}") fails :bad_ratios
}

test "the store's rule lets a child be added or forgotten, but not given another date at one go" {
  before = centre()
  var state = copy before
  enter(edit state, "CHILD oliver 2023-03-01\nFORGET b1")
  expect state.register.keeps_births_of(before.register)
  enter(edit state, "CHILD b1 2023-03-01")
  expect not state.register.keeps_births_of(before.register)
}

test "a closing time applies until a later entry, and replaces one with the same date" {
  var state = State {}
  enter(edit state, """
    CLOSING 2027-01-05 17:00
    CLOSING 2027-01-04 16:00
    CLOSING 2027-01-04 none
    CLOSING 2026-10-01 18:00
    ROOM 2027-01-06 red
    RATIOS 2027-01-06 weighted 0:4
    """)
  expect send(edit state, "SETUP 2026-09-30") == "OK 0"
  expect send(edit state, "SETUP 2027-01-03") == "OK 1\nclosing 18:00"
  expect send(edit state, "SETUP 2027-01-04") == "OK 0"
  expect send(edit state, "SETUP 2027-01-06")
    == "OK 3\nratios weighted 0:4\nclosing 17:00\nroom red"
}

test "a closing time reads back as it was written" {
  var state = State {}
  at = each("00:01", "01:00", "09:05", "23:59")
  enter(edit state, "CLOSING 2027-01-04 {at}")
  expect send(edit state, "SETUP 2027-01-04") == "OK 1\nclosing {at}"
}

test "an entry's reply gives the date of the next entry for the same thing" {
  var state = State {}
  enter(edit state, """
    RATIOS 2027-01-04 strictest 0:3
    CLOSING 2027-01-04 18:00
    ROOM 2027-01-04 red
    ROOM 2027-01-04 office
    ADULT 2027-01-04 ann
    """)
  for (request, reply) in [
    ("ADULT 2027-06-01 ann first-aid", "OK"),
    ("ADULT 2027-01-06 ann first-aid", "OK until 2027-06-01"),
    ("ADULT 2027-03-01 ann", "OK until 2027-06-01"),
    ("ADULT 2027-06-01 ann", "OK"),
    ("ADULT 2027-01-04 ann", "OK until 2027-01-06"),
    ("ADULT 2027-01-01 an", "OK"),
    ("RATIOS 2027-01-01 strictest 0:4", "OK until 2027-01-04"),
    ("CLOSING 2027-01-01 none", "OK until 2027-01-04"),
    ("ROOM 2027-01-01 red", "OK until 2027-01-04"),
    ("ROOM 2027-01-01 blue", "OK"),
  ] {
    expect send(edit state, request) == reply
  }

  expect send(edit state, "SETUP 2027-02-01").lines().has("adult ann first-aid")
  expect send(edit state, "SETUP 2027-06-01").lines().has("adult ann")
}

// An entry that reads like none with another serial number, and its line in SETUP. The names begin
// alike, and rooms share them with adults.
fn draw_entry(edit rng: random.Rng, from: Str, serial: Int) -> (Text, Text) {
  name = ["an", "ann", "ann-b"][rng.below(3)]
  match rng.below(4) {
    0 => ("RATIOS {from} weighted 0:{serial}", "ratios weighted 0:{serial}")
    1 => ("CLOSING {from} 18:{serial.zero_pad(2)}", "closing 18:{serial.zero_pad(2)}")
    2 => ("ROOM {from} {name} q{serial}", "room {name} q{serial}")
    else => ("ADULT {from} {name} q{serial}", "adult {name} q{serial}")
  }
}

test "an entry applies on just the days that its reply says" (seed: Int) {
  var rng = random.new(seed), state = State {}
  dates = ["1969-12-31", "2027-01-04", "2027-01-05", "2027-06-01", "2207-01-04", "9999-12-31"]
  for serial in 1..=40 {
    if rng.below(10) == 0 { enter(edit state, "FORGET ann") }
    first = rng.below(dates.size)
    (request, line) = draw_entry(edit rng, dates[first], serial)
    reply = send(edit state, request)

    applies = dates.map(date => send(edit state, "SETUP {date}").lines().has(line))
    end = first + applies.count(it => it)
    expect applies[first..end].all(it => it)
    expect reply == if end == dates.size { "OK" } else { "OK until {dates[end]}" }
  }
}
