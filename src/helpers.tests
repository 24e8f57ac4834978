// Runs requests as talk.stet does, but with no network and no disk.
import time
import tzdata
import ./commands
import ./protocol
import ./queries
import ./state { State }

// The time at which every request is sent.
fn now() -> Moment {
  time.parse("2027-12-01T12:00:00Z") else panic("that is a time")
}

pub fn send(edit state: State, line: Str) -> Text {
  local = tzdata.load("Europe/London") else panic("that is a zone")
  reply = match protocol.parse(line) {
    :command(command) => commands.run(edit state, command, :coordinator, "maria", now())
    :query(query) => queries.run(state, query, local, now())
  }

  reply.trim_end()
}

pub fn send_from_tablet(edit state: State, event: Str) -> Text {
  :command(command) = protocol.parse(with_full_times(event)) else panic("that is a command")
  commands.run(edit state, command, :tablet, "front", now()).trim_end()
}

// Sends each line as the coordinator.
pub fn enter(edit state: State, lines: Str) {
  for line in lines.lines() {
    expect send(edit state, with_full_times(line)).starts_with("OK")
  }
}

// Writes out a time such as @08:30 as that time on 2027-01-07.
fn with_full_times(line: Str) -> Text { line.words().map(word => spell_out(word)).join(" ") }

fn spell_out(word: Str) -> Text {
  clock = word.strip_prefix("@") else return word
  if clock.size == 5 { "2027-01-07T{clock}:00Z" } else { "2027-01-07T{clock}Z" }
}

// The events of someone who is in a room from 09:00 to 10:00 UTC on 2027-01-07.
pub fn hour_in(room: Str, person: Str) -> Text {
  "ARRIVE 2027-01-07T09:00:00Z {person} {room}\nLEAVE 2027-01-07T10:00:00Z {person}\n"
}

// A centre where one adult may have two babies (b1 to b5) or four older children (k1 to k5).
pub fn centre() -> State {
  var state = State {}
  enter(edit state, """
    RATIOS 2027-01-01 strictest 0:2 24:4
    ROOM 2027-01-01 red first-aid
    ROOM 2027-01-01 blue
    ROOM 2027-01-01 green
    ADULT 2027-01-01 ann first-aid
    ADULT 2027-01-01 bea first-aid
    ADULT 2027-01-01 cy
    ADULT 2027-01-01 dee
    """)
  for n in 1..=5 {
    enter(edit state, "CHILD b{n} 2026-06-01\nCHILD k{n} 2024-01-01")
  }

  state
}

// The account that `centre` gives after these lines, without the count that comes before it.
pub fn account_of(lines: Str, date: Str = "2027-01-07") -> Text {
  var state = centre()
  enter(edit state, lines)
  send(edit state, "ACCOUNT {date}").lines()[1..].join("\n")
}

// The entries of a centre with one adult and one child, which closes at 18:00.
pub const one_of_each = """
  RATIOS 2027-01-04 strictest 0:3
  CLOSING 2027-01-04 18:00
  ROOM 2027-01-04 red
  ROOM 2027-01-04 office
  ADULT 2027-01-04 ann
  CHILD kit 2026-05-14
  """
