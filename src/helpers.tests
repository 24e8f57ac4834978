// For tests of what requests do. A `Centre` runs them as talk.stet does, but with no network and no
// disk. To test those, or tokens, use the real server in main.tests.
import time
import tzdata
import ./commands
import ./protocol
import ./queries
import ./state { State }

pub data Centre {
  state: State = State {},
  zone: Text = "Europe/London",
  now: Moment = moment_of("2027-12-01T12:00:00Z"),  // the server's clock
  date: Text = "2027-01-07",                        // the day of a time such as @08:30
}

// Sends a write as the coordinator, or else from the tablet that's named, and returns the reply.
// The real store would discard what a refused write had changed, and this doesn't.
pub fn Centre.send(edit self, line: Str, tablet: Str? = none) -> Text {
  :command(command) = protocol.parse(@with_full_times(line)) else panic("use `ask` for a read")
  role: protocol.Role = if tablet is none { :coordinator } else { :tablet }
  commands.run(edit @state, command, role, tablet else "maria", @now).trim_end()
}

// Sends each line as the coordinator, and expects it to be accepted.
pub fn Centre.enter(edit self, lines: Str) {
  for line in lines.lines() { expect @send(line).starts_with("OK") }
}

// Sends a read, checks the reply's count, and returns the lines that follow it.
pub fn Centre.ask(self, line: Str) -> List<Text> {
  :query(query) = protocol.parse(@with_full_times(line)) else panic("use `send` for a write")
  local = tzdata.load(@zone) else panic("that is a zone")
  reply = queries.run(@state, query, local, @now)
  lines = reply.lines().map(it => "{it}")
  expect lines[0] == "OK {lines.size - 1}"
  lines[1..]
}

// The same centre, with the server's clock at another time.
pub fn Centre.at(self, now: Str) -> Centre {
  Centre { state: copy @state, zone: @zone, now: moment_of(@with_full_times(now)), date: @date }
}

// In any line, @08:30 or @08:30:15 is that time in UTC on `date`, and 2027-01-05@08:30 is on
// another day.
fn Centre.with_full_times(self, line: Str) -> Text {
  line.words().map(word => @spell_out(word)).join(" ")
}

fn Centre.spell_out(self, word: Str) -> Text {
  (named, rest) = word.cut('@')
  clock = rest else return word
  date = if named.is_empty() { @date[..] } else { named }
  if clock.size == "HH:MM".size { "{date}T{clock}:00Z" } else { "{date}T{clock}Z" }
}

fn moment_of(text: Str) -> Moment { time.parse(text) else panic("that is a time") }

// The lines that begin with `prefix`, without it.
pub fn after_prefix(lines: [Text], prefix: Str) -> List<Text> {
  lines.filter_map(line => line.strip_prefix(prefix).map(rest => "{rest}"))
}

// The events of someone who is in a room from 09:00 to 10:00 UTC on 2027-01-07.
pub fn hour_in(room: Str, person: Str) -> Text {
  "ARRIVE 2027-01-07T09:00:00Z {person} {room}\nLEAVE 2027-01-07T10:00:00Z {person}\n"
}

// ## Centres to start from. `Centre {}` has nothing entered.

pub const small_centre_entries = """
  RATIOS 2027-01-04 strictest 0:3
  CLOSING 2027-01-04 18:00
  ROOM 2027-01-04 red
  ROOM 2027-01-04 office
  ADULT 2027-01-04 ann
  CHILD kit 2026-05-14
  """

// For following one adult and one child. It has those entries and then these lines, and its date is
// 2027-01-04.
pub fn small_centre(lines: Str = "") -> Centre {
  var centre = Centre { date: "2027-01-04" }
  centre.enter(small_centre_entries)
  centre.enter(lines)
  centre
}

// For ratios and cover. One adult may have two babies (b1 to b5) or four older children (k1 to k5),
// and it never closes. These lines follow its entries.
pub fn three_room_centre(lines: Str = "") -> Centre {
  var centre = Centre {}
  centre.enter("""
    RATIOS 2027-01-01 strictest 0:2 24:4
    ROOM 2027-01-01 red first-aid
    ROOM 2027-01-01 blue
    ROOM 2027-01-01 green
    ADULT 2027-01-01 ann first-aid
    ADULT 2027-01-01 bea first-aid
    ADULT 2027-01-01 cy
    ADULT 2027-01-01 dee
    """)
  for n in 1..=5 { centre.enter("CHILD b{n} 2026-06-01\nCHILD k{n} 2024-01-01") }
  centre.enter(lines)
  centre
}

// The account that `three_room_centre` gives after these lines.
pub fn account_of(lines: Str, date: Str = "2027-01-07") -> List<Text> {
  three_room_centre(lines).ask("ACCOUNT {date}")
}

// For rooms and adults of a test's own, each a name and then any qualifications. They're entered
// from 2026-10-01, and kit and lou are babies.
pub fn centre_with(rooms: [Str], adults: [Str]) -> Centre {
  var centre = Centre {}
  centre.enter("RATIOS 2026-10-01 strictest 0:3 24:5 36:8")
  centre.enter("CHILD kit 2026-05-14\nCHILD lou 2026-05-14")
  for room in rooms { centre.enter("ROOM 2026-10-01 {room}") }
  for adult in adults { centre.enter("ADULT 2026-10-01 {adult}") }
  centre
}
