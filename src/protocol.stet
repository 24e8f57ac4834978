// Parses a line into a request. README.md lists the commands.
import time
import ./events { Action, Event }
import ./names { Name }
import ./rejection { Rejection }

pub type Role = coordinator | tablet
pub data Credentials { role: Role, token: Text }

pub type Request = command(Command) | query(Query)
pub type Command = record(Event)
pub type Query = events(time.Date)

// Parses a connection's first line.
pub fn parse_credentials(line: [u8]) -> Credentials? {
  ["AUTH", role, token] = (try line.utf8()).words().list() else return none
  Credentials { role: try Role.from_name(role), token }
}

pub fn parse(line: [u8]) -> Request {
  text = line.utf8() else fail Rejection.unknown
  words = text.words().list()
  match words {
    ["EVENTS", date] => :query(:events(parse_date(date)))
    ["EVENTS", ..] => fail Rejection.arguments
    else => :command(:record(parse_event(words)))
  }
}

fn parse_event(words: [Str]) -> Event {
  match words {
    ["ARRIVE", at, person, room] => event_of(at, person, :arrive(parse_name(room)))
    ["MOVE", at, person, room] => event_of(at, person, :move(parse_name(room)))
    ["BREAK", at, person] => event_of(at, person, :start_break)
    ["RETURN", at, person, room] => event_of(at, person, :end_break(parse_name(room)))
    ["LEAVE", at, person] => event_of(at, person, :leave)
    ["ARRIVE" | "MOVE" | "BREAK" | "RETURN" | "LEAVE", ..] => fail Rejection.arguments
    else => fail Rejection.unknown
  }
}

fn event_of(at: Str, person: Str, action: Action) -> Event {
  Event { at: parse_time(at), person: parse_name(person), action }
}

fn parse_name(word: Str) -> Name { Name.of(word.lower_ascii()) else fail Rejection.bad_name }

fn parse_time(word: Str) -> Moment { time.parse(word) else fail Rejection.bad_time }

fn parse_date(word: Str) -> time.Date { time.Date.parse(word) else fail Rejection.bad_date }
