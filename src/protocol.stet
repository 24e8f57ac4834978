// Parses a line into a request. README.md lists the commands.
import time
import ./closing { ClosingTime }
import ./events { Action, Event }
import ./names { Name }
import ./ratios { Band, MixedAges, Ratio, Ratios }
import ./register { Entry }
import ./rejection { Rejection }

pub type Role = coordinator | tablet
pub data Credentials { role: Role, token: Text }

pub type Request = command(Command) | query(Query)
pub type Command = record(Event) | void(Event) | enter(Entry)

pub type Query =
  | events(time.Date)
  | setup(time.Date)
  | who(Moment)
  | account(time.Date)
  | summary(from: time.Date, to: time.Date)

// Parses a connection's first line.
pub fn parse_credentials(line: [u8]) -> Credentials? {
  ["AUTH", role, token] = (try line.utf8()).words().list() else return none
  Credentials { role: try Role.from_name(role), token }
}

pub fn parse(line: [u8]) -> Request {
  text = line.utf8() else fail Rejection.unknown
  words = text.words().list()
  match words {
    ["EVENTS", date] => :query(:events(parse_date(date)))
    ["SETUP", date] => :query(:setup(parse_date(date)))
    ["WHO", at] => :query(:who(parse_time(at)))
    ["ACCOUNT", date] => :query(:account(parse_date(date)))
    ["SUMMARY", from, to] => :query(:summary(parse_date(from), parse_date(to)))
    ["VOID", _, ..] => :command(:void(parse_event(words[1..])))
    ["RATIOS" | "CLOSING" | "ROOM" | "ADULT" | "CHILD" | "FORGET", ..] =>
      :command(:enter(parse_entry(words)))
    ["EVENTS" | "SETUP" | "WHO" | "ACCOUNT" | "SUMMARY" | "VOID", ..] => fail Rejection.arguments
    else => :command(:record(parse_event(words)))
  }
}

fn parse_entry(words: [Str]) -> Entry {
  match words {
    ["RATIOS", from, rule, ..] => :ratios(parse_date(from), parse_ratios(rule, words[3..]))
    ["CLOSING", from, "none"] => :closing(parse_date(from), none)
    ["CLOSING", from, at] => :closing(parse_date(from), parse_closing_time(at))
    ["ROOM", from, name, ..] => :room(parse_date(from), parse_name(name), parse_names(words[3..]))
    ["ADULT", from, name, ..] => :adult(parse_date(from), parse_name(name), parse_names(words[3..]))
    ["CHILD", name, born] => :child(parse_name(name), parse_date(born))
    ["FORGET", person] => :forget(parse_name(person))
    else => fail Rejection.arguments
  }
}

fn parse_ratios(rule: Str, words: [Str]) -> Ratios {
  mixed_ages = MixedAges.from_name(rule) else fail Rejection.bad_ratios
  var bands = words.map(word => parse_band(word) else fail Rejection.bad_ratios)
  bands.sort_by(band => band.from_months)
  if not ratios.covers_every_age(bands) { fail Rejection.bad_ratios }
  Ratios { mixed_ages, bands }
}

fn parse_band(word: Str) -> Band? {
  (months, children) = word.cut(':')
  Band {
    from_months: try Size.of(try months.parse_digits(10)),
    ratio: try Ratio.of(try (try children).parse_digits(10)),
  }
}

fn parse_closing_time(word: Str) -> ClosingTime {
  if word.size != "HH:MM".size or word == "00:00" { fail Rejection.bad_closing }
  clock = time.TimeOfDay.parse(word) else fail Rejection.bad_closing
  ClosingTime { hour: clock.hour, minute: clock.minute }
}

fn parse_event(words: [Str]) -> Event {
  match words {
    ["ARRIVE", at, person, room] => event_of(at, person, :arrive(parse_name(room)))
    ["MOVE", at, person, room] => event_of(at, person, :move(parse_name(room)))
    ["BREAK", at, person] => event_of(at, person, :start_break)
    ["RETURN", at, person, room] => event_of(at, person, :end_break(parse_name(room)))
    ["LEAVE", at, person] => event_of(at, person, :leave)
    ["ARRIVE" | "MOVE" | "BREAK" | "RETURN" | "LEAVE", ..] => fail Rejection.arguments
    else => fail Rejection.unknown
  }
}

fn event_of(at: Str, person: Str, action: Action) -> Event {
  Event { at: parse_time(at), person: parse_name(person), action }
}

fn parse_name(word: Str) -> Name { Name.of(word.lower_ascii()) else fail Rejection.bad_name }

// Returns them sorted, without repeats.
fn parse_names(words: [Str]) -> List<Name> {
  Set.of(words.map(word => parse_name(word))).keys().sorted()
}

fn parse_time(word: Str) -> Moment { time.parse(word) else fail Rejection.bad_time }

fn parse_date(word: Str) -> time.Date { time.Date.parse(word) else fail Rejection.bad_date }
