// Finds where a day's account rests on a guess, so that the coordinator can put the records right.
part proofs/doubts

import ./account { Records }
import ./attendance { Attendance }
import ./events { Action, Event }
import ./names { Name }
import ./whereabouts { Kind, Whereabouts }

pub type Doubt =
  | unknown_room(room: Name)
  | unknown_age(child: Name)
  | carried_over(child: Name)
  | ignored_break(child: Name, at: Moment)
  | conflict(person: Name, kind: Kind, at: Moment)
  | came_in_again(adult: Name, at: Moment, since: Moment)
  | no_arrival(person: Name, at: Moment)
  | no_departure(person: Name)
  | taken_to_have_left(adult: Name, at: Moment)

// Returns those about rooms and then those about people, each in order of name.
pub fn find(records: Records) -> List<Doubt> {
  // Whenever an adult who counts in a room comes in again, that instant of theirs is in doubt.
  claim every entry in records.events {
    if records.setup.adults.has(entry.person) and comes_in_again(entry, records.events) {
      any doubt in result { doubt.is_about(entry) }
    }
  }

  overnight = Attendance.at_midnight(records.setup, records.earlier)
  var found = unknown_rooms(records, overnight)
  by_person = records.events.group_by(event => event.person)
  people = Set.of(overnight.people.keys() + by_person.keys()).keys().sorted()
  prove every entry in records.events { people.has(entry.person) }
  for done, person in people {
    invariant every other in people[..done] {
      if records.setup.adults.has(other) {
        doubts_coming_in_again(
          found,
          records.events.filter(it => it.person == other),
          records.events,
        )
      }
    }

    proof own_events_are_in_order(records, person)
    at_midnight = overnight.people.get(person) else Whereabouts(records.setup.kind_of(person))
    found += about_person(records, person, at_midnight, by_person.get(person) else [])
  }

  found
}

// Follows a person from where they were at midnight, through their own events of the day.
fn about_person(
  records: Records,
  person: Name,
  take so_far: Whereabouts,
  history: [Event],
) -> List<Doubt> {
  proved require so_far.kind == records.setup.kind_of(person)
  proved require so_far.kind is :child or so_far.seen.is_empty()
  proved require account.is_in_order(history)
  proved require every event: Event {
    history.has(event) == (records.events.has(event) and event.person == person)
  }

  claim if records.setup.adults.has(person) {
    doubts_coming_in_again(result, history, records.events)
  }

  var found = those_found([unknown_age(records, person, so_far.kind), carried_over(person, so_far)])
  instants = history.chunks_by(event => event.at)
  proof account.instants_are_in_order(history)
  for done, simultaneous in instants {
    invariant so_far.kind == records.setup.kind_of(person)
    invariant so_far.kind is :child or every event: Event {
      so_far.seen.has(event) == any instant in instants[..done] { instant.has(event) }
    }

    invariant so_far.kind is :child or every instant in instants[..done] {
      doubts_coming_in_again(found, instant, records.events)
    }

    proof earlier_instants_decide(so_far, person, records.events, history, instants, done)
    found += about_instant(simultaneous, so_far)
    so_far.observe_all(simultaneous)
  }

  found + those_found([missing_departure(records, person, so_far)])
}

// These are all of one person's events at one time. `before` is where their earlier ones left them.
fn about_instant(simultaneous: [Event], before: Whereabouts) -> List<Doubt> {
  require not simultaneous.is_empty()
  claim if before.kind is :adult and any room: Name { before.counts_in(room) } {
    every entry in simultaneous {
      if entry.action is :arrive(_) | :end_break(_) {
        any doubt in result { doubt.is_about(simultaneous[0]) }
      }
    }
  }

  Event { person, at, .. } = simultaneous[0]
  actions = simultaneous.filter_map(event => {
    if whereabouts.applies(event, before.kind) { event.action } else { none }
  })

  those_found([
    ignored_break(person, at, simultaneous, before.kind),
    conflict(person, at, actions, before.kind) else came_in_again(person, at, actions, before),
    no_arrival(person, at, actions, before),
  ])
}

fn those_found(doubts: [Doubt?]) -> List<Doubt> { doubts.filter_map(doubt => doubt) }

// ## Each kind of check

fn unknown_rooms(records: Records, overnight: Attendance) -> List<Doubt> {
  used = overnight.rooms() + records.events.filter_map(event => event.action.room())
  unknown = Set.of(used).keys().filter(room => not records.setup.rooms.has(room))
  unknown.sorted().map(room => Doubt.unknown_room(room))
}

fn unknown_age(records: Records, person: Name, kind: Kind) -> Doubt? {
  if kind is :child and records.age_in_months(person) is none { :unknown_age(person) } else { none }
}

fn carried_over(person: Name, at_midnight: Whereabouts) -> Doubt? {
  if at_midnight.is_signed_in() { :carried_over(person) } else { none }
}

fn ignored_break(person: Name, at: Moment, simultaneous: [Event], kind: Kind) -> Doubt? {
  if simultaneous.all(event => whereabouts.applies(event, kind)) { return none }
  :ignored_break(person, at)
}

// Here and below, `actions` are those at one instant, without a child's break.
fn conflict(person: Name, at: Moment, actions: [Action], kind: Kind) -> Doubt? {
  if actions.all(action => action.room() == actions[0].room()) { return none }
  :conflict(person, kind, at)
}

// An adult on a break is signed in but in no room, so this doesn't go by `is_signed_in`.
fn came_in_again(person: Name, at: Moment, actions: [Action], before: Whereabouts) -> Doubt? {
  comes_in = actions.any(action => action is :arrive(_) | :end_break(_))
  if before.kind is :child or not comes_in { return none }
  :came_in_again(person, at, try before.in_a_room_since())
}

fn no_arrival(person: Name, at: Moment, actions: [Action], before: Whereabouts) -> Doubt? {
  arrives = actions.any(action => action is :arrive(_))
  if actions.is_empty() or arrives or before.is_signed_in() { return none }
  :no_arrival(person, at)
}

// Unless it was guessed at closing, a departure isn't missed until the day is over.
fn missing_departure(records: Records, person: Name, last: Whereabouts) -> Doubt? {
  if records.guessed.first_where(event => event.person == person) is some(departure) {
    return :taken_to_have_left(person, departure.at)
  }

  if last.is_signed_in() and records.until == records.day.end {
    :no_departure(person)
  } else {
    none
  }
}

// ## Only claims use these

// Whether an adult's event is an ARRIVE or a RETURN, when their earlier ones have them in a room.
spec fn comes_in_again(entry: Event, events: [Event]) -> Bool {
  entry.action is :arrive(_) | :end_break(_) and any room: Name {
    whereabouts.is_in(room, entry.person, :adult, events.filter(event => event.at < entry.at))
  }
}

spec fn Doubt.is_about(self, event: Event) -> Bool {
  self is :came_in_again(person, at, _) | :conflict(person, _, at)
    and person == event.person
    and at == event.at
}
