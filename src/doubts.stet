// Finds where a day's account rests on a guess, so that the coordinator can put the records right.
part proofs/doubts

import ./account { Records }
import ./attendance { Attendance }
import ./events { Event }
import ./names { Name }
import ./whereabouts { Kind, Whereabouts }

pub type Doubt =
  | unknown_room(room: Name)
  | unknown_age(child: Name)
  | carried_over(child: Name)
  | ignored_break(child: Name, at: Moment)
  | conflict(person: Name, kind: Kind, at: Moment)
  | came_in_again(adult: Name, at: Moment, since: Moment)
  | no_arrival(person: Name, at: Moment)
  | no_departure(person: Name)
  | taken_to_have_left(adult: Name, at: Moment)

// Returns those about rooms and then those about people, each in order of name.
pub fn find(records: Records) -> List<Doubt> {
  // Whenever an adult who counts in a room comes in again, that instant of theirs is in doubt.
  claim every entry in records.events {
    if records.setup.adults.has(entry.person) and comes_in_again(entry, records.events) {
      any doubt in result { doubt.is_about(entry) }
    }
  }

  overnight = Attendance.at_midnight(records.setup, records.earlier)
  rooms_used = overnight.rooms() + records.events.filter_map(event => event.action.room())
  var found = List<Doubt>()
  for room in Set.of(rooms_used).keys().sorted() {
    if not records.setup.rooms.has(room) { found.push(:unknown_room(room)) }
  }

  by_person = records.events.group_by(event => event.person)
  people = Set.of(overnight.people.keys() + by_person.keys()).keys().sorted()
  prove every entry in records.events { people.has(entry.person) }
  for done, person in people {
    invariant every other in people[..done] {
      if records.setup.adults.has(other) { points_out_returns(found, other, records.events) }
    }

    proof own_events_are_in_order(records, person)
    found += about_person(
      records,
      person,
      overnight.people.has(person),
      by_person.get(person) else [],
    )
  }

  found
}

fn about_person(
  records: Records,
  person: Name,
  is_carried_over: Bool,
  history: [Event],
) -> List<Doubt> {
  proved require account.is_in_order(history)
  proved require every event: Event {
    history.has(event) == (records.events.has(event) and event.person == person)
  }

  claim if records.setup.adults.has(person) { points_out_returns(result, person, records.events) }

  kind = records.setup.kind_of(person)
  var found = List<Doubt>()
  if kind is :child and records.age_in_months(person) is none { found.push(:unknown_age(person)) }
  if is_carried_over { found.push(:carried_over(person)) }

  var is_signed_in = is_carried_over, so_far = Whereabouts(kind)
  instants = history.chunks_by(event => event.at)
  proof account.instants_are_in_order(history)
  for done, simultaneous in instants {
    invariant so_far.kind == kind
    invariant kind is :child or every event: Event {
      so_far.seen.has(event) == any instant in instants[..done] { instant.has(event) }
    }

    invariant kind is :child or every instant in instants[..done] {
      points_out_returns_among(found, instant, records.events)
    }

    proof earlier_instants_decide(so_far, person, records.events, history, instants, done)
    at = simultaneous[0].at
    actions =
      simultaneous.filter(event => whereabouts.applies(event, kind)).map(event => event.action)
    if actions.size < simultaneous.size { found.push(:ignored_break(person, at)) }
    if actions.is_empty() { continue }

    if actions.any(action => action.room() != actions[0].room()) {
      found.push(:conflict(person, kind, at))
    } else if kind is :adult
        and actions.any(action => action is :arrive(_) | :end_break(_))
        and so_far.in_a_room_since() is some(since) {
      found.push(:came_in_again(person, at, since))
    }

    if not is_signed_in and not actions.any(action => action is :arrive(_)) {
      found.push(:no_arrival(person, at))
    }

    is_signed_in = actions.any(action => action is not :leave)
    prove kind is :child or points_out_returns_among(found, simultaneous, records.events)
    spec before = so_far.seen
    for seen, event in simultaneous {
      invariant so_far.kind == kind and so_far.seen == before + simultaneous[..seen]

      so_far.observe(event)
    }
  }

  if records.guessed.first_where(event => event.person == person) is some(departure) {
    found.push(:taken_to_have_left(person, departure.at))
  } else if is_signed_in and records.until == records.day.end {
    found.push(:no_departure(person))
  }

  found
}

// ## Only claims use these

// Whether an adult's event is an ARRIVE or a RETURN, when their earlier ones have them in a room.
spec fn comes_in_again(entry: Event, events: [Event]) -> Bool {
  entry.action is :arrive(_) | :end_break(_) and any room: Name {
    whereabouts.is_in(room, entry.person, :adult, events.filter(event => event.at < entry.at))
  }
}

spec fn Doubt.is_about(self, event: Event) -> Bool {
  self is :came_in_again(person, at, _) | :conflict(person, _, at)
    and person == event.person
    and at == event.at
}
