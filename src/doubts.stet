// Finds where a day's account rests on a guess, so that the coordinator can put the records right.
import ./account { Records }
import ./attendance { Attendance }
import ./events { Event }
import ./names { Name }
import ./whereabouts { Kind }

pub type Doubt =
  | unknown_room(room: Name)
  | unknown_age(child: Name)
  | carried_over(child: Name)
  | ignored_break(child: Name, at: Moment)
  | conflict(person: Name, kind: Kind, at: Moment)
  | no_arrival(person: Name, at: Moment)
  | no_departure(person: Name)
  | taken_to_have_left(adult: Name, at: Moment)

// Returns those about rooms and then those about people, each in order of name.
pub fn find(records: Records) -> List<Doubt> {
  // Whenever an adult who counts in a room comes in again, that instant of theirs is in doubt.
  claim every entry in records.events {
    if records.setup.adults.has(entry.person) and comes_in_again(entry, records.events) {
      any doubt in result { doubt.is_about(entry) }
    }
  }

  overnight = Attendance.at_midnight(records.setup, records.earlier)
  rooms_used = overnight.rooms() + records.events.filter_map(event => event.action.room())
  var found = List<Doubt>()
  for room in Set.of(rooms_used).keys().sorted() {
    if not records.setup.rooms.has(room) { found.push(:unknown_room(room)) }
  }

  by_person = records.events.group_by(event => event.person)
  for person in Set.of(overnight.people.keys() + by_person.keys()).keys().sorted() {
    found += about_person(
      records,
      person,
      overnight.people.has(person),
      by_person.get(person) else [],
    )
  }

  found
}

fn about_person(
  records: Records,
  person: Name,
  is_carried_over: Bool,
  history: [Event],
) -> List<Doubt> {
  kind = records.setup.kind_of(person)
  var found = List<Doubt>()
  if kind is :child and records.age_in_months(person) is none { found.push(:unknown_age(person)) }
  if is_carried_over { found.push(:carried_over(person)) }

  var is_signed_in = is_carried_over
  for simultaneous in history.chunks_by(event => event.at) {
    at = simultaneous[0].at
    actions =
      simultaneous.filter(event => whereabouts.applies(event, kind)).map(event => event.action)
    if actions.size < simultaneous.size { found.push(:ignored_break(person, at)) }
    if actions.is_empty() { continue }

    if actions.any(action => action.room() != actions[0].room()) {
      found.push(:conflict(person, kind, at))
    }

    if not is_signed_in and not actions.any(action => action is :arrive(_)) {
      found.push(:no_arrival(person, at))
    }

    is_signed_in = actions.any(action => action is not :leave)
  }

  if records.guessed.first_where(event => event.person == person) is some(departure) {
    found.push(:taken_to_have_left(person, departure.at))
  } else if is_signed_in and records.until == records.day.end {
    found.push(:no_departure(person))
  }

  found
}

// ## Only claims use these

// Whether an adult's event is an ARRIVE or a RETURN, when their earlier ones have them in a room.
spec fn comes_in_again(entry: Event, events: [Event]) -> Bool {
  entry.action is :arrive(_) | :end_break(_) and any room: Name {
    whereabouts.is_in(room, entry.person, :adult, events.filter(event => event.at < entry.at))
  }
}

spec fn Doubt.is_about(self, event: Event) -> Bool {
  self is :conflict(person, _, at) and person == event.person and at == event.at
}
