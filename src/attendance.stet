// Who is where, at one point in a day.
import ./events { Event }
import ./names { Name }
import ./register { Setup }
import ./whereabouts { Kind, Whereabouts }

pub type Attendance { pub readonly people: Map<Name, Whereabouts> = Map() }

// The attendance at the start of a day, given the last events from before it. A child who wasn't
// signed out is still there, but an adult counts only on the day that they tapped in.
pub fn Attendance.at_midnight(setup: Setup, earlier: [Event]) -> Attendance {
  var attendance = Attendance {}
  for event in earlier { attendance.observe(setup, event) }

  attendance.people.retain(
    (_, person) => person.kind is :child and not person.rooms_named().is_empty()
  )
  attendance
}

pub fn Attendance.observe(edit self, setup: Setup, event: Event) {
  @people.get_or_insert(event.person, Whereabouts(setup.kind_of(event.person))).observe(event)
}

// The children or the adults who count in a room, in order of name.
pub fn Attendance.in_room(self, room: Name, kind: Kind) -> List<Name> {
  var found = List<Name>()
  for name, person in @people {
    if person.kind == kind and person.counts_in(room) { found.push(name) }
  }

  found.sort()
  found
}

// The rooms where anyone may count, in order of name.
pub fn Attendance.rooms(self) -> List<Name> {
  var found = Set<Name>()
  for _, person in @people { found.extend(person.rooms_named()) }
  found.keys().sorted()
}
