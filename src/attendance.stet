// Who is where, at one point in a day.
part proofs/attendance

import ./events { Event }
import ./names { Name }
import ./register { Setup }
import ./whereabouts { Kind, Whereabouts }

pub type Attendance {
  pub readonly people: Map<Name, Whereabouts> = Map(),
  pub readonly seen: ProofOnly<List<Event>> = proof_only([]),
}
  // Each event has gone to its own person, and to nobody else.
  claim every event in @seen { @people.has(event.person) }
  claim every name, person in @people { person.has_followed(name, @seen) }

pub spec fn Attendance.agrees_with(self, setup: Setup) -> Bool {
  every name, person in @people { person.kind == setup.kind_of(name) }
}

// Where these events leave everyone who has any.
pub fn Attendance.after(setup: Setup, history: [Event]) -> Attendance {
  claim result.agrees_with(setup) and result.seen == history

  var attendance = Attendance {}
  for event in history { attendance.observe(setup, event) }
  attendance
}

// Whether a child's last events before the day leave them in a room.
pub spec fn is_carried_over(person: Name, setup: Setup, earlier: [Event]) -> Bool {
  setup.kind_of(person) is :child
    and any room: Name { whereabouts.is_in(room, person, :child, earlier) }
}

// The attendance at the start of a day, given the last events from before it. A child who wasn't
// signed out is still there, but an adult counts only on the day that they tapped in.
pub fn Attendance.at_midnight(setup: Setup, earlier: [Event]) -> Attendance {
  claim result.agrees_with(setup)
  claim every event: Event {
    result.seen.has(event) == (earlier.has(event) and is_carried_over(event.person, setup, earlier))
  }

  attendance = Attendance.after(setup, earlier)
  proof who_stays_overnight(attendance, setup)
  var people = take attendance.people
  people.retain((_, person) => person.kind is :child and not person.rooms_named().is_empty())
  prove every name, person in people {
    is_carried_over(name, setup, earlier) and person.has_followed(name, earlier)
  }

  spec carried = earlier.filter(event => people.has(event.person))
  proof others_events_are_dropped(people, earlier)
  Attendance { people, seen: proof_only(carried) }
}

// Whether this is among the last events of someone who is still in a room, if they're a child.
pub spec fn is_left_open(event: Event, history: [Event]) -> Bool {
  history.has(event)
    and whereabouts.is_latest(event, event.person, :child, history)
    and any room: Name { whereabouts.is_in(room, event.person, :child, history) }
}

// All that a later day needs of these events. It takes everyone for a child, so it doesn't
// matter who is entered as an adult by then.
pub fn left_open(history: [Event]) -> List<Event> {
  claim every event: Event { result.has(event) == is_left_open(event, history) }

  var people = Map<Name, Whereabouts>()
  for done, event in history {
    invariant every earlier in history[..done] { people.has(earlier.person) }
    invariant every name, person in people {
      person.kind is :child and person.has_followed(name, history[..done])
    }

    people.get_or_insert(event.person, Whereabouts(:child)).observe(event)
  }

  proof latest_events_are_left_open(people, history)
  people.retain((_, person) => not person.rooms_named().is_empty())
  prove every _, person in people {
    every event in person.latest { is_left_open(event, history) }
  }

  people.values().flat_map(person => person.latest)
}

// Every child is just where they would be if nothing had been dropped, whatever happens later. What
// is left open after that is the same too, so this can be done day after day.
pub proof fn what_is_left_open_is_enough(kept: [Event], history: [Event], later: [Event]) {
  require every event: Event { kept.has(event) == is_left_open(event, history) }
  require every earlier in history {
    every event in later { earlier.at < event.at }
  }

  claim every child: Name {
    every room: Name {
      whereabouts.is_in(room, child, :child, kept + later)
        == whereabouts.is_in(room, child, :child, history + later)
    }
  }

  claim every event: Event {
    is_left_open(event, kept + later) == is_left_open(event, history + later)
  }

  prove every event in kept { history.has(event) }
  prove every event in kept + later { (history + later).has(event) }
  prove every event: Event {
    if is_left_open(event, history + later) {
      (kept + later).has(event) and whereabouts.is_latest(event, event.person, :child, kept + later)
    }
  }
}

pub fn Attendance.observe(edit self, setup: Setup, event: Event) {
  claim @seen == old @seen + [event]
  claim if (old self).agrees_with(setup) { @agrees_with(setup) }

  // Only the event's person moves, and only out of the rooms they were in or into the one it names.
  claim every person: Name {
    every room: Name {
      if @counts(person, room) != (old self).counts(person, room) {
        person == event.person and (event.action.enters(room) or (old self).may_count(person, room))
      }
    }
  }

  @people.get_or_insert(event.person, Whereabouts(setup.kind_of(event.person))).observe(event)
  @seen = proof_only(@seen + [event])
}

pub spec fn Attendance.counts(self, person: Name, room: Name) -> Bool {
  @people.get(person) is some(found) and found.counts_in(room)
}

pub spec fn Attendance.may_count(self, person: Name, room: Name) -> Bool {
  @people.get(person) is some(found) and any event in found.latest { event.action.enters(room) }
}

pub proof fn attendance_follows_the_rule(
  present: Attendance,
  setup: Setup,
  person: Name,
  room: Name,
) {
  require present.agrees_with(setup)

  claim present.counts(person, room)
    == whereabouts.is_in(room, person, setup.kind_of(person), present.seen)

  if present.people.get(person) is some(found) {
    whereabouts.whereabouts_follow_the_rule(found, person, present.seen, room)
  }
}

// The children or the adults who count in a room, in order of name.
pub fn Attendance.in_room(self, room: Name, kind: Kind) -> List<Name> {
  claim result.all_distinct(name => name)
  claim every name: Name {
    result.has(name) == (@counts(name, room) and @people.get(name)?.kind == kind)
  }

  var found = List<Name>()
  for name, person in @people {
    if person.kind == kind and person.counts_in(room) { found.push(name) }
  }

  found.sort()
  found
}

// The rooms where anyone may count, in order of name.
pub fn Attendance.rooms(self) -> List<Name> {
  claim every person: Name {
    every room: Name {
      if @counts(person, room) { result.has(room) }
    }
  }

  var found = Set<Name>()
  for _, person in @people {
    invariant every name, other in @people {
      every room: Name {
        if not _rest.has(name) and other.counts_in(room) { found.has(room) }
      }
    }

    found.extend(person.rooms_named())
  }

  prove every room in found { found.keys().has(room) }
  found.keys().sorted()
}
