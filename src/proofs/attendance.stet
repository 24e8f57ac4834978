// Why `Attendance.at_midnight` and `left_open` keep just the children who are carried over, and
// their events.
part of attendance

proof fn who_stays_overnight(present: Attendance, setup: Setup) {
  require present.agrees_with(setup)

  claim every name: Name {
    is_carried_over(name, setup, present.seen)
      == (present.people.get(name) is some(person)
        and person.kind is :child
        and any event in person.latest { event.action.room() is not none })
  }

  prove every name, person in present.people {
    is_carried_over(name, setup, present.seen)
      == (person.kind is :child and any event in person.latest { event.action.room() is not none })
  } by {
    stays_overnight(person, name, present.seen)
  }
}

proof fn stays_overnight(found: Whereabouts, person: Name, earlier: [Event]) {
  require found.has_followed(person, earlier)

  claim if found.kind is :child {
    (any room: Name { whereabouts.is_in(room, person, :child, earlier) })
      == any event in found.latest { event.action.room() is not none }
  }

  prove every room: Name {
    found.counts_in(room) == whereabouts.is_in(room, person, found.kind, earlier)
  } by {
    whereabouts.whereabouts_follow_the_rule(found, person, earlier, room)
  }
}

proof fn others_events_are_dropped(people: Map<Name, Whereabouts>, earlier: [Event]) {
  require every name, person in people { person.has_followed(name, earlier) }

  carried = earlier.filter(event => people.has(event.person))
  claim every event: Event {
    carried.has(event) == (earlier.has(event) and people.has(event.person))
  }

  claim every name, person in people { person.has_followed(name, carried) }
}

proof fn latest_events_are_left_open(people: Map<Name, Whereabouts>, history: [Event]) {
  require every event in history { people.has(event.person) }
  require every name, person in people {
    person.kind is :child and person.has_followed(name, history)
  }

  claim every event: Event {
    is_left_open(event, history)
      == (people.get(event.person) is some(person)
        and person.latest.has(event)
        and any last in person.latest { last.action.room() is not none })
  }

  prove every name, person in people {
    (any room: Name { whereabouts.is_in(room, name, :child, history) })
      == any last in person.latest { last.action.room() is not none }
  } by {
    stays_overnight(person, name, history)
  }
}
