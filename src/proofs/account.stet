// Why the replay in `Account.of` gives an account that keeps the rules in account_rules.stet.
part of account

// ## The rooms that the replay keeps

spec fn Records.has_current(self, rooms_now: Map<Name, Room>, history: [Event]) -> Bool {
  (every name, room in rooms_now { room.name == name and @describes(room, history) })
    and every person: Name {
      every name: Name {
        if @places(person, name, history) { rooms_now.has(name) }
      }
    }
}

spec fn Records.has_refreshed(
  self,
  after: Map<Name, Room>,
  before: Map<Name, Room>,
  names: [Name],
  history: [Event],
) -> Bool {
  every name: Name {
    if names.has(name) {
      after.get(name) is some(room) and room.name == name and @describes(room, history)
    } else {
      after.get(name) == before.get(name)
    }
  }
}

proof fn counts_are_places(records: Records, present: Attendance) {
  require present.agrees_with(records.setup)

  claim every person: Name {
    every room: Name {
      present.counts(person, room) == records.places(person, room, present.seen)
    }
  }

  prove every person: Name {
    every room: Name {
      present.counts(person, room) == records.places(person, room, present.seen)
    }
  } by {
    attendance.attendance_follows_the_rule(present, records.setup, person, room)
  }
}

proof fn same_people_same_room(records: Records, room: Room, one: [Event], other: [Event]) {
  require every person: Name {
    records.places(person, room.name, one) == records.places(person, room.name, other)
  }

  claim if records.describes(room, one) { records.describes(room, other) }
}

// A room that isn't worked out again has the same people as before, so it's still right.
proof fn refreshed_rooms_are_current(
  records: Records,
  rooms_before: Map<Name, Room>,
  before: Attendance,
  rooms_now: Map<Name, Room>,
  present: Attendance,
  names: [Name],
) {
  require before.agrees_with(records.setup), present.agrees_with(records.setup)
  require records.has_current(rooms_before, before.seen)
  require records.has_refreshed(rooms_now, rooms_before, names, present.seen)
  require every room: Name {
    every person: Name {
      names.has(room) or present.counts(person, room) == before.counts(person, room)
    }
  }

  claim records.has_current(rooms_now, present.seen)

  counts_are_places(records, before)
  prove every name, room in rooms_before {
    if not names.has(name) { records.describes(room, present.seen) }
  } by {
    same_people_same_room(records, room, before.seen, present.seen)
  }
}

// ## The times between events

spec fn Records.has_replayed(self, history: [Event], instants: [List<Event>]) -> Bool {
  every event: Event {
    history.has(event)
      == ((@earlier.has(event) and attendance.is_carried_over(event.person, @setup, @earlier))
        or any instant in instants { instant.has(event) })
  }
}

pub spec fn is_in_order(all: [Event]) -> Bool {
  every j in 0..all.size {
    every i in 0..j { all[i].at <= all[j].at }
  }
}

pub spec fn are_instants_of(instants: [List<Event>], all: [Event]) -> Bool {
  (every event: Event {
    all.has(event) == any instant in instants { instant.has(event) }
  })
    and (every instant in instants {
      instant.size > 0 and every event in instant { event.at == instant[0].at }
    })
    and every j in 0..instants.size {
      every i in 0..j { instants[i][0].at < instants[j][0].at }
    }
}

pub proof fn instants_are_in_order(all: [Event]) {
  decreases all.size
  require is_in_order(all)

  instants = all.chunks_by(event => event.at)
  claim are_instants_of(instants, all)

  if all.size > 0 {
    rest = all[instants[0].size..]
    instants_are_in_order(rest)
  }
}

spec fn Records.has_these_rooms(self, all_rooms: [Room], start: Moment, end: Moment) -> Bool {
  every at: Moment {
    if start <= at < end { @are_the_rooms(all_rooms, @history_at(at)) }
  }
}

// No event falls between one instant and the next, so the rooms are right for all of that time.
proof fn rooms_stay_as_they_are(
  records: Records,
  rooms_now: Map<Name, Room>,
  history: [Event],
  instants: [List<Event>],
  done: Int,
  start: Moment,
  end: Moment,
) {
  require records.has_current(rooms_now, history)
  require are_instants_of(instants, records.events + records.guessed), 0 <= done <= instants.size
  require records.has_replayed(history, instants[..done])
  require done == 0 or instants[done - 1][0].at <= start
  require done == instants.size or end <= instants[done][0].at

  all_rooms = rooms_now.entry_list().map(entry => entry.value)
  claim records.has_these_rooms(all_rooms, start, end)

  prove every at: Moment {
    if start <= at < end { records.are_the_rooms(all_rooms, records.history_at(at)) }
  } by {
    same_events_same_rooms(records, all_rooms, history, records.history_at(at))
  }
}

proof fn one_more_instant(records: Records, history: [Event], instants: [List<Event>], done: Int) {
  require 0 <= done < instants.size, records.has_replayed(history, instants[..done])

  claim records.has_replayed(history + instants[done], instants[..done + 1])
}

proof fn same_events_same_rooms(records: Records, all_rooms: [Room], one: [Event], other: [Event]) {
  require every event: Event { one.has(event) == other.has(event) }
  require records.are_the_rooms(all_rooms, one)

  claim records.are_the_rooms(all_rooms, other)

  prove every person: Name {
    every name: Name {
      records.places(person, name, one) == records.places(person, name, other)
    }
  }
}

// ## The spells

spec fn Account.adds_to(
  self,
  before: Account,
  found: [Shortage],
  start: Moment,
  end: Moment,
) -> Bool {
  every shortage: Shortage {
    every at: Moment {
      @shows(shortage, at)
        == (before.shows(shortage, at) or (start <= at < end and found.has(shortage)))
    }
  }
}

spec fn Account.is_free_from(self, room: Name, start: Moment) -> Bool {
  if @spells.get(room) is some(spells) {
    every spell in spells { spell.end <= start }
  } else {
    true
  }
}

proof fn each_room_is_short_once(found: [Shortage], all_rooms: [Room]) {
  require cover.lists_the_short_rooms(found, all_rooms), all_rooms.all_distinct(room => room.name)

  claim found.all_distinct(shortage => shortage.room.name)
}

// In the period, `all_rooms` and `found` show that the account is right. Before it, it's unchanged.
proof fn one_more_period(
  before: Account,
  after: Account,
  records: Records,
  all_rooms: List<Room>,
  found: List<Shortage>,
  start: Moment,
  end: Moment,
) {
  require records.day.start <= start < end, before.is_right_until(start, records)
  require records.has_these_rooms(all_rooms, start, end)
  require cover.are_right(found, all_rooms), after.adds_to(before, found, start, end)

  claim after.is_right_until(end, records)
}

// ## An adult who has left

proof fn only_those_present_are_named(
  found: Account,
  records: Records,
  adult: Name,
  at: Moment,
  shortage: Shortage,
) {
  require found.is_right_at(at, records)
  require every room: Name { not records.places(adult, room, records.history_at(at)) }

  claim if found.shows(shortage, at) { not names_adult(shortage, adult) }

  prove every all_rooms: List<Room> {
    every shortages: List<Shortage> {
      if records.are_the_rooms(all_rooms, records.history_at(at))
          and cover.are_right(shortages, all_rooms)
          and shortages.has(shortage) {
        not names_adult(shortage, adult)
      }
    }
  } by {
    prove every room in all_rooms { records.has_its_adults(room, records.history_at(at)) }
    prove cover.lists_the_short_rooms(shortages, all_rooms)
    prove all_rooms.has(shortage.room)
    prove cover.names_the_spare_adults(shortages, all_rooms)
    prove cover.sends_spare_adults_once(shortages)
  }
}

// ## A child who wasn't signed out

proof fn a_child_is_somewhere(history: [Event], entry: Event, entered: Name) {
  require history.has(entry), entry.action.enters(entered)
  require every event in history {
    if event.person == entry.person and event.action is :leave { event.at <= entry.at }
  }

  claim any room: Name { whereabouts.is_in(room, entry.person, :child, history) }

  last = latest_of(history, entry)
  if last.at == entry.at {
    prove whereabouts.is_in(entered, entry.person, :child, history)
  } else if last.action.room() is some(room) {
    prove whereabouts.is_in(room, entry.person, :child, history)
  }
}

// The latest event of the child who made this entry.
spec fn latest_of(history: [Event], entry: Event) -> Event {
  claim result == entry or (history.has(result) and result.action is not :start_break)
  claim result.person == entry.person and entry.at <= result.at
  claim every event in history {
    if event.person == entry.person and event.action is not :start_break { event.at <= result.at }
  }

  last = history.last() else return entry
  best = latest_of(history[..history.size - 1], entry)
  if last.person == entry.person and last.action is not :start_break and last.at > best.at {
    last
  } else {
    best
  }
}
