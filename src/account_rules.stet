// What `Account.of` has to find, given the records. Only claims use these.
part of account

import zone { Zone }
import ./closing
import ./whereabouts

// The account is right at each moment from the start of the day, and shows nothing at other times.
pub spec fn Account.is_right_until(self, until: Moment, records: Records) -> Bool {
  every at: Moment {
    if records.day.start <= at < until {
      @is_right_at(at, records)
    } else {
      every shortage: Shortage { not @shows(shortage, at) }
    }
  }
}

// Each room has only its own spells, in order of time, and they don't overlap.
pub spec fn Account.is_in_order_until(self, until: Moment) -> Bool {
  every name, spells in @spells {
    (every spell in spells { spell.shortage.room.name == name and spell.end <= until })
      and every i in 1..spells.size { spells[i - 1].end <= spells[i].start }
  }
}

// It shows just the shortages, with their cover, of the rooms as the events up to then leave them.
pub spec fn Account.is_right_at(self, at: Moment, records: Records) -> Bool {
  opaque
  any all_rooms: List<Room> {
    any found: List<Shortage> {
      records.are_the_rooms(all_rooms, records.history_at(at))
        and cover.are_right(found, all_rooms)
        and @shows_just(found, at)
    }
  }
}

pub spec fn Account.shows_just(self, found: [Shortage], at: Moment) -> Bool {
  every shortage: Shortage { @shows(shortage, at) == found.has(shortage) }
}

pub spec fn Account.shows(self, shortage: Shortage, at: Moment) -> Bool {
  @spells.get(shortage.room.name) is some(spells)
    and any spell in spells { spell.shortage == shortage and spell.start <= at < spell.end }
}

// The events that decide where people are at a moment of the day.
pub spec fn Records.history_at(self, at: Moment) -> [Event] {
  @earlier.filter(event => attendance.is_carried_over(event.person, @setup, @earlier))
    + (@events + @guessed).filter(event => event.at <= at)
}

pub spec fn Records.places(self, person: Name, room: Name, history: [Event]) -> Bool {
  whereabouts.is_in(room, person, @setup.kind_of(person), history)
}

// Each room is there once and has its own people, and no room that anyone is in is left out.
pub spec fn Records.are_the_rooms(self, all_rooms: [Room], history: [Event]) -> Bool {
  all_rooms.all_distinct(room => room.name)
    and (every room in all_rooms { @describes(room, history) })
    and every person: Name {
      every name: Name {
        if @places(person, name, history) {
          any room in all_rooms { room.name == name }
        }
      }
    }
}

pub spec fn Records.describes(self, room: Room, history: [Event]) -> Bool {
  opaque
  room.qualifications_needed == (@setup.rooms.get(room.name) else [])
    and @has_its_adults(room, history)
    and any children: List<Name> {
      @has_its_children(room, children, history)
        and any child_ratios: List<Ratio> { @needs_adults_for(room, children, child_ratios) }
    }
}

// The room has each adult who is in it, once, with their own qualifications, and nobody else.
pub spec fn Records.has_its_adults(self, room: Room, history: [Event]) -> Bool {
  room.adults.all_distinct(adult => adult.name)
    and (every adult in room.adults {
      @places(adult.name, room.name, history) and @setup.adults.get(adult.name) == adult.holds
    })
    and every name: Name {
      if @setup.adults.has(name) and @places(name, room.name, history) {
        any adult in room.adults { adult.name == name }
      }
    }
}

// The room counts each child who is in it, once, and nobody else.
pub spec fn Records.has_its_children(self, room: Room, children: [Name], history: [Event]) -> Bool {
  room.children == children.size and children.all_distinct(name => name) and every name: Name {
    children.has(name) == (not @setup.adults.has(name) and @places(name, room.name, history))
  }
}

// The room needs the adults that the rule for mixed ages asks for, given each child's own ratio.
pub spec fn Records.needs_adults_for(
  self,
  room: Room,
  children: [Name],
  child_ratios: [Ratio],
) -> Bool {
  child_ratios.size == children.size
    and (every i, child in children { @ratios.assigns(child_ratios[i], @age_in_months(child)) })
    and ratios.is_just_enough(room.adults_needed, @ratios.mixed_ages, child_ratios)
}

// ## Counting minutes

pub spec fn follow_each_other(spells: [Spell]) -> Bool {
  every j in 0..spells.size {
    every i in 0..j { spells[i].end <= spells[j].start }
  }
}

// There's one moment for each minute on the clock that has any part of a spell, and no other.
pub spec fn are_the_short_minutes(moments: [Moment], spells: [Spell]) -> Bool {
  are_different_short_minutes(moments, spells)
    and every spell in spells { has_each_minute(moments, spell.start, spell.end) }
}

pub spec fn are_different_short_minutes(moments: [Moment], spells: [Spell]) -> Bool {
  (every i in 1..moments.size { minute_of(moments[i - 1]) < minute_of(moments[i]) })
    and every at in moments {
      any spell in spells { spell.start <= at < spell.end }
    }
}

pub spec fn has_each_minute(moments: [Moment], start: Moment, end: Moment) -> Bool {
  every at: Moment {
    if start <= at < end {
      any counted in moments { minute_of(counted) == minute_of(at) }
    }
  }
}

pub spec fn minute_of(at: Moment) -> Int { at.micros().floor_div(60_000_000) }

// ## What follows for the rooms of a right account

pub proof fn no_adult_is_in_two_rooms(records: Records, all_rooms: [Room], history: [Event]) {
  require records.are_the_rooms(all_rooms, history)

  claim rooms.are_separate(all_rooms)

  prove every room in all_rooms { records.has_its_adults(room, history) }
}

// A child who entered a room, that day or before it, and hasn't been signed out since, is among the
// children of some room, which therefore needs an adult.
pub proof fn a_child_counts_until_signed_out(
  records: Records,
  all_rooms: [Room],
  at: Moment,
  entry: Event,
  entered: Name,
) {
  child = entry.person
  known = records.earlier + records.events

  require records.are_the_rooms(all_rooms, records.history_at(at))
  require not records.setup.adults.has(child)
  require known.has(entry) and entry.at <= at and entry.action.enters(entered)
  require every event in known {
    if event.person == child and event.action is :leave { not (entry.at < event.at <= at) }
  }

  require records.day.start <= at

  claim any room in all_rooms {
    records.places(child, room.name, records.history_at(at))
      and room.children > 0
      and room.adults_needed > 0
  }

  if records.earlier.has(entry) { a_child_is_somewhere(records.earlier, entry, entered) }
  a_child_is_somewhere(records.history_at(at), entry, entered)
  prove every room in all_rooms {
    if records.places(child, room.name, records.history_at(at)) {
      room.children > 0 and room.adults_needed > 0
    }
  } by {
    prove records.describes(room, records.history_at(at))
  }
}

// ## What a closing time changes

// Given all of the day's events, the records have those so far, and guess just the right
// departures.
pub spec fn Records.are_drawn_from(self, logged: [Event], local: Zone) -> Bool {
  every event: Event {
    @events.has(event) == (logged.has(event) and event.at < @until)
      and @guessed.has(event)
        == (event.action is :leave
          and event.at <= @until
          and closing.is_taken_to_leave(event.person, event.at, logged, @setup, @day, local))
  }
}

// Once an adult is taken to have left, they count in no room, and the account doesn't name them as
// staff, as spare or as cover.
pub proof fn nobody_works_once_taken_to_have_left(
  found: Account,
  records: Records,
  logged: [Event],
  local: Zone,
  adult: Name,
  closes: Moment,
  at: Moment,
  shortage: Shortage,
) {
  require records.are_drawn_from(logged, local), found.is_right_until(records.until, records)
  require closing.is_taken_to_leave(adult, closes, logged, records.setup, records.day, local)
  require closes <= at < records.until

  claim every room: Name { not records.places(adult, room, records.history_at(at)) }
  claim if found.shows(shortage, at) { not names_adult(shortage, adult) }

  departure = Event { at: closes, person: adult, action: :leave }
  prove records.history_at(at).has(departure)
  prove whereabouts.is_latest(departure, adult, :adult, records.history_at(at))
  only_those_present_are_named(found, records, adult, at, shortage)
}

pub spec fn names_adult(shortage: Shortage, name: Name) -> Bool {
  (any adult in shortage.room.adults { adult.name == name })
    or (any helper in shortage.cover.spare { helper.adult.name == name })
    or shortage.sends_for(name)
}

// Before closing, and all through a day that has none, people count just as they would without any
// guesses. So does anyone but an adult whose sign-out looks forgotten, even after it.
pub proof fn closing_moves_nobody_else(
  records: Records,
  logged: [Event],
  local: Zone,
  person: Name,
  room: Name,
  at: Moment,
) {
  require records.are_drawn_from(logged, local)
  require every closes: Moment {
    if records.setup.closing is some(time) and time.falls_at(closes, records.day, local) {
      at < closes
        or not records.setup.adults.has(person)
        or not closing.looks_forgotten(person, closes, logged)
    }
  }

  unguessed = Records { ..records, guessed: [] }
  claim records.places(person, room, records.history_at(at))
    == unguessed.places(person, room, unguessed.history_at(at))

  prove every event: Event {
    if event.person == person {
      records.history_at(at).has(event) == unguessed.history_at(at).has(event)
    }
  }
}
