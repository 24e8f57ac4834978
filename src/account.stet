// Replays a day, and finds when each room was short.
part account_rules, proofs/account

import ./attendance { Attendance }
import ./cover { Shortage }
import ./days { Day }
import ./events { Event }
import ./names { Name }
import ./ratios { Ratio, Ratios }
import ./register { Setup }
import ./rooms { Adult, Room }

// All that a day's account depends on.
pub data Records {
  day: Day,
  until: Moment,  // the day's end, or the present if that's sooner
  setup: Setup,
  ratios: Ratios,
  earlier: List<Event>,  // the last events before the day, of at least those who weren't signed out
  events: List<Event>,   // from the day's start to just before `until`, in order of time
  guessed: List<Event>,  // the departures that are supposed at closing, if that's come by `until`
}
  where earlier.all(event => event.at < day.start)
    and are_in_order(events, day.start, until)
    and guessed.all(event => day.start <= event.at <= until and setup.adults.has(event.person))

fn are_in_order(events: [Event], start: Moment, until: Moment) -> Bool {
  events.all(event => start <= event.at < until)
    and every i in 1..events.size { events[i - 1].at <= events[i].at }
}

// A time in which a room was short in one unchanging way. `end` isn't part of it.
pub data Spell { start: Moment, end: Moment, shortage: Shortage } where start < end

// Each room's spells, in order of time. It has every room that was entered or used.
pub data Account { spells: Map<Name, List<Spell>> = Map() }

pub fn Account.of(records: Records) -> Account {
  claim result.is_right_until(records.until, records)
  claim result.is_in_order_until(records.until)

  var present = Attendance.at_midnight(records.setup, records.earlier)
  var rooms_now = Map<Name, Room>()
  records.refresh(edit rooms_now, records.setup.rooms.keys() + present.rooms(), present)
  proof counts_are_places(records, present)

  var account = Account {}, since = records.day.start
  timeline = (records.events + records.guessed).sorted_by(event => event.at)
  instants = timeline.chunks_by(event => event.at)
  proof instants_are_in_order(timeline)
  for done, simultaneous in instants {
    invariant present.agrees_with(records.setup)
    invariant records.has_current(rooms_now, present.seen)
    invariant records.has_replayed(present.seen, instants[..done])
    invariant account.is_right_until(since, records) and account.is_in_order_until(since)
    invariant since == if done == 0 { records.day.start } else { instants[done - 1][0].at }

    at = simultaneous[0].at
    prove timeline.has(simultaneous[0])
    prove since <= at
    if since < at {
      proof rooms_stay_as_they_are(records, rooms_now, present.seen, instants, done, since, at)
      account.add_period(since, at, rooms_now.values(), proof_only(records))
    }

    since = at
    spec before = present.seen
    records.replay(simultaneous, edit present, edit rooms_now)
    proof one_more_instant(records, before, instants, done)
  }

  if since < records.until {
    proof rooms_stay_as_they_are(
      records, rooms_now, present.seen, instants, instants.size, since, records.until,
    )
    account.add_period(since, records.until, rooms_now.values(), proof_only(records))
  }

  account
}

// Takes in some events, and works out again only the rooms that their people left or entered.
fn Records.replay(
  self,
  simultaneous: [Event],
  edit present: Attendance,
  edit rooms_now: Map<Name, Room>,
) {
  proved require present.agrees_with(@setup) and @has_current(rooms_now, present.seen)
  claim present.agrees_with(@setup) and @has_current(rooms_now, present.seen)
  claim present.seen == old present.seen + simultaneous

  spec before = present
  var changed = Set<Name>()
  for done, event in simultaneous {
    invariant present.agrees_with(@setup) and present.seen == before.seen + simultaneous[..done]
    invariant every room: Name {
      every person: Name {
        changed.has(room) or present.counts(person, room) == before.counts(person, room)
      }
    }

    if present.people.get(event.person) is some(person) { changed.extend(person.rooms_named()) }
    if event.action.room() is some(room) { changed.add(room) }
    present.observe(@setup, event)
  }

  names = changed.keys()
  prove every name in changed { names.has(name) }
  @refresh(edit rooms_now, names, present)
  proof refreshed_rooms_are_current(self, old rooms_now, before, rooms_now, present, names)
}

fn Records.refresh(self, edit rooms_now: Map<Name, Room>, names: [Name], present: Attendance) {
  proved require present.agrees_with(@setup)
  claim @has_refreshed(rooms_now, old rooms_now, names, present.seen)

  for name in names { rooms_now[name] = @room(name, present) }
}

fn Records.room(self, name: Name, present: Attendance) -> Room {
  proved require present.agrees_with(@setup)
  claim result.name == name and @describes(result, present.seen)

  children = present.in_room(name, :child)
  child_ratios = children.map(child => @ratio_of(child))
  adult_names = present.in_room(name, :adult)
  adults = adult_names.map(adult => Adult {
    name: adult,
    holds: @setup.adults.get(adult) else panic("only someone who was entered is an adult"),
  })

  room = Room {
    name,
    children: children.size,
    adults,
    adults_needed: ratios.adults_needed(@ratios.mixed_ages, child_ratios),
    qualifications_needed: @setup.rooms.get(name) else [],
  }

  prove every person: Name {
    present.counts(person, name) == @places(person, name, present.seen)
  } by {
    attendance.attendance_follows_the_rule(present, @setup, person, name)
  }

  prove @has_its_children(room, children, present.seen)
  prove @needs_adults_for(room, children, child_ratios)
  room
}

fn Records.ratio_of(self, child: Name) -> Ratio { @ratios.at_age(@age_in_months(child)) }

// This is none for a child who wasn't entered, or whose date of birth is after the day.
pub fn Records.age_in_months(self, child: Name) -> Size? {
  born = try @setup.children.get(child)
  if born > @day.date { none } else { Size.of(born.months_until(@day.date)) }
}

// Adds a time in which nobody moved.
fn Account.add_period(
  edit self,
  start: Moment,
  end: Moment,
  all_rooms: [Room],
  records: ProofOnly<Records>,
) {
  proved require records.day.start <= start < end and @is_right_until(start, records)
  proved require records.has_these_rooms(all_rooms, start, end) and @is_in_order_until(start)
  claim @is_right_until(end, records) and @is_in_order_until(end)

  spec before = self
  for room in all_rooms {
    invariant @adds_to(before, [], start, end) and @is_in_order_until(start)

    if not @spells.has(room.name) { @spells[room.name] = [] }
  }

  proof no_adult_is_in_two_rooms(records, all_rooms, records.history_at(start))
  found = cover.shortages(all_rooms)
  proof each_room_is_short_once(found, all_rooms)
  for done, shortage in found {
    invariant @adds_to(before, found[..done], start, end) and @is_in_order_until(end)
    invariant every i in done..found.size { @is_free_from(found[i].room.name, start) }

    @add_spell(Spell { start, end, shortage })
  }

  proof one_more_period(before, self, records, all_rooms, found, start, end)
}

// Joins the spell to the one before it, if nothing has changed.
fn Account.add_spell(edit self, spell: Spell) {
  proved require @is_in_order_until(spell.end)
    and @is_free_from(spell.shortage.room.name, spell.start)
  claim @adds_to(old self, [spell.shortage], spell.start, spell.end)
  claim @is_in_order_until(spell.end)
  claim every other: Name {
    other == spell.shortage.room.name or @spells.get(other) == (old @spells).get(other)
  }

  edit spells = @spells[spell.shortage.room.name]
  if edit spells.last() is some(last)
      and last.end == spell.start
      and last.shortage == spell.shortage {
    last.end = spell.end
  } else {
    spells.push(spell)
  }
}

// How many minutes on the clock had any part of these spells, which are in order of time.
pub fn minutes_in(spells: [Spell]) -> Int { short_minutes(spells).size }

// For each of those minutes, its first moment that's in a spell.
pub fn short_minutes(spells: [Spell]) -> List<Moment> {
  claim if follow_each_other(spells) { are_the_short_minutes(result, spells) }

  var found = List<Moment>()
  for done, spell in spells {
    invariant if follow_each_other(spells) {
      every earlier in spells[..done] { has_each_minute(found, earlier.start, earlier.end) }
    }

    var at = spell.start
    if found.last() is some(counted) { at = max(at, next_minute(counted)) }
    while at < spell.end {
      invariant are_different_short_minutes(found, spells[..done + 1]) and spell.start <= at

      found.push(at)
      at = next_minute(at)
    }
  }

  found
}

fn next_minute(at: Moment) -> Moment { at + (1m - 1us * at.micros().floor_mod(1m.micros())) }
