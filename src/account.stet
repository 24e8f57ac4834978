// Replays a day, and finds when each room was short.
import ./attendance { Attendance }
import ./cover { Shortage }
import ./days { Day }
import ./events { Event }
import ./names { Name }
import ./ratios { Ratio, Ratios }
import ./register { Setup }
import ./rooms { Adult, Room }

// All that a day's account depends on.
pub data Records {
  day: Day,
  until: Moment,  // the day's end, or the present if that's sooner
  setup: Setup,
  ratios: Ratios,
  earlier: List<Event>,  // each person's last events before the day
  events: List<Event>,   // from the day's start to just before `until`, in order of time
}

// A time in which a room was short in one unchanging way. `end` isn't part of it.
pub data Spell { start: Moment, end: Moment, shortage: Shortage }

// Each room's spells, in order of time. It has every room that was entered or used.
pub data Account { spells: Map<Name, List<Spell>> = Map() }

pub fn Account.of(records: Records) -> Account {
  var present = Attendance.at_midnight(records.setup, records.earlier)
  var rooms_now = Map<Name, Room>()
  for name in records.setup.rooms.keys() + present.rooms() {
    rooms_now[name] = records.room(name, present)
  }

  var account = Account {}, since = records.day.start
  for simultaneous in records.events.chunks_by(event => event.at) {
    at = simultaneous[0].at
    if since < at { account.add_period(since, at, rooms_now.values()) }
    since = at

    var changed = Set<Name>()
    for event in simultaneous {
      if present.people.get(event.person) is some(person) { changed.extend(person.rooms_named()) }
      if event.action.room() is some(room) { changed.add(room) }
      present.observe(records.setup, event)
    }

    for name in changed { rooms_now[name] = records.room(name, present) }
  }

  if since < records.until { account.add_period(since, records.until, rooms_now.values()) }
  account
}

fn Records.room(self, name: Name, present: Attendance) -> Room {
  children = present.in_room(name, :child).map(child => @ratio_of(child))
  adults = present.in_room(name, :adult).map(adult => Adult {
    name: adult,
    holds: @setup.adults.get(adult) else panic("only someone who was entered is an adult"),
  })

  Room {
    name,
    children: children.size,
    adults,
    adults_needed: ratios.adults_needed(@ratios.mixed_ages, children),
    qualifications_needed: @setup.rooms.get(name) else [],
  }
}

fn Records.ratio_of(self, child: Name) -> Ratio { @ratios.at_age(@age_in_months(child)) }

// This is none for a child who wasn't entered, or whose date of birth is after the day.
pub fn Records.age_in_months(self, child: Name) -> Size? {
  born = try @setup.children.get(child)
  if born > @day.date { none } else { Size.of(born.months_until(@day.date)) }
}

// Adds a time in which nobody moved.
fn Account.add_period(edit self, start: Moment, end: Moment, all_rooms: [Room]) {
  for room in all_rooms {
    if not @spells.has(room.name) { @spells[room.name] = [] }
  }

  for shortage in cover.shortages(all_rooms) {
    edit spells = @spells[shortage.room.name]
    if edit spells.last() is some(last) and last.end == start and last.shortage == shortage {
      last.end = end
    } else {
      spells.push(Spell { start, end, shortage })
    }
  }
}

// How many minutes on the clock had any part of these spells, which are in order of time.
pub fn minutes_in(spells: [Spell]) -> Int {
  minute = 1m.micros()
  var total = 0, counted_until = Int.min_value()
  for spell in spells {
    first = max(spell.start.micros().floor_div(minute), counted_until)
    counted_until = (spell.end.micros() - 1).floor_div(minute) + 1
    total += counted_until - first
  }

  total
}
