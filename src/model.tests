// A slow model of a sample day, which is written from README.md and NOTES.md. It shares no code
// with the server, and works each answer out afresh from the requests.
import time { Date }
import ./sample_days { Calendar, SampleDay, Tap }

// What applies on the day, and the events that count, from any day.
pub data Model {
  calendar: Calendar,
  until: Moment,
  rule: Text = "",
  bands: List<(Int, Int)> = [],
  rooms: Map<Text, List<Text>> = Map(),
  adults: Map<Text, List<Text>> = Map(),
  births: Map<Text, Date> = Map(),
  taps: List<Tap> = [],
}

pub fn Model.of(day: SampleDay) -> Model {
  var model = Model { calendar: day.calendar, until: min(day.now, day.calendar.end) }
  var remembered = List<sample_days.Step>()
  for step in day.steps {
    if step is :forget(person) {
      remembered.retain(
        entry => not (entry is :adult(_, name, _) | :child(name, _) and name == person)
      )
    } else {
      remembered.push(step)
    }
  }

  // The sort is stable, so of two entries with one date, the one that was sent later wins.
  for step in remembered.sorted_by(step => date_of(step) else day.calendar.date) {
    if date_of(step) is some(from) and from > day.calendar.date { continue }
    match step {
      :ratios(_, rule, bands) => (model.rule, model.bands) = (rule, bands)
      :room(_, name, needs) => model.rooms[name] = needs
      :adult(_, name, holds) => model.adults[name] = holds
      :child(name, born) => model.births[name] = born
      :tap(tap) if tap.at <= day.now + 5m and not day.steps.has(:void(tap)) => model.taps.push(tap)
      :tap(_) | :void(_) | :forget(_) => {}
    }
  }

  model
}

fn date_of(step: sample_days.Step) -> Date? {
  if step is :ratios(from, _, _) | :room(from, _, _) | :adult(from, _, _) { from } else { none }
}

pub fn everyone() -> List<Text> { (sample_days.adult_names + sample_days.child_names).sorted() }

// The events that decide where a person is at a moment.
pub fn Model.last_taps(self, person: Text, at: Moment) -> List<Tap> {
  own = @taps.filter(tap => {
    tap.person == person
      and tap.at <= at
      and if @adults.has(person) { tap.at >= @calendar.start } else { tap.verb is not :start_break }
  })

  own.filter(tap => own.all(other => other.at <= tap.at))
}

// The people in a room, each in order of name.
pub data Group { room: Text, children: List<Text>, adults: List<Text> }

pub fn Model.group_in(self, room: Text, at: Moment) -> Group {
  var group = Group { room, children: [], adults: [] }
  for person in everyone() {
    last = @last_taps(person, at)
    here = last.count(tap => tap.room == room)
    if here > 0 and not @adults.has(person) { group.children.push(person) }
    if here > 0 and @adults.has(person) and here == last.size { group.adults.push(person) }
  }

  group
}

// The moments at which anything can change, from the day's start to the account's end.
pub fn Model.cuts(self) -> List<Moment> {
  inside = @taps.map(tap => tap.at).filter(at => @calendar.start < at < @until)
  Set.of(inside + [@calendar.start, @until]).keys().sorted()
}
