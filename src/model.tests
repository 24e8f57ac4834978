// A slow model of a sample day, which is written from README.md and NOTES.md. It shares no code
// with the server, and works each answer out afresh from the requests.
import time { Date }
import ./sample_days { Calendar, SampleDay, Tap }

// What applies on the day, and the events that count, from any day.
pub data Model {
  calendar: Calendar,
  until: Moment,
  rule: Text = "",
  bands: List<(Int, Int)> = [],
  closing: Moment? = none,
  rooms: Map<Text, List<Text>> = Map(),
  adults: Map<Text, List<Text>> = Map(),
  births: Map<Text, Date> = Map(),
  taps: List<Tap> = [],
}

pub fn Model.of(day: SampleDay) -> Model {
  var model = Model { calendar: day.calendar, until: min(day.now, day.calendar.end) }
  var remembered = List<sample_days.Step>()
  for i, step in day.steps {
    if reuses_a_name(step, day.steps[..i]) { continue }
    if step is :forget(person) {
      remembered.retain(
        entry => not (entry is :adult(_, name, _) | :child(name, _) and name == person)
      )
    } else {
      remembered.push(step)
    }
  }

  // The sort is stable, so of two entries with one date, the one that was sent later wins.
  for step in remembered.sorted_by(step => date_of(step) else day.calendar.date) {
    if date_of(step) is some(from) and from > day.calendar.date { continue }
    match step {
      :ratios(_, rule, bands) => (model.rule, model.bands) = (rule, bands)
      :closing(_, at) => model.closing = if at == "none" { none } else { model.first_shown(at) }
      :room(_, name, needs) => model.rooms[name] = needs
      :adult(_, name, holds) => model.adults[name] = holds
      :child(name, born) => model.births[name] = born
      :tap(tap) if tap.at <= day.now + 5m and not day.steps.has(:void(tap)) => model.taps.push(tap)
      :tap(_) | :void(_) | :forget(_) => {}
    }
  }

  model
}

// Whether a step gives a child another date of birth than the first since they were last forgotten.
pub fn reuses_a_name(step: sample_days.Step, earlier: [sample_days.Step]) -> Bool {
  :child(name, born) = step else return false
  since = earlier.find_last_where(other => other == :forget(name)) else 0
  earlier[since..].first_where(other => other is :child(who, _) and who == name) is some(first)
    and first != :child(name, born)
}

fn date_of(step: sample_days.Step) -> Date? {
  if step is :ratios(from, _, _) | :closing(from, _) | :room(from, _, _) | :adult(from, _, _) {
    from
  } else {
    none
  }
}

pub fn everyone() -> List<Text> { (sample_days.adult_names + sample_days.child_names).sorted() }

// The events that decide where a person is at a moment.
pub fn Model.last_taps(self, person: Text, at: Moment) -> List<Tap> {
  own = @taps.filter(tap => {
    tap.person == person
      and tap.at <= at
      and if @adults.has(person) { tap.at >= @calendar.start } else { tap.verb is not :start_break }
  })

  own.filter(tap => own.all(other => other.at <= tap.at))
}

// When a person is taken to have left, if they're an adult whose sign-out looks forgotten.
pub fn Model.taken_to_leave(self, person: Text) -> Moment? {
  closing = try @closing
  last = @last_taps(person, @calendar.end - 1us)
  is_forgotten = last.all(tap => tap.at < closing) and last.any(tap => tap.verb is not :leave)
  if @adults.has(person) and is_forgotten { closing } else { none }
}

// The people in a room, each in order of name.
pub data Group { room: Text, children: List<Text>, adults: List<Text> }

pub fn Model.group_in(self, room: Text, at: Moment) -> Group {
  var group = Group { room, children: [], adults: [] }
  for person in everyone() {
    if @taken_to_leave(person) is some(left) and left <= at { continue }
    last = @last_taps(person, at)
    here = last.count(tap => tap.room == room)
    if here > 0 and not @adults.has(person) { group.children.push(person) }
    if here > 0 and @adults.has(person) and here == last.size { group.adults.push(person) }
  }

  group
}

// The events that the account covers.
pub fn Model.taps_today(self) -> List<Tap> {
  @taps.filter(tap => @calendar.start <= tap.at < @until)
}

// The rooms in which a child was left from an earlier day.
pub fn Model.overnight_rooms(self, person: Text) -> List<Text> {
  @last_taps(person, @calendar.start - 1us).filter_map(tap => tap.room)
}

pub fn Model.was_used(self, room: Text) -> Bool {
  @taps_today().any(tap => tap.room == room)
    or everyone().any(person => @overnight_rooms(person).has(room))
}

// The moments at which anything can change, from the day's start to the account's end.
pub fn Model.cuts(self) -> List<Moment> {
  var times = @taps.map(tap => tap.at)
  if @closing is some(at) { times.push(at) }
  inside = times.filter(at => @calendar.start < at < @until)
  Set.of(inside + [@calendar.start, @until]).keys().sorted()
}

// ## Staffing

pub fn Model.age_of(self, child: Text) -> Int? {
  born = try @births.get(child)
  today = @calendar.date
  if born > today { return none }
  12 * (today.year - born.year) + today.month - born.month - Int(today.day < born.day)
}

fn Model.ratio_of(self, child: Text) -> Int {
  age = @age_of(child) else return @bands.map(band => band.1).sorted()[0]
  @bands.filter(band => band.0 <= age).reversed()[0].1
}

// Tries each number of adults in turn. Every ratio of a sample day divides 6.
pub fn Model.adults_needed(self, group: Group) -> Int {
  ratios = group.children.map(child => @ratio_of(child))
  commonest = ratios.filter(
    ratio => ratios.all(other => ratios.count(r => r == other) <= ratios.count(r => r == ratio))
  )
  var adults = 0
  loop {
    is_enough = match @rule {
      "weighted" => ratios.sum(ratio => 6 / ratio) <= 6 * adults
      "majority" => commonest.all(ratio => ratios.size <= ratio * adults)
      else => ratios.all(ratio => ratios.size <= ratio * adults)
    }

    if is_enough { return adults }
    adults += 1
  }
}

// What a room lacks, in the account's words. It's short unless this is empty.
pub fn Model.lacks(self, group: Group) -> List<Text> {
  if group.children.is_empty() { return [] }
  var lacking = List<Text>()
  missing = @adults_needed(group) - group.adults.size
  if missing > 0 {
    lacking.push(if missing == 1 { "1 adult" } else { "{missing} adults" })
  }

  for needed in @rooms.get(group.room) else [] {
    if not group.adults.any(adult => @adults[adult].has(needed)) { lacking.push(needed) }
  }

  lacking
}

pub fn Group.without(self, gone: [Text]) -> Group {
  Group { ..self, adults: @adults.filter(adult => not gone.has(adult)) }
}

pub fn Group.joined_by(self, helpers: [Text]) -> Group {
  Group { ..self, adults: @adults + helpers }
}

pub data Loan { adult: Text, from: Text }

// Those who could leave their room if nobody else did, and would lessen what `short` lacks.
pub fn Model.spare_for(self, short: Group, groups: [Group]) -> List<Loan> {
  groups.flat_map(group => {
    group.adults
      .filter(adult => @lacks(group.without([adult])).is_empty())
      .filter(adult => @lacks(short.joined_by([adult])) != @lacks(short))
      .map(adult => Loan { adult, from: group.room })
  })
}

// ## Times

pub fn Model.show(self, at: Moment) -> Text {
  if at == @calendar.end { return "24:00" }
  offset = if at < @calendar.change { @calendar.offsets.0 } else { @calendar.offsets.1 }
  seconds = (at.seconds() + 60 * offset) % 86_400
  var text = "{(seconds / 3600).zero_pad(2)}:{(seconds / 60 % 60).zero_pad(2)}"
  if at.micros() % 60_000_000 != 0 { text.add(":{(seconds % 60).zero_pad(2)}") }
  if @calendar.offsets.0 != @calendar.offsets.1 {
    sign = if offset < 0 { "-" } else { "+" }
    text.add("({sign}{(offset.abs() / 60).zero_pad(2)}{(offset.abs() % 60).zero_pad(2)})")
  }

  text
}

// Watches the clock all day, until it shows a time such as 18:00, or a later one.
fn Model.first_shown(self, clock: Str) -> Moment? {
  var minute = @calendar.start
  while minute < @calendar.end {
    if @show(minute)[..5] >= clock { return minute }
    minute += 1m
  }

  none
}

// How many of the day's minutes have a part in any of these spans.
pub fn Model.minutes_in(self, spans: [(Moment, Moment)]) -> Text {
  var count = 0, minute = @calendar.start
  while minute < @calendar.end {
    if spans.any(((start, end)) => start < minute + 1m and minute < end) { count += 1 }
    minute += 1m
  }

  if count == 1 { "1 minute" } else { "{count.with_commas()} minutes" }
}
