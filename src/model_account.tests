// The account that the model expects, line for line. There may be several fair suggestions, so
// those are read from the server's account, judged, and then written into the model's.
import ./model { Group, Loan, Model }
import ./sample_days { room_names }

// A room during a time in which nobody moved. `suggestion` is what the server says about it.
pub data Slot {
  start: Moment,
  end: Moment,
  group: Group,
  lacks: List<Text>,
  spare: List<Loan>,
  suggestion: Text,
}

pub fn expect_account(expected: Model, lines: [Text]) {
  slots = slots_of(expected, lines)
  expect lines.map(line => with_sorted_choices(line))
    == account_lines(expected, slots) + checks(expected).map(words => "check: {words}")
}

// The model's day, with the suggestions in these lines of the server's, which have to be fair.
pub fn slots_of(expected: Model, lines: [Text]) -> List<Slot> {
  cuts = expected.cuts()
  suggestions = read_suggestions(lines, cuts.map(at => expected.show(at)))
  var slots = List<Slot>()
  for i in 1..cuts.size {
    groups = room_names.map(room => expected.group_in(room, cuts[i - 1]))
    simultaneous = groups.map(group => Slot {
      start: cuts[i - 1],
      end: cuts[i],
      group,
      lacks: expected.lacks(group),
      spare: expected.spare_for(group, groups),
      suggestion: suggestions.get((group.room, i - 1)) else "",
    })

    expect_fair_suggestions(expected, simultaneous)
    expect_unattended_rooms_first(expected, simultaneous)
    slots += simultaneous
  }

  slots
}

// ## Reading and judging the suggestions

// The key is a room, and the position in `times` of the start of a slot.
fn read_suggestions(lines: [Text], times: [Text]) -> Map<(Text, Int), Text> {
  var found = Map<(Text, Int), Text>(), room = "", part = ""
  for line in lines {
    (first, rest) = line.trim().cut(' ')
    depth = line.size - line.trim_start().size
    if depth == 0 { room = first.trim_suffix(":") }
    if depth == 4 { part = first }
    if depth != 6 or first == "could" { continue }

    has_times = first[0].is_digit()
    span: Text = if has_times { first } else { part }
    from = times.find_where(at => span.starts_with("{at}-")) else panic("nothing began at {span}")
    to = times.find_where(at => span.ends_with("-{at}")) else panic("nothing ended at {span}")
    for i in from..to {
      found[(room, i)] = if has_times { rest else "" } else { line.trim() }
    }
  }

  found
}

pub fn Slot.loans(self) -> List<Loan> {
  helpers = @suggestion.cut_text("cover: ").1 else return []
  helpers.split_text(", ").map(helper => {
    [adult, "from", from] = helper.words().list() else panic("can't read {helper}")
    Loan { adult, from }
  })
}

// Follows all the suggestions for one time, and looks at the rooms that this leaves.
fn expect_fair_suggestions(expected: Model, slots: [Slot]) {
  sent = slots.flat_map(slot => slot.loans()).map(loan => loan.adult)
  expect Set.of(sent).size == sent.size

  staying = slots.map(slot => slot.group.without(sent))
  for i, slot in slots {
    if staying[i] != slot.group { expect expected.lacks(staying[i]).is_empty() }
    if slot.lacks.is_empty() { continue }

    helped = staying[i].joined_by(slot.loans().map(loan => loan.adult))
    expect slot.loans().all(loan => slot.spare.has(loan))
    expect slot.loans()
      .all(loan => expected.lacks(helped.without([loan.adult])) != expected.lacks(helped))
    expect expected.spare_for(helped, staying).is_empty()
    expect slot.suggestion.cut(':').0
      == if slot.spare.is_empty() {
        "nobody could be spared"
      } else if slot.loans().is_empty() {
        "no cover left after the other short rooms"
      } else if expected.lacks(helped).is_empty() {
        "cover"
      } else {
        "partial cover"
      }
  }
}

// The slots are in order of name.
fn expect_unattended_rooms_first(expected: Model, slots: [Slot]) {
  queue = slots
    .filter(slot => not slot.group.children.is_empty() and slot.group.adults.is_empty())
    .sorted_by(slot => (-expected.adults_needed(slot.group), -slot.group.children.size))
  sent = slots.sum(slot => slot.loans().size)
  expect queue.first_items(sent).all(slot => not slot.loans().is_empty())
}

const choices = "      could spare any one of: "

// The order of the choices isn't promised.
fn with_sorted_choices(line: Text) -> Text {
  listed = line.strip_prefix(choices) else return line
  "{choices}{listed.split_text(", ").map(it => "{it}").sorted().join(", ")}"
}

// ## Writing the account

fn account_lines(expected: Model, slots: [Slot]) -> List<Text> {
  calendar = expected.calendar
  var lines: List<Text> = ["Account of {calendar.date}"]
  if expected.until < calendar.end { lines[0].add(", until {expected.show(expected.until)}") }
  for room in room_names.filter(room => expected.rooms.has(room) or expected.was_used(room)) {
    own = slots.filter(slot => slot.group.room == room)
    short = own.filter(slot => not slot.lacks.is_empty())
    lines.push(
      if short.is_empty() {
        "{room}: never short"
      } else {
        "{room}: short in {minutes(expected, short)}"
      }
    )
    for stretch in own.chunks_by(slot => slot.lacks.is_empty()) {
      if stretch[0].lacks.is_empty() { continue }
      lines.push("  SHORT {span(expected, stretch)} ({minutes(expected, stretch)})")
      for part in stretch.chunks_by(
        slot => (slot.group.children.size, slot.group.adults, expected.adults_needed(slot.group))
      ) {
        lines += part_lines(expected, part)
      }
    }
  }

  lines
}

fn part_lines(expected: Model, part: [Slot]) -> List<Text> {
  Group { children, adults, .. } = part[0].group
  count: Text = if children.size == 1 { "1 child" } else { "{children.size} children" }
  staff: Text = if adults.is_empty() { "no adult" } else { adults.join(", ") }
  var lines: List<Text> = [
    "    {span(expected, part)} {count} with {staff}; lacks {part[0].lacks.join(", ")}",
  ]

  runs = part.chunks_by(slot => slot.suggestion)
  for run in runs {
    times: Text = if runs.size == 1 { "" } else { "{span(expected, run)} " }
    lines.push("      {times}{run[0].suggestion}")
  }

  if part.all(slot => slot.spare.size == slot.loans().size) { return lines }
  offers = part.flat_map(slot => slot.spare).map(loan => {
    free = part.chunks_by(slot => slot.spare.has(loan))
    spans = free.filter(run => run[0].spare.has(loan)).map(run => span(expected, run))
    times: Text = if free.size == 1 { "" } else { " ({spans.join(" and ")})" }
    "{loan.adult} from {loan.from}{times}"
  })

  lines + ["{choices}{Set.of(offers).keys().sorted().join(", ")}"]
}

fn span(expected: Model, slots: [Slot]) -> Text {
  "{expected.show(slots[0].start)}-{expected.show(slots[slots.size - 1].end)}"
}

fn minutes(expected: Model, slots: [Slot]) -> Text {
  expected.minutes_in(slots.map(slot => (slot.start, slot.end)))
}

// ## The records to check

pub fn checks(expected: Model) -> List<Text> {
  unknown = room_names.filter(room => expected.was_used(room) and not expected.rooms.has(room))
  unknown.map(room => "room {room} isn't entered for this day, so no qualification is asked of it")
    + model.everyone().flat_map(person => checks_on(expected, person))
}

fn checks_on(expected: Model, person: Text) -> List<Text> {
  own = expected.taps_today().filter(tap => tap.person == person)
  is_child = not expected.adults.has(person)
  stayed_overnight = not expected.overnight_rooms(person).is_empty()
  var found = List<Text>()
  if is_child and expected.age_of(person) is none and (stayed_overnight or not own.is_empty()) {
    found.push("{person} isn't entered for this day, so counts as a child at the strictest ratio")
  }

  if stayed_overnight {
    found.push("{person} still counts as present from an earlier day")
  }

  for at in expected.cuts() {
    shown = expected.show(at)
    if is_child and own.any(tap => tap.at == at and tap.verb is :start_break) {
      found.push("{person} is a child, so the break at {shown} is ignored")
    }

    taps = expected.last_taps(person, at).filter(tap => tap.at == at and own.has(tap))
    if taps.any(one => taps.any(other => one.room != other.room)) {
      place = if is_child { "each room named" } else { "no room" }
      found.push(
        "{person} has events at {shown} that disagree, so counts in {place} until the next"
      )
    } else if taps.any(tap => tap.verb is :arrive | :end_break)
        and room_names.any(room => expected.group_in(room, at - 1us).adults.has(person)) {
      since = expected.show(expected.last_taps(person, at - 1us)[0].at)
      found.push("{person} came in again at {shown}, so may have been away since {since}")
    }

    if not taps.is_empty()
        and taps.all(tap => tap.verb is not :arrive)
        and not is_signed_in_before(expected, person, at) {
      found.push("{person} has an event at {shown} without having been signed in")
    }
  }

  day_end = expected.calendar.end
  if expected.taken_to_leave(person) is some(left) and left <= expected.until {
    found.push("{person} was never signed out, and is taken to have left at {expected.show(left)}")
  } else if expected.until == day_end and is_signed_in_before(expected, person, day_end) {
    found.push("{person} was never signed out")
  }

  found
}

fn is_signed_in_before(expected: Model, person: Text, at: Moment) -> Bool {
  expected.last_taps(person, at - 1us).any(tap => tap.verb is not :leave)
}
