// Compares accounts with a slow model that's written from README.md, and shares no code with the
// server. It looks at each minute by itself. The days are small, and begin a little before
// midnight, so that events often tie and children are often carried over.
import random
import time
import zone
import ./helpers { Centre }
import ./lending { Helper }
import ./queries

const room_names: List<Text> = ["blue", "green", "red"]
const room_needs: List<Text> = ["", "lead", "first-aid lead"]

// People are numbered. The adults come first, and the last child was never entered.
const adult_count = 6
const adults_hold: List<Text> = ["", "", "lead", "first-aid", "first-aid lead", "first-aid lead"]
const births: List<Text> = ["2026-06-01", "2025-06-01", "2025-06-01", "2023-06-01", "2023-06-01"]
const child_ratios = [2, 3, 3, 6, 6, 2]
const minutes_tried = 8

type Verb = arrive | move | end_break | start_break | leave
data Tap { minute: Int, person: Int, verb: Verb, room: Int }
data Sample { rule: Text, taps: List<Tap> }

fn Sample.draw(edit rng: random.Rng) -> Sample {
  var taps = List<Tap>()
  for _ in 0..rng.below(60) {
    taps.push(Tap {
      minute: rng.below(minutes_tried + 1) - 2,
      person: rng.below(adult_count + child_ratios.size),
      verb: Verb.all[rng.below(Verb.all.size)],
      room: rng.below(room_names.size),
    })
  }

  Sample { rule: ["strictest", "majority", "weighted"][rng.below(3)], taps }
}

const sample_date = time.Date { year: 2027, month: 1, day: 7 }

fn moment_of(minute: Int) -> Moment { sample_date.start_of_day() + 1m * minute }

fn Sample.lines(self) -> List<Text> {
  var lines: List<Text> = ["RATIOS 2027-01-01 {@rule} 0:2 12:3 36:6"]
  for i, name in room_names { lines.push("ROOM 2027-01-01 {name} {room_needs[i]}") }
  for i, holds in adults_hold { lines.push("ADULT 2027-01-01 {i} {holds}") }
  for i, born in births { lines.push("CHILD {adult_count + i} {born}") }
  for tap in @taps {
    (who, room) = ("{moment_of(tap.minute)} {tap.person}", room_names[tap.room])
    lines.push(match tap.verb {
      :arrive => "ARRIVE {who} {room}"
      :move => "MOVE {who} {room}"
      :end_break => "RETURN {who} {room}"
      :start_break => "BREAK {who}"
      :leave => "LEAVE {who}"
    })
  }

  lines
}

fn centre_after(lines: [Text]) -> Centre {
  var centre = Centre {}
  centre.enter(lines.join("\n"))
  centre
}

// ## The model

fn Sample.is_in(self, person: Int, room: Int, minute: Int) -> Bool {
  is_adult = person < adult_count
  own = @taps.filter(tap => {
    tap.person == person
      and tap.minute <= minute
      and if is_adult { tap.minute >= 0 } else { tap.verb is not :start_break }
  })

  last = own.filter(tap => own.all(other => other.minute <= tap.minute))
  here = last.count(tap => tap.room == room and tap.verb is :arrive | :move | :end_break)
  here > 0 and (not is_adult or here == last.size)
}

fn Sample.people_in(self, room: Int, minute: Int) -> List<Int> {
  List
    .filled_by(adult_count + child_ratios.size, i => Int(i))
    .filter(person => @is_in(person, room, minute))
}

fn Sample.is_short(self, room: Int, people: [Int]) -> Bool {
  adults = people.filter(person => person < adult_count)
  children =
    people.filter(person => person >= adult_count).map(child => child_ratios[child - adult_count])
  if children.is_empty() { return false }
  for needed in room_needs[room].words() {
    if not adults.any(adult => adults_hold[adult].contains(needed)) { return true }
  }

  if @rule == "weighted" { return children.sum(ratio => 6 / ratio) > 6 * adults.size }
  children.any(ratio => {
    is_commonest =
      children.all(other => children.count(r => r == other) <= children.count(r => r == ratio))
    (@rule == "strictest" or is_commonest) and children.size > ratio * adults.size
  })
}

// ## The comparisons

fn Sample.account(self) -> Account {
  utc = zone.Zone.new_utc()
  day = Day.of(sample_date, utc)
  saved = centre_after(@lines()).state
  Account.of(queries.records_of(saved, day, saved.log.last_before(day), utc, day.end))
}

fn Account.at(self, room: Int, minute: Int) -> Shortage? {
  name = Name.of(room_names[room]) else panic("that is a name")
  spells = @spells[name].filter(spell => spell.start <= moment_of(minute) < spell.end)
  expect spells.size <= 1
  spells.first()?.shortage
}

fn numbers(adults: [Helper]) -> List<Int> {
  adults.map(helper => helper.adult.name.to_int() else panic("people are numbered")).sorted()
}

test "a room is short in just the minutes that the model finds" (seed: Int) {
  var rng = random.new(seed)
  sample = Sample.draw(edit rng)
  account = sample.account()
  for minute in 0..minutes_tried {
    for room in 0..room_names.size {
      people = sample.people_in(room, minute)
      found = account.at(room, minute)
      expect (found is not none) == sample.is_short(room, people)
      if found is some(shortage) {
        expect shortage.room.adults.size == people.count(person => person < adult_count)
        expect shortage.room.children == people.count(person => person >= adult_count)
      }
    }
  }
}

test "following all of a minute's suggestions harms no room, and mends those that it says" (
  seed: Int,
) {
  var rng = random.new(seed)
  sample = Sample.draw(edit rng)
  account = sample.account()
  for minute in 0..minutes_tried {
    covers = List.filled_by(room_names.size, room => account.at(room, minute)?.cover)
    sent_to = covers.map(help => numbers(help?.suggested else []))
    sent = sent_to.flat_map(adults => adults)
    expect Set.of(sent).size == sent.size

    var taken = 0
    for room, help in covers {
      people = sample.people_in(room, minute)
      staying = people.filter(person => not sent.has(person))
      taken += people.size - staying.size
      if staying != people { expect not sample.is_short(room, staying) }
      if help is some(given) {
        expect given.is_complete == not sample.is_short(room, staying + sent_to[room])
      }
    }

    expect taken == sent.size
  }
}

test "every adult who could be spared, and would help, is named" (seed: Int) {
  var rng = random.new(seed)
  sample = Sample.draw(edit rng)
  account = sample.account()
  for minute in 0..minutes_tried {
    var spare = List<Int>()
    for room in 0..room_names.size {
      people = sample.people_in(room, minute)
      spare += people.filter(person => {
        person < adult_count and not sample.is_short(room, people.filter(other => other != person))
      })
    }

    for room in 0..room_names.size {
      shortage = account.at(room, minute) else continue
      there = sample.people_in(room, minute).filter(person => person < adult_count)
      lacked = room_needs[room].words()
        .filter(needed => not there.any(adult => adults_hold[adult].contains(needed)))
      useful = spare.filter(adult => {
        there.size < shortage.room.adults_needed
          or lacked.any(needed => adults_hold[adult].contains(needed))
      })

      expect numbers(shortage.cover.spare) == useful.sorted()
    }
  }
}

test "the account's text is the same in any order of arrival, and with repeats" (seed: Int) {
  var rng = random.new(seed)
  lines = Sample.draw(edit rng).lines()
  var shuffled = lines + lines[rng.below(lines.size)..]
  rng.shuffle(edit shuffled)

  request = "ACCOUNT {sample_date}"
  expect centre_after(lines).ask(request) == centre_after(shuffled).ask(request)
}
