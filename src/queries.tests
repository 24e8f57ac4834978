// Compares what the coordinator reads about a sample day with what the model says.
import random
import time
import ./helpers { Centre }
import ./model { Model }
import ./model_account
import ./model_summary { ModelDay }
import ./sample_days { SampleDay, Step }

// The day's centre after these steps. Each event comes from one of two tablets.
fn centre_after(day: SampleDay, steps: [Step]) -> Centre {
  var centre = Centre { zone: day.calendar.zone, now: day.now }
  for i, step in steps {
    if model.reuses_a_name(step, steps[..i]) {
      reply = centre.send(step.line()) catch reason { reason.reply() }
      expect reply.starts_with("ERR name_taken ")
    } else if step is not :tap(tap) {
      centre.enter(step.line())
    } else if tap.at > day.now + 5m {
      expect centre.send(step.line(), tablet: "door-{i % 2}") fails :future
    } else {
      expect centre.send(step.line(), tablet: "door-{i % 2}").starts_with("OK")
    }
  }

  centre
}

test "WHO lists the people whom the model puts in each room" (seed: Int) {
  var rng = random.new(seed)
  day = SampleDay.draw(edit rng)
  (centre, expected) = (centre_after(day, day.steps), Model.of(day))
  for at in expected.cuts().filter(at => at < day.calendar.end) {
    lines = sample_days.room_names.flat_map(room => {
      group = expected.group_in(room, at)
      group.children.map(name => "{room} child {name}")
        + group.adults.map(name => "{room} adult {name}")
    })

    expect centre.ask("WHO {time.Timestamp.of(at)}") == lines
  }
}

test "a closing time only ever takes adults away, and none before it or on a day that has none" (
  seed: Int,
) {
  var rng = random.new(seed)
  day = SampleDay.draw(edit rng)
  (closed, expected) = (centre_after(day, day.steps), Model.of(day))
  open = centre_after(day, day.steps.filter(step => step is not :closing(_, _)))
  closes = expected.closing else day.calendar.end
  for at in expected.cuts().filter(at => at < day.calendar.end) {
    who = "WHO {time.Timestamp.of(at)}"
    (kept, everyone) = (closed.ask(who), open.ask(who))
    expect kept
      == everyone.filter(line => at < closes or line.contains(" child ") or kept.has(line))
  }

  whole_day = "ACCOUNT {day.calendar.date}"
  if expected.closing is none or day.now < closes {
    expect closed.ask(whole_day) == open.ask(whole_day)
  }
}

test "EVENTS lists each of the day's events once, in order, and marks the void ones" (seed: Int) {
  var rng = random.new(seed)
  day = SampleDay.draw(edit rng)
  var times = Map<Text, Moment>()
  for step in day.steps {
    match step {
      :void(tap) => times[step.line()] = tap.at
      :tap(tap) if tap.at <= day.now + 5m and not day.steps.has(:void(tap)) =>
        times[step.line()] = tap.at
      else => {}
    }
  }

  times.retain((_, at) => day.calendar.start <= at < day.calendar.end)
  lines = centre_after(day, day.steps).ask("EVENTS {day.calendar.date}")
  expect lines.sorted() == times.keys().sorted()
  expect lines.map(line => times[line]).is_sorted()
}

test "the account reads as the model's does, and its suggestions are fair" (seed: Int) {
  var rng = random.new(seed)
  day = SampleDay.draw(edit rng)
  lines = centre_after(day, day.steps).ask("ACCOUNT {day.calendar.date}")
  model_account.expect_account(Model.of(day), lines)
}

test "a summary of the days around a sample day reads as the model's does" (seed: Int) {
  var rng = random.new(seed)
  day = SampleDay.draw(edit rng)
  centre = centre_after(day, day.steps)
  (first, last) = (-rng.below(4), rng.below(4))
  (from, to) = (day.calendar.plus_days(first).date, day.calendar.plus_days(last).date)

  var days = List<ModelDay>(), heading = "Summary of {from} to {to}"
  for n in first..=last {
    calendar = day.calendar.plus_days(n)
    expected = Model.of(SampleDay { ..day, calendar })
    if calendar.start <= day.now < calendar.end {
      heading = "Summary of {from} to {calendar.date}, until {expected.show(day.now)}"
    }

    if calendar.start < day.now {
      slots = model_account.slots_of(expected, centre.ask("ACCOUNT {calendar.date}"))
      days.push(ModelDay { expected, slots })
    }
  }

  expect centre.ask("SUMMARY {from} {to}") == [heading] + model_summary.lines(days)
}

fn week_around(day: SampleDay) -> Text {
  "SUMMARY {day.calendar.plus_days(-3).date} {day.calendar.plus_days(3).date}"
}

test "every answer is the same in any order of arrival, and with repeats" (seed: Int) {
  var rng = random.new(seed)
  day = SampleDay.draw(edit rng)

  // Entries replace each other, so they keep their order, and the events fall anywhere among them.
  var shuffled = day.steps.filter(step => step is not :tap(_) | :void(_))
  for step in day.steps.filter(step => step is :tap(_) | :void(_)) {
    for _ in 0..=rng.below(2) { shuffled.insert(rng.below(shuffled.size + 1), step) }
  }

  (one, other) = (centre_after(day, day.steps), centre_after(day, shuffled))
  for line in ["ACCOUNT {day.calendar.date}", "EVENTS {day.calendar.date}", week_around(day)] {
    expect one.ask(line) == other.ask(line)
  }
}

// What an entry is for. Of two for the same thing, the order matters.
fn subject_of(step: Step) -> Text {
  match step {
    :ratios(from, _, _) => "RATIOS {from}"
    :closing(from, _) => "CLOSING {from}"
    :room(from, name, _) => "ROOM {from} {name}"
    :adult(from, name, _) => "ADULT {from} {name}"
    :child(name, _) => "CHILD {name}"
    :tap(_) | :void(_) | :forget(_) => step.line()
  }
}

// This adds to the test above that the entries are shuffled and repeated too, and that the
// coordinator sends the events. So it has only requests that are accepted in any order.
test "the account's text is the same in any order of arrival, and with repeats" (seed: Int) {
  var rng = random.new(seed)
  day = SampleDay.draw(edit rng)
  steps = day.steps.filter(step => match step {
    :void(_) | :forget(_) => false
    :tap(tap) => tap.at <= day.now + 5m
    else => true
  })

  lines = steps.group_by(step => subject_of(step)).values().map(same => same[0].line())
  var shuffled = lines + lines[rng.below(lines.size)..]
  rng.shuffle(edit shuffled)

  var one = centre_after(day, []), other = centre_after(day, [])
  one.enter(lines.join("\n"))
  other.enter(shuffled.join("\n"))
  expect one.ask("ACCOUNT {day.calendar.date}") == other.ask("ACCOUNT {day.calendar.date}")
}

test "the sample days lead to every kind of line" {
  var accounts = ""
  for seed in 0..500 {
    var rng = random.new(seed)
    day = SampleDay.draw(edit rng)
    accounts.add(centre_after(day, day.steps).ask("ACCOUNT {day.calendar.date}").join("\n"))
  }

  for words in [
    ", until ",
    "never short",
    "  cover: ",
    "partial cover: ",
    "no cover left",
    "nobody could be",
    "could spare",
    ") and ",
    ":40(",
    "(+1030)",
    "lacks lead",
    "lacks 2 adults",
    "room attic isn't entered",
    "at the strictest ratio",
    "from an earlier day",
    "is ignored",
    "counts in no room",
    "counts in each room",
    "came in again at ",
    "without having been",
    "never signed out\n",
    "is taken to have left at ",
  ] {
    expect accounts.contains(words)
  }
}

test "the sample days lead to every kind of line in a summary" {
  var summaries = ""
  for seed in 0..50 {
    var rng = random.new(seed)
    day = SampleDay.draw(edit rng)
    summaries.add(centre_after(day, day.steps).ask(week_around(day)).join("\n"))
  }

  for words in [
    ", until 00:00\n",
    "never short",
    ", unattended in ",
    "(Mon 1, Sun 1)",
    "cover: nothing",
    "1 adult on 1 day, 2 adults on ",
    "; with first-aid, lead",
    " days, first ",
  ] {
    expect summaries.contains(words)
  }
}
