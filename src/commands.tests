import ./events { Event }

fn departure(second: Int) -> Command {
  :record(Event { at: Moment.from_seconds(second), person: "kit", action: :leave })
}

test "a sender that has used up its quota waits for the next day, and the others carry on" {
  now = Moment.epoch() + 12h
  var state = State {}
  state.usage.put(usage_key(:tablet, "front"), Usage { date: time.date(now), writes: 9_999 })
  expect run(edit state, departure(1), :tablet, "front", now) == "OK\n"
  expect run(edit state, departure(1), :tablet, "front", now) == "OK duplicate\n"
  expect run(edit state, departure(2), :tablet, "front", now) fails :quota
  expect run(edit state, departure(3), :tablet, "back", now) == "OK\n"
  expect run(edit state, departure(4), :tablet, "front", now + 12h) == "OK\n"
}

test "a tablet that has used up its quota can't test guesses for free" {
  now = Moment.epoch() + 12h
  var state = State {}
  expect run(edit state, departure(1), :tablet, "front", now) == "OK\n"
  state.usage.put(usage_key(:tablet, "back"), Usage { date: time.date(now), writes: 10_000 })
  expect run(edit state, departure(each(1, 2)), :tablet, "back", now) fails :quota
}

test "the coordinator is told of a duplicate, whoever sent it first" {
  now = Moment.epoch() + 12h
  var state = State {}
  expect run(edit state, departure(1), :tablet, "front", now) == "OK\n"
  expect run(edit state, departure(1), :coordinator, "maria", now) == "OK duplicate\n"
}

test "a tablet can't use up the quota of a coordinator who has the same name" {
  now = Moment.epoch() + 12h
  var state = State {}
  for second in 0..10_000 {
    expect run(edit state, departure(second), :tablet, "office", now) == "OK\n"
  }

  expect run(edit state, departure(10_000), :tablet, "office", now) fails :quota
  expect run(edit state, departure(10_001), :coordinator, "office", now) == "OK\n"
}
