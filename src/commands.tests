import ./events { Event }

fn departure(second: Int) -> Command {
  :record(Event { at: Moment.from_seconds(second), person: "kit", action: :leave })
}

test "a sender that has used up its quota waits for the next day, and the others carry on" {
  now = Moment.epoch() + 12h
  var state = State {}
  state.usage.put("front", Usage { date: time.date(now), writes: 9_999 })
  expect run(edit state, departure(1), "front", now) == "OK\n"
  expect run(edit state, departure(1), "front", now) == "OK duplicate\n"
  expect run(edit state, departure(2), "front", now) fails :quota
  expect run(edit state, departure(3), "back", now) == "OK\n"
  expect run(edit state, departure(4), "front", now + 12h) == "OK\n"
}
