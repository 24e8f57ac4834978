test "an event's line reads back as the same event" (action: Action) {
  at = parse_time(
    each("2027-01-07T08:30:00Z", "2027-01-07T08:30:00.123456Z", "0000-01-01T00:00:00Z")
  )
  event = Event { at, person: "ann", action }
  expect parse(event.line()) == :command(:record(event))
}

test "an event is the same however its time and its names are spelled" {
  expect parse("MOVE  2027-01-07T09:30:00+01:00 Ann RED")
    == parse("MOVE 2027-01-07T08:30:00Z ann red")
}

test "a line that can't be read is told why" {
  expect parse("") fails :unknown
  expect parse("EVENTS today") fails :bad_date
  expect parse([0xff]) fails :unknown
  expect parse("ARRIVE 2027-01-07T08:30:00Z ann") fails :arguments
  expect parse(each("ACCOUNT", "VOID", "CHILD kit", "FORGET kit lou")) fails :arguments
  expect parse("LEAVE 2027-01-07T08:30:00 ann") fails :bad_time
  expect parse("LEAVE 2027-02-30T08:30:00Z ann") fails :bad_time
  expect parse("LEAVE 0000-01-01T00:00:00+01:00 ann") fails :bad_time
  expect parse("LEAVE 2027-01-07T08:30:00Z a/b") fails :bad_name
}
