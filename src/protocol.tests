test "an event's line reads back as the same event" (action: Action) {
  at = parse_time(
    each("2027-01-07T08:30:00Z", "2027-01-07T08:30:00.123456Z", "0000-01-01T00:00:00Z")
  )
  event = Event { at, person: "ann", action }
  expect parse(event.line()) == :command(:record(event))
}

test "an event is the same however its time and its names are spelled" {
  expect parse("MOVE  2027-01-07T09:30:00+01:00 Ann RED")
    == parse("MOVE 2027-01-07T08:30:00Z ann red")
}

test "a line that can't be read is told why" {
  expect parse("") fails :unknown
  expect parse("EVENTS today") fails :bad_date
  expect parse([0xff]) fails :unknown
  expect parse("ARRIVE 2027-01-07T08:30:00Z ann") fails :arguments
  expect parse(each("ACCOUNT", "VOID", "CHILD kit", "FORGET kit lou")) fails :arguments
  expect parse("LEAVE 2027-01-07T08:30:00 ann") fails :bad_time
  expect parse("LEAVE 2027-02-30T08:30:00Z ann") fails :bad_time
  expect parse("LEAVE 0000-01-01T00:00:00+01:00 ann") fails :bad_time
  expect parse("LEAVE 2027-01-07T08:30:00Z a/b") fails :bad_name
}

test "a closing time is two digits, a colon and two more, or else none" {
  at = each("+6:00", "-0:01", "18:0", "018:0", "18.00", "1800", "6pm", "18:00Z", "é:00", "NONE")
  expect parse("CLOSING 2027-01-04 {at}") fails :bad_closing
  expect parse(each("CLOSING", "CLOSING 2027-01-04 18:00 none")) fails :arguments
}
