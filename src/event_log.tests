import server/saved_state
import ./helpers { three_room_centre }

test "a voided event counts for nothing, even if it arrives afterward or is sent again" {
  wrong = "LEAVE @09:00 b1"
  lines = each("{wrong}\nVOID {wrong}", "VOID {wrong}\n{wrong}", "{wrong}\nVOID {wrong}\n{wrong}")
  var centre = three_room_centre("ARRIVE @08:00 b1 red")
  request = "ACCOUNT {each("2027-01-07", "2027-01-08")}"
  before = centre.ask(request)
  for line in lines.lines() {
    if line == wrong {
      expect centre.send(line, tablet: "front").starts_with("OK")
    } else {
      centre.enter(line)
    }
  }

  expect centre.ask(request) == before
}

test "the coordinator is told that an event is void, even if it never arrived or is still to come" {
  var centre = three_room_centre()
  event = "LEAVE {each("2027", "2028")}-01-07@09:00 b1"
  expect centre.send("VOID {event}") == "OK unseen"
  expect centre.send(event) fails :void
}

test "a voided event stays on record" {
  centre =
    three_room_centre("ARRIVE @08:00 ann red\nARRIVE @08:00 ann blue\nVOID ARRIVE @08:00 ann red")
  expect centre.ask("EVENTS 2027-01-07")
    == ["ARRIVE 2027-01-07T08:00:00Z ann blue", "VOID ARRIVE 2027-01-07T08:00:00Z ann red"]
}

test "voiding an event that hasn't arrived says so, since it may have been mistyped" {
  var centre = three_room_centre("LEAVE @09:00 b1")
  expect centre.send("VOID LEAVE @09:00:01 b1") == "OK unseen"
  expect centre.send("VOID LEAVE @09:00 b1") == "OK"
  expect centre.send("VOID LEAVE @09:00 b1") == "OK duplicate"
}

// The rule that refuses this change to the row of a departure, which was entered by these lines.
fn rule_broken_by(lines: Str, change: fn(edit EventLog, EventKey)) -> Text? {
  before = three_room_centre(lines).state
  var after = copy before, tx = saved_state.fake_tx("", Moment.epoch())
  for key in before.log.entries.all().keys() { change(edit after.log, key) }
  saved_state.run_rules(before, after, edit tx)
  tx.broken_rule.map(failure => "{failure.text()}")
}

test "the store refuses a change that removes or alters an event" {
  lines = each("LEAVE @09:00 b1", "VOID LEAVE @09:00 b1")
  rule = "an event is never removed or altered"
  expect rule_broken_by(lines, (edit log, key) => log.entries.remove(key)) == rule
  expect rule_broken_by(lines, (edit log, key) => {
    _ = log.entries.update(key, (edit entry) => entry.action = :start_break)
  }) == rule
}

test "the store refuses a change that brings a void event back" {
  expect rule_broken_by("VOID LEAVE @09:00 b1", (edit log, key) => {
    log.entries.put(key, Entry { action: :leave })
  }) == "a void event stays void"
}

test "the store refuses a copy of an event under another key" {
  expect rule_broken_by("VOID LEAVE @09:00 b1", (edit log, key) => {
    log.entries.put((key.0, key.1, "depart"), Entry { action: :leave })
  }) == "an event is saved under its own key"
}

test "the store lets an event be added or voided" {
  expect rule_broken_by("LEAVE @09:00 b1", (edit log, key) => {
    expect log.void(Event { at: key.0, person: key.1, action: :leave }) is :voided
    expect log.add(Event { at: key.0, person: key.1, action: :start_break })
  }) is none
}

test "an event's key is spelled as it is in the logs that are already saved" {
  (action, words) = each(
    (Action.arrive("red"), "arrive red"),
    (:move("red"), "move red"),
    (:start_break, "break"),
    (:end_break("red"), "return red"),
    (:leave, "leave"),
  )
  expect key_of(Event { at: Moment.epoch(), person: "kit", action }).2 == words
}
