import server/saved_state
import ./helpers { account_of, centre, enter, send }

test "a voided event counts for nothing, even if it arrives afterward or is sent again" {
  wrong = "LEAVE @09:00 b1"
  lines = each("{wrong}\nVOID {wrong}", "VOID {wrong}\n{wrong}", "{wrong}\nVOID {wrong}\n{wrong}")
  date = each("2027-01-07", "2027-01-08")
  expect account_of("ARRIVE @08:00 b1 red\n{lines}", date)
    == account_of("ARRIVE @08:00 b1 red", date)
}

test "a voided event stays on record" {
  var state = centre()
  enter(edit state, "ARRIVE @08:00 ann red\nARRIVE @08:00 ann blue\nVOID ARRIVE @08:00 ann red")
  expect send(edit state, "EVENTS 2027-01-07")
    == "OK 2\nARRIVE 2027-01-07T08:00:00Z ann blue\nVOID ARRIVE 2027-01-07T08:00:00Z ann red"
}

test "voiding an event that hasn't arrived says so, since it may have been mistyped" {
  var state = centre()
  enter(edit state, "LEAVE @09:00 b1")
  expect send(edit state, "VOID LEAVE 2027-01-07T09:00:01Z b1") == "OK unseen"
  expect send(edit state, "VOID LEAVE 2027-01-07T09:00:00Z b1") == "OK"
  expect send(edit state, "VOID LEAVE 2027-01-07T09:00:00Z b1") == "OK duplicate"
}

test "the store refuses a change that removes an event" {
  var before = centre()
  enter(edit before, "LEAVE @09:00 b1")
  var after = copy before, tx = saved_state.fake_tx("", Moment.epoch())
  for key in before.log.entries.all().keys() { after.log.entries.remove(key) }
  saved_state.run_rules(before, after, edit tx)
  expect tx.broken_rule is not none
}
