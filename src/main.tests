// These tests run the real main on a simulated network, disk and clock, which starts just after
// 09:00 UTC on 2027-03-01.
import random
import tasks
import server/scenarios {
  checkpoint, close, power_loss, send_sigterm, set_disk_fault, start, write_bytes,
  write_bytes_until,
}
import ./helpers { hour_in, small_centre_entries }
import ./model { Model }
import ./model_account
import ./sample_days { SampleDay }

with scenarios

const arrival = "ARRIVE 2027-01-07T08:00:00Z kit red"

const tablet = "AUTH tablet front-door-token-1234"
const other_tablet = "AUTH tablet back-door-token-12345"
const coordinator = "AUTH coordinator coordinator-token-1234"

fn with_server(scenario: fn()) {
  scenarios.run(
    main,
    settings: [
      "--listen=127.0.0.1:8090",
      "--zone=Europe/Paris",
      "COORDINATOR_TOKENS=maria:coordinator-token-1234",
      "TABLET_TOKENS=front:front-door-token-1234,back:back-door-token-12345",
    ],
    scenario,
  )
}

// Signs in on a new connection, sends lines, and returns the replies to those lines.
fn send_as(sign_in: Str, connection: Str, lines: Str) -> Text {
  _ = write_bytes(connection, "{sign_in}\n", 10s)
  replies = write_bytes(connection, "{lines}\n", 10s).bytes().utf8_lossy()
  close(connection)
  replies.trim_end()
}

fn send(connection: Str, lines: Str) -> Text { send_as(tablet, connection, lines) }

fn ask(lines: Str) -> Text { send_as(coordinator, "office", lines) }

test "a confirmed event survives a power failure" {
  with_server(() => {
    expect send("before", arrival) == "OK"
    power_loss()
    start([])
    expect send("after", arrival) == "OK duplicate"
  })
}

test "an event that several tablets send at once is saved once" {
  with_server(() => {
    replies = simulate(only: [], () => tasks.map_index(3, i => send("door-{i}", arrival)))
    expect replies.sorted() == ["OK", "OK duplicate", "OK duplicate"]
  })
}

test "an event that the coordinator voids while two tablets send it ends up void" {
  with_server(() => {
    requests = [(tablet, arrival), (other_tablet, arrival), (coordinator, "VOID {arrival}")]
    replies =
      simulate(only: [], () => tasks.map(requests, ((who, line)) => send_as(who, who, line)))
    expect replies == ["OK", "OK", "OK"] or replies == ["OK", "OK", "OK unseen"]
    expect ask("EVENTS 2027-01-07") == "OK 1\nVOID {arrival}"
  })
}

test "the coordinator can't put back a void event, but can send it with another time" {
  with_server(() => {
    (pause, back) =
      ("BREAK 2027-01-04T12:00:00+01:00 ann", "RETURN 2027-01-04T12:30:00+01:00 ann red")
    replies = ask("""
      RATIOS 2027-01-04 strictest 0:3
      CLOSING 2027-01-04 18:00
      ROOM 2027-01-04 red
      ADULT 2027-01-04 ann
      CHILD kit 2026-05-14
      ARRIVE 2027-01-04T09:00:00+01:00 ann red
      ARRIVE 2027-01-04T09:00:00+01:00 kit red
      LEAVE 2027-01-04T16:30:00+01:00 kit
      LEAVE 2027-01-04T17:00:00+01:00 ann
      {pause}
      {back}
      VOID {pause}
      """)
    expect replies == "OK\n".repeat(12).trim_end()

    advice = "a void is for good, so to put that event back, send it with a slightly different time"
    expect ask("{pause}\n{back}") == "ERR void {advice}\nOK duplicate"
    expect send("door", "{pause}\n{pause}") == "OK\nOK duplicate"
    expect ask("ACCOUNT 2027-01-04") == """
      OK 3
      Account of 2027-01-04
      red: never short
      check: ann came in again at 12:30, so may have been away since 09:00
      """

    expect ask("BREAK 2027-01-04T12:00:01+01:00 ann") == "OK"
    mended = ask("ACCOUNT 2027-01-04")
    expect mended.contains("SHORT 12:00:01-12:30 (30 minutes)") and not mended.contains("check")
  })
}

test "an event that can't be saved isn't confirmed" {
  with_server(() => {
    set_disk_fault(:full)
    expect send("before", arrival).starts_with("ERR down ")
    set_disk_fault(:ok)
    expect send("after", arrival) == "OK"
  })
}

test "a tablet's clock may be only a little fast" {
  with_server(() => {
    expect send("door", "LEAVE 2027-03-01T09:06:00Z kit").starts_with("ERR future ")
    expect send("door", "LEAVE 2027-03-01T09:05:00Z kit") == "OK"
  })
}

test "a line that isn't a command closes the connection, and the next isn't run" {
  with_server(() => {
    (line, reason) = each(("HELLO".repeat(1), "unknown"), ("x".repeat(1_025), "too_long"))
    reply = write_bytes("stranger", "{tablet}\n{line}\n{arrival}\n", 10s)
    expect reply.bytes().starts_with("OK\nERR {reason} ")
    expect reply.is_closed()
    expect send("door", arrival) == "OK"
  })
}

test "a shutdown doesn't wait for an idle tablet" {
  with_server(() => {
    expect write_bytes("door", "{tablet}\n{arrival}\n", 10s).bytes() == "OK\nOK\n"
    since = checkpoint()
    send_sigterm()
    expect since.exit_codes() == [0]
    expect checkpoint().at - since.at < 1000
  })
}

test "whatever fails, a confirmed event is kept, and sending it again leaves one copy" {
  with_server(() => {
    reply = simulate(() => send("door", arrival))
    retry = send("retry", arrival)
    expect retry == "OK duplicate" or (retry == "OK" and reply != "OK")
    expect ask("EVENTS 2027-01-07") == "OK 1\n{arrival}"
  })
}

test "whatever fails, an event that two connections send at once is kept if either is told OK" {
  with_server(() => {
    replies = simulate(() => tasks.map_index(2, i => send("door-{i}", arrival)))
    power_loss()
    start([])
    if replies.any(reply => reply.starts_with("OK")) {
      expect ask("EVENTS 2027-01-07") == "OK 1\n{arrival}"
    }
  })
}

test "nothing is done for a caller without the right token" {
  with_server(() => {
    for first in [arrival, "AUTH tablet wrong", "AUTH coordinator front-door-token-1234"] {
      reply = write_bytes(first, "{first}\n{arrival}\n", 10s)
      expect reply.bytes().starts_with("ERR unauthorized ")
      expect reply.is_closed()
    }

    expect ask("EVENTS 2027-01-07") == "OK 0"
  })
}

test "a tablet can only send events" {
  with_server(() => {
    for line in [
      "EVENTS 2027-01-07",
      "WHO 2027-01-07T08:00:00Z",
      "ACCOUNT 2027-01-07",
      "SUMMARY 2027-01-04 2028-01-04",
      "SUMMARY 2027-01-05 2027-01-04",
      "SETUP 2027-01-07",
      "RATIOS 2027-01-01 weighted 0:40",
      "CLOSING 2027-01-01 none",
      "ROOM 2027-01-01 red",
      "ADULT 2027-01-01 ann",
      "CHILD kit 2025-01-01",
      "FORGET kit",
      "VOID LEAVE 2027-01-07T08:00:00Z kit",
    ] {
      expect send("door", line).starts_with("ERR forbidden ")
    }
  })
}

test "a tablet can't find out where a child was by guessing another door's event" {
  with_server(() => {
    expect send("front", arrival) == "OK"
    guesses = "ARRIVE 2027-01-07T08:00:00Z kit blue\n{arrival}"
    expect send_as(other_tablet, "back", guesses) == "OK\nOK"
    expect send_as(other_tablet, "again", guesses) == "OK duplicate\nOK duplicate"
    expect ask("EVENTS 2027-01-07") == "OK 2\n{guesses}"
  })
}

test "a day's events are listed in order of time, between the centre's own midnights" {
  with_server(() => {
    for at in [
      "07T23:00:00", "07T22:59:59.999999", "07T22:59:59.999998", "06T23:00:00", "06T22:59:59",
    ] {
      expect send("door", "LEAVE 2027-01-{at}Z kit") == "OK"
    }

    expect ask("EVENTS 2027-01-07") == """
      OK 3
      LEAVE 2027-01-06T23:00:00Z kit
      LEAVE 2027-01-07T22:59:59.999998Z kit
      LEAVE 2027-01-07T22:59:59.999999Z kit
      """
  })
}

test "a late event corrects an account, under rules that were entered before a restart" {
  with_server(() => {
    expect ask("RATIOS 2027-01-01 weighted 0:3\nADULT 2027-01-01 ann") == "OK\nOK"
    expect send("front", "{arrival}\nLEAVE 2027-01-07T09:00:00Z kit") == "OK\nOK"
    expect ask("ACCOUNT 2027-01-07").contains("SHORT 09:00-10:00 (60 minutes)")

    power_loss()
    start([])
    expect send("back", "ARRIVE 2027-01-07T08:10:00Z ann red") == "OK"
    expect ask("ACCOUNT 2027-01-07").contains("SHORT 09:00-09:10 (10 minutes)")
  })
}

test "a summary that's refused leaves the connection open" {
  with_server(() => {
    replies = ask("""
      RATIOS 2026-10-01 strictest 0:3 24:5 36:8
      SUMMARY 2027-01-04
      SUMMARY 2027-01-04 today
      SUMMARY 2027-01-05 2027-01-04
      SUMMARY 2027-03-02 2027-03-03
      SUMMARY 2026-09-30 2026-10-02
      SUMMARY 2027-01-04 2028-01-04
      """)
    for i, word in ["arguments", "bad_date", "bad_range", "future", "no_ratios"] {
      expect replies.lines()[i + 1].starts_with("ERR {word} ")
    }

    expect replies.lines()[7].starts_with("Summary of 2027-01-04 to 2027-03-01, until 10:00")
  })
}

test "a closing time gives the same answers after a restart" {
  with_server(() => {
    replies = ask("""
      RATIOS 2026-10-01 strictest 0:3 24:5 36:8
      CLOSING 2026-10-01 18:00
      ADULT 2026-10-01 ann
      ARRIVE 2027-01-04T09:00:00+01:00 ann red
      ARRIVE 2027-01-04T09:00:00+01:00 kit red
      LEAVE 2027-01-04T18:30:00+01:00 kit
      """)
    expect replies == "OK\n".repeat(6).trim_end()
    reads = "ACCOUNT 2027-01-04\nWHO 2027-01-04T18:00:00+01:00\nEVENTS 2027-01-04"
    before = ask(reads)
    expect before.contains("SHORT 18:00-18:30 (30 minutes)")

    power_loss()
    start([])
    expect ask(reads) == before
    expect send("door", "LEAVE 2027-01-04T18:20:00+01:00 ann") == "OK"
    expect ask(reads).contains("SHORT 18:20-18:30 (10 minutes)")
  })
}

test "a closing time that's refused changes nothing, and leaves the connection open" {
  with_server(() => {
    expect ask("CLOSING 2026-10-01 18:00") == "OK"
    replies = ask("""
      CLOSING 2027-01-04 00:00
      CLOSING 2027-01-04 24:00
      CLOSING 2027-01-04 6:00
      CLOSING 2027-01-04 18:60
      CLOSING 2027-01-04 18:00:00
      CLOSING 2027-02-30 18:00
      CLOSING 2027-01-04
      """)
    for reply in replies.lines()[..5] {
      expect reply == "ERR bad_time write a closing time as HH:MM, from 00:01 to 23:59, or as none"
    }

    expect replies.lines()[5].starts_with("ERR bad_date ")
    expect replies.lines()[6].starts_with("ERR arguments ")
    expect send("door", "CLOSING 2027-01-04 17:00").starts_with("ERR forbidden ")
    expect ask("SETUP 2027-01-04") == "OK 1\nclosing 18:00"
  })
}

test "a refused write, or forgetting a name that's nobody's, leaves the entries as they were" {
  with_server(() => {
    expect ask(small_centre_entries) == "OK\n".repeat(6).trim_end()
    before = ask("SETUP 2027-01-04")
    for (request, reply) in [
      ("CHILD ann 2025-01-01", "ERR name_taken a child and an adult can't share a name"),
      ("ADULT 2027-01-04 kit", "ERR name_taken a child and an adult can't share a name"),
      (
        "LEAVE 2027-01-04T09:00 kit",
        "ERR bad_time write a time as 2027-01-07T08:30:00Z or 2027-01-07T09:30:00+01:00",
      ),
      ("FORGET red", "OK"),
      ("FORGET nobody", "OK"),
    ] {
      expect ask(request) == reply
    }

    expect ask("SETUP 2027-01-04") == before
  })
}

test "every accepted write but a duplicate counts toward the quota, and none past it is saved" {
  with_server(() => {
    departure = "LEAVE 2027-01-04T09:00:00Z kit"
    expect ask("VOID {departure}\nROOM 2027-01-04 red") == "OK unseen\nOK"

    // A scene doesn't read while it writes, so each half has to fit in the network's buffers.
    requests = "{coordinator}\n" + "ROOM 2027-01-01 red\n".repeat(4_999)
    expected = "OK\n" + "OK until 2027-01-04\n".repeat(4_999)
    for half in ["first", "second"] {
      replies = write_bytes_until(half, requests, 1m, it => it.bytes().size >= expected.size)
      expect replies.bytes() == expected
    }

    expect ask("ROOM 2027-01-01 blue").starts_with("ERR quota ")
    expect ask("VOID LEAVE 2027-01-04T10:00:00Z kit").starts_with("ERR quota ")
    expect ask("VOID {departure}") == "OK duplicate"
    expect ask(departure).starts_with("ERR void ")
    expect ask("SETUP 2027-01-04") == "OK 1\nroom red"
    expect ask("EVENTS 2027-01-04") == "OK 1\nVOID {departure}"
  })
}

test "a child's name isn't reused, even after a restart, until the child is forgotten" {
  with_server(() => {
    var lines = "RATIOS 2027-01-07 strictest 0:3 24:5 36:8\nROOM 2027-01-07 red\n"
    for child in ["kit", "lou", "max", "oliver"] {
      lines.add("CHILD {child} 2023-03-01\n{hour_in("red", child)}")
    }

    lines.add("{hour_in("red", "ann")}ADULT 2027-01-07 ann")
    expect ask(lines) == "OK\n".repeat(17).trim_end()
    reads = "SETUP 2027-01-07\nACCOUNT 2027-01-07"
    before = ask(reads)
    expect before.contains("\nchild oliver 2023-03-01\n") and before.ends_with("\nred: never short")

    if each(false, true) {
      power_loss()
      start([])
    }

    advice =
      "a child has that name, so use another, or FORGET the name first if its entry was wrong"
    expect ask("CHILD Oliver 2026-05-14\n{reads}\nCHILD oliver 2023-03-01")
      == "ERR name_taken {advice}\n{before}\nOK"

    expect ask("FORGET oliver\nCHILD oliver 2026-05-14") == "OK\nOK"
    corrected = ask("ACCOUNT 2027-01-07")
    expect corrected.contains("\nred: short in 60 minutes\n")
    expect corrected.contains(" 4 children with ann; lacks 1 adult\n")
  })
}

test "of two children who are given one name at once, the one that's confirmed keeps it" {
  with_server(() => {
    births = ["2023-03-01", "2026-05-14"]
    replies = simulate(only: [], () => {
      tasks.map(births, born => send_as(coordinator, born, "CHILD oliver {born}"))
    })

    first = replies.find("OK") else panic("neither was entered")
    expect replies[1 - first].starts_with("ERR name_taken ")
    expect ask("SETUP 2027-01-07") == "OK 1\nchild oliver {births[first]}"
  })
}

test "a sample day that's read back from the disk gives the model's account" (seed: Int) {
  var rng = random.new(seed)
  var day = SampleDay.draw(edit rng)
  day.now = day.calendar.end + 48h  // The server's clock is later than any sample day.
  with_server(() => {
    replies = ask(day.steps.map(step => step.line()).join("\n"))
    expect replies.lines().size == day.steps.size
    for i, reply in replies.lines() {
      if day.steps[i] is :tap(tap) and day.steps[..i].has(:void(tap)) {
        expect reply.starts_with("ERR void ")
      } else {
        is_refused = model.reuses_a_name(day.steps[i], day.steps[..i])
        expect reply.starts_with(if is_refused { "ERR name_taken " } else { "OK" })
      }
    }

    power_loss()
    start(["--listen=127.0.0.1:8090", "--zone={day.calendar.zone}"])
    lines = ask("ACCOUNT {day.calendar.date}").lines().map(line => "{line}")
    model_account.expect_account(Model.of(day), lines[1..])
  })
}

test "the server doesn't start if a tablet has the coordinator's token" {
  with_server(() => {
    send_sigterm()
    since = checkpoint()
    start(["TABLET_TOKENS=front:coordinator-token-1234"])
    expect since.exit_codes() == [2]
  })
}
