// These tests run the real main on a simulated network, disk and clock, which starts just after
// 09:00 UTC on 2027-03-01.
import tasks
import server/scenarios { checkpoint, power_loss, send_sigterm, set_disk_fault, start, write_bytes }

with scenarios

const arrival = "ARRIVE 2027-01-07T08:00:00Z kit red"

fn with_server(scenario: fn()) {
  scenarios.run(main, settings: ["--listen", "127.0.0.1:8090"], scenario)
}

// Sends lines on the named connection, which stays open, and returns the replies.
fn send(connection: Str, lines: Str) -> Text {
  write_bytes(connection, "{lines}\n", 10s).bytes().utf8_lossy().trim_end()
}

test "a confirmed event survives a power failure" {
  with_server(() => {
    expect send("before", arrival) == "OK"
    power_loss()
    start([])
    expect send("after", arrival) == "OK duplicate"
  })
}

test "an event that several tablets send at once is saved once" {
  with_server(() => {
    replies = simulate(only: [], () => tasks.map_index(3, i => send("door-{i}", arrival)))
    expect replies.sorted() == ["OK", "OK duplicate", "OK duplicate"]
  })
}

test "an event that can't be saved isn't confirmed" {
  with_server(() => {
    set_disk_fault(:full)
    expect send("before", arrival).starts_with("ERR down ")
    set_disk_fault(:ok)
    expect send("after", arrival) == "OK"
  })
}

test "a tablet's clock may be only a little fast" {
  with_server(() => {
    expect send("door", "LEAVE 2027-03-01T09:06:00Z kit").starts_with("ERR future ")
    expect send("door", "LEAVE 2027-03-01T09:05:00Z kit") == "OK"
  })
}

test "a line that isn't a command closes the connection, and the next isn't run" {
  with_server(() => {
    (line, reason) = each(("HELLO".repeat(1), "unknown"), ("x".repeat(1_025), "too_long"))
    reply = write_bytes("stranger", "{line}\n{arrival}\n", 10s)
    expect reply.bytes().starts_with("ERR {reason} ")
    expect reply.is_closed()
    expect send("door", arrival) == "OK"
  })
}

test "a shutdown doesn't wait for an idle tablet" {
  with_server(() => {
    expect send("door", arrival) == "OK"
    since = checkpoint()
    send_sigterm()
    expect since.exit_codes() == [0]
    expect checkpoint().at - since.at < 1000
  })
}
