// Handles one connection. A write gets its reply only once it's on disk.
import error
import net
import server/listener
import server/rules
import ./commands
import ./protocol
import ./rejection { Rejection }
import ./state { database }

const max_line_size = 1_024

pub const options: listener.Options = listener.Options {
  idle_timeout: 1h,  // A door can be quiet for a long time.
  request_read_timeout: 30s,
  shutdown_timeout: 4s,
}

pub fn handle_connection(edit connection: listener.Connection) {
  loop {
    connection.mark_idle()
    line = connection.read_line(max_line_size)
    reply = respond(line) catch reason {
      if reason.ends_connection { return connection.send(reason.reply()) }
      reason.reply()
    }

    connection.send(reply)
    connection.flush()  // A tablet with a backlog hears of each event as soon as it's saved.
  }
}

fn respond(line: [u8]) -> Text fails Rejection {
  event = protocol.parse(line)
  database.change(
    rules.no_caller(),
    (state, tx) => commands.record(edit state, event, tx.now),
  ) catch error.Error(failure) {
    Log.line("the store failed: {failure}")
    fail Rejection.down
  }
}

pub fn send_goodbye(socket: net.Conn, reason: listener.EndReason) {
  match reason {
    :full => _ = Net.write(socket, Rejection.down.reply())
    :too_long => _ = Net.write(socket, Rejection.too_long.reply())
    :draining | :idle | :stopped(_) | :closed | :aborted => {}
  }
}
