// Handles one connection. A write gets its reply only once it's on disk.
import error
import net
import tasks
import zone { Zone }
import server/listener
import server/rules
import server/saved_state
import server/store
import ./access { Caller, Tokens }
import ./commands
import ./event_log { EventLog }
import ./protocol
import ./queries
import ./register { Register }
import ./rejection { Rejection }
import ./state { State, database }

const max_line_size = 1_024

// An account can grow with the square of its events, so a faulty tablet could make one of any size.
const query_limits: tasks.Limits = tasks.Limits { cpu: :total(60s), memory: 1 << 30 }

pub const options: listener.Options = listener.Options {
  idle_timeout: 1h,  // A door can be quiet for a long time.
  request_read_timeout: 30s,
  shutdown_timeout: 4s,
}

pub fn handle_connection(edit connection: listener.Connection, tokens: Tokens, local: Zone) {
  // A request is run as whoever signed in on this connection.
  claim before respond(caller, _, _) {
    last Tokens.sign_in(_, _, _) returned signed_in and signed_in == caller
  }

  connection.mark_idle()
  credentials = protocol.parse_credentials(connection.read_line(max_line_size))
    else return connection.send(Rejection.unauthorized.reply())
  caller = tokens.sign_in(connection.socket, credentials) catch reason {
    return connection.send(reason.reply())
  }

  connection.send("OK\n")
  loop {
    connection.mark_idle()
    line = connection.read_line(max_line_size)
    reply = respond(caller, line, local) catch reason {
      if reason.ends_connection { return connection.send(reason.reply()) }
      reason.reply()
    }

    connection.send(reply)
    connection.flush()  // A tablet with a backlog hears of each event as soon as it's saved.
  }
}

fn respond(caller: Caller, line: [u8], local: Zone) -> Text fails Rejection {
  // An event is only voided, or an entry made, if the coordinator's line asked for just that.
  claim before EventLog.void(_, event) {
    caller.role is :coordinator and any protocol.parse(parsed) returned request {
      parsed == line and request == :command(:void(event))
    }
  }

  claim before Register.enter(_, entry) {
    caller.role is :coordinator and any protocol.parse(parsed) returned request {
      parsed == line and request == :command(:enter(entry))
    }
  }

  // Only the coordinator's requests read the saved state, apart from within a write.
  claim before saved_state.Database.state(_) { caller.role is :coordinator }

  // The reply is that of this caller's own request, so a failed save is never confirmed.
  claim if succeeds {
    any carry_out(who, carried_out, _) returned reply {
      who == caller
        and reply == result
        and any protocol.parse(parsed) returned asked { parsed == line and asked == carried_out }
    }
  }

  request = protocol.parse(line)
  if not caller.may(request) { fail Rejection.forbidden }
  carry_out(caller, request, local) catch error.Error(failure) {
    Log.line("the store failed: {failure}")
    fail Rejection.down
  }
}

fn carry_out(caller: Caller, request: protocol.Request, local: Zone) -> Text {
  // A tablet can only ever report an event.
  proved require caller.role is :coordinator or request is :command(:record(_))

  // The command that's run is the one that was asked for, in the caller's own role and name.
  claim before commands.run(_, command, role, sender, _) {
    request == :command(command) and role == caller.role and sender == caller.name
  }

  // A write's reply is only returned once the store has saved it.
  claim if succeeds and request is :command(_) {
    any saved_state.Database<State>.change<Text>(_, _, _) returned reply { reply == result }
  }

  // That reply is the command's own, so nothing is confirmed without having been run.
  claim if succeeds and request is :command(_) {
    any commands.run(_, _, _, _, _) returned reply { reply == result }
  }

  match request {
    :command(command) => database.change(rules.no_caller(), (state, tx) => {
      commands.run(edit state, command, caller.role, caller.name, tx.now)
    })
    :query(query) => answer(query, local)
  }
}

fn answer(query: protocol.Query, local: Zone) -> Text {
  (saved, now) = (database.state(), Clock.now())
  tasks.isolated(limits: query_limits, () => {
    store.read_state(saved, state => queries.run(state, query, local, now))
  }) catch tasks.StopReport(stop) {
    if stop.reason is :memory | :cpu and not stop.out_of_shared_memory {
      fail if query is :summary(_, _) { Rejection.summary_too_big } else { Rejection.too_big }
    }

    fail Rejection.down
  }
}

pub fn send_goodbye(socket: net.Conn, reason: listener.EndReason) {
  match reason {
    :full => _ = Net.write(socket, Rejection.down.reply())
    :too_long => _ = Net.write(socket, Rejection.too_long.reply())
    :draining | :idle | :stopped(_) | :closed | :aborted => {}
  }
}
