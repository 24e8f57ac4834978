// The requests that write. Each edits a draft of the State, which is discarded if it's rejected.
import time
import ./protocol { Command }
import ./rejection { Rejection }
import ./state { State, Usage }

// How far a tablet's clock may run ahead. Without a limit, a departure with a wrong date would lie
// in wait, and sign out a child who is there.
const max_clock_lead = 5m

// This keeps a faulty tablet from filling the disk, without shutting out the others.
const max_daily_writes = 10_000

// Returns the reply. `sender` is the name that goes with the caller's token.
pub fn run(edit state: State, command: Command, sender: Str, now: Moment) -> Text {
  var reply = "OK\n"
  match command {
    :record(event) => {
      if event.at > now + max_clock_lead { fail Rejection.future }
      if not state.log.add(event) { return "OK duplicate\n" }
    }
    :void(event) => match state.log.void(event) {
      :voided => {}
      :already_void => return "OK duplicate\n"
      :not_yet_seen => reply = "OK unseen\n"
    }
    :enter(entry) => state.register.enter(entry)
  }

  count_write(edit state, sender, time.date(now))
  reply
}

fn count_write(edit state: State, sender: Str, today: time.Date) {
  writes = if state.usage.get(sender) is some(usage) and usage.date == today {
    usage.writes
  } else {
    0
  }

  if writes >= max_daily_writes { fail Rejection.quota }
  state.usage.put(sender, Usage { date: today, writes: writes + 1 })
}
