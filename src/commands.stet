// The requests that write. Each edits a draft of the State, which is discarded if it's rejected.
import ./events { Event }
import ./rejection { Rejection }
import ./state { State }

// How far a tablet's clock may run ahead. Without a limit, a departure with a wrong date would lie
// in wait, and sign out a child who is there.
const max_clock_lead = 5m

// Returns the reply.
pub fn record(edit state: State, event: Event, now: Moment) -> Text {
  if event.at > now + max_clock_lead { fail Rejection.future }
  if state.log.add(event) { "OK\n" } else { "OK duplicate\n" }
}
