// The requests that write. Each edits a draft of the State, which is discarded if it's rejected.
import time
import ./event_log { Standing }
import ./events { Event }
import ./names { Name }
import ./protocol { Command, Role }
import ./register { Entry }
import ./rejection { Rejection }
import ./state { State, Usage }

// How far a tablet's clock may run ahead. Without a limit, a departure with a wrong date would lie
// in wait, and sign out a child who is there.
const max_clock_lead = 5m

// This keeps a faulty tablet from filling the disk, without shutting out the others.
const max_daily_writes = 10_000

// Returns the reply. `sender` is the name that goes with the caller's token.
pub fn run(edit state: State, command: Command, role: Role, sender: Str, now: Moment) -> Text {
  // An event is added or voided when that's asked for, and nothing else in the log changes.
  claim if succeeds {
    every event: Event {
      state.log.standing(event) == standing_after(command, event, (old state).log.standing(event))
    }
  }

  // The coordinator is never told that an event is saved unless it counts.
  claim if role is :coordinator and command is :record(event) and succeeds {
    state.log.standing(event) is :live
  }

  // If it's void she's told so, and nothing is saved. No other request gets that refusal.
  claim (fails :void)
    == (role is :coordinator
      and command is :record(event)
      and (old state).log.standing(event) is :void)
  claim if fails :void { identical(state, old state) }

  // What a tablet is told, now or later, follows from the clock and from what that tablet has sent.
  // So it shows nothing of the log or the register.
  spec today = time.date(now)
  spec writes = writes_on(old state, today, role, sender)
  claim if role is :tablet and command is :record(event) {
    if event.at > now + 5m {
      fails :future
    } else if (old state).receipts.has(sender, event) {
      succeeds and result == "OK duplicate\n" and writes_on(state, today, role, sender) == writes
    } else if writes >= 10_000 {
      fails :quota
    } else {
      succeeds and result == "OK\n" and writes_on(state, today, role, sender) == writes + 1
    }
  }

  // Nobody's request touches another sender's quota or receipts, even if they share a name.
  claim every other_role: Role {
    every other: Text {
      (other_role == role and other == sender)
        or state.usage.row(usage_key(other_role, other))
          == (old state).usage.row(usage_key(other_role, other))
    }
  }

  claim if role is :tablet and command is :record(event) and succeeds {
    state.receipts.only_adds(old state.receipts, sender, event)
  }

  claim (role is :tablet and command is :record(_))
    or identical(state.receipts, (old state).receipts)

  // Only an entry changes the ratios, the rooms or the people.
  claim command is :enter(_) or identical(state.register, (old state).register)

  // A child keeps their date of birth until a request asks to forget that child.
  claim every child: Name {
    if (old state).register.birth_of(child) is some(born) and command != :enter(:forget(child)) {
      state.register.birth_of(child) == born
    }
  }

  outcome = match command {
    :record(event) => record(edit state, event, role, sender, now)
    :void(event) => void(edit state, event)
    :enter(entry) => enter(edit state, entry)
  }

  if outcome.counts_toward_quota() {
    count_write(edit state, usage_key(role, sender), time.date(now))
  }

  outcome.reply()
}

// What came of a write that was accepted.
type Outcome = saved | saved_until(time.Date) | voided_unseen | duplicate

fn Outcome.reply(self) -> Text {
  match self {
    :saved => "OK\n"
    :saved_until(date) => "OK until {date}\n"
    :voided_unseen => "OK unseen\n"
    :duplicate => "OK duplicate\n"
  }
}

// A duplicate is free, so that sending an event again is safe even once the quota is used up.
fn Outcome.counts_toward_quota(self) -> Bool {
  match self {
    :saved | :saved_until(_) | :voided_unseen => true
    :duplicate => false
  }
}

fn record(edit state: State, event: Event, role: Role, sender: Str, now: Moment) -> Outcome {
  if role is :coordinator and state.log.is_void(event) { fail Rejection.void }
  if event.at > now + max_clock_lead { fail Rejection.future }
  is_new_to_log = state.log.add(event)
  is_new = if role is :tablet { state.receipts.add(sender, event) } else { is_new_to_log }
  if is_new { :saved } else { :duplicate }
}

fn void(edit state: State, event: Event) -> Outcome {
  match state.log.void(event) {
    :voided => :saved
    :not_yet_seen => :voided_unseen
    :already_void => :duplicate
  }
}

fn enter(edit state: State, entry: Entry) -> Outcome {
  state.register.enter(entry)
  if state.register.end_of(entry) is some(date) { :saved_until(date) } else { :saved }
}

spec fn standing_after(command: Command, event: Event, before: Standing) -> Standing {
  match command {
    :record(asked) if asked == event and before is :absent => :live
    :void(asked) if asked == event => :void
    else => before
  }
}

// Requests about events give the same log in either order, and a repeat changes nothing.
pub proof fn arrival_order_leaves_no_trace(
  one: Command,
  other: Command,
  event: Event,
  before: Standing,
) {
  claim standing_after(one, event, standing_after(other, event, before))
    == standing_after(other, event, standing_after(one, event, before))
  claim standing_after(one, event, standing_after(one, event, before))
    == standing_after(one, event, before)
}

// A tablet may have the same name as a coordinator.
fn usage_key(role: Role, sender: Str) -> Text {
  match role {
    :coordinator => "coordinator {sender}"
    :tablet => "tablet {sender}"
  }
}

spec fn writes_on(state: State, date: time.Date, role: Role, sender: Str) -> Int {
  if state.usage.row(usage_key(role, sender)) is some(usage) and usage.date == date {
    usage.writes
  } else {
    0
  }
}

fn count_write(edit state: State, key: Str, today: time.Date) {
  writes = if state.usage.get(key) is some(usage) and usage.date == today {
    usage.writes
  } else {
    0
  }

  if writes >= max_daily_writes { fail Rejection.quota }
  state.usage.put(key, Usage { date: today, writes: writes + 1 })
}
