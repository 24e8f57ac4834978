// All that the server saves.
import time
import server/saved_state
import server/store
import ./event_log { EventLog }
import ./receipts { Receipts }
import ./register { Register }

// How much a sender wrote on the last day (in UTC) that it wrote anything.
pub data Usage { date: time.Date, writes: Int }

pub type State {
  pub log: EventLog = EventLog(),
  pub register: Register = Register(),
  pub receipts: Receipts = Receipts(),
  pub usage: store.Table<Text, Usage> = store.Table(),
}

pub State is store.Tables

pub State is saved_state.Stored {
  fn rules(before: State, after: State, edit tx: saved_state.Tx) {
    kept_events =
      tx.keeps_rule("an event is never removed or altered", after.log.keeps_all_of(before.log))
    proved require kept_events

    kept_voids = tx.keeps_rule("a void event stays void", after.log.keeps_voids_of(before.log))
    proved require kept_voids

    kept_keys =
      tx.keeps_rule("an event is saved under its own key", after.log.has_filed_properly(before.log))
    proved require kept_keys

    kept_births = tx.keeps_rule(
      "a date of birth is never replaced",
      after.register.keeps_births_of(before.register),
    )
    proved require kept_births
  }
}

pub const database = saved_state.Database<State>.new()
