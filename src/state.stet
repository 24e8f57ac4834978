// All that the server saves.
import server/saved_state
import server/store
import ./event_log { EventLog }

pub type State { pub log: EventLog = EventLog() }

pub State is store.Tables

pub State is saved_state.Stored {
  fn rules(_before: State, _after: State, edit _tx: saved_state.Tx) {}
}

pub const database = saved_state.Database<State>.new()
