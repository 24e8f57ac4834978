// Every event that was ever accepted. An event is its own key, so the log keeps no trace of the
// order in which events arrived, or of how often.
import server/store
import ./days { Day }
import ./events { Action, Event }
import ./names { Name }

type EventKey = (Moment, Name, Text)
data Entry { action: Action }

pub type EventLog { entries: store.Table<EventKey, Entry, store.OnDisk> = store.Table() }

pub EventLog is store.Tables

pub fn EventLog.new() -> EventLog { EventLog {} }

// These words are saved, so changing one would let an old event be added a second time.
fn key_of(event: Event) -> EventKey {
  action: Text = match event.action {
    :arrive(room) => "arrive {room}"
    :move(room) => "move {room}"
    :start_break => "break"
    :end_break(room) => "return {room}"
    :leave => "leave"
  }

  (event.at, event.person, action)
}

// Returns false if the log already has the event.
pub fn EventLog.add(edit self, event: Event) -> Bool {
  key = key_of(event)
  if @entries.has(key) { return false }
  @entries.insert(key, Entry { action: event.action })
  true
}

// A day's events, in order of time.
pub fn EventLog.during(self, day: Day) -> List<Event> {
  @entries.all().from(day.start).before(day.end).map(row => event_of(row.key(), row.value()))
}

fn event_of(key: EventKey, entry: Entry) -> Event {
  Event { at: key.0, person: key.1, action: entry.action }
}
