// Every event that was ever accepted. An event is its own key, so the log keeps no trace of the
// order in which events arrived, or of how often.
import server/store
import ./days { Day }
import ./events { Action, Event }
import ./names { Name }
import ./whereabouts

type EventKey = (Moment, Name, Text)
data Entry { action: Action }

data Indexes { person: store.Index<Text> }

Indexes is store.Indexes<EventKey, Entry> {
  fn add_keys(edit self, key: EventKey, entry: Entry) {
    // This index only serves to carry children over midnight, and breaks don't apply to them.
    if whereabouts.applies(event_of(key, entry), :child) { @person.add(key.1) }
  }
}

pub type EventLog { entries: store.Table<EventKey, Entry, store.OnDisk, Indexes> = store.Table() }

pub EventLog is store.Tables

pub fn EventLog.new() -> EventLog { EventLog {} }

// These words are saved, so changing one would let an old event be added a second time.
fn key_of(event: Event) -> EventKey {
  action: Text = match event.action {
    :arrive(room) => "arrive {room}"
    :move(room) => "move {room}"
    :start_break => "break"
    :end_break(room) => "return {room}"
    :leave => "leave"
  }

  (event.at, event.person, action)
}

// Returns false if the log already has the event.
pub fn EventLog.add(edit self, event: Event) -> Bool {
  key = key_of(event)
  if @entries.has(key) { return false }
  @entries.insert(key, Entry { action: event.action })
  true
}

// A day's events, in order of time.
pub fn EventLog.during(self, day: Day) -> List<Event> {
  @entries.all().from(day.start).before(day.end).map(row => event_of(row.key(), row.value()))
}

// Each person's last event before a day, however long ago, leaving out breaks. A person has several
// if they share a time.
pub fn EventLog.last_before(self, day: Day) -> List<Event> {
  var found = List<Event>(), person = ""
  loop {
    [next] = @entries.all_by(it => it.person).after(person).limit(1).keys() else return found
    person = next.1
    var last_time: Moment? = none
    for row in @entries.all_with_key(it => it.person, person).before(day.start).reversed() {
      event = event_of(row.key(), row.value())
      if last_time is some(at) and event.at < at { break }
      last_time = event.at
      found.push(event)
    }
  }
}

fn event_of(key: EventKey, entry: Entry) -> Event {
  Event { at: key.0, person: key.1, action: entry.action }
}
