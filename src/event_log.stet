// Every event that was ever accepted. An event is its own key, so the log keeps no trace of the
// order in which events arrived, or of how often.
import server/store
import ./days { Day }
import ./events { Action, Event }
import ./names { Name }
import ./whereabouts

type EventKey = (Moment, Name, Text)
data Entry { action: Action, is_void: Bool = false }

data Indexes { person: store.Index<Text> }

Indexes is store.Indexes<EventKey, Entry> {
  fn add_keys(edit self, key: EventKey, entry: Entry) {
    // This index only serves to carry children over midnight, and breaks don't apply to them.
    if not entry.is_void and whereabouts.applies(event_of(key, entry), :child) {
      @person.add(key.1)
    }
  }
}

pub type EventLog { entries: store.Table<EventKey, Entry, store.OnDisk, Indexes> = store.Table() }

pub EventLog is store.Tables

pub fn EventLog.new() -> EventLog { EventLog {} }

// These words are saved, so changing one would let an old event be added a second time.
fn key_of(event: Event) -> EventKey {
  action: Text = match event.action {
    :arrive(room) => "arrive {room}"
    :move(room) => "move {room}"
    :start_break => "break"
    :end_break(room) => "return {room}"
    :leave => "leave"
  }

  (event.at, event.person, action)
}

// Returns false if the log already has the event.
pub fn EventLog.add(edit self, event: Event) -> Bool {
  key = key_of(event)
  if @entries.has(key) { return false }
  @entries.insert(key, Entry { action: event.action })
  true
}

pub type VoidOutcome = voided | already_void | not_yet_seen

// The event stays in the log, so a tablet that sends it later can't bring it back.
pub fn EventLog.void(edit self, event: Event) -> VoidOutcome {
  key = key_of(event)
  previous = @entries.get(key)
  if previous is some(entry) and entry.is_void { return :already_void }
  @entries.put(key, Entry { action: event.action, is_void: true })
  if previous is none { :not_yet_seen } else { :voided }
}

pub fn EventLog.keeps_all_of(self, before: EventLog) -> Bool {
  @entries.all_changes(before.entries, (_, _, entry) => entry is not none)
}

pub data Logged { event: Event, is_void: Bool }

// All that was logged for a day, in order of time.
pub fn EventLog.logged(self, day: Day) -> List<Logged> {
  @entries.all().from(day.start).before(day.end).map(row => {
    entry = row.value()
    Logged { event: event_of(row.key(), entry), is_void: entry.is_void }
  })
}

// A day's events in order of time, without those that are void.
pub fn EventLog.during(self, day: Day) -> List<Event> {
  @logged(day).filter(logged => not logged.is_void).map(logged => logged.event)
}

// Each person's last event before a day, however long ago, leaving out breaks. A person has several
// if they share a time.
pub fn EventLog.last_before(self, day: Day) -> List<Event> {
  var found = List<Event>(), person = ""
  loop {
    [next] = @entries.all_by(it => it.person).after(person).limit(1).keys() else return found
    person = next.1
    var last_time: Moment? = none
    for row in @entries.all_with_key(it => it.person, person).before(day.start).reversed() {
      event = event_of(row.key(), row.value())
      if last_time is some(at) and event.at < at { break }
      last_time = event.at
      found.push(event)
    }
  }
}

fn event_of(key: EventKey, entry: Entry) -> Event {
  Event { at: key.0, person: key.1, action: entry.action }
}
