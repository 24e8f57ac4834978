// Every event that was ever accepted. An event is its own key, so the log keeps no trace of the
// order in which events arrived, or of how often.
import server/store
import ./days { Day }
import ./events { Action, Event }
import ./names { Name }
import ./whereabouts

type EventKey = (Moment, Name, Text)
data Entry { action: Action, is_void: Bool = false }

data Indexes { person: store.Index<Text> }

Indexes is store.Indexes<EventKey, Entry> {
  fn add_keys(edit self, key: EventKey, entry: Entry) {
    // This index only serves to carry children over midnight, and breaks don't apply to them.
    if not entry.is_void and whereabouts.applies(event_of(key, entry), :child) {
      @person.add(key.1)
    }
  }
}

pub type EventLog { entries: store.Table<EventKey, Entry, store.OnDisk, Indexes> = store.Table() }

pub EventLog is store.Tables

pub fn EventLog.new() -> EventLog { EventLog {} }

// These words are saved, so changing one would let an old event be added a second time.
fn key_of(event: Event) -> EventKey {
  action: Text = match event.action {
    :arrive(room) => "arrive {room}"
    :move(room) => "move {room}"
    :start_break => "break"
    :end_break(room) => "return {room}"
    :leave => "leave"
  }

  (event.at, event.person, action)
}

// This is why writing one event leaves every other alone.
proof fn each_event_has_its_own_key(one: Event, other: Event) {
  claim (key_of(one) == key_of(other)) == (one == other)
}

pub type Standing = absent | live | void

pub spec fn EventLog.standing(self, event: Event) -> Standing {
  entry = @entries.row(key_of(event)) else return :absent
  if entry.is_void { :void } else { :live }
}

pub fn EventLog.is_void(self, event: Event) -> Bool {
  claim result == (@standing(event) is :void)

  @entries.get(key_of(event)) is some(entry) and entry.is_void
}

// Returns false if the log already has the event.
pub fn EventLog.add(edit self, event: Event) -> Bool {
  claim result == ((old self).standing(event) is :absent)
  claim every other: Event {
    @standing(other) == if result and other == event { :live } else { (old self).standing(other) }
  }

  // The write can't touch another event's row.
  prove every other: Event { (key_of(other) == key_of(event)) == (other == event) } by {
    each_event_has_its_own_key(other, event)
  }

  key = key_of(event)
  if @entries.has(key) { return false }
  @entries.insert(key, Entry { action: event.action })
  true
}

pub type VoidOutcome = voided | already_void | not_yet_seen

// The event stays in the log, so a tablet that sends it later can't bring it back.
pub fn EventLog.void(edit self, event: Event) -> VoidOutcome {
  claim every other: Event {
    @standing(other) == if other == event { :void } else { (old self).standing(other) }
  }

  // The write can't touch another event's row.
  prove every other: Event { (key_of(other) == key_of(event)) == (other == event) } by {
    each_event_has_its_own_key(other, event)
  }

  key = key_of(event)
  previous = @entries.get(key)
  if previous is some(entry) and entry.is_void { return :already_void }
  @entries.put(key, Entry { action: previous?.action else event.action, is_void: true })
  if previous is none { :not_yet_seen } else { :voided }
}

// Whether every event that was in the log is still there, and says the same.
pub fn EventLog.keeps_all_of(self, before: EventLog) -> Bool {
  @entries.all_changes(
    before.entries,
    (_, was, entry) => was is none or entry?.action == was?.action,
  )
}

pub fn EventLog.keeps_voids_of(self, before: EventLog) -> Bool {
  @entries.all_changes(
    before.entries,
    (_, was, entry) => was?.is_void != true or entry?.is_void == true,
  )
}

// Whether each event that was written is under its own key, where a repeat or a void will look.
pub fn EventLog.has_filed_properly(self, before: EventLog) -> Bool {
  @entries.all_changes(before.entries, (key, was, entry) => {
    written = entry else return true
    was is not none or key == key_of(event_of(key, written))
  })
}

pub data Logged { event: Event, is_void: Bool }

// All that was logged for a day, in order of time.
pub fn EventLog.logged(self, day: Day) -> List<Logged> {
  @entries.all().from(day.start).before(day.end).map(row => {
    entry = row.value()
    Logged { event: event_of(row.key(), entry), is_void: entry.is_void }
  })
}

// A day's events in order of time, without those that are void.
pub fn EventLog.during(self, day: Day) -> List<Event> {
  @logged(day).filter(logged => not logged.is_void).map(logged => logged.event)
}

// Each person's last event before a day, however long ago, leaving out breaks. A person has several
// if they share a time.
pub fn EventLog.last_before(self, day: Day) -> List<Event> {
  var found = List<Event>(), person = ""
  loop {
    [next] = @entries.all_by(it => it.person).after(person).limit(1).keys() else return found
    person = next.1
    var last_time: Moment? = none
    for row in @entries.all_with_key(it => it.person, person).before(day.start).reversed() {
      event = event_of(row.key(), row.value())
      if last_time is some(at) and event.at < at { break }
      last_time = event.at
      found.push(event)
    }
  }
}

fn event_of(key: EventKey, entry: Entry) -> Event {
  Event { at: key.0, person: key.1, action: entry.action }
}
