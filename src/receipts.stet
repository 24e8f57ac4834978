// Which events each tablet has sent. A tablet's repeats are found here and not in the log, where a
// right guess would tell it where another door had seen a child.
import server/store
import ./events { Event }

data Receipt {}

// The key is the tablet's name and the event's line.
pub type Receipts { sent: store.Table<(Text, Text), Receipt, store.OnDisk> = store.Table() }

pub Receipts is store.Tables

pub fn Receipts.new() -> Receipts { Receipts {} }

fn key_of(tablet: Str, event: Event) -> (Text, Text) { (tablet, event.line()) }

pub spec fn Receipts.has(self, tablet: Str, event: Event) -> Bool {
  @sent.row(key_of(tablet, event)) is not none
}

pub spec fn Receipts.only_adds(self, before: Receipts, tablet: Str, event: Event) -> Bool {
  @has(tablet, event) and @sent.differs_only_at(before.sent, key_of(tablet, event))
}

// Returns false if this tablet has sent the event before.
pub fn Receipts.add(edit self, tablet: Str, event: Event) -> Bool {
  claim result != (old self).has(tablet, event)
  claim @only_adds(old self, tablet, event)

  key = key_of(tablet, event)
  if @sent.has(key) { return false }
  @sent.insert(key, Receipt {})
  true
}
