// Adds up daily accounts. It keeps only totals, so that just one day's account is held at a time.
import ./account { Account, Records, Spell }
import ./names { Name }

pub type Summary { pub readonly rooms: Map<Name, RoomTotals> = Map() }

// When a room was short, before any cover.
pub type RoomTotals {
  pub readonly minutes: Int = 0,
  pub readonly days: Int = 0,
  pub readonly unattended_minutes: Int = 0,
}

pub fn Summary.new() -> Summary { Summary {} }

pub fn Summary.add_day(edit self, records: Records) {
  found = Account.of(records)
  for name, spells in found.spells { @rooms.get_or_insert(name, RoomTotals {}).add_day(spells) }
}

fn RoomTotals.add_day(edit self, spells: [Spell]) {
  if spells.is_empty() { return }
  @minutes += account.minutes_in(spells)
  @days += 1
  @unattended_minutes += account.minutes_in(spells.filter(it => it.shortage.room.is_unattended()))
}
