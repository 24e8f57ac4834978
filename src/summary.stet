// Adds up daily accounts. It keeps only totals, so that just one day's account is held at a time.
import time { Date }
import zone { Zone }
import ./account { Account, Records, Spell }
import ./half_hours
import ./names { Name }
import ./report
import ./shortfall { Lack }

pub type Summary {
  pub readonly rooms: Map<Name, RoomTotals> = Map(),
  pub readonly still_lacking: List<LackTotals> = List.filled(half_hours.per_day, LackTotals {}),
  pub readonly checks: Map<Text, Recurrence> = Map(),  // by their lines, in the order first seen
}

// When a room was short, before any cover.
pub type RoomTotals {
  pub readonly minutes: Int = 0,
  pub readonly days: Int = 0,
  pub readonly unattended_minutes: Int = 0,
  pub readonly by_half_hour: [Tally; half_hours.per_day] = [Tally {}; half_hours.per_day],
}
  claim @minutes == @by_half_hour.sum(tally => tally.minutes)

// A room's short minutes in one half hour, and how many Mondays, Tuesdays and so on had any.
pub data Tally { minutes: Int = 0, weekdays: [Int; 7] = [0; 7] }

// What one half hour lacked after cover. `figures` has the adults for each day that lacked any.
pub data LackTotals { figures: List<Int> = [], qualifications: Set<Name> = Set() }

pub data Recurrence { first: Date, days: Int = 0 }

pub fn Summary.new() -> Summary { Summary {} }

pub fn Summary.add_day(edit self, records: Records, local: Zone) {
  claim every room: Name {
    @minutes_of(room) == (old self).minutes_of(room) + minutes_on(Account.of(records), room)
  }

  claim @adds_lacks(old self, shortfall.by_half_hour(Account.of(records), local))

  found = Account.of(records)
  for name, spells in found.spells {
    invariant every room: Name {
      @minutes_of(room)
        == (old self).minutes_of(room) + if _rest.has(room) { 0 } else { minutes_on(found, room) }
    }

    @rooms.get_or_insert(name, RoomTotals {}).add_day(spells, records.day.date, local)
  }

  for half_hour, lack in shortfall.by_half_hour(found, local) {
    @still_lacking[half_hour].add_day(lack)
  }

  // An account can have one line twice, if two events were in the same second.
  for line in Set.of(report.checks(records, local)) {
    @checks.get_or_insert(line, Recurrence { first: records.day.date }).days += 1
  }
}

fn LackTotals.add_day(edit self, lack: Lack) {
  if lack.adults > 0 { @figures.push(lack.adults) }
  @qualifications.add_all(lack.qualifications)
}

fn RoomTotals.add_day(edit self, spells: [Spell], date: Date, local: Zone) {
  claim @minutes == old @minutes + account.minutes_in(spells)
  claim every half_hour, tally in @by_half_hour {
    tally.minutes
      == (old @by_half_hour)[half_hour].minutes
        + account.short_minutes(spells).count(at => half_hours.of(at, local) == half_hour)
  }

  if spells.is_empty() { return }
  @days += 1
  @unattended_minutes += account.minutes_in(spells.filter(it => it.shortage.room.is_unattended()))

  var has_day = [false; half_hours.per_day]
  short = account.short_minutes(spells)
  for done, minute in short {
    invariant every i, tally in @by_half_hour {
      tally.minutes
        == (old @by_half_hour)[i].minutes + short[..done].count(at => half_hours.of(at, local) == i)
    }

    half_hour = half_hours.of(minute, local)
    @minutes += 1
    @by_half_hour[half_hour].minutes += 1
    if not has_day[half_hour] { @by_half_hour[half_hour].weekdays[date.weekday() - 1] += 1 }
    has_day[half_hour] = true
  }
}

// ## Only claims use these

spec fn Summary.minutes_of(self, room: Name) -> Int { @rooms.get(room)?.minutes else 0 }

fn minutes_on(found: Account, room: Name) -> Int {
  account.minutes_in(found.spells.get(room) else return 0)
}

spec fn Summary.adds_lacks(self, before: Summary, lacks: [Lack]) -> Bool {
  every half_hour, lack in lacks {
    @still_lacking.get(half_hour) is some(now)
      and before.still_lacking.get(half_hour) is some(was)
      and now.figures == was.figures + (if lack.adults > 0 { [lack.adults] } else { [] })
      and every name: Name {
        now.qualifications.has(name)
          == (was.qualifications.has(name) or lack.qualifications.has(name))
      }
  }
}
