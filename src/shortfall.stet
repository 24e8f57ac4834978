// What a day would still have lacked, with all of its account's suggestions followed.
import zone { Zone }
import ./account { Account, Spell }
import ./cover { Shortage }
import ./half_hours
import ./names { Name }
import ./rooms { Room }

pub data Lack { adults: Int = 0, qualifications: Set<Name> = Set() }

// For each half hour, the most adults that the centre lacked at once, and every qualification that
// any room lacked.
pub fn by_half_hour(found: Account, local: Zone) -> List<Lack> {
  gaps = gaps_in(found)
  var lacks = most_adults(gaps, local).map(adults => Lack { adults })
  for gap in gaps {
    for half_hour in half_hours.during(gap.start, gap.end, local) {
      lacks[half_hour].qualifications.extend(gap.qualifications)
    }
  }

  lacks
}

// What one room still lacked during a spell. That's nothing if its cover was complete.
data Gap { start: Moment, end: Moment, adults: Size, qualifications: List<Name> } where start < end

fn gaps_in(found: Account) -> List<Gap> {
  var gaps = List<Gap>()
  for _, spells in found.spells { gaps += spells.map(spell => Gap.of(spell)) }
  gaps
}

fn Gap.of(spell: Spell) -> Gap {
  Shortage { room, cover: help } = spell.shortage
  helped = Room { ..room, adults: room.adults + help.suggested.map(helper => helper.adult) }
  Gap {
    start: spell.start,
    end: spell.end,
    adults: if helped.is_short() { max(helped.missing_adults(), 1) } else { 0 },
    qualifications: helped.missing_qualifications(),
  }
}

// The centre's lack only changes where a gap starts or ends, so this goes through those in order.
fn most_adults(gaps: [Gap], local: Zone) -> List<Int> {
  changes = changes_in(gaps)
  times = changes.keys().sorted()
  var most = List.filled(half_hours.per_day, 0), adults = 0
  for i in 1..times.size {
    adults += changes[times[i - 1]]
    for half_hour in half_hours.during(times[i - 1], times[i], local) {
      most[half_hour] = max(most[half_hour], adults)
    }
  }

  most
}

fn changes_in(gaps: [Gap]) -> Map<Moment, Int> {
  var changes = Map<Moment, Int>()
  for gap in gaps {
    changes.get_or_insert(gap.start, 0) += gap.adults
    changes.get_or_insert(gap.end, 0) -= gap.adults
  }

  changes
}
