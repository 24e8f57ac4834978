// What a day would still have lacked, with all of its account's suggestions followed.
part shortfall_rules, proofs/shortfall

import zone { Zone }
import ./account { Account, Spell }
import ./cover { Shortage }
import ./half_hours { HalfHour }
import ./lending
import ./names { Name }

pub data Lack { adults: Int, qualifications: Set<Name> }

// For each half hour, the most adults that the centre lacked at once, and every qualification that
// any room lacked.
pub fn by_half_hour(found: Account, local: Zone) -> List<Lack> {
  claim are_right(result, all_spells(found), local)

  gaps = gaps_in(found)
  prove every at: Moment { total_at(gaps, at) == centre_lacks(all_spells(found), at) } by {
    gaps_add_up_as_spells_do(gaps, all_spells(found), at)
  }

  (adults, names) = (most_adults(gaps, local), all_qualifications(gaps, local))
  List.filled_by(half_hours.per_day, i => Lack { adults: adults[i], qualifications: names[i] })
}

// What one room still lacked during a spell. That's nothing if its cover was complete.
data Gap { start: Moment, end: Moment, adults: Size, qualifications: List<Name> } where start < end

fn gaps_in(found: Account) -> List<Gap> {
  claim describe_each(result, all_spells(found))

  var gaps = List<Gap>()
  for room in found.spells.keys() { gaps += found.spells[room].map(spell => Gap.of(spell)) }
  gaps
}

fn Gap.of(spell: Spell) -> Gap {
  claim result.describes(spell)

  helped = lending.with_helpers(spell.shortage.room, spell.shortage.cover.suggested)
  Gap {
    start: spell.start,
    end: spell.end,
    adults: if helped.is_short() { max(helped.missing_adults(), 1) } else { 0 },
    qualifications: helped.missing_qualifications(),
  }
}

// The centre's lack only changes where a gap starts or ends, so this goes through those in order.
fn most_adults(gaps: [Gap], local: Zone) -> List<Int> {
  claim result.size == half_hours.per_day and are_reached(result, gaps, local)
  claim every at: Moment { total_at(gaps, at) <= result[half_hours.of(at, local)] }

  changes = changes_in(gaps)
  times = changes.keys().sorted()
  proof nothing_is_lacking_outside(times, gaps)
  var most = List.filled(half_hours.per_day, 0), adults = 0
  for i in 1..times.size {
    invariant most.size == half_hours.per_day and are_reached(most, gaps, local)
    invariant every figure in most { figure >= 0 }
    invariant times.is_empty() or adults == total_just_before(gaps, times[i - 1])
    invariant every at: Moment {
      if times.is_empty() or at < times[i - 1] {
        total_at(gaps, at) <= most[half_hours.of(at, local)]
      }
    }

    adults += changes[times[i - 1]]
    proof nothing_changes_between(times, gaps, i)
    raise(edit most, half_hours.during(times[i - 1], times[i], local), adults)
  }

  most
}

fn raise(edit most: [Int], reached: [HalfHour], adults: Int) {
  proved require most.size == half_hours.per_day
  claim every i in 0..half_hours.per_day {
    most[i] == if reached.has(i) { max((old most)[i], adults) } else { (old most)[i] }
  }

  for half_hour in reached { most[half_hour] = max(most[half_hour], adults) }
}

fn changes_in(gaps: [Gap]) -> Map<Moment, Int> {
  claim are_the_changes(result, gaps)

  var changes = Map<Moment, Int>()
  for done, gap in gaps {
    invariant are_the_changes(changes, gaps[..done])

    changes.get_or_insert(gap.start, 0) += gap.adults
    changes.get_or_insert(gap.end, 0) -= gap.adults
  }

  changes
}

fn all_qualifications(gaps: [Gap], local: Zone) -> List<Set<Name>> {
  claim are_named_for(result, gaps, local)

  var names = List.filled(half_hours.per_day, Set<Name>())
  for done, gap in gaps {
    invariant are_named_for(names, gaps[..done], local)

    spec before = names
    reached = half_hours.during(gap.start, gap.end, local)
    for seen, half_hour in reached {
      invariant names.size == before.size and every i in 0..half_hours.per_day {
        every name: Name {
          names[i].has(name)
            == (before[i].has(name) or (reached[..seen].has(i) and gap.qualifications.has(name)))
        }
      }

      names[half_hour].extend(gap.qualifications)
    }
  }

  names
}
