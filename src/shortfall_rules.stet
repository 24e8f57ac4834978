// What `by_half_hour` has to find, given an account. Only claims use these.
part of shortfall

import ./rooms { Adult }

pub spec fn are_right(lacks: [Lack], spells: [Spell], local: Zone) -> Bool {
  lacks.size == half_hours.per_day
    and are_enough(lacks, spells, local)
    and are_all_needed(lacks, spells, local)
}

// No moment lacked more adults than its half hour's figure, or a qualification that isn't named.
pub spec fn are_enough(lacks: [Lack], spells: [Spell], local: Zone) -> Bool {
  every at: Moment {
    lacks.get(half_hours.of(at, local)) is some(lack)
      and centre_lacks(spells, at) <= lack.adults
      and every name: Name {
        if is_missing(name, spells, at) { lack.qualifications.has(name) }
      }
  }
}

// Each figure, and each qualification, was really lacking at some moment of its half hour.
pub spec fn are_all_needed(lacks: [Lack], spells: [Spell], local: Zone) -> Bool {
  every half_hour, lack in lacks {
    (lack.adults == 0 or any at: Moment {
      half_hours.of(at, local) == half_hour and centre_lacks(spells, at) == lack.adults
    })
      and every name in lack.qualifications {
        any at: Moment {
          half_hours.of(at, local) == half_hour and is_missing(name, spells, at)
        }
      }
  }
}

// Those of every room.
pub spec fn all_spells(found: Account) -> [Spell] {
  found.spells.keys().flat_map(room => found.spells.get(room) else [])
}

pub spec fn centre_lacks(spells: [Spell], at: Moment) -> Int {
  spells.sum(spell => if spell.start <= at < spell.end { room_lacks(spell.shortage) } else { 0 })
}

pub spec fn room_lacks(shortage: Shortage) -> Int {
  staff = shortage.staff_with_cover()
  if staff.size < shortage.room.adults_needed { return shortage.room.adults_needed - staff.size }
  if shortage.room.is_staffed_by(staff) { 0 } else { 1 }
}

pub spec fn is_missing(qualification: Name, spells: [Spell], at: Moment) -> Bool {
  any spell in spells {
    spell.start <= at < spell.end and still_needs(spell.shortage, qualification)
  }
}

pub spec fn still_needs(shortage: Shortage, qualification: Name) -> Bool {
  shortage.room.children > 0
    and shortage.room.qualifications_needed.has(qualification)
    and every adult in shortage.staff_with_cover() { not adult.holds.has(qualification) }
}

// Take as many more adults as a half hour's figure, each holding the qualifications named. At any
// moment in it, the short rooms can take their shares of them in turn. They don't run out, no two
// rooms get the same one, and each room then has enough.
pub proof fn a_figure_never_understates(
  lacks: [Lack],
  spells: [Spell],
  local: Zone,
  at: Moment,
  extra: [Adult],
  turn: Int,
) {
  require are_right(lacks, spells, local)

  lack = lacks[half_hours.of(at, local)]

  require extra.size == lack.adults
  require every adult in extra {
    every name in lack.qualifications { adult.holds.has(name) }
  }

  require 0 <= turn < spells.size and spells[turn].start <= at < spells[turn].end

  shortage = spells[turn].shortage
  from = centre_lacks(spells[..turn], at)
  to = centre_lacks(spells[..turn + 1], at)
  claim 0 <= from <= to <= extra.size
    and shortage.room.is_staffed_by(shortage.staff_with_cover() + extra[from..to])

  a_share_is_enough(shortage, extra[from..to])
}
