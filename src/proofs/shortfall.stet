// Why going through the gaps' starts and ends keeps the rules in shortfall_rules.stet.
part of shortfall

spec fn Gap.describes(self, spell: Spell) -> Bool {
  @start == spell.start
    and @end == spell.end
    and @adults == room_lacks(spell.shortage)
    and every name: Name {
      @qualifications.has(name) == still_needs(spell.shortage, name)
    }
}

spec fn describe_each(gaps: [Gap], spells: [Spell]) -> Bool {
  gaps.size == spells.size and every i in 0..gaps.size { gaps[i].describes(spells[i]) }
}

spec fn total_at(gaps: [Gap], at: Moment) -> Int {
  gaps.sum(gap => if gap.start <= at < gap.end { gap.adults } else { 0 })
}

spec fn total_just_before(gaps: [Gap], at: Moment) -> Int {
  gaps.sum(gap => if gap.start < at <= gap.end { gap.adults } else { 0 })
}

proof fn gaps_add_up_as_spells_do(gaps: [Gap], spells: [Spell], at: Moment) {
  decreases gaps.size
  require describe_each(gaps, spells)

  claim total_at(gaps, at) == centre_lacks(spells, at)

  if gaps.size > 0 {
    gaps_add_up_as_spells_do(gaps[..gaps.size - 1], spells[..gaps.size - 1], at)
  }
}

spec fn are_the_changes(changes: Map<Moment, Int>, gaps: [Gap]) -> Bool {
  (every gap in gaps { changes.has(gap.start) and changes.has(gap.end) }) and every at: Moment {
    (changes.get(at) else 0) == total_at(gaps, at) - total_just_before(gaps, at)
  }
}

spec fn are_the_edges(times: [Moment], gaps: [Gap]) -> Bool {
  (every gap in gaps { times.has(gap.start) and times.has(gap.end) }) and every j in 0..times.size {
    every i in 0..j { times[i] < times[j] }
  }
}

proof fn nothing_changes_between(times: [Moment], gaps: [Gap], i: Int) {
  require are_the_edges(times, gaps), 1 <= i < times.size

  claim total_just_before(gaps, times[i]) == total_at(gaps, times[i - 1])
  claim every at: Moment {
    if times[i - 1] <= at < times[i] { total_at(gaps, at) == total_at(gaps, times[i - 1]) }
  }
}

proof fn nothing_is_lacking_outside(times: [Moment], gaps: [Gap]) {
  require are_the_edges(times, gaps)

  claim times.is_empty() or total_just_before(gaps, times[0]) == 0
  claim every at: Moment {
    if times.is_empty() or at < times[0] or times[times.size - 1] <= at { total_at(gaps, at) == 0 }
  }
}

spec fn are_reached(most: [Int], gaps: [Gap], local: Zone) -> Bool {
  every half_hour, adults in most {
    adults == 0 or any at: Moment {
      half_hours.of(at, local) == half_hour and total_at(gaps, at) == adults
    }
  }
}

spec fn Gap.reaches(self, half_hour: Int, local: Zone) -> Bool {
  any at: Moment {
    @start <= at < @end and half_hours.of(at, local) == half_hour
  }
}

spec fn are_named_for(names: [Set<Name>], gaps: [Gap], local: Zone) -> Bool {
  names.size == half_hours.per_day and every i in 0..half_hours.per_day {
    every name: Name {
      names[i].has(name)
        == any gap in gaps { gap.qualifications.has(name) and gap.reaches(i, local) }
    }
  }
}

proof fn a_share_is_enough(shortage: Shortage, share: [Adult]) {
  require share.size == room_lacks(shortage)
  require every adult in share {
    every name: Name {
      if still_needs(shortage, name) { adult.holds.has(name) }
    }
  }

  staff = shortage.staff_with_cover() + share
  claim shortage.room.is_staffed_by(staff)
}
