// The half hours of the local clock. When the clocks go back, a day passes through some twice.
import zone { Zone }

pub const per_day = 48

// 0 is from 00:00 until just before 00:30.
pub type HalfHour = Int where 0 <= it < per_day

pub fn of(at: Moment, local: Zone) -> HalfHour {
  local_micros(at, local).floor_div(30m.micros()).floor_mod(per_day)
}

// Those that any moment from `start` until just before `end` is in. One may be listed twice.
pub fn during(start: Moment, end: Moment, local: Zone) -> List<HalfHour> {
  claim are_reached(result, start, end, local)

  var found = List<HalfHour>(), at = start
  while at < end {
    invariant start <= at and are_reached(found, start, min(at, end), local)

    found.push(of(at, local))
    at = lasts_until(at, local)
  }

  found
}

pub spec fn are_reached(found: [HalfHour], start: Moment, end: Moment, local: Zone) -> Bool {
  (every at: Moment {
    if start <= at < end { found.has(of(at, local)) }
  })
    and every half_hour in found {
      any at: Moment { start <= at < end and of(at, local) == half_hour }
    }
}

// When the half hour ends, or the clocks change if that's sooner.
fn lasts_until(at: Moment, local: Zone) -> Moment {
  claim every later: Moment {
    if at <= later < result { of(later, local) == of(at, local) }
  }

  end = at + (30m - 1us * local_micros(at, local).floor_mod(30m.micros()))
  if local.next_change(at) is some(change) { min(change, end) } else { end }
}

fn local_micros(at: Moment, local: Zone) -> Int {
  at.micros() + local.offset_at(at).seconds * 1s.micros()
}
