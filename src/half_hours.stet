// The half hours of the local clock. When the clocks go back, a day passes through some twice.
import zone { Zone }

pub const per_day = 48

// 0 is from 00:00 until just before 00:30.
pub type HalfHour = Int where 0 <= it < per_day

pub fn of(at: Moment, local: Zone) -> HalfHour {
  local_micros(at, local).floor_div(30m.micros()).floor_mod(per_day)
}

fn local_micros(at: Moment, local: Zone) -> Int {
  at.micros() + local.offset_at(at).seconds * 1s.micros()
}
