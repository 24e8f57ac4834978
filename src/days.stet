// A day at the centre, which runs from one local midnight to the next.
import time
import zone { Zone }
import ./rejection { Rejection }

// `start` is part of the day, and `end` isn't.
pub data Day { date: time.Date, start: Moment, end: Moment }

pub fn Day.of(date: time.Date, local: Zone) -> Day {
  next = date.plus_days(1) else fail Rejection.future
  Day { date, start: local.start_of_day(date), end: local.start_of_day(next) }
}
