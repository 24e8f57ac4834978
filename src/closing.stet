// The centre's closing time, and who is taken to have left then because they forgot to sign out.
// That's a guess, so it's worked out for each read, and never saved.
part closing_rules, proofs/closing

import time
import zone { Zone }
import ./attendance { Attendance }
import ./days { Day }
import ./events { Event }
import ./names { Name }
import ./register { Setup }
import ./whereabouts { Whereabouts }

// A time on the local clock, from 00:01 to 23:59.
pub data ClosingTime { hour: time.Hour, minute: time.MinuteOrSecond } where hour > 0 or minute > 0

// The day's first moment at which the clocks show this time or later. There's none if they skip
// from before it straight into the next day.
pub fn ClosingTime.on(self, day: Day, local: Zone) -> Moment? {
  claim every at: Moment { (result == at) == @falls_at(at, day, local) }

  in_utc = day.date.start_of_day() + 1h * @hour + 1m * @minute
  var at = day.start
  while at < day.end {
    invariant day.start <= at and every earlier: Moment {
      if day.start <= earlier < at { not @is_reached(earlier, day, local) }
    }

    due = in_utc - 1s * local.offset_at(at).seconds
    if due <= at { return at }
    at = min(due, local.next_change(at) else due)
  }

  none
}

// A departure at closing for each adult whose last event is before it, and leaves them signed in.
// `logged` has to be all of the day's events, since a later one shows that its adult stayed. A
// child is never taken to have left, since that could hide a shortage.
pub fn guess_departures(logged: [Event], setup: Setup, day: Day, local: Zone) -> List<Event> {
  claim every event: Event {
    result.has(event)
      == (event.action is :leave
        and is_taken_to_leave(event.person, event.at, logged, setup, day, local))
  }

  closes = setup.closing?.on(day, local) else return []
  last_seen = Attendance.after(setup, logged)
  var guessed = List<Event>()
  for name, person in last_seen.people {
    invariant every event: Event {
      guessed.has(event)
        == (event.action is :leave
          and event.at == closes
          and not _rest.has(event.person)
          and setup.adults.has(event.person)
          and looks_forgotten(event.person, closes, logged))
    }

    if person.kind is :child { continue }
    proof latest_events_decide(person, name, closes, logged)
    if person.latest.any(event => event.at < closes and event.action is not :leave) {
      guessed.push(Event { at: closes, person: name, action: :leave })
    }
  }

  guessed
}
