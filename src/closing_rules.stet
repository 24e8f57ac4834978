// When closing is, and who is taken to have left then. Only claims use these.
part of closing

pub spec fn is_taken_to_leave(
  person: Name,
  closes: Moment,
  logged: [Event],
  setup: Setup,
  day: Day,
  local: Zone,
) -> Bool {
  setup.closing is some(closing_time)
    and closing_time.falls_at(closes, day, local)
    and setup.adults.has(person)
    and looks_forgotten(person, closes, logged)
}

// The person has no event at or after closing, and one of their last leaves them signed in.
pub spec fn looks_forgotten(person: Name, closes: Moment, logged: [Event]) -> Bool {
  any last in logged {
    last.person == person
      and last.at < closes
      and last.action is not :leave
      and every other in logged {
        if other.person == person { other.at <= last.at }
      }
  }
}

pub spec fn ClosingTime.falls_at(self, at: Moment, day: Day, local: Zone) -> Bool {
  day.start <= at < day.end and @is_reached(at, day, local) and every earlier: Moment {
    if day.start <= earlier < at { not @is_reached(earlier, day, local) }
  }
}

// Whether the clocks show this time on this day, or later.
pub spec fn ClosingTime.is_reached(self, at: Moment, day: Day, local: Zone) -> Bool {
  shown = at.micros() + 1_000_000 * local.offset_at(at).seconds
  shown - day.date.start_of_day().micros() >= 60_000_000 * (60 * @hour + @minute)
}
