// What a loan of an adult is, and which one is the most useful. Every stage of cover.stet uses
// these.
import ./names { Name }
import ./rooms { Adult, Room }

// An adult in another room.
pub data Helper { adult: Adult, from: Name }

pub data Loan { helper: Helper, to: Name }

// Those whom the loans send to a room, in the order in which they were chosen.
pub fn helpers_for(room: Room, loans: [Loan]) -> List<Helper> {
  loans.filter(loan => loan.to == room.name).map(loan => loan.helper)
}

// The room as it would be once these helpers had come.
pub fn with_helpers(room: Room, helpers: [Helper]) -> Room {
  Room { ..room, adults: room.adults + helpers.map(helper => helper.adult) }
}

// The most useful loan has the least rank. It supplies the most qualifications, and then helps the
// room that's nearest to having enough adults.
pub fn rank(helper: Helper, room: Room) -> (Int, Size) {
  (-room.gaps_filled_by(helper.adult), room.missing_adults())
}

// The first of the helpers who hold the most of what the room lacks.
pub fn best_helper(helpers: [Helper], room: Room) -> Size? {
  claim (result is none) == helpers.is_empty()
  claim if result is some(who) {
    who < helpers.size and every other in helpers {
      if room.would_gain_from(other.adult, room.adults) {
        room.would_gain_from(helpers[who].adult, room.adults)
      }
    }
  }

  lacking = room.missing_qualifications()
  helpers.find_where(helper => lacking.all(needed => helper.adult.holds.has(needed)))
    else helpers.find_min_by(helper => -lacking.count(needed => helper.adult.holds.has(needed)))
}
