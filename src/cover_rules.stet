// What `shortages` has to find, given the rooms. Only claims use these.
part of cover

pub spec fn are_right(found: [Shortage], all_rooms: [Room]) -> Bool {
  opaque
  lists_the_short_rooms(found, all_rooms)
    and names_the_spare_adults(found, all_rooms)
    and sends_spare_adults_once(found)
    and leaves_no_lender_short(found, all_rooms)
    and says_which_covers_are_enough(found)
    and sends_nobody_needlessly(found)
    and leaves_no_help_unused(found, all_rooms)
    and puts_unattended_rooms_first(found)
}

// Every room that's short is listed, just once, and no other room is.
pub spec fn lists_the_short_rooms(found: [Shortage], all_rooms: [Room]) -> Bool {
  found.map(shortage => shortage.room)
    == all_rooms.filter(room => not room.is_staffed_by(room.adults))
}

// A shortage names just those adults who could go if nobody else did, and would help.
pub spec fn names_the_spare_adults(found: [Shortage], all_rooms: [Room]) -> Bool {
  every shortage in found {
    every helper: Helper {
      shortage.cover.spare.has(helper)
        == (is_spare(helper, all_rooms)
          and shortage.room.would_gain_from(helper.adult, shortage.room.adults))
    }
  }
}

// The helper really is in the room that they're said to come from, and it can do without them.
pub spec fn is_spare(helper: Helper, all_rooms: [Room]) -> Bool {
  any room in all_rooms { room.adults.has(helper.adult) and can_spare(room, helper) }
}

pub spec fn can_spare(room: Room, helper: Helper) -> Bool {
  room.name == helper.from
    and room.is_staffed_by(room.adults.filter(adult => adult.name != helper.adult.name))
}

// A suggestion is one of the shortage's spare adults, and nobody is suggested twice.
pub spec fn sends_spare_adults_once(found: [Shortage]) -> Bool {
  every shortage in found {
    shortage.cover.suggested.all_distinct(helper => helper.adult.name)
      and every helper in shortage.cover.suggested {
        shortage.cover.spare.has(helper) and every other in found {
          if other.sends_for(helper.adult.name) { other.room.name == shortage.room.name }
        }
      }
  }
}

// With every suggestion followed at once, each room either loses nobody or still has enough.
pub spec fn leaves_no_lender_short(found: [Shortage], all_rooms: [Room]) -> Bool {
  every room in all_rooms {
    room.adults.all(adult => not is_sent(adult.name, found))
      or room.is_staffed_by(staying_in(room, found))
  }
}

// A cover is complete if, and only if, its room has enough once every suggestion is followed.
pub spec fn says_which_covers_are_enough(found: [Shortage]) -> Bool {
  every shortage in found {
    staying_in(shortage.room, found) == shortage.room.adults
      and shortage.cover.is_complete == shortage.room.is_staffed_by(shortage.staff_with_cover())
  }
}

// No suggested adult could be left out without their room lacking more.
pub spec fn sends_nobody_needlessly(found: [Shortage]) -> Bool {
  every shortage in found { needs_each(shortage.room, shortage.cover.suggested) }
}

pub spec fn needs_each(room: Room, sent: [Helper]) -> Bool {
  every helper in sent {
    others = sent.filter(other => other != helper).map(other => other.adult)
    room.would_gain_from(helper.adult, room.adults + others)
  }
}

// Once every suggestion is followed, nobody else could go to a short room and be of use there.
pub spec fn leaves_no_help_unused(found: [Shortage], all_rooms: [Room]) -> Bool {
  every shortage in found {
    every room in all_rooms {
      every adult in staying_in(room, found) {
        if shortage.room.would_gain_from(adult, shortage.staff_with_cover()) {
          not room.is_staffed_by(staying_in(room, found).filter(other => other.name != adult.name))
        }
      }
    }
  }
}

// While a room's children are left with no adult, the only rooms that are sent anyone had no adult
// either and come ahead of it, and they get just one each.
pub spec fn puts_unattended_rooms_first(found: [Shortage]) -> Bool {
  every left in found {
    every helped in found {
      if left.room.children > 0
          and left.staff_with_cover().is_empty()
          and not helped.cover.suggested.is_empty() {
        helped.cover.suggested.size == 1 and is_attended_before(helped.room, left.room)
      }
    }
  }
}

pub spec fn is_attended_before(room: Room, other: Room) -> Bool {
  if room.children == 0 or not room.adults.is_empty() { return false }
  if room.adults_needed != other.adults_needed { return room.adults_needed > other.adults_needed }
  if room.children != other.children { return room.children > other.children }
  room.name < other.name
}

pub spec fn Shortage.sends_for(self, adult: Name) -> Bool {
  any helper in @cover.suggested { helper.adult.name == adult }
}

pub spec fn Shortage.staff_with_cover(self) -> [Adult] {
  @room.adults + @cover.suggested.map(helper => helper.adult)
}

pub spec fn is_sent(adult: Name, found: [Shortage]) -> Bool {
  any shortage in found { shortage.sends_for(adult) }
}

pub spec fn staying_in(room: Room, found: [Shortage]) -> [Adult] {
  room.adults.filter(adult => not is_sent(adult.name, found))
}
