// A room at one moment, and whether it's short of staff.
import ./names { Name }

pub data Adult { name: Name, holds: List<Name> }

pub data Room {
  name: Name,
  children: Size,
  adults: List<Adult>,
  adults_needed: Size,
  qualifications_needed: List<Name>,
} where (children == 0) == (adults_needed == 0)

// What it means for a room to have enough staff, if these are its adults.
pub spec fn Room.is_staffed_by(self, staff: [Adult]) -> Bool {
  staff.size >= @adults_needed
    and (@children == 0 or every needed in @qualifications_needed {
      any adult in staff { adult.holds.has(needed) }
    })
}

// Whether an adult would make up at least part of what the room lacks, if these are its adults.
pub spec fn Room.would_gain_from(self, adult: Adult, staff: [Adult]) -> Bool {
  staff.size < @adults_needed
    or (@children > 0 and any needed in @qualifications_needed {
      adult.holds.has(needed) and every other in staff { not other.holds.has(needed) }
    })
}

// No two of these rooms have the same name, and no adult is in two of them or in one twice.
pub spec fn are_separate(all_rooms: [Room]) -> Bool {
  (every room in all_rooms { room.adults.all_distinct(adult => adult.name) })
    and all_rooms.all_distinct(room => room.name)
    and every one in all_rooms {
      every other in all_rooms {
        every adult in one.adults {
          if other.adults.any(it => it.name == adult.name) { one.name == other.name }
        }
      }
    }
}

pub fn Room.is_short(self) -> Bool {
  claim result == not @is_staffed_by(@adults)

  @adults.size < @adults_needed or @qualifications_needed.any(needed => @lacks(needed))
}

pub fn Room.is_unattended(self) -> Bool { @children > 0 and @adults.is_empty() }

// Unattended rooms get their first adult in this order.
pub fn Room.place_in_queue(self) -> (Int, Int, Str) { (-@adults_needed, -@children, @name) }

pub fn Room.copes_without(self, gone: [Name]) -> Bool {
  claim result == @is_staffed_by(@adults.filter(adult => not gone.has(adult.name)))

  // This runs for every loan at every moment, so it doesn't copy the room.
  @adults.count(adult => not gone.has(adult.name)) >= @adults_needed
    and (@children == 0 or @qualifications_needed.all(needed => {
      @adults.any(adult => adult.holds.has(needed) and not gone.has(adult.name))
    }))
}

pub fn Room.is_helped_by(self, adult: Adult) -> Bool {
  claim result == @would_gain_from(adult, @adults)

  @missing_adults() > 0 or @gaps_filled_by(adult) > 0
}

// How many of the room's missing qualifications this adult holds.
pub fn Room.gaps_filled_by(self, adult: Adult) -> Size {
  @qualifications_needed.count(needed => adult.holds.has(needed) and @lacks(needed))
}

pub fn Room.missing_adults(self) -> Size { max(@adults_needed - @adults.size, 0) }

pub fn Room.missing_qualifications(self) -> List<Name> {
  @qualifications_needed.filter(needed => @lacks(needed))
}

// A room needs its qualifications only while it has children.
fn Room.lacks(self, qualification: Name) -> Bool {
  @children > 0 and not @adults.any(adult => adult.holds.has(qualification))
}
