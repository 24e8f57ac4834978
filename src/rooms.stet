// A room at one moment, and whether it's short of staff.
import ./names { Name }

pub data Adult { name: Name, holds: List<Name> }

pub data Room {
  name: Name,
  children: Size,
  adults: List<Adult>,
  adults_needed: Size,
  qualifications_needed: List<Name>,
}

pub fn Room.is_short(self) -> Bool {
  @adults.size < @adults_needed or @qualifications_needed.any(needed => @lacks(needed))
}

pub fn Room.missing_adults(self) -> Size { max(@adults_needed - @adults.size, 0) }

pub fn Room.missing_qualifications(self) -> List<Name> {
  @qualifications_needed.filter(needed => @lacks(needed))
}

// A room needs its qualifications only while it has children.
fn Room.lacks(self, qualification: Name) -> Bool {
  @children > 0 and not @adults.any(adult => adult.holds.has(qualification))
}
