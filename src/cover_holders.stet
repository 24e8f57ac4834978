// Looks for the fewest adults that a room has to keep for its qualifications, which tells the draft
// how many it can lend.
import ./names { Name }
import ./rooms { Room }
import ./skills { Skills, first_of, max_skills, skills_of }

// The search can take exponential time, so a draft lets it look at only this many adults in all.
pub const max_work = 100_000

// Some adults who hold all the qualifications that their room needs, which isn't short. Unless it
// runs out of work, keeping any others instead wouldn't let the room lend more.
pub fn holders_to_keep(room: Room, edit work_left: Int) -> List<Name> {
  if room.children == 0 { return [] }
  needed = room.qualifications_needed
  var kept = List<Size>()
  for name in needed {
    if kept.any(at => room.adults[at].holds.has(name)) { continue }
    kept.push(room.adults.find_where(adult => adult.holds.has(name)) else panic("it isn't short"))
  }

  if kept.size > room.adults_needed and needed.size <= max_skills {
    staff = room.adults.map(adult => skills_of(adult.holds, needed))
    needs = skills_of(needed, needed)
    while kept.size > room.adults_needed {
      kept = find_holders(staff, needs, kept.size - 1, edit work_left) else break
    }
  }

  kept.map(at => room.adults[at].name)
}

// The positions of at most `count` of the staff, who hold all of `needs` between them.
// allow(may-not-terminate): each level meets at least one of the needs.
fn find_holders(staff: [Skills], needs: Skills, count: Int, edit work_left: Int) -> List<Size>? {
  if needs == 0 { return [] }
  if count == 0 or work_left <= 0 { return none }
  work_left -= staff.size

  var tried = List<Skills>()
  for at, holds in staff {
    is_no_better = tried.any(other => (holds & needs & ~other) == 0)
    if (holds & first_of(needs)) == 0 or is_no_better { continue }
    if find_holders(staff, needs & ~holds, count - 1, edit work_left) is some(others) {
      return others + [at]
    }

    tried.push(holds)
  }

  none
}
