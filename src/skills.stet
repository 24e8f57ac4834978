// Sets of qualifications as bits, which the searches for cover can compare quickly.
import ./names { Name }

// It has a bit for each of the qualifications that are needed, of which there can be `max_skills`.
pub type Skills = u64

pub const max_skills = 64

pub fn skills_of(names: [Name], needed: [Name]) -> Skills {
  var skills: Skills = 0
  for bit, name in needed {
    if names.has(name) { skills |= u64(1) << bit }
  }

  skills
}

// The set's first qualification by itself, or the empty set if it has none.
pub fn first_of(skills: Skills) -> Skills { skills & (0 -% skills) }
