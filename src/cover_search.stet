// Looks for the fewest adults that a room has to keep, and for loans that fully cover more rooms
// than the draft did. It only proposes them, and cover.stet checks each loan.
import ./lending { Helper, Loan }
import ./names { Name }
import ./rooms { Room }

// Each search can take exponential time, so it stops once it has looked at this many rooms and
// adults. That's a count and not a time, so the same events still give the same answer.
pub const max_work = 100_000

// A set of qualifications, with a bit for each one that any room needs.
type Skills = u64

// `room` and `adult` are positions in the rooms that the search was given.
data Staff { room: Size, adult: Size, holds: Skills }
data Lack { room: Size, adults: Int, skills: Skills }
data Move { who: Staff, to: Size }

// `free` are those of `staff` who could go if nobody else did.
data Lender { needs: Skills, surplus: Int, staff: List<Staff>, free: List<Staff> }

data Search { lenders: List<Lender>, lacks: List<Lack>, moves: List<Move> = [] }

// Returns loans that make up as much in each room as `loans` do, and fully cover at least one more.
// Unless it runs out of work, no further room could be covered without another losing by it.
pub fn improve(all_rooms: [Room], loans: [Loan]) -> List<Loan>? {
  if loans.is_empty() { return none }  // Nobody who could help can be spared.
  needed = Set.of(all_rooms.flat_map(room => room.qualifications_needed)).keys()
  if needed.size > 64 { return none }

  var lenders = List<Lender>(), lacks = List<Lack>(), made_up = List<Lack>()
  for at, room in all_rooms {
    if not room.is_short() {
      lenders.push(Lender.of(room, at, needed))
      continue
    }

    skills = skills_of(room.missing_qualifications(), needed)
    sent = lending.helpers_for(room, loans)
    supplied = skills & skills_of(sent.flat_map(helper => helper.adult.holds), needed)
    lacks.push(Lack { room: at, adults: room.missing_adults(), skills })
    made_up.push(Lack { room: at, adults: min(sent.size, room.missing_adults()), skills: supplied })
  }

  lenders.retain(lender => not lender.free.is_empty())
  var best: List<Move>? = none, work_left = max_work
  for i, lack in lacks {
    if work_left <= 0 { break }
    if made_up[i] == lack { continue }
    var search = Search { lenders, lacks: made_up }
    search.lacks[i] = lack
    if search.finish(edit work_left) {
      made_up[i] = lack
      best = search.moves
    }
  }

  (try best).map(move => {
    from = all_rooms[move.who.room]
    Loan {
      helper: Helper { adult: from.adults[move.who.adult], from: from.name },
      to: all_rooms[move.to].name,
    }
  })
}

// Some adults who hold all the qualifications that their room needs, which isn't short. Unless it
// runs out of work, keeping any others instead wouldn't let the room lend more.
pub fn holders_to_keep(room: Room, edit work_left: Int) -> List<Name> {
  if room.children == 0 { return [] }
  needed = room.qualifications_needed
  var kept = List<Size>()
  for name in needed {
    if kept.any(at => room.adults[at].holds.has(name)) { continue }
    kept.push(room.adults.find_where(adult => adult.holds.has(name)) else panic("it isn't short"))
  }

  if kept.size > room.adults_needed and needed.size <= 64 {
    staff = room.adults.map(adult => skills_of(adult.holds, needed))
    needs = skills_of(needed, needed)
    while kept.size > room.adults_needed {
      kept = find_holders(staff, needs, kept.size - 1, edit work_left) else break
    }
  }

  kept.map(at => room.adults[at].name)
}

// The positions of at most `count` of the staff, who hold all of `needs` between them.
// allow(may-not-terminate): each level meets at least one of the needs.
fn find_holders(staff: [Skills], needs: Skills, count: Int, edit work_left: Int) -> List<Size>? {
  if needs == 0 { return [] }
  if count == 0 or work_left <= 0 { return none }
  work_left -= staff.size

  var tried = List<Skills>()
  for at, holds in staff {
    is_no_better = tried.any(other => (holds & needs & ~other) == 0)
    if (holds & first_of(needs)) == 0 or is_no_better { continue }
    if find_holders(staff, needs & ~holds, count - 1, edit work_left) is some(others) {
      return others + [at]
    }

    tried.push(holds)
  }

  none
}

fn skills_of(names: [Name], needed: [Name]) -> Skills {
  var skills: Skills = 0
  for bit, name in needed {
    if names.has(name) { skills |= u64(1) << bit }
  }

  skills
}

// Adds moves until nothing is lacking, or else returns false and leaves the search as it was.
// allow(may-not-terminate): each level uses up work for every adult left, so there are few levels.
fn Search.finish(edit self, edit work_left: Int) -> Bool {
  // Qualifications come first, since anyone can make up the numbers.
  next = @lacks.find_where(lack => lack.skills != 0)
    else @lacks.find_where(lack => lack.adults > 0)
    else return true
  if work_left <= 0 { return false }
  work_left -= @lacks.size + @lenders.sum(lender => lender.staff.size)
  if not @might_have_enough() { return false }

  lack = @lacks[next]
  for (from, who) in @choices_for(lack) {
    rest = @lenders[from].without(who)
    lender = replace(edit @lenders[from], rest)
    @lacks[next] = Lack { ..lack, adults: lack.adults - 1, skills: lack.skills & ~who.holds }
    @moves.push(Move { who, to: lack.room })
    if @finish(edit work_left) { return true }

    _ = @moves.pop()
    @lacks[next] = lack
    @lenders[from] = lender
  }

  false
}

// If the lack can be made up, one of these is part of a way to do it. Each comes with its lender's
// position, and the most promising are first.
fn Search.choices_for(self, lack: Lack) -> List<(Size, Staff)> {
  wanted = first_of(lack.skills)
  var choices = List<(Size, Staff)>()
  for from, lender in @lenders {
    for at, who in lender.free {
      has_twin = lender.free[..at].any(other => other.holds == who.holds)
      if who.has(wanted) and not has_twin { choices.push((from, who)) }
    }

    // Once only numbers are lacking, one lender is as good as another.
    if wanted == 0 and not choices.is_empty() { break }
  }

  choices.sort_by(
    ((_, who)) => (-Int((who.holds & lack.skills).count_ones()), who.holds.count_ones())
  )
  choices
}

// This is false if there are plainly too few adults, or too few with some qualification.
fn Search.might_have_enough(self) -> Bool {
  if @lacks.sum(lack => max(lack.adults, Int(lack.skills != 0))) > @most_with(0) { return false }
  var skills: Skills = 0
  for lack in @lacks { skills |= lack.skills }
  while skills != 0 {
    wanted = first_of(skills)
    if @lacks.count(lack => (lack.skills & wanted) != 0) > @most_with(wanted) { return false }
    skills &= ~wanted
  }

  true
}

// No more adults than this can be lent who have the one qualification in `wanted`, if there is one.
fn Search.most_with(self, wanted: Skills) -> Int {
  @lenders.sum(lender => {
    beyond_its_own = lender.staff.count(who => who.has(wanted)) - Int((lender.needs & wanted) != 0)
    min(min(lender.surplus, beyond_its_own), lender.free.count(who => who.has(wanted)))
  })
}

fn first_of(skills: Skills) -> Skills { skills & (0 -% skills) }

fn Staff.has(self, wanted: Skills) -> Bool { (@holds & wanted) == wanted }

fn Lender.of(room: Room, at: Size, needed: [Name]) -> Lender {
  staff = List.filled_by(room.adults.size, adult => {
    Staff { room: at, adult, holds: skills_of(room.adults[adult].holds, needed) }
  })

  needs = if room.children > 0 { skills_of(room.qualifications_needed, needed) } else { 0 }
  Lender(needs, staff.size - room.adults_needed, staff)
}

fn Lender.new(needs: Skills, surplus: Int, take staff: List<Staff>) -> Lender {
  var held: Skills = 0, held_twice: Skills = 0
  for who in staff {
    held_twice |= held & who.holds
    held |= who.holds
  }

  free = staff.filter(who => surplus > 0 and (who.holds & needs & ~held_twice) == 0)
  Lender { needs, surplus, staff, free }
}

fn Lender.without(self, gone: Staff) -> Lender {
  Lender(@needs, @surplus - 1, @staff.filter(who => who != gone))
}
