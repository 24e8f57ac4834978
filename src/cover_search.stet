// Looks for loans that fully cover more rooms than the draft did. It only proposes them, and
// cover.stet checks each one.
import ./lending { Helper, Loan }
import ./names { Name }
import ./rooms { Room }
import ./skills { Skills, first_of, max_skills, skills_of }

// The search can take exponential time, so it stops once it has looked at this many rooms and
// adults. That's a count and not a time, so the same events still give the same answer.
const max_work = 100_000

// `room` and `adult` are positions in the rooms that the search was given.
data Staff { room: Size, adult: Size, holds: Skills }
data Move { who: Staff, to: Size }

// What the search has to send to a short room.
data Goal { room: Size, adults: Int, skills: Skills }

// The adults of a room that isn't short. `free` are those of `staff` who could go if nobody else
// did.
data Pool { needs: Skills, surplus: Int, staff: List<Staff>, free: List<Staff> }

data Search { pools: List<Pool>, goals: List<Goal>, moves: List<Move> = [] }

// Returns loans that make up as much in each room as `loans` do, and fully cover at least one more.
// Unless it runs out of work, no further room could be covered without another losing by it.
pub fn improve(all_rooms: [Room], loans: [Loan]) -> List<Loan>? {
  if loans.is_empty() { return none }  // Nobody who could help can be spared.
  needed = Set.of(all_rooms.flat_map(room => room.qualifications_needed)).keys()
  if needed.size > max_skills { return none }

  var pools = List<Pool>(), goals = List<Goal>(), made_up = List<Goal>()
  for at, room in all_rooms {
    if not room.is_short() {
      pools.push(Pool.of(room, at, needed))
      continue
    }

    skills = skills_of(room.missing_qualifications(), needed)
    sent = lending.helpers_for(room, loans)
    supplied = skills & skills_of(sent.flat_map(helper => helper.adult.holds), needed)
    goals.push(Goal { room: at, adults: room.missing_adults(), skills })
    made_up.push(Goal { room: at, adults: min(sent.size, room.missing_adults()), skills: supplied })
  }

  pools.retain(pool => not pool.free.is_empty())
  var best: List<Move>? = none, work_left = max_work
  for i, goal in goals {
    if work_left <= 0 { break }
    if made_up[i] == goal { continue }
    var search = Search { pools, goals: made_up }
    search.goals[i] = goal
    if search.finish(edit work_left) {
      made_up[i] = goal
      best = search.moves
    }
  }

  (try best).map(move => {
    from = all_rooms[move.who.room]
    Loan {
      helper: Helper { adult: from.adults[move.who.adult], from: from.name },
      to: all_rooms[move.to].name,
    }
  })
}

// Adds moves until every goal is met, or else returns false and leaves the search as it was.
// allow(may-not-terminate): each level uses up work for every adult left, so there are few levels.
fn Search.finish(edit self, edit work_left: Int) -> Bool {
  // Qualifications come first, since anyone can make up the numbers.
  next = @goals.find_where(goal => goal.skills != 0)
    else @goals.find_where(goal => goal.adults > 0)
    else return true
  if work_left <= 0 { return false }
  work_left -= @goals.size + @pools.sum(pool => pool.staff.size)
  if not @might_have_enough() { return false }

  goal = @goals[next]
  for (from, who) in @choices_for(goal) {
    rest = @pools[from].without(who)
    pool = replace(edit @pools[from], rest)
    @goals[next] = Goal { ..goal, adults: goal.adults - 1, skills: goal.skills & ~who.holds }
    @moves.push(Move { who, to: goal.room })
    if @finish(edit work_left) { return true }

    _ = @moves.pop()
    @goals[next] = goal
    @pools[from] = pool
  }

  false
}

// If the goal can be met, one of these is part of a way to do it. Each comes with its pool's
// position, and the most promising are first.
fn Search.choices_for(self, goal: Goal) -> List<(Size, Staff)> {
  wanted = first_of(goal.skills)
  var choices = List<(Size, Staff)>()
  for from, pool in @pools {
    for at, who in pool.free {
      has_twin = pool.free[..at].any(other => other.holds == who.holds)
      if who.has(wanted) and not has_twin { choices.push((from, who)) }
    }

    // Once only numbers are lacking, one pool is as good as another.
    if wanted == 0 and not choices.is_empty() { break }
  }

  choices.sort_by(
    ((_, who)) => (-Int((who.holds & goal.skills).count_ones()), who.holds.count_ones())
  )
  choices
}

// This is false if there are plainly too few adults, or too few with some qualification.
fn Search.might_have_enough(self) -> Bool {
  if @goals.sum(goal => max(goal.adults, Int(goal.skills != 0))) > @most_with(0) { return false }
  var skills: Skills = 0
  for goal in @goals { skills |= goal.skills }
  while skills != 0 {
    wanted = first_of(skills)
    if @goals.count(goal => (goal.skills & wanted) != 0) > @most_with(wanted) { return false }
    skills &= ~wanted
  }

  true
}

// No more adults than this can be lent who have the one qualification in `wanted`, if there is one.
fn Search.most_with(self, wanted: Skills) -> Int {
  @pools.sum(pool => {
    beyond_its_own = pool.staff.count(who => who.has(wanted)) - Int((pool.needs & wanted) != 0)
    min(min(pool.surplus, beyond_its_own), pool.free.count(who => who.has(wanted)))
  })
}

fn Staff.has(self, wanted: Skills) -> Bool { (@holds & wanted) == wanted }

fn Pool.of(room: Room, at: Size, needed: [Name]) -> Pool {
  staff = List.filled_by(room.adults.size, adult => {
    Staff { room: at, adult, holds: skills_of(room.adults[adult].holds, needed) }
  })

  needs = if room.children > 0 { skills_of(room.qualifications_needed, needed) } else { 0 }
  Pool(needs, staff.size - room.adults_needed, staff)
}

fn Pool.new(needs: Skills, surplus: Int, take staff: List<Staff>) -> Pool {
  var held: Skills = 0, held_twice: Skills = 0
  for who in staff {
    held_twice |= held & who.holds
    held |= who.holds
  }

  free = staff.filter(who => surplus > 0 and (who.holds & needs & ~held_twice) == 0)
  Pool { needs, surplus, staff, free }
}

fn Pool.without(self, gone: Staff) -> Pool {
  Pool(@needs, @surplus - 1, @staff.filter(who => who != gone))
}
