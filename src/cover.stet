// Who could have been spared, at one moment, for the rooms that were short.
import ./names { Name }
import ./rooms { Adult, Room }

// An adult in another room.
pub data Helper { adult: Adult, from: Name }

pub data Loan { helper: Helper, to: Name }

pub data Cover {
  suggested: List<Helper>,  // They can all go together, along with those suggested for other rooms.
  is_complete: Bool,        // Whether the room would then have had all that it needed.
  spare: List<Helper>,      // Everyone who would have helped, and could go if nobody else did.
}

pub data Shortage { room: Room, cover: Cover }

pub fn shortages(all_rooms: [Room]) -> List<Shortage> {
  short = all_rooms.filter(room => room.is_short())
  if short.is_empty() { return [] }

  spare = spare_adults(all_rooms)
  loans = suggest(all_rooms, spare)
  short.map(room => {
    suggested = loans.filter(loan => loan.to == room.name).map(loan => loan.helper)
    helped = Room { ..room, adults: room.adults + suggested.map(helper => helper.adult) }
    cover = Cover {
      suggested,
      is_complete: not helped.is_short(),
      spare: spare.filter(helper => room.is_helped_by(helper.adult)),
    }

    Shortage { room, cover }
  })
}

fn spare_adults(all_rooms: [Room]) -> List<Helper> {
  var spare = List<Helper>()
  for room in all_rooms {
    for adult in room.adults {
      if room.copes_without([adult.name]) { spare.push(Helper { adult, from: room.name }) }
    }
  }

  spare
}

// Shares the spare adults among all the short rooms, the most useful loan first. It never takes a
// loan back, so it may miss a cover that needs one exact combination of qualifications.
fn suggest(all_rooms: [Room], spare: [Helper]) -> List<Loan> {
  // With every loan made at once, no room that lent anyone is short.
  claim every room in all_rooms { can_afford(room, result) }

  // Nobody is sent to two rooms.
  claim every i in 0..result.size {
    every j in 0..i { result[i].helper.adult.name != result[j].helper.adult.name }
  }

  var loans = List<Loan>(), untried = copy spare
  var short = all_rooms.filter(room => room.is_short())

  // Those whose qualifications are in demand are kept for last.
  untried.sort_by_int(helper => demand_for(helper, all_rooms))
  while best_match(untried, short) is some((who, where_to)) {
    invariant every room in all_rooms { can_afford(room, loans) }

    loan = Loan { helper: untried.remove(who), to: short[where_to].name }
    if can_add(all_rooms, loans, loan) {
      prove every room in all_rooms { can_afford(room, loans + [loan]) } by {
        other_rooms_lose_nobody(room.name, loans, loan)
      }

      short[where_to].adults.push(loan.helper.adult)
      loans.push(loan)
    }
  }

  loans
}

fn can_add(all_rooms: [Room], loans: [Loan], loan: Loan) -> Bool {
  name = loan.helper.adult.name
  if loans.any(other => other.helper.adult.name == name) { return false }
  gone = lent_by(loan.helper.from, loans + [loan])
  all_rooms.all(room => room.name != loan.helper.from or room.copes_without(gone))
}

fn lent_by(room: Name, loans: [Loan]) -> List<Name> {
  claim result == gone_from(room, loans)

  loans.filter(loan => loan.helper.from == room).map(loan => loan.helper.adult.name)
}

spec fn gone_from(room: Name, loans: [Loan]) -> [Name] {
  loans.filter(loan => loan.helper.from == room).map(loan => loan.helper.adult.name)
}

spec fn can_afford(room: Room, loans: [Loan]) -> Bool {
  gone = gone_from(room.name, loans)
  gone.is_empty() or room.is_staffed_by(room.adults.filter(adult => not gone.has(adult.name)))
}

proof fn other_rooms_lose_nobody(room: Name, loans: [Loan], loan: Loan) {
  claim if room != loan.helper.from { gone_from(room, loans + [loan]) == gone_from(room, loans) }
}

// How many needs a helper's qualifications meet, in their own room and in those that lack them.
fn demand_for(helper: Helper, all_rooms: [Room]) -> Int {
  all_rooms.sum(room => {
    if room.name != helper.from { return room.gaps_filled_by(helper.adult) }
    room.qualifications_needed.count(needed => helper.adult.holds.has(needed))
  })
}

// Returns the positions of a helper and a room. It prefers to supply the most qualifications, and
// then to help the room that's nearest to having enough adults.
fn best_match(helpers: [Helper], short: [Room]) -> (Size, Size)? {
  var matches = List<(Size, Size)>()
  for where_to, room in short {
    if not room.is_short() { continue }
    who = try helpers.find_min_by(helper => -room.gaps_filled_by(helper.adult))
    if room.is_helped_by(helpers[who].adult) { matches.push((who, where_to)) }
  }

  matches.min_by(((who, where_to)) => {
    (-short[where_to].gaps_filled_by(helpers[who].adult), short[where_to].missing_adults())
  })
}
