// Who could have been spared, at one moment, for the rooms that were short. `choose_loans` says how
// the suggestions are arrived at.
part cover_rules, proofs/cover

import ./cover_draft
import ./cover_search
import ./lending { Helper, Loan }
import ./names { Name }
import ./rooms { Adult, Room }

pub data Cover {
  suggested: List<Helper>,  // They can all go together, along with those suggested for other rooms.
  is_complete: Bool,        // Whether the room would then have had all that it needed.

  // Everyone who would have helped, and could go if nobody else did. The rooms that lack numbers
  // share one list, since anyone would help them.
  spare: Frozen<List<Helper>>,
}

pub data Shortage { room: Room, cover: Cover }

pub fn shortages(all_rooms: [Room]) -> List<Shortage> {
  proved require rooms.are_separate(all_rooms)
  claim lists_the_short_rooms(result, all_rooms)
  claim names_the_spare_adults(result, all_rooms)
  claim sends_spare_adults_once(result)
  claim leaves_no_lender_short(result, all_rooms)
  claim says_which_covers_are_enough(result)
  claim sends_nobody_needlessly(result)
  claim leaves_no_help_unused(result, all_rooms)
  claim puts_unattended_rooms_first(result)

  short = all_rooms.filter(room => room.is_short())
  if short.is_empty() { return [] }

  spare = Frozen.of(spare_adults(all_rooms))
  loans = choose_loans(all_rooms, in_order_of_demand(spare.value, all_rooms))
  found = short.map(room => Shortage { room, cover: cover_for(room, spare, loans) })
  proof nobody_is_sent_twice(found, all_rooms, loans)
  proof lenders_keep_enough(found, all_rooms, loans)
  proof short_rooms_lend_nobody(found, all_rooms, loans)
  proof no_help_is_left(found, all_rooms, loans)
  found
}

fn cover_for(room: Room, spare: Frozen<List<Helper>>, loans: [Loan]) -> Cover {
  claim result.suggested == sent_to(room.name, loans)
  claim result.is_complete == room.is_staffed_by(staff_after(room, loans))
  claim every helper: Helper {
    result.spare.has(helper)
      == (spare.has(helper) and room.would_gain_from(helper.adult, room.adults))
  }

  suggested = lending.helpers_for(room, loans)
  helped = lending.with_helpers(room, suggested)
  Cover {
    suggested,
    is_complete: not helped.is_short(),
    spare: if room.missing_adults() > 0 {
      spare
    } else {
      Frozen.of(spare.filter(helper => room.is_helped_by(helper.adult)))
    },
  }
}

fn spare_adults(all_rooms: [Room]) -> List<Helper> {
  claim every helper: Helper { result.has(helper) == is_spare(helper, all_rooms) }

  var spare = List<Helper>()
  for room in all_rooms {
    spec before = spare
    for seen, adult in room.adults {
      invariant every helper: Helper {
        spare.has(helper)
          == (before.has(helper)
            or (room.adults[..seen].has(helper.adult) and can_spare(room, helper)))
      }

      if room.copes_without([adult.name]) { spare.push(Helper { adult, from: room.name }) }
    }
  }

  spare
}

// Keeps for last those whose qualifications meet the most needs, in their own room and in the rooms
// that lack them.
fn in_order_of_demand(take helpers: List<Helper>, all_rooms: [Room]) -> List<Helper> {
  claim every helper: Helper { result.has(helper) == (old helpers).has(helper) }

  var rooms_lacking = Map<Name, Int>()
  for room in all_rooms {
    for needed in room.missing_qualifications() { rooms_lacking.increment(needed) }
  }

  helpers.sort_by_int(helper => {
    own = all_rooms.first_where(room => room.name == helper.from) else panic("helpers have rooms")
    helper.adult.holds.sum(held => {
      Int(own.qualifications_needed.has(held)) + (rooms_lacking.get(held) else 0)
    })
  })

  helpers
}

// ## Choosing the loans

// The loans are chosen in four stages. The first two only make a plan, so no claim depends on them.
// 1. `cover_draft.propose` plans the most useful loan each time, and never takes one back.
// 2. `cover_search.improve` looks for a plan that fully covers more rooms, at no cost to any.
// 3. `make_loans` checks each planned loan before it makes it, and adds any others that would help.
// 4. `needless_loan` finds one that later loans have made needless. Taking that back frees an
//    adult, or lets their room lend another, so the rest go through stage 3 again as the new plan.
fn choose_loans(all_rooms: [Room], spare: [Helper]) -> List<Loan> {
  proved require rooms.are_separate(all_rooms)
  proved require every helper: Helper { spare.has(helper) == is_spare(helper, all_rooms) }

  draft = cover_draft.propose(all_rooms, spare)
  var plan = cover_search.improve(all_rooms, draft) else draft

  // This ends, since no round adds to what a room lacks, and each either lessens that or leaves
  // fewer loans.
  loop {
    loans = make_loans(all_rooms, spare, plan)
    needless = needless_loan(all_rooms, loans) else return loans
    plan = loans.filter(loan => loan != needless)
  }
}

// This is the only place where a loan is made. `next_match` says which to try, and `can_add`
// whether it's safe.
fn make_loans(all_rooms: [Room], spare: [Helper], take plan: List<Loan>) -> List<Loan> {
  proved require rooms.are_separate(all_rooms)
  proved require every helper: Helper { spare.has(helper) == is_spare(helper, all_rooms) }

  // With every loan made at once, no room that lent anyone is short.
  claim every room in all_rooms { can_afford(room, result) }

  // Nobody is sent to two rooms.
  claim every i in 0..result.size {
    every j in 0..i { result[i].helper.adult.name != result[j].helper.adult.name }
  }

  claim every loan in result { is_useful(loan, all_rooms) }
  claim is_exhaustive(result, all_rooms)
  claim follows_the_queue(result, all_rooms.filter(room => room.is_short()))

  var loans = List<Loan>(), untried = copy spare
  var short = all_rooms.filter(room => room.is_short())
  spec at_first = short
  while next_match(plan, untried, short) is some((who, where_to)) {
    invariant every room in all_rooms { can_afford(room, loans) }
    invariant every loan in loans { is_useful(loan, all_rooms) }
    invariant every helper in untried { spare.has(helper) }
    invariant every helper in spare { untried.has(helper) or is_tied_up(helper, all_rooms, loans) }
    invariant short.size == at_first.size
      and every i in 0..short.size { has_received(short[i], at_first[i], loans) }
    invariant follows_the_queue(loans, at_first)

    loan = Loan { helper: untried.remove(who), to: short[where_to].name }
    if plan.find_where(it => it.helper == loan.helper) is some(at) { _ = plan.remove(at) }
    if can_add(all_rooms, loans, loan) {
      prove every room in all_rooms { can_afford(room, loans + [loan]) } by {
        other_rooms_lose_nobody(room.name, loans, loan)
      }

      prove every helper in spare {
        if is_tied_up(helper, all_rooms, loans) { is_tied_up(helper, all_rooms, loans + [loan]) }
      } by {
        another_loan_frees_nobody(helper, all_rooms, loans, loan)
      }

      prove all_rooms.has(at_first[where_to])
      prove at_first.all_distinct(room => room.name)
      prove every room in at_first {
        staff_after(room, loans + [loan])
          == staff_after(room, loans) + if room.name == loan.to { [loan.helper.adult] } else { [] }
      } by {
        only_its_room_gains(room, loans, loan)
      }

      short[where_to].adults.push(loan.helper.adult)
      loans.push(loan)
    }
  }

  loans
}

fn can_add(all_rooms: [Room], loans: [Loan], loan: Loan) -> Bool {
  claim result == not is_tied_up(loan.helper, all_rooms, loans)

  name = loan.helper.adult.name
  if loans.any(other => other.helper.adult.name == name) { return false }
  gone = lent_by(loan.helper.from, loans + [loan])
  all_rooms.all(room => room.name != loan.helper.from or room.copes_without(gone))
}

fn lent_by(room: Name, loans: [Loan]) -> List<Name> {
  claim result == gone_from(room, loans)

  loans.filter(loan => loan.helper.from == room).map(loan => loan.helper.adult.name)
}

fn needless_loan(all_rooms: [Room], loans: [Loan]) -> Loan? {
  claim if result is none {
    every room in all_rooms { needs_each(room, sent_to(room.name, loans)) }
  }

  for room in all_rooms {
    sent = lending.helpers_for(room, loans)
    if needless_helper(room, sent) is some(helper) { return Loan { helper, to: room.name } }
  }

  none
}

// One of those sent who makes up nothing, in numbers or qualifications, that the others don't.
fn needless_helper(room: Room, sent: [Helper]) -> Helper? {
  claim if result is none { needs_each(room, sent) }

  if sent.size <= room.missing_adults() { return none }
  lacking = room.missing_qualifications()
  sent.first_where(helper => not lacking.any(needed => {
    helper.adult.holds.has(needed)
      and sent.all(other => other == helper or not other.adult.holds.has(needed))
  }))
}

// ## Which loan to try next

// Returns the positions of a helper and a room. The unattended rooms come first, even if a search
// that ran out of work has left them out of the plan. Then comes the plan, and then whatever is the
// most useful.
fn next_match(plan: [Loan], helpers: [Helper], short: [Room]) -> (Size, Size)? {
  claim if result is some((who, where_to)) {
    who < helpers.size
      and where_to < short.size
      and short[where_to].would_gain_from(helpers[who].adult, short[where_to].adults)
  }

  claim if result is none {
    every room in short {
      every helper in helpers { not room.would_gain_from(helper.adult, room.adults) }
    }
  }

  claim if result is some((_, where_to)) { is_next_in_queue(short[where_to], short) }

  if first_unattended(short) is some(where_to) {
    return (try helper_for_unattended(short[where_to], plan, helpers), where_to)
  }

  planned_match(plan, helpers, short) else most_useful_match(helpers, short)
}

fn first_unattended(short: [Room]) -> Size? {
  claim (result is none) == short.all(room => not room.is_unattended())
  claim if result is some(at) {
    at < short.size and short[at].is_unattended() and is_next_in_queue(short[at], short)
  }

  at = try short.find_min_by(room => (not room.is_unattended(), room.place_in_queue()))
  if short[at].is_unattended() { at } else { none }
}

// Anyone would help an unattended room, so this is only none if nobody is left.
fn helper_for_unattended(room: Room, plan: [Loan], helpers: [Helper]) -> Size? {
  if plan.first_where(loan => loan.to == room.name) is some(loan)
      and helpers.find(loan.helper) is some(who) {
    return who
  }

  lending.best_helper(helpers, room)
}

// The plan's next loan, unless its helper has been tried or would no longer be of use.
fn planned_match(plan: [Loan], helpers: [Helper], short: [Room]) -> (Size, Size)? {
  loan = try plan.first()
  who = try helpers.find(loan.helper)
  where_to = try short.find_where(room => room.name == loan.to)
  if short[where_to].is_helped_by(helpers[who].adult) { (who, where_to) } else { none }
}

fn most_useful_match(helpers: [Helper], short: [Room]) -> (Size, Size)? {
  var matches = List<(Size, Size)>()
  for where_to, room in short {
    invariant every pair in matches {
      pair.0 < helpers.size
        and pair.1 < short.size
        and short[pair.1].would_gain_from(helpers[pair.0].adult, short[pair.1].adults)
    }

    invariant if matches.is_empty() {
      every i in 0..where_to {
        every helper in helpers { not short[i].would_gain_from(helper.adult, short[i].adults) }
      }
    }

    if not room.is_short() { continue }
    who = try lending.best_helper(helpers, room)
    if room.is_helped_by(helpers[who].adult) { matches.push((who, where_to)) }
  }

  matches.min_by(((who, where_to)) => lending.rank(helpers[who], short[where_to]))
}
