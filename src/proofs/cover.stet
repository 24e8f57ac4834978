// Why the loans that `make_loans` makes give shortages that keep the rules in cover_rules.stet.
part of cover

// ## Loans

spec fn gone_from(room: Name, loans: [Loan]) -> [Name] {
  loans.filter(loan => loan.helper.from == room).map(loan => loan.helper.adult.name)
}

spec fn sent_to(room: Name, loans: [Loan]) -> [Helper] {
  loans.filter(loan => loan.to == room).map(loan => loan.helper)
}

spec fn staff_after(room: Room, loans: [Loan]) -> [Adult] {
  room.adults + sent_to(room.name, loans).map(helper => helper.adult)
}

spec fn is_lent(adult: Name, loans: [Loan]) -> Bool {
  any loan in loans { loan.helper.adult.name == adult }
}

spec fn can_afford(room: Room, loans: [Loan]) -> Bool {
  gone = gone_from(room.name, loans)
  gone.is_empty() or room.is_staffed_by(room.adults.filter(adult => not gone.has(adult.name)))
}

spec fn is_useful(loan: Loan, all_rooms: [Room]) -> Bool {
  is_spare(loan.helper, all_rooms) and any room in all_rooms {
    room.name == loan.to and room.would_gain_from(loan.helper.adult, room.adults)
  }
}

// The helper has been lent already, or their room can't lose them on top of its other loans.
spec fn is_tied_up(helper: Helper, all_rooms: [Room], loans: [Loan]) -> Bool {
  gone = gone_from(helper.from, loans) + [helper.adult.name]
  is_lent(helper.adult.name, loans) or any room in all_rooms {
    room.name == helper.from
      and not room.is_staffed_by(room.adults.filter(adult => not gone.has(adult.name)))
  }
}

spec fn is_exhaustive(loans: [Loan], all_rooms: [Room]) -> Bool {
  every room in all_rooms {
    every helper: Helper {
      if not room.is_staffed_by(room.adults)
          and is_spare(helper, all_rooms)
          and room.would_gain_from(helper.adult, staff_after(room, loans)) {
        is_tied_up(helper, all_rooms, loans)
      }
    }
  }
}

spec fn follows_the_queue(loans: [Loan], short: [Room]) -> Bool {
  every left in short {
    every helped in short {
      if left.children > 0
          and staff_after(left, loans).is_empty()
          and staff_after(helped, loans).size > helped.adults.size {
        staff_after(helped, loans).size == 1 and is_attended_before(helped, left)
      }
    }
  }
}

// No room is unattended, or this is the first of those that are.
spec fn is_next_in_queue(room: Room, short: [Room]) -> Bool {
  every other in short {
    if other.is_unattended() {
      room.is_unattended() and (other.name == room.name or is_attended_before(room, other))
    }
  }
}

spec fn has_received(now: Room, before: Room, loans: [Loan]) -> Bool {
  now.adults == staff_after(before, loans) and now == Room { ..before, adults: now.adults }
}

proof fn other_rooms_lose_nobody(room: Name, loans: [Loan], loan: Loan) {
  claim if room != loan.helper.from { gone_from(room, loans + [loan]) == gone_from(room, loans) }
}

proof fn only_its_room_gains(room: Room, loans: [Loan], loan: Loan) {
  claim staff_after(room, loans + [loan])
    == staff_after(room, loans) + if room.name == loan.to { [loan.helper.adult] } else { [] }
}

proof fn one_more_goes(staff: [Adult], gone: [Name], next: Name) {
  claim staff.filter(adult => not gone.has(adult.name)).filter(adult => adult.name != next)
    == staff.filter(adult => not (gone + [next]).has(adult.name))
}

proof fn more_staff_do_no_harm(room: Room, fewer: fn(Adult) -> Bool, more: fn(Adult) -> Bool) {
  require every adult in room.adults {
    if fewer(adult) { more(adult) }
  }

  claim if room.is_staffed_by(room.adults.filter(fewer)) {
    room.is_staffed_by(room.adults.filter(more))
  }

  prove room.adults.count(fewer) <= room.adults.count(more)
}

proof fn another_loan_frees_nobody(helper: Helper, all_rooms: [Room], loans: [Loan], loan: Loan) {
  claim if is_tied_up(helper, all_rooms, loans) { is_tied_up(helper, all_rooms, loans + [loan]) }

  before = gone_from(helper.from, loans) + [helper.adult.name]
  after = gone_from(helper.from, loans + [loan]) + [helper.adult.name]
  prove every room in all_rooms {
    if room.is_staffed_by(room.adults.filter(adult => not after.has(adult.name))) {
      room.is_staffed_by(room.adults.filter(adult => not before.has(adult.name)))
    }
  } by {
    more_staff_do_no_harm(
      room,
      adult => not after.has(adult.name),
      adult => not before.has(adult.name),
    )
  }
}

// ## From loans to shortages

spec fn shows_its_loans(shortage: Shortage, loans: [Loan]) -> Bool {
  shortage.cover.suggested == sent_to(shortage.room.name, loans)
    and shortage.cover.is_complete == shortage.room.is_staffed_by(staff_after(shortage.room, loans))
}

spec fn come_from(found: [Shortage], all_rooms: [Room], loans: [Loan]) -> Bool {
  rooms.are_separate(all_rooms)
    and lists_the_short_rooms(found, all_rooms)
    and (every shortage in found { shows_its_loans(shortage, loans) })
    and (every loan in loans { is_useful(loan, all_rooms) })
    and every room in all_rooms { can_afford(room, loans) }
}

pub proof fn just_the_short_rooms_are_listed(found: [Shortage], all_rooms: [Room]) {
  require lists_the_short_rooms(found, all_rooms)

  claim every shortage in found {
    all_rooms.has(shortage.room) and not shortage.room.is_staffed_by(shortage.room.adults)
  }

  claim every room in all_rooms {
    room.is_staffed_by(room.adults) or any shortage in found { shortage.room == room }
  }
}

proof fn the_lent_are_sent(found: [Shortage], all_rooms: [Room], loans: [Loan], adult: Name) {
  require come_from(found, all_rooms, loans)

  claim is_sent(adult, found) == is_lent(adult, loans)

  just_the_short_rooms_are_listed(found, all_rooms)
  prove every loan in loans {
    any shortage in found { shortage.room.name == loan.to }
  }

  prove every loan in loans { sent_to(loan.to, loans).has(loan.helper) }
}

proof fn the_sent_are_gone(found: [Shortage], all_rooms: [Room], loans: [Loan], room: Room) {
  require come_from(found, all_rooms, loans), all_rooms.has(room)

  gone = gone_from(room.name, loans)
  claim every adult in room.adults { is_sent(adult.name, found) == gone.has(adult.name) }
  claim staying_in(room, found) == room.adults.filter(adult => not gone.has(adult.name))

  prove every adult in room.adults { is_sent(adult.name, found) == is_lent(adult.name, loans) } by {
    the_lent_are_sent(found, all_rooms, loans, adult.name)
  }

  prove every adult in room.adults {
    every loan in loans {
      if loan.helper.adult.name == adult.name { loan.helper.from == room.name }
    }
  }

  prove every adult in room.adults { is_lent(adult.name, loans) == gone.has(adult.name) }
  filter_same(
    room.adults,
    adult => not is_sent(adult.name, found),
    adult => not gone.has(adult.name),
  )
}

proof fn nobody_is_sent_twice(found: [Shortage], all_rooms: [Room], loans: [Loan]) {
  require come_from(found, all_rooms, loans), names_the_spare_adults(found, all_rooms)
  require loans.all_distinct(loan => loan.helper.adult.name)

  claim sends_spare_adults_once(found)

  prove every shortage in found {
    shortage.cover.suggested.all_distinct(helper => helper.adult.name)
  }

  prove every shortage in found {
    every helper in shortage.cover.suggested { loans.has(Loan { helper, to: shortage.room.name }) }
  }
}

proof fn lenders_keep_enough(found: [Shortage], all_rooms: [Room], loans: [Loan]) {
  require come_from(found, all_rooms, loans)

  claim leaves_no_lender_short(found, all_rooms)

  prove every room in all_rooms {
    room.adults.all(adult => not is_sent(adult.name, found))
      or room.is_staffed_by(staying_in(room, found))
  } by {
    the_sent_are_gone(found, all_rooms, loans, room)
  }
}

proof fn short_rooms_lend_nobody(found: [Shortage], all_rooms: [Room], loans: [Loan]) {
  require come_from(found, all_rooms, loans)

  claim says_which_covers_are_enough(found)

  just_the_short_rooms_are_listed(found, all_rooms)
  lenders_keep_enough(found, all_rooms, loans)
  prove every shortage in found { staying_in(shortage.room, found) == shortage.room.adults } by {
    prove not shortage.room.is_staffed_by(staying_in(shortage.room, found))
  }
}

proof fn no_help_is_left(found: [Shortage], all_rooms: [Room], loans: [Loan]) {
  require come_from(found, all_rooms, loans), is_exhaustive(loans, all_rooms)

  claim leaves_no_help_unused(found, all_rooms)

  just_the_short_rooms_are_listed(found, all_rooms)
  prove every room in all_rooms {
    every adult in staying_in(room, found) {
      if room.is_staffed_by(staying_in(room, found).filter(other => other.name != adult.name)) {
        is_spare(Helper { adult, from: room.name }, all_rooms)
          and not is_tied_up(Helper { adult, from: room.name }, all_rooms, loans)
      }
    }
  } by {
    could_still_go(found, all_rooms, loans, room, adult)
  }
}

proof fn could_still_go(
  found: [Shortage],
  all_rooms: [Room],
  loans: [Loan],
  room: Room,
  adult: Adult,
) {
  require come_from(found, all_rooms, loans),
    all_rooms.has(room),
    staying_in(room, found).has(adult)
  require room.is_staffed_by(staying_in(room, found).filter(other => other.name != adult.name))

  helper = Helper { adult, from: room.name }
  claim is_spare(helper, all_rooms) and not is_tied_up(helper, all_rooms, loans)

  the_sent_are_gone(found, all_rooms, loans, room)
  the_lent_are_sent(found, all_rooms, loans, adult.name)
  gone = gone_from(room.name, loans) + [adult.name]
  one_more_goes(room.adults, gone_from(room.name, loans), adult.name)
  more_staff_do_no_harm(room, other => not gone.has(other.name), other => other.name != adult.name)
}
