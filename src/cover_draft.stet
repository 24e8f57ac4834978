// A first choice of loans. It makes the most useful one each time, unless that would cost an
// unattended room its adult. It only proposes them, and cover.stet checks each one.
import ./cover_holders
import ./lending { Helper, Loan }
import ./names { Name }
import ./rooms { Room }

// Of equally useful helpers, it takes the first. It never takes a loan back, so it may miss a full
// cover.
pub fn propose(all_rooms: [Room], spare: [Helper]) -> List<Loan> {
  var supply = Supply.of(all_rooms), loans = List<Loan>()
  short = all_rooms.filter(room => room.is_short())
  queue = short.filter(room => room.is_unattended()).sorted_by(room => room.place_in_queue())
  promised = Set.of(queue.first_items(supply.total).map(room => room.name))

  var draft = Draft { short, promised, untried: spare, unreserved: spare }
  var offers = List.filled_by(draft.short.size, to => draft.offer_for(to)).filter_map(it => it)
  while offers.min_by(offer => offer.rank) is some(best) {
    name = copy best.adult
    if draft.try_offer(best, edit supply) is some(loan) { loans.push(loan) }

    // Another room's offer only changes if it was of the same adult.
    for at in reverse 0..offers.size {
      if offers[at].adult != name { continue }
      if draft.offer_for(offers[at].to) is some(next) {
        offers[at] = next
      } else {
        _ = offers.remove(at)
      }
    }
  }

  loans
}

data Draft {
  short: List<Room>,         // with the adults that they've been sent
  promised: Set<Name>,       // the unattended rooms that are still to get an adult
  untried: List<Helper>,     // those who might go to a promised room
  unreserved: List<Helper>,  // those of them who might go to any room
}

// The most useful adult for the short room at position `to`.
data Offer { adult: Name, to: Size, rank: (Int, Size) }

fn Draft.offer_for(self, to: Size) -> Offer? {
  room = @short[to]
  if not room.is_short() { return none }
  helpers = if @promised.has(room.name) { @untried[..] } else { @unreserved[..] }
  helper = helpers[try lending.best_helper(helpers, room)]
  if not room.is_helped_by(helper.adult) { return none }
  Offer { adult: helper.adult.name, to, rank: lending.rank(helper, room) }
}

// A loan that's refused would be refused later too, so it isn't offered again.
fn Draft.try_offer(edit self, offer: Offer, edit supply: Supply) -> Loan? {
  who = @untried.find_where(it => it.adult.name == offer.adult) else panic("offers are up to date")
  edit room = @short[offer.to]
  is_promised = @promised.has(room.name)
  if @unreserved.find(@untried[who]) is some(at) { _ = @unreserved.remove(at) }
  if not supply.lend(@untried[who], @promised.size - Int(is_promised)) {
    if is_promised { _ = @untried.remove(who) }
    return none
  }

  helper = @untried.remove(who)
  @promised.swap_remove(room.name)
  room.adults.push(helper.adult)
  Loan { helper, to: room.name }
}

// A room that isn't short, less the adults that it has lent. `holders` are enough to meet its
// qualifications.
data Lender { room: Room, holders: List<Name> }

fn most_to_lend(room: Room, holders: [Name]) -> Size {
  room.adults.size - max(room.adults_needed, holders.size)
}

// `total` is how many more adults can be lent at once.
data Supply { lenders: Map<Name, Lender> = Map(), total: Size = 0, work_left: Int }

fn Supply.of(all_rooms: [Room]) -> Supply {
  var supply = Supply { work_left: cover_holders.max_work }
  for room in all_rooms {
    if room.is_short() or room.adults.size == room.adults_needed { continue }
    lender = Lender { room, holders: cover_holders.holders_to_keep(room, edit supply.work_left) }
    supply.total += most_to_lend(lender.room, lender.holders)
    supply.lenders[room.name] = lender
  }

  supply
}

// Takes the helper from their room, if it can do without them and `promised` more adults could
// still be lent afterward.
fn Supply.lend(edit self, helper: Helper, promised: Int) -> Bool {
  edit lender = @lenders[helper.from]
  elsewhere = @total - most_to_lend(lender.room, lender.holders)
  at = lender.room.adults.find(helper.adult) else panic("nobody is lent twice")
  adult = lender.room.adults.remove(at)
  if not lender.room.is_short() {
    holders = if lender.holders.has(adult.name) {
      cover_holders.holders_to_keep(lender.room, edit @work_left)
    } else {
      copy lender.holders
    }

    total = elsewhere + most_to_lend(lender.room, holders)
    if total >= promised {
      (@total, lender.holders) = (total, holders)
      return true
    }
  }

  lender.room.adults.insert(at, adult)
  false
}
