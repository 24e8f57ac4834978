// Judges the cover for one moment by trying every way of moving the adults. It shares no code with
// the search.
import random { Rng }
import ./cover
import ./names { Name }
import ./rooms { Adult, Room }

const qualifications: List<Name> = ["first-aid", "lead", "medic", "sen", "swim", "van"]

// A set of qualifications has a bit for each. A room that needs no adult has no children.
data Need { adults: Size, children: Size, qualifications: Int }
data Person { holds: Int, room: Size }
data Centre { needs: List<Need>, people: List<Person> }

fn Centre.draw(edit rng: Rng) -> Centre {
  needs = List.filled_by(3 + rng.below(3), _ => {
    adults = rng.below(3)
    if adults == 0 { return Need { adults, children: 0, qualifications: 0 } }
    Need { adults, children: adults + rng.below(3), qualifications: rng.below(8) & rng.below(8) }
  })

  // The first room has nobody, which leaves more to spare in the others.
  people = List.filled_by(4 + rng.below(5), _ => {
    Person { holds: rng.below(8), room: 1 + rng.below(needs.size - 1) }
  })

  Centre { needs, people }
}

// More rooms have nobody, and how many adults one room can lend depends on which of them go.
fn Centre.draw_stretched(edit rng: Rng) -> Centre {
  var centre = Centre.draw(edit rng)
  centre.needs[1] = Need { adults: 1, children: 1, qualifications: 7 }
  for edit person in centre.people {
    if person.room > 2 { person.room = 1 }
  }

  centre
}

// The first room needs every qualification, and the second can lend most of the adults. What they
// hold overlaps, so one who looks the most useful may turn out not to be needed.
fn Centre.draw_demanding(edit rng: Rng) -> Centre {
  var centre = Centre.draw(edit rng)
  centre.needs[0] = Need { adults: 1 + rng.below(3), children: 3, qualifications: 63 }
  centre.needs[1] = Need { adults: 0, children: 0, qualifications: 0 }
  for edit person in centre.people {
    person.holds = (1 << rng.below(2)) | (4 << rng.below(2)) | (16 << rng.below(2))
    if rng.below(4) > 0 { person.room = 1 }
  }

  centre
}

fn name_of(number: Int) -> Name { Name.of("{number}") else panic("that is a name") }

fn number_of(name: Name) -> Int { name.to_int() else panic("everything is numbered") }

fn spell_out(bits: Int) -> List<Name> {
  qualifications.filter(name => ((bits >> (qualifications.find(name) else 0)) & 1) == 1)
}

fn Centre.rooms(self) -> List<Room> {
  var all_rooms = List.filled_by(@needs.size, i => Room {
    name: name_of(i),
    children: @needs[i].children,
    adults: [],
    adults_needed: @needs[i].adults,
    qualifications_needed: spell_out(@needs[i].qualifications),
  })

  for i, person in @people {
    all_rooms[person.room].adults.push(Adult { name: name_of(i), holds: spell_out(person.holds) })
  }

  all_rooms
}

// How many adults a room lacks, and which qualifications.
fn Centre.lack_in(self, room: Int) -> (Int, Int) {
  var adults: Int = @needs[room].adults, missing = @needs[room].qualifications
  for person in @people {
    if person.room != room { continue }
    adults -= 1
    missing &= ~person.holds
  }

  (max(adults, 0), missing)
}

fn Centre.lacks_at_most(self, room: Int, allowed: (Int, Int)) -> Bool {
  (adults, missing) = @lack_in(room)
  adults <= allowed.0 and (missing & ~allowed.1) == 0
}

// Whether the people from `next` on can each stay, or go from a lender to another room, so that no
// room lacks more than it's allowed to.
fn Centre.can_reach(edit self, allowed: [(Int, Int)], lenders: [Size], next: Size = 0) -> Bool {
  if not lenders.all(room => @lacks_at_most(room, allowed[room])) { return false }
  if next == @people.size {
    return @numbers().all(room => @lacks_at_most(room, allowed[room]))
  }

  home = @people[next].room
  for room in @numbers() {
    if room != home and (lenders.has(room) or not lenders.has(home)) { continue }
    @people[next].room = room
    is_possible = @can_reach(allowed, lenders, next + 1)
    @people[next].room = home
    if is_possible { return true }
  }

  false
}

fn Centre.numbers(self) -> List<Size> { List.filled_by(@needs.size, i => Size(i)) }

fn Centre.lenders(self) -> List<Size> { @numbers().filter(room => @lack_in(room) == (0, 0)) }

// The rooms that have children and no adult, in the order in which they should get one.
fn Centre.unattended(self) -> List<Size> {
  @numbers()
    .filter(room => @needs[room].children > 0 and @people.all(person => person.room != room))
    .sorted_by(room => -@needs[room].children)
    .sorted_by(room => -@needs[room].adults)
}

fn Centre.with_cover(self) -> Centre {
  var helped = copy self
  for shortage in cover.shortages(@rooms()) {
    for helper in shortage.cover.suggested {
      helped.people[number_of(helper.adult.name)].room = number_of(shortage.room.name)
    }
  }

  helped
}

fn sample_centres(seed: Int) -> List<Centre> {
  var rng = random.new(seed)
  List.filled_by(100, i => {
    if i < 50 { Centre.draw(edit rng) } else { Centre.draw_stretched(edit rng) }
  }) + List.filled_by(50, _ => Centre.draw_demanding(edit rng))
}

test "as many unattended rooms get an adult as can, in their order" (seed: Int) {
  var centres = sample_centres(seed)
  for edit centre in centres {
    (before, after) = (centre.unattended(), centre.with_cover().unattended())
    lenders = centre.lenders()
    var allowed = centre.numbers().map(room => centre.lack_in(room))
    for room in before {
      allowed[room].0 -= 1
      expect centre.can_reach(allowed, lenders) == not after.has(room)
    }
  }
}

test "a room goes without full cover only if another room would have to lose by it" (seed: Int) {
  var centres = sample_centres(seed)
  for edit centre in centres {
    (helped, lenders) = (centre.with_cover(), centre.lenders())
    left = centre.numbers().map(room => helped.lack_in(room))
    for room in centre.numbers() {
      var allowed = copy left
      allowed[room] = (0, 0)
      expect centre.can_reach(allowed, lenders) == (left[room] == (0, 0))
    }
  }
}

test "no suggested adult could be left out without their room lacking more" (seed: Int) {
  for centre in sample_centres(seed) {
    helped = centre.with_cover()
    for i, person in helped.people {
      if person == centre.people[i] { continue }
      var without = copy helped
      without.people[i] = centre.people[i]
      expect without.lack_in(person.room) != helped.lack_in(person.room)
    }
  }
}

// Each lender can spare one of its two, and each short room needs one of each kind. Ruling out one
// more cover would mean trying every order of the lenders. If the short rooms have nobody, the last
// two share a pair.
test "the search gives up on a cover that it can't rule out" {
  var centre = Centre { needs: [], people: [] }
  for room in 0..20 {
    centre.needs.push(Need { adults: 1, children: 1, qualifications: 0 })
    centre.people += [Person { holds: 1, room }, Person { holds: 2, room }]
  }

  centre.needs += List.filled(11, Need { adults: 1, children: 1, qualifications: 3 })
  (are_attended, complete) = each((true, 10), (false, 9))
  if are_attended {
    centre.people += List.filled_by(11, i => Person { holds: 0, room: 20 + i })
  }

  expect cover.shortages(centre.rooms()).count(shortage => shortage.cover.is_complete) == complete
  expect centre.with_cover().unattended().is_empty()
}
