// What the coordinator has entered. Ratios, closing times and qualifications apply from a date, so
// that a new rule or a lapsed certificate doesn't rewrite the accounts of earlier days.
import time { Date }
import server/store
import ./closing { ClosingTime }
import ./names { Name }
import ./ratios { Ratios }
import ./rejection { Rejection }
import ./whereabouts { Kind }

pub type Entry =
  | ratios(from: Date, ratios: Ratios)
  | closing(from: Date, at: ClosingTime?)
  | room(from: Date, name: Name, needs: List<Name>)
  | adult(from: Date, name: Name, holds: List<Name>)
  | child(name: Name, born: Date)
  | forget(person: Name)

// The entries that apply on one day. Each map is in order of name.
pub data Setup {
  ratios: Ratios?,
  closing: ClosingTime?,
  rooms: Map<Name, List<Name>>,   // the qualifications that each needs
  adults: Map<Name, List<Name>>,  // the qualifications that each holds
  children: Map<Name, Date>,      // when each was born
}

// A stranger is taken for a child, since taking them for an adult could hide a shortage.
pub fn Setup.kind_of(self, person: Name) -> Kind {
  if @adults.has(person) { :adult } else { :child }
}

data Closing { at: ClosingTime? }
data Qualifications { names: List<Name> }
data Child { born: Date }

type QualificationHistory = store.Table<(Name, Date), Qualifications>

pub type Register {
  ratios: store.Table<Date, Ratios> = store.Table(),
  closings: store.Table<Date, Closing> = store.Table(),
  rooms: QualificationHistory = store.Table(),
  adults: QualificationHistory = store.Table(),
  children: store.Table<Name, Child> = store.Table(),
}

pub Register is store.Tables

pub fn Register.new() -> Register { Register {} }

pub spec fn Register.birth_of(self, child: Name) -> Date? { @children.row(child)?.born }

// Whether each child who was entered, and still is, has the same date of birth.
pub fn Register.keeps_births_of(self, before: Register) -> Bool {
  @children.all_changes(
    before.children,
    (_, was, child) => was is none or child is none or child == was,
  )
}

pub fn Register.enter(edit self, entry: Entry) {
  // A child's entry is accepted unless the name is an adult's, or has another date of birth.
  claim if entry is :child(name, born) {
    if (old @adults).count_under(name) > 0 {
      fails :name_taken
    } else if (old self).birth_of(name) is some(known) and known != born {
      fails :child_exists
    } else {
      succeeds and @birth_of(name) == born
    }
  }

  claim every child: Name {
    if (old self).birth_of(child) is some(born) {
      @birth_of(child) == if entry == :forget(child) { none } else { born }
    }
  }

  match entry {
    :ratios(from, ratios) => @ratios.put(from, ratios)
    :closing(from, at) => @closings.put(from, Closing { at })
    :room(from, name, needs) => @rooms.put((name, from), Qualifications { names: needs })
    :adult(from, name, holds) => {
      if @children.has(name) { fail Rejection.name_taken }
      @adults.put((name, from), Qualifications { names: holds })
    }
    :child(name, born) => {
      if @adults.count_under(name) > 0 { fail Rejection.name_taken }
      if @children.get(name) is some(child) and child.born != born { fail Rejection.child_exists }
      @children.put(name, Child { born })
    }
    :forget(person) => {
      @children.remove(person)
      for key in @adults.all().under(person).keys() { @adults.remove(key) }
    }
  }
}

// The date from which a later entry for the same thing takes over from this one.
pub fn Register.end_of(self, entry: Entry) -> Date? {
  match entry {
    :ratios(from, _) => @ratios.all().after(from).limit(1).keys().first()
    :closing(from, _) => @closings.all().after(from).limit(1).keys().first()
    :room(from, name, _) => next_date(@rooms, name, from)
    :adult(from, name, _) => next_date(@adults, name, from)
    :child(_, _) | :forget(_) => none
  }
}

fn next_date(history: QualificationHistory, name: Name, from: Date) -> Date? {
  history.all().under(name).after((name, from)).limit(1).keys().first()?.1
}

pub fn Register.ratios_on(self, date: Date) -> Ratios? {
  var latest = @ratios.all().through(date).reversed()
  latest.next()?.value()
}

pub fn Register.on(self, date: Date) -> Setup {
  var latest_closings = @closings.all().through(date).reversed()
  Setup {
    ratios: @ratios_on(date),
    closing: latest_closings.next()?.value().at,
    rooms: in_force(@rooms, date),
    adults: in_force(@adults, date),
    children: Map.of_pairs(@children.all().map(row => (row.key(), row.value().born))),
  }
}

fn in_force(history: QualificationHistory, date: Date) -> Map<Name, List<Name>> {
  var latest = Map<Name, List<Name>>()
  for row in history.all() {
    (name, from) = row.key()
    if from <= date { latest[name] = row.value().names }
  }

  latest
}
