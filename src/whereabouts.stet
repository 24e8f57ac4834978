// Where one person counts, given their events in any order. The latest event decides. If several
// share the latest time and disagree, they're read so that no shortage is hidden: a child counts in
// each room that's named, and an adult in none.
import ./events { Event }
import ./names { Name }

pub type Kind = child | adult

pub type Whereabouts {
  pub readonly kind: Kind,
  pub readonly latest: List<Event> = [],
  pub readonly seen: ProofOnly<List<Event>> = proof_only([]),
}
  claim every event in @latest {
    @seen.has(event) and applies(event, @kind) and event.at == @latest[0].at
  }
  claim every event in @seen {
    if applies(event, @kind) {
      @latest.size > 0 and (event.at < @latest[0].at or @latest.has(event))
    }
  }

// Children don't take breaks, so a break mustn't stop one from counting.
pub fn applies(event: Event, kind: Kind) -> Bool {
  kind is :adult or event.action is not :start_break
}

// Where a person counts, given everyone's events so far. It's the rule at the top of this file.
pub spec fn is_in(room: Name, person: Name, kind: Kind, history: [Event]) -> Bool {
  (any event in history {
    is_latest(event, person, kind, history) and event.action.enters(room)
  })
    and (kind is :child or every event in history {
      if is_latest(event, person, kind, history) { event.action.enters(room) }
    })
}

pub spec fn is_latest(event: Event, person: Name, kind: Kind, history: [Event]) -> Bool {
  event.person == person and applies(event, kind) and every other in history {
    if other.person == person and applies(other, kind) { other.at <= event.at }
  }
}

pub spec fn Whereabouts.has_followed(self, person: Name, history: [Event]) -> Bool {
  every event: Event {
    @seen.has(event) == (history.has(event) and event.person == person)
  }
}

pub proof fn whereabouts_follow_the_rule(
  found: Whereabouts,
  person: Name,
  history: [Event],
  room: Name,
) {
  require found.has_followed(person, history)

  claim found.counts_in(room) == is_in(room, person, found.kind, history)

  prove every event: Event {
    found.latest.has(event)
      == (history.has(event) and is_latest(event, person, found.kind, history))
  }
}

pub fn Whereabouts.new(kind: Kind) -> Whereabouts {
  claim result.kind == kind and result.seen.is_empty()

  Whereabouts { kind }
}

pub fn Whereabouts.observe(edit self, event: Event) {
  claim @kind == old @kind and @seen == old @seen + [event]

  @seen = proof_only(@seen + [event])
  if not applies(event, @kind) { return }
  if @latest.is_empty() or event.at > @latest[0].at {
    @latest = [event]
  } else if event.at == @latest[0].at {
    @latest.push(event)
  }
}

pub fn Whereabouts.observe_all(edit self, more: [Event]) {
  claim @kind == old @kind and @seen == old @seen + more

  for event in more { @observe(event) }
}

// Someone can be signed in and count in no room, as on a break, or if their events disagree.
pub fn Whereabouts.is_signed_in(self) -> Bool { @latest.any(event => event.action is not :leave) }

pub fn Whereabouts.counts_in(self, room: Name) -> Bool {
  match @kind {
    :child => @latest.any(event => event.action.enters(room))
    :adult => not @latest.is_empty() and @latest.all(event => event.action.enters(room))
  }
}

// The time of the latest events, if they leave the person counting in a room.
pub fn Whereabouts.in_a_room_since(self) -> Moment? {
  claim (result is not none) == any room: Name { @counts_in(room) }

  if @rooms_named().any(room => @counts_in(room)) { @latest[0].at } else { none }
}

// The rooms that the latest events name, which are the only ones where the person can count.
pub fn Whereabouts.rooms_named(self) -> List<Name> {
  claim every room: Name {
    result.has(room) == any event in @latest { event.action.enters(room) }
  }

  claim result.is_empty() == @latest.all(event => event.action.room() is none)

  @latest.filter_map(event => event.action.room())
}

// ## What follows for one person

// account_rules.stet proves these first two of an account's rooms. Here they're about `counts_in`
// itself, so they also cover WHO, which builds no rooms and answers for days that have no account.
pub proof fn an_adult_never_counts_in_two_rooms(adult: Whereabouts, one: Name, other: Name) {
  require adult.kind is :adult and one != other

  claim not (adult.counts_in(one) and adult.counts_in(other))
}

// A child who entered a room, and has had no departure since, counts in some room.
pub proof fn a_child_counts_until_signed_out(child: Whereabouts, entry: Event, entered: Name) {
  require child.kind is :child and child.seen.has(entry) and entry.action.enters(entered)
  require every event in child.seen {
    if event.action is :leave { event.at <= entry.at }
  }

  claim any room: Name { child.counts_in(room) }
}

// Nobody counts in a room unless they entered it, and haven't left or gone elsewhere since.
pub proof fn nobody_counts_where_they_are_not(person: Whereabouts, room: Name) {
  require person.counts_in(room)

  claim any entry in person.seen {
    entry.action.enters(room) and every event in person.seen {
      event.at <= entry.at or (person.kind is :child and event.action is :start_break)
    }
  }
}

pub proof fn order_and_repeats_do_not_matter(one: Whereabouts, other: Whereabouts, room: Name) {
  require one.kind == other.kind
  require every event in one.seen { other.seen.has(event) }
  require every event in other.seen { one.seen.has(event) }

  claim one.counts_in(room) == other.counts_in(room)
}
