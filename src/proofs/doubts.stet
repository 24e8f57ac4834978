// Why going through each person's instants in order finds every adult who comes in again.
part of doubts

// Each of these entries that's an ARRIVE or a RETURN of an adult who was in a room has its doubt.
spec fn doubts_coming_in_again(found: [Doubt], entries: [Event], events: [Event]) -> Bool {
  every entry in entries {
    if comes_in_again(entry, events) {
      any doubt in found { doubt.is_about(entry) }
    }
  }
}

proof fn own_events_are_in_order(records: Records, person: Name) {
  claim account.is_in_order(records.events.filter(event => event.person == person))

  prove account.is_in_order(records.events)
}

proof fn earlier_instants_decide(
  so_far: Whereabouts,
  person: Name,
  events: [Event],
  history: [Event],
  instants: [List<Event>],
  done: Int,
) {
  require 0 <= done < instants.size, account.are_instants_of(instants, history)
  require every event: Event {
    history.has(event) == (events.has(event) and event.person == person)
  }

  require so_far.kind is :child or every event: Event {
    so_far.seen.has(event) == any instant in instants[..done] { instant.has(event) }
  }

  claim so_far.kind is :child or every entry in instants[done] {
    if comes_in_again(entry, events) {
      any room: Name { so_far.counts_in(room) }
    }
  }

  if so_far.kind is :adult {
    earlier = events.filter(event => event.at < instants[done][0].at)
    prove every room: Name {
      so_far.counts_in(room) == whereabouts.is_in(room, person, :adult, earlier)
    } by {
      whereabouts.whereabouts_follow_the_rule(so_far, person, earlier, room)
    }
  }
}
