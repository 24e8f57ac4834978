// Why an adult's latest events are enough to tell whether their sign-out looks forgotten.
part of closing

proof fn latest_events_decide(adult: Whereabouts, name: Name, closes: Moment, logged: [Event]) {
  require adult.kind is :adult, adult.has_followed(name, logged)

  claim looks_forgotten(name, closes, logged)
    == any event in adult.latest { event.at < closes and event.action is not :leave }
}
