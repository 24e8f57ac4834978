// What a door tablet reports. Each event says by itself where its person is from then on, so one
// that's missing doesn't spoil those that follow.
import time
import ./names { Name }

pub type Action =
  | arrive(room: Name)
  | move(room: Name)
  | start_break
  | end_break(room: Name)
  | leave

pub data Event { at: Moment, person: Name, action: Action }

// The room that the person is in afterward.
pub fn Action.room(self) -> Name? {
  match self {
    :arrive(room) | :move(room) | :end_break(room) => room
    :start_break | :leave => none
  }
}

pub fn Action.enters(self, room: Name) -> Bool {
  claim result == (@room() is some(named) and named == room)

  self is :arrive(entered) | :move(entered) | :end_break(entered) and entered == room
}

// The line that a tablet sends for this event.
pub fn Event.line(self) -> Text {
  when_and_who = "{time.Timestamp.of(@at)} {@person}"
  match @action {
    :arrive(room) => "ARRIVE {when_and_who} {room}"
    :move(room) => "MOVE {when_and_who} {room}"
    :start_break => "BREAK {when_and_who}"
    :end_break(room) => "RETURN {when_and_who} {room}"
    :leave => "LEAVE {when_and_who}"
  }
}
