// Puts a summary into words for the coordinator.
import ./names { Name }
import ./summary { RoomTotals, Summary }

// The lines that follow the heading.
pub fn lines(found: Summary) -> List<Text> {
  found.rooms.keys().sorted().flat_map(name => room_lines(name, found.rooms[name]))
}

fn room_lines(name: Name, room: RoomTotals) -> List<Text> {
  if room.days == 0 { return ["{name}: never short"] }
  var out: List<Text> = ["{name}: short in {minutes(room.minutes)} on {days(room.days)}"]
  if room.unattended_minutes > 0 {
    out[0].add(", unattended in {minutes(room.unattended_minutes)}")
  }

  out
}

fn minutes(count: Int) -> Text { count.with_noun("minute") }

fn days(count: Int) -> Text { count.with_noun("day") }
