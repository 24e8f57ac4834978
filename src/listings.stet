// Puts the answers to EVENTS, SETUP and WHO into words.
import ./attendance { Attendance }
import ./event_log { Logged }
import ./register { Setup }
import ./whereabouts { Kind }

pub fn event_lines(logged: [Logged]) -> List<Text> {
  logged.map(it => if it.is_void { "VOID {it.event.line()}" } else { it.event.line() })
}

pub fn setup_lines(setup: Setup) -> List<Text> {
  var lines = List<Text>()
  if setup.ratios is some(ratios) {
    bands = ratios.bands.map(band => "{band.from_months}:{band.ratio}")
    lines.push("ratios {ratios.mixed_ages.name} {bands.join(" ")}")
  }

  if setup.closing is some(at) {
    lines.push("closing {at.hour.zero_pad(2)}:{at.minute.zero_pad(2)}")
  }

  for name, needs in setup.rooms { lines.push("room {name} {needs.join(" ")}".trim_end()) }
  for name, holds in setup.adults { lines.push("adult {name} {holds.join(" ")}".trim_end()) }
  for name, born in setup.children { lines.push("child {name} {born}") }
  lines
}

pub fn who_lines(present: Attendance) -> List<Text> {
  var lines = List<Text>()
  for room in present.rooms() {
    for kind in Kind.all {
      for name in present.in_room(room, kind) { lines.push("{room} {kind.name} {name}") }
    }
  }

  lines
}
