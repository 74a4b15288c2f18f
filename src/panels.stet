// The panels below the picture, which sum up what the inspector knows.
import extra/tui { Frame }
import ./palette
import ./shelter { Shelter, Way }
import ./shift { Shift }
import ./viaduct { Place }

pub const height = 5

// With this little time to spare, she's told to hurry.
const close_call = 1

// Shows where she's standing, and the nearest shelter in each direction.
pub fn draw_shelters(edit frame: Frame, today: Shift) {
  frame.put(0, 0, "SHELTER  ", palette.heading)
  frame.append(footing(today.place), palette.plain)

  var shown = List<Str>()
  for shelter in today.shelters() {
    key = arrow(shelter.way)
    if shown.has(key) { continue }
    shown.push(key)

    name = shelter.way.end().stop()?.title else "alcove"
    steps = shelter.way.steps().with_noun("step", "steps")
    frame.put(0, shown.size, "{key} {name.pad_end(9)}{steps.pad_end(9)}", palette.plain)
    append_verdict(edit frame, shelter)
  }
}

fn footing(place: Place) -> Text {
  if place.stop() is some(stop) { return "on {stop.title} platform" }
  if place.is_alcove() { "in an alcove" } else { "on the open track" }
}

// Returns the key that starts her along a way.
fn arrow(way: Way) -> Str {
  if way.to < way.from { "←" } else if way.line != way.start().line { "↓" } else { "→" }
}

fn append_verdict(edit frame: Frame, shelter: Shelter) {
  match shelter.spare {
    none => frame.append("not sure of it", palette.danger)
    some(0) => frame.append("safe, go NOW", palette.warning)
    some(spare) => {
      style = if spare <= close_call { palette.warning } else { palette.safe }
      frame.append("safe, {spare} to spare", style)
    }
  }
}
