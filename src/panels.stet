// The panels below the picture, which sum up what the inspector knows.
import extra/tui { Frame }
import ./journal { tram_name }
import ./palette
import ./reckoning { Whereabouts }
import ./scene { heading_mark }
import ./shelter { Shelter, Way }
import ./shift { Shift }
import ./timetable { clock_time }
import ./viaduct { Place, last_step }

pub const height = 5

// Shows where she's standing, and the nearest shelter in each direction.
pub fn draw_shelters(edit frame: Frame, today: Shift) {
  frame.put(0, 0, "SHELTER  ", palette.heading)
  frame.append(footing(today.place), palette.plain)

  var shown = List<Str>()
  for shelter in today.shelters() {
    key = arrow(shelter.way)
    if shown.has(key) { continue }
    shown.push(key)

    name = shelter.way.end().stop()?.title else "alcove"
    steps = shelter.way.steps().with_noun("step ", "steps")
    frame.put(0, shown.size, "{key} {name.pad_end(9)}{steps.pad_start(8)}  ", palette.plain)
    append_verdict(edit frame, shelter)
  }
}

fn footing(place: Place) -> Text {
  if place.stop() is some(stop) { return "on {stop.title} platform" }
  if place.is_alcove() { "in an alcove" } else { "on the open track" }
}

// Returns the key that starts her along a way.
fn arrow(way: Way) -> Str {
  if way.to < way.from { "←" } else if way.line != way.start().line { "↓" } else { "→" }
}

fn append_verdict(edit frame: Frame, shelter: Shelter) {
  match shelter.spare {
    none => frame.append("not sure of it", palette.danger)
    some(0) => frame.append("safe, go NOW", palette.warning)
    some(spare) => frame.append("safe, {spare} to spare", palette.safe)
  }
}

data Approach { index: Size, due: Int, earliest: Int }

// Shows the trams that may yet pass her, starting with the one that could come soonest.
pub fn draw_approaching(edit frame: Frame, today: Shift) {
  frame.put(0, 0, "TO PASS HERE       due   earliest", palette.heading)
  for row, approach in approaches(today).first_items(height - 1) {
    trip = today.trip(approach.index)
    number = tram_name(approach.index).pad_end(7)
    name = "{number}{heading_mark(trip.heading)} {trip.destination().title}"
    due_style = if approach.due < today.now() { palette.warning } else { palette.plain }
    minutes = approach.earliest - today.now()
    frame.put(0, 1 + row, name.pad_end(17), palette.plain)
    frame.append(clock_time(approach.due).pad_start(5), due_style)
    frame.append(if minutes == 0 { "   now" } else { "   in {minutes} min" }, palette.plain)
  }
}

fn approaches(today: Shift) -> List<Approach> {
  var found = List<Approach>()
  for index, tram in today.reckoning.trams {
    here = tram.trip.progress_to(today.place) else continue

    // At the end of a line, a tram doesn't count as here once it's in its shed.
    unfinished = Whereabouts { ..tram, possible: tram.possible.filter(at => at < last_step) }
    arrival = unfinished.earliest_at(today.place, today.now()) else continue
    due = tram.trip.due_at(here)

    // A tram passes a platform when it leaves, which may be well after it arrives.
    is_call = today.place.is_stop() and here < last_step
    earliest = if is_call { max(arrival, max(due, tram.held_until)) } else { arrival }
    found.push(Approach { index, due, earliest })
  }

  found.sorted_by(approach => approach.earliest)
}
