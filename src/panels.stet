// Draws the panels below the picture, which sum up what the inspector knows.
import extra/tui { Frame, Run }
import ./approaches { warning_minutes }
import ./journal { tram_name }
import ./palette
import ./scene { heading_mark }
import ./shelter { Shelter, Way }
import ./shift { Shift }
import ./timetable { clock_time }
import ./viaduct { Direction, Place }

pub const height = 1 + approaches.max_rows  // counting the heading

// Shows where she's standing, the nearest shelter in each direction, and her closures.
pub fn draw_shelters(edit frame: Frame, today: Shift) {
  // A row only offers her time to spare if she'd still beat every real tram after using it.
  claim before Frame.put_row(_, _, _, runs) {
    any shelter_row(shelter) returned row {
      runs == row[..] and shelter.is_true(today.place, today.truth())
    }
  }

  frame.put(0, 0, "SHELTER  ", palette.heading)
  frame.append(footing(today.place), palette.plain)

  for row, shelter in today.nearest_shelters() { frame.put_row(0, 1 + row, shelter_row(shelter)) }

  closures = closure_row(today)
  frame.put(0, height - 1, closures.text, closures.style)
}

fn closure_row(today: Shift) -> Run {
  match today.closure() {
    some(closed) => Run { text: "{closed.section.title()} closed until {clock_time(closed.until)}" }
    none => Run {
      text: "b closes a section ({today.closures_left()} left today)",
      style: palette.faint,
    }
  }
}

fn shelter_row(shelter: Shelter) -> [Run; 2] {
  claim result[0].text.starts_with(arrow(shelter.way))
  claim match shelter.spare {
    none => result[1].text == "not sure of it"
    some(spare) => result[1].text == "safe, go NOW" or result[1].text == "safe, {spare} to spare"
  }

  way = shelter.way
  name = way.end().stop()?.title else "alcove"
  steps = way.steps().with_noun("step ", "steps")
  [Run { text: "{arrow(way)} {name.pad_end(9)}{steps.pad_start(8)}  " }, verdict(shelter)]
}

fn footing(place: Place) -> Text {
  if place.stop() is some(stop) { return "on {stop.title} platform" }
  if place.is_alcove() { "in an alcove" } else { "on the open track" }
}

// Returns the key that starts her along a way.
fn arrow(way: Way) -> Str {
  claim if way.steps() > 0 {
    meaning_of(result) is some(direction)
      and way.start().neighbor(direction) is some(next)
      and next.distance(way.end()) == way.steps() - 1
  }

  match way.direction() {
    :west => "←"
    :east => "→"
    :down => "↓"
    :up => "↑"
  }
}

spec fn meaning_of(shown: Str) -> Direction? {
  match shown {
    "←" => :west
    "→" => :east
    "↓" => :down
    else => none
  }
}

fn verdict(shelter: Shelter) -> Run {
  match shelter.spare {
    none => Run { text: "not sure of it", style: palette.danger }
    some(0) => Run { text: "safe, go NOW", style: palette.warning }
    some(spare) => Run { text: "safe, {spare} to spare", style: palette.safe }
  }
}

// Shows the trams that may yet pass her, starting with the one that could come soonest.
pub fn draw_approaching(edit frame: Frame, today: Shift) {
  frame.put(0, 0, "TO PASS HERE       due   earliest", palette.heading)
  listed = approaches.shortlist(approaches.reckon(today), today.now())
  for row, approach in listed.named {
    trip = today.trip(approach.index)
    number = tram_name(approach.index).pad_end(7)
    name = "{number}{heading_mark(trip.heading)} {trip.destination().title}"
    due_style = if approach.due < today.now() { palette.warning } else { palette.plain }
    minutes = approach.earliest - today.now()
    frame.put(0, 1 + row, name.pad_end(17), palette.plain)
    frame.append(clock_time(approach.due).pad_start(5), due_style)
    frame.append(if minutes == 0 { "   now" } else { "   in {minutes} min" }, palette.plain)
  }

  if listed.others > 0 {
    frame.put(0, height - 1, "and {listed.others} more within {warning_minutes} min", palette.plain)
  }
}
