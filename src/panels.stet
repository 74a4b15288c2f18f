// The panels below the picture, which sum up what the inspector knows.
import extra/tui { Frame, Run }
import ./journal { tram_name }
import ./palette
import ./reckoning { Whereabouts }
import ./scene { heading_mark }
import ./shelter { Shelter, Way }
import ./shift { Shift }
import ./timetable { clock_time }
import ./viaduct { Direction, Place, last_step }

pub const height = 5

// A tram that could pass her within this many minutes is always named or counted.
const warning_minutes = 15

// Shows where she's standing, the nearest shelter in each direction, and her closures.
pub fn draw_shelters(edit frame: Frame, today: Shift) {
  // A row only offers her time to spare if she'd still beat every real tram after using it.
  claim before Frame.put_row(_, _, _, runs) {
    any shelter_row(shelter) returned row {
      runs == row[..] and shelter.is_true(today.place, today.truth())
    }
  }

  frame.put(0, 0, "SHELTER  ", palette.heading)
  frame.append(footing(today.place), palette.plain)

  for row, shelter in today.nearest_shelters() { frame.put_row(0, 1 + row, shelter_row(shelter)) }

  closures = closure_row(today)
  frame.put(0, height - 1, closures.text, closures.style)
}

fn closure_row(today: Shift) -> Run {
  match today.closure() {
    some(closed) => Run { text: "{closed.section.title()} closed until {clock_time(closed.until)}" }
    none => Run {
      text: "b closes a section ({today.closures_left()} left today)",
      style: palette.faint,
    }
  }
}

fn shelter_row(shelter: Shelter) -> [Run; 2] {
  claim result[0].text.starts_with(arrow(shelter.way))
  claim match shelter.spare {
    none => result[1].text == "not sure of it"
    some(spare) => result[1].text == "safe, go NOW" or result[1].text == "safe, {spare} to spare"
  }

  way = shelter.way
  name = way.end().stop()?.title else "alcove"
  steps = way.steps().with_noun("step ", "steps")
  [Run { text: "{arrow(way)} {name.pad_end(9)}{steps.pad_start(8)}  " }, verdict(shelter)]
}

fn footing(place: Place) -> Text {
  if place.stop() is some(stop) { return "on {stop.title} platform" }
  if place.is_alcove() { "in an alcove" } else { "on the open track" }
}

// Returns the key that starts her along a way.
fn arrow(way: Way) -> Str {
  claim if way.steps() > 0 {
    meaning_of(result) is some(direction)
      and way.start().neighbor(direction) is some(next)
      and next.distance(way.end()) == way.steps() - 1
  }

  match way.direction() {
    :west => "←"
    :east => "→"
    :down => "↓"
    :up => "↑"
  }
}

spec fn meaning_of(shown: Str) -> Direction? {
  match shown {
    "←" => :west
    "→" => :east
    "↓" => :down
    else => none
  }
}

fn verdict(shelter: Shelter) -> Run {
  match shelter.spare {
    none => Run { text: "not sure of it", style: palette.danger }
    some(0) => Run { text: "safe, go NOW", style: palette.warning }
    some(spare) => Run { text: "safe, {spare} to spare", style: palette.safe }
  }
}

data Approach { index: Size, due: Int, earliest: Int }

// Shows the trams that may yet pass her, starting with the one that could come soonest.
pub fn draw_approaching(edit frame: Frame, today: Shift) {
  frame.put(0, 0, "TO PASS HERE       due   earliest", palette.heading)
  (named, others) = listed_trams(approaches(today), today.now())
  for row, approach in named {
    trip = today.trip(approach.index)
    number = tram_name(approach.index).pad_end(7)
    name = "{number}{heading_mark(trip.heading)} {trip.destination().title}"
    due_style = if approach.due < today.now() { palette.warning } else { palette.plain }
    minutes = approach.earliest - today.now()
    frame.put(0, 1 + row, name.pad_end(17), palette.plain)
    frame.append(clock_time(approach.due).pad_start(5), due_style)
    frame.append(if minutes == 0 { "   now" } else { "   in {minutes} min" }, palette.plain)
  }

  if others > 0 {
    frame.put(0, height - 1, "and {others} more within {warning_minutes} min", palette.plain)
  }
}

// Returns the trams that get a row, and how many others could pass soon, which take the last row.
fn listed_trams(coming: [Approach], now: Int) -> (List<Approach>, Size) {
  proved require is_soonest_first(coming)

  // Each tram that could pass within 15 minutes is either named or counted.
  claim result.0 == coming.first_items(if result.1 > 0 { 3 } else { 4 })
  claim result.1 == coming[result.0.size..].count(approach => approach.earliest <= now + 15)

  rows = height - 1
  limit = now + warning_minutes
  has_room = coming.size <= rows or coming[rows].earliest > limit
  if has_room { return (coming.first_items(rows), 0) }
  (coming[..rows - 1], coming[rows - 1..].count(approach => approach.earliest <= limit))
}

spec fn is_soonest_first(coming: [Approach]) -> Bool {
  every i in 0..coming.size {
    every j in i..coming.size { coming[i].earliest <= coming[j].earliest }
  }
}

fn approaches(today: Shift) -> List<Approach> {
  claim is_soonest_first(result)

  var found = List<Approach>()
  for index, tram in today.reckoning.trams {
    here = tram.trip.progress_to(today.place) else continue

    // At the end of a line, a tram doesn't count as here once it's in its shed.
    unfinished = Whereabouts { ..tram, possible: tram.possible.filter(at => at < last_step) }
    arrival = unfinished.earliest_at(today.place, today.now(), today.closure()) else continue
    due = tram.trip.due_at(here)

    // A tram passes a platform when it leaves, which may be well after it arrives.
    is_call = today.place.is_stop() and here < last_step
    departure = tram.trip.earliest_departure(here, tram.held_until, today.closure())
    earliest = if is_call { max(arrival, departure) } else { arrival }
    found.push(Approach { index, due, earliest })
  }

  found.sorted_by(approach => approach.earliest)
}
