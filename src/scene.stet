// Draws the viaduct from the side, with one column for each step.
import extra/tui { Frame, Style }
import ./masonry { Mark }
import ./palette
import ./senses { signal_posts }
import ./shelter { Shelter }
import ./shift { Shift }
import ./timetable { Heading, Progress, Trip, is_out_of_shed }
import ./viaduct { Place, Section, Stop, all_places, junction_step }

pub const height = 10

const left_margin = 3
const arch = ["█", "▛", "▘", " ", "▝", "▜"]

// What a line is drawn in, from top to bottom.
type Layer = names | fittings | track | deck | arches

fn put(edit frame: Frame, place: Place, layer: Layer, text: Str, style: Style, shift_by: Int = 0) {
  top = if place.line == :high { 0 } else { Layer.all.size }
  frame.put(left_margin + place.step + shift_by, top + Int(layer), text, style)
}

// `drift` counts how far the fog has blown, and only affects the picture.
pub fn draw(edit frame: Frame, shift: Shift, slow_sections: [Section], drift: Int) {
  draw_valley(edit frame, drift)
  for place in all_places() { draw_stonework(edit frame, shift, place) }
  for stop in Stop.all {
    put(edit frame, stop.place(), :names, stop.title, palette.plain, -stop.title.size / 2)
  }

  for section in slow_sections { draw_slow_order(edit frame, section) }
  draw_signals(edit frame, shift)
  for shelter in shift.shelters() { draw_mark(edit frame, shelter) }
  draw_trams(edit frame, shift)
  put(edit frame, shift.place, :track, "@", palette.inspector)
}

// The piers go down into banks of fog, each of which drifts at its own speed.
fn draw_valley(edit frame: Frame, drift: Int) {
  for depth, pier in ["█", "▓", "▒", "░", " "] {
    row = Layer.all.size + depth
    for column in 0..left_margin + junction_step - 1 {
      blown = F64(column) + F64(drift) * (0.3 + 0.15 * F64(depth))
      thickness = (blown / 4.0 + 2.0 * F64(depth)).sin() + (blown / 9.0).sin() + 0.6 * F64(depth)
      if thickness > 1.4 {
        frame.put(column, row, "░", palette.fog)
      } else if (column - left_margin) % arch.size == 0 {
        frame.put(column, row, pier, palette.fogged_stone)
      }
    }
  }

  // The ramp from the junction to the low line.
  for depth, ramp in ["║", "║", "║", "╚"] {
    frame.put(left_margin + junction_step, Layer.all.size + depth, ramp, palette.fogged_stone)
  }
}

fn draw_stonework(edit frame: Frame, shift: Shift, place: Place) {
  style = if shift.place.distance(place) <= shift.visibility {
    palette.lit_stone
  } else {
    palette.fogged_stone
  }

  put(edit frame, place, :arches, arch[place.step % arch.size], style)
  match if place.is_stop() { Mark.sound } else { shift.masonry.mark(place) } {
    :untested => put(edit frame, place, :deck, "░", style)
    :suspect => put(edit frame, place, :deck, "?", palette.warning)
    :sound => put(edit frame, place, :deck, "█", style)
    :chalked => put(edit frame, place, :deck, "X", palette.chalk)
  }

  if place.is_shelter() { draw_shelter(edit frame, place, palette.plain) }
}

// The board hangs from the middle arch.
fn draw_slow_order(edit frame: Frame, section: Section) {
  put(
    edit frame,
    Place.on(section.east.line, section.west.step + 7),
    :arches,
    "slow ",
    palette.ghost,
  )
}

// Where she can't see a signal's lamp, there's just its post.
fn draw_signals(edit frame: Frame, shift: Shift) {
  for section in Section.all {
    for post in signal_posts(section) {
      put(edit frame, post, :fittings, "╷", palette.fogged_stone)
    }
  }

  for signal in shift.signals() {
    match signal.aspect {
      :clear => put(edit frame, signal.post, :fittings, "○", palette.safe)
      :occupied => put(edit frame, signal.post, :fittings, "●", palette.danger)
    }
  }
}

// Colors a shelter, and puts a tick or a cross over an alcove.
fn draw_mark(edit frame: Frame, shelter: Shelter) {
  place = shelter.way.end()
  (mark, style) = if shelter.is_safe() { ("✓", palette.safe) } else { ("×", palette.danger) }
  draw_shelter(edit frame, place, style)
  if place.is_alcove() { put(edit frame, place, :names, mark, style) }
}

fn draw_shelter(edit frame: Frame, place: Place, style: Style) {
  put(edit frame, place, :fittings, if place.is_stop() { "⌂" } else { "∩" }, style)
}

// Draws the trams that she's sure of, over a ghost at each place where another might be.
fn draw_trams(edit frame: Frame, shift: Shift) {
  for tram in shift.reckoning.trams {
    ghost = heading_mark(tram.trip.heading)
    for progress in tram.possible.filter(is_out_of_shed) {
      put(edit frame, tram.trip.place_at(progress), :track, ghost, palette.ghost)
    }
  }

  for index, tram in shift.reckoning.trams {
    if tram.certain() is some(progress) and is_out_of_shed(progress) {
      draw_tram(edit frame, index, tram.trip, progress)
    }
  }
}

pub fn heading_mark(heading: Heading) -> Str {
  if heading == :eastbound { "›" } else { "‹" }
}

// A tram's nose is at its place, and its body trails behind with its number on it.
fn draw_tram(edit frame: Frame, index: Size, trip: Trip, progress: Progress) {
  number = "{index + 1}"
  padding = if number.size == 1 { "■" } else { "" }
  cells = match trip.heading {
    :eastbound => "{padding}{number}►".char_list().reversed()
    :westbound => "◄{number}{padding}".char_list()
  }

  for behind, cell in cells.first_items(progress + 1) {
    put(edit frame, trip.place_at(progress - behind), :track, "{cell}", palette.tram)
  }
}
