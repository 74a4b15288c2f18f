// Draws the viaduct from the side, with one column for each step.
import extra/tui { Frame, Style }
import ./masonry { Mark }
import ./palette
import ./senses { is_lamp_in_sight, signal_posts }
import ./shelter { Shelter, Way }
import ./shift { Shift }
import ./timetable { Heading, Progress, Trip, is_at_stop, is_out_of_shed }
import ./viaduct { Place, Section, Stop, all_places, junction_step }

pub const height = 10

const left_margin = 3
const body_length = 2
const arch = ["█", "▛", "▘", " ", "▝", "▜"]

// What a line is drawn in, from top to bottom.
type Layer = names | fittings | track | deck | arches

fn put(edit frame: Frame, place: Place, layer: Layer, text: Str, style: Style, shift_by: Int = 0) {
  // Each place has a cell of its own in each layer, with the low line's five rows below the high's.
  claim Frame.put.calls.size == 1
  claim before Frame.put(_, column, row, drawn, _) {
    drawn == text
      and column - shift_by - left_margin == place.step
      and row / 5 == Int(place.line)
      and row % 5 == Int(layer)
  }

  top = if place.line == :high { 0 } else { Layer.all.size }
  frame.put(left_margin + place.step + shift_by, top + Int(layer), text, style)
}

// `drift` counts how far the fog has blown, and only affects the picture.
pub fn draw(edit frame: Frame, shift: Shift, slow_sections: [Section], drift: Int) {
  // A lamp is drawn as occupied just when a tram really is in the section where it's drawn.
  claim before put(_, place, layer, text, _, shift_by) {
    if is_lamp(layer, text) {
      shift_by == 0 and (text == "●") == has_tram_in_section(shift, place)
    }
  }

  // A tick is only drawn over an alcove that she'd reach ahead of every real tram.
  claim before put(_, place, layer, text, _, shift_by) {
    if layer == :names and text == "✓" { shift_by == 0 and is_alcove_in_reach(shift, place) }
  }

  // The lamps aren't skipped, and nothing is drawn by a route that those rules don't cover.
  claim draw_signals(shift: shift) called
  claim never uses Frame.put except [put, draw_valley]

  draw_valley(edit frame, drift)
  for place in all_places() { draw_stonework(edit frame, shift, place) }
  for stop in Stop.all {
    put(edit frame, stop.place(), :names, stop.title, palette.plain, -stop.title.size / 2)
  }

  for section in Section.all {
    if shift.closure()?.section == section {
      draw_board(edit frame, section, "closed", palette.heading)
    } else if slow_sections.has(section) {
      // The space blanks the last cell of the arch, which would be left hanging beside the word.
      draw_board(edit frame, section, "slow ", palette.ghost)
    }
  }

  draw_signals(edit frame, shift)
  for shelter in shift.shelters() { draw_mark(edit frame, shelter) }
  draw_ghosts(edit frame, shift)
  draw_trams(edit frame, shift)
  put(edit frame, shift.place, :track, "@", palette.inspector)
}

spec fn is_lamp(layer: Layer, text: Str) -> Bool {
  layer == :fittings and (text == "○" or text == "●")
}

spec fn has_tram_in_section(shift: Shift, post: Place) -> Bool {
  any tram in shift.truth().trams { tram.section() == post.section() }
}

spec fn is_alcove_in_reach(shift: Shift, alcove: Place) -> Bool {
  alcove.is_alcove() and any way: Way {
    way.start() == shift.place
      and way.end() == alcove
      and way.is_in_one_section()
      and way.is_clear(shift.truth().trams, shift.now(), shift.closure(), shift.now())
  }
}

// The piers go down into banks of fog, each of which drifts at its own speed.
fn draw_valley(edit frame: Frame, drift: Int) {
  // It keeps below the high line and west of the low one, so it can't be mistaken for either.
  claim before Frame.put(_, column, row, _, _) {
    row >= 5 and column <= left_margin + junction_step
  }

  for depth, pier in ["█", "▓", "▒", "░", " "] {
    row = Layer.all.size + depth
    for column in 0..left_margin + junction_step - 1 {
      blown = F64(column) + F64(drift) * (0.3 + 0.15 * F64(depth))
      thickness = (blown / 4.0 + 2.0 * F64(depth)).sin() + (blown / 9.0).sin() + 0.6 * F64(depth)
      if thickness > 1.4 {
        frame.put(column, row, "░", palette.fog)
      } else if (column - left_margin) % arch.size == 0 {
        frame.put(column, row, pier, palette.fogged_stone)
      }
    }
  }

  // The ramp from the junction to the low line.
  for depth, ramp in ["║", "║", "║", "╚"] {
    frame.put(left_margin + junction_step, Layer.all.size + depth, ramp, palette.fogged_stone)
  }
}

fn draw_stonework(edit frame: Frame, shift: Shift, place: Place) {
  style = if shift.place.distance(place) <= shift.visibility {
    palette.lit_stone
  } else {
    palette.fogged_stone
  }

  put(edit frame, place, :arches, arch[place.step % arch.size], style)
  match if place.is_stop() { Mark.sound } else { shift.masonry.mark(place) } {
    :untested => put(edit frame, place, :deck, "░", style)
    :suspect => put(edit frame, place, :deck, "?", palette.warning)
    :sound => put(edit frame, place, :deck, "█", style)
    :chalked => put(edit frame, place, :deck, "X", palette.chalk)
  }

  if place.is_shelter() { draw_shelter(edit frame, place, palette.plain) }
}

// The board hangs from the middle arch.
fn draw_board(edit frame: Frame, section: Section, text: Str, style: Style) {
  put(edit frame, Place.on(section.east.line, section.west.step + 7), :arches, text, style)
}

// Where she can't see a signal's lamp, there's just its post.
fn draw_signals(edit frame: Frame, shift: Shift) {
  // No lamp that she can see is left out.
  claim every post: Place {
    if is_lamp_in_sight(post, shift.place, shift.visibility) { has_drawn_lamp(post) }
  }

  for section in Section.all {
    for post in signal_posts(section) {
      put(edit frame, post, :fittings, "╷", palette.fogged_stone)
    }
  }

  signals = shift.signals()
  for done, signal in signals {
    invariant every i in 0..done { has_drawn_lamp(signals[i].post) }

    match signal.aspect {
      :clear => put(edit frame, signal.post, :fittings, "○", palette.safe)
      :occupied => put(edit frame, signal.post, :fittings, "●", palette.danger)
    }
  }
}

spec fn has_drawn_lamp(post: Place) -> Bool {
  any put(_, place, layer, text, _, _) returned _ { place == post and is_lamp(layer, text) }
}

// Colors a shelter, and puts a tick or a cross over an alcove.
fn draw_mark(edit frame: Frame, shelter: Shelter) {
  place = shelter.way.end()
  (mark, style) = if shelter.is_safe() { ("✓", palette.safe) } else { ("×", palette.danger) }
  draw_shelter(edit frame, place, style)
  if place.is_alcove() { put(edit frame, place, :names, mark, style) }
}

fn draw_shelter(edit frame: Frame, place: Place, style: Style) {
  put(edit frame, place, :fittings, if place.is_stop() { "⌂" } else { "∩" }, style)
}

// Draws a ghost at each place where a tram might be, pointing each way that it might be going.
fn draw_ghosts(edit frame: Frame, shift: Shift) {
  var ghosts = Map<Place, Str>()
  for tram in shift.reckoning.trams {
    mark = heading_mark(tram.trip.heading)
    for progress in tram.possible.filter(is_out_of_shed) {
      edit ghost = ghosts.get_or_insert(tram.trip.place_at(progress), mark)
      if ghost != mark { ghost = "◊" }
    }
  }

  for place, ghost in ghosts { put(edit frame, place, :track, ghost, palette.ghost) }
}

// What trails behind a tram's nose. Its places run from the nose backwards.
data Body { number: Text, places: List<Place> }

// Draws the trams that she's sure of.
fn draw_trams(edit frame: Frame, shift: Shift) {
  var bodies = List<Body>(), noses = List<(Place, Str)>()
  for index, tram in shift.reckoning.trams {
    if tram.certain() is some(progress) and is_out_of_shed(progress) {
      places = body_places(tram.trip, progress, shift.place)
      bodies.push(Body { number: "{index + 1}", places })
      nose = if tram.trip.heading == :eastbound { "►" } else { "◄" }
      noses.push((tram.trip.place_at(progress), nose))
    }
  }

  for (place, nose) in noses { put(edit frame, place, :track, nose, palette.tram) }

  // Noses go in front, or the body of a tram at a stop would hide one that has just left it.
  var covered = [shift.place] + noses.map(((place, _)) => place)
  for _, body in reverse bodies {
    draw_body(edit frame, body, covered)
    covered += body.places
  }
}

pub fn heading_mark(heading: Heading) -> Str {
  if heading == :eastbound { "›" } else { "‹" }
}

// A tram at a stop is off the track, so its body is left out while she walks there.
fn body_places(trip: Trip, progress: Progress, inspector: Place) -> List<Place> {
  places =
    List.filled_by(min(body_length, progress), behind => trip.place_at(progress - 1 - behind))
  if is_at_stop(progress) and places.has(inspector) { [] } else { places }
}

// Draws what isn't covered of a body. Its number goes next to the nose, whole or not at all.
fn draw_body(edit frame: Frame, body: Body, covered: [Place]) {
  for place in body.places {
    if not covered.has(place) { put(edit frame, place, :track, "■", palette.tram) }
  }

  digits = body.places.first_items(body.number.size)
  west = digits.min_by(place => place.step) else return
  showing = digits.count(place => place.line == west.line and not covered.has(place))
  if showing == body.number.size { put(edit frame, west, :track, body.number, palette.tram) }
}
