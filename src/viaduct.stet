// The shape of the viaduct, which never changes.
//
//     Depot ──── Mill ──── Junction ──── Chapel ──── Summit     the high line
//                              ╰───────── Kiln ───── Quarry     the low line
//
// Distances are in the inspector's steps. Every section of single track is the same length, and
// trams can only pass one another at the stops between them.

pub const section_length = 18
pub const junction_step = 2 * section_length
pub const last_step = 4 * section_length

// A number of steps east of the depot.
pub type Step = Int where 0 <= it <= last_step

pub type Line = high | low

// The lines share their track as far as the junction. That part counts as the high line, so that
// each place has just one value.
pub data Place { line: Line, step: Step } where line == :high or step > junction_step

pub table Stop | title: Str | line: Line | step: Step {
  depot        | "Depot"    | :high      | 0
  mill         | "Mill"     | :high      | 18
  junction     | "Junction" | :high      | 36
  chapel       | "Chapel"   | :high      | 54
  summit       | "Summit"   | :high      | 72
  kiln         | "Kiln"     | :low       | 54
  quarry       | "Quarry"   | :low       | 72
}

pub table Section | west: Stop | east: Stop {
  depot_mill      | :depot     | :mill
  mill_junction   | :mill      | :junction
  junction_chapel | :junction  | :chapel
  chapel_summit   | :chapel    | :summit
  junction_kiln   | :junction  | :kiln
  kiln_quarry     | :kiln      | :quarry
}

// `down` and `up` lead between the junction and the low line.
pub type Direction = west | east | down | up

pub fn Place.on(line: Line, step: Step) -> Place {
  Place { line: if step > junction_step { line } else { :high }, step }
}

pub fn Stop.place(self) -> Place { Place.on(@line, @step) }

pub fn Place.is_stop(self) -> Bool { @step % section_length == 0 }

pub fn Place.stop(self) -> Stop? { Stop.all.first_where(stop => stop.place() == self) }

table has_alcove(line: Line, step: Step) -> Bool {
  :high | 6 or 12 or 28 or 44 or 64 => true
  :low  | 46 or 61                  => true
  _     | _                         => false
}

pub fn Place.is_alcove(self) -> Bool { has_alcove(@line, @step) }

// Trams can pass someone who is in an alcove or on a stop's platform.
pub fn Place.is_shelter(self) -> Bool { @is_stop() or @is_alcove() }

// Returns the section that this place is in. A stop is in none.
pub fn Place.section(self) -> Section? {
  claim (result is none) == @is_stop()
  claim if result is some(section) {
    section.west.step < @step < section.east.step and section.east.line == @line
  }

  if @is_stop() { none } else { section_of(@line, @step) }
}

table section_of(line: Line, step: Step) -> Section {
  _     | 0..=17  => :depot_mill
  _     | 18..=35 => :mill_junction
  :high | 36..=53 => :junction_chapel
  :high | _       => :chapel_summit
  :low  | 36..=53 => :junction_kiln
  :low  | _       => :kiln_quarry
}

pub fn Section.title(self) -> Text { "{@west.title} to {@east.title}" }

// Returns whether a place is in this section, or is the stop at one of its ends.
pub fn Section.reaches(self, place: Place) -> Bool {
  @west.step <= place.step <= @east.step and Place.on(@east.line, place.step) == place
}

// Returns the number of steps along the track, by way of the junction if need be.
pub fn Place.distance(self, other: Place) -> Int {
  if @line == other.line or min(@step, other.step) <= junction_step {
    (@step - other.step).abs()
  } else {
    @step + other.step - 2 * junction_step
  }
}

// Returns the place that's one step away, or none if the track doesn't lead that way.
pub fn Place.neighbor(self, direction: Direction) -> Place? {
  claim if result is some(next) { @distance(next) == 1 }

  match direction {
    :west => Place.on(@line, try Step.of(@step - 1))
    :east => Place.on(@line, try Step.of(@step + 1))
    :down => if @step == junction_step { Place.on(:low, @step + 1) } else { none }
    :up => if self == Place.on(:low, junction_step + 1) { Stop.junction.place() } else { none }
  }
}

// Returns every place once: the high line from west to east, and then the low line's branch.
pub fn all_places() -> List<Place> {
  var places = List<Place>()
  for step in 0..=last_step { places.push(Place.on(:high, step)) }
  for step in junction_step + 1..=last_step { places.push(Place.on(:low, step)) }
  places
}
