// These tests read the screen as a player would, after every action of whole days, and compare what
// it says with where the model's trams are.
import extra/tui
import ./journal
import ./model {
  Model, ModelTram, direction_to, is_alcove, is_platform, is_shelter, low, next_to, spot_of,
  steps_between, stop_name,
}
import ./outing { Outing, after_each_action, each_crowded_day }
import ./palette
import ./railway { Tram }
import ./scene
import ./shift { Action, Shift }
import ./sitting {
  Layer, Sitting, high_line_row, journal_rows, low_line_row, panel_rows, unwrapped,
}
import ./timetable { Trip, shift_end }
import ./viaduct { Direction, Stop, all_places }
import ./week { Day }

// The window is tall enough for the longest call, so nothing is ever covered.
fn tall_screen(today: Shift, keys: Str = "") -> Text {
  Sitting.on_duty(today, size: (80, 50)).press(keys)
}

type Picture { rows: List<List<Char>> }

fn Picture.of(today: Shift, keys: Str = "") -> Picture {
  Picture { rows: tall_screen(today, keys).lines().map(line => line.pad_end(80).char_list()) }
}

fn Picture.at(self, spot: Int, layer: Layer) -> Char {
  @rows[(if spot < low { high_line_row } else { low_line_row }) + Int(layer)][3 + spot % low]
}

const all_spots: List<Int> = all_places().map(spot_of)

fn expected_fitting(truth: Model, spot: Int, visibility: Int) -> Char {
  if is_platform(spot) { return '⌂' }
  if is_alcove(spot) { return '∩' }
  if spot % low % 18 is not (1 | 17) { return ' ' }
  if steps_between(truth.inspector, spot) > visibility + 3 { return '╷' }
  if truth.occupant(spot) is none { '○' } else { '●' }
}

test "each lamp in sight is drawn, and shows whether a tram is in its section" {
  day = each(Day.all)
  after_each_action(day, (out, _) => {
    picture = Picture.of(out.shift)
    for spot in all_spots {
      expect picture.at(spot, :fittings) == expected_fitting(out.model, spot, day.visibility)
    }
  })
}

test "a tram is only drawn where there is one, and track that looks empty is empty" {
  day = each(Day.all)
  after_each_action(day, (out, _) => {
    picture = Picture.of(out.shift)
    for spot in all_spots {
      here = out.model.trams.filter(tram => tram.is_out() and tram.spot() == spot)
      cell = picture.at(spot, :track)
      expect (cell == '@') == (spot == out.model.inspector)
      match cell {
        ' ' => expect here.is_empty()
        '›' | '‹' | '◊' => expect steps_between(out.model.inspector, spot) > day.visibility
        '►' => expect here.any(tram => tram.plan.trip.heading == :eastbound)
        '◄' => expect here.any(tram => tram.plan.trip.heading == :westbound)
        else => {}
      }
    }
  })
}

test "no ghost points against a tram that's really there" {
  after_each_action(each(Day.all), (out, _) => {
    picture = Picture.of(out.shift)
    for tram in out.model.trams.filter(tram => tram.is_out()) {
      against = if tram.plan.trip.heading == :eastbound { '‹' } else { '›' }
      expect picture.at(tram.spot(), :track) != against
    }
  })
}

test "each tram that she's sure of shows a nose at its place, unless she's sheltering there" {
  after_each_action(each(Day.all), (out, _) => {
    picture = Picture.of(out.shift)
    for index, tram in out.model.trams {
      is_known = out.shift.reckoning.trams[index].certain() is not none
      if is_known and tram.is_out() and tram.spot() != out.model.inspector {
        expect picture.at(tram.spot(), :track) is '►' | '◄'
      }
    }
  })
}

test "a tram in sight has its own number on it, unless some of that is hidden" {
  day = each(Day.all)
  after_each_action(day, (out, _) => {
    for tram in out.model.trams {
      is_in_sight = steps_between(out.model.inspector, tram.spot()) <= day.visibility
      nearby = out.model.trams.count(other => steps_between(other.spot(), tram.spot()) <= 4)
      if not is_in_sight or nearby > 1 or tram.steps is not 2..=71 { continue }

      picture = Picture.of(out.shift)
      for spot in [tram.spot()] + spots_behind(tram) {
        expect picture.at(spot, :track) == expected_track(out.model, spot)
      }
    }
  })
}

// Returns the spots that a tram's body would take up, from its nose backwards.
fn spots_behind(tram: ModelTram) -> List<Int> {
  if not tram.is_out() { return [] }
  [1, 2].first_items(tram.steps).map(behind => tram.spot_after(tram.steps - behind))
}

// Returns where a tram's digits go, from left to right, or nothing if they can't be side by side.
fn number_spots(truth: Model, index: Size) -> List<Int> {
  spots = spots_behind(truth.trams[index]).sorted()
  if index < 9 { return spots_behind(truth.trams[index]).first_items(1) }
  if spots is [first, second] and second == first + 1 { spots } else { [] }
}

fn expect_only_whole_numbers(out: Outing) {
  picture = Picture.of(out.shift)
  var explained = List<Int>()
  for index in 0..out.model.trams.size {
    spots = number_spots(out.model, index)
    shown = spots.map(spot => picture.at(spot, :track))
    if shown == "{index + 1}".char_list() { explained += spots }
  }

  for spot in all_spots {
    expect not picture.at(spot, :track).is_digit() or explained.has(spot)
  }
}

test "each digit on the track is part of the whole number of a tram that's really there" {
  after_each_action(each(Day.all), (out, _) => expect_only_whole_numbers(out))
}

test "no tram shows a part of its number, however they crowd together" {
  each_crowded_day().play((out, _) => expect_only_whole_numbers(out))
}

// Returns the tram whose body can be seen at a spot.
fn body_at(truth: Model, spot: Int) -> Size? {
  has_nose = truth.trams.any(tram => tram.is_out() and tram.spot() == spot)
  if has_nose or spot == truth.inspector { return none }
  truth.trams.find_last_where(tram => {
    is_left_out = is_platform(tram.spot()) and spots_behind(tram).has(truth.inspector)
    spots_behind(tram).has(spot) and not is_left_out
  })
}

fn expected_track(truth: Model, spot: Int) -> Char {
  if spot == truth.inspector { return '@' }
  if truth.trams.last_where(tram => tram.is_out() and tram.spot() == spot) is some(tram) {
    return if tram.plan.trip.heading == :eastbound { '►' } else { '◄' }
  }

  index = body_at(truth, spot) else return ' '
  spots = number_spots(truth, index)
  digit = spots.find(spot) else return '■'
  if spots.all(own => body_at(truth, own) == index) {
    "{index + 1}".char_list()[digit]
  } else {
    '■'
  }
}

test "with no fog, every cell of the track is as it should be, and she's never inside a tram" {
  each_crowded_day().play((out, _) => {
    picture = Picture.of(out.shift)
    for spot in all_spots {
      expect picture.at(spot, :track) == expected_track(out.model, spot)
    }

    // A tram that's between stops is on the track, so it never needs leaving out.
    here = out.model.inspector
    expect is_shelter(here)
      or out.model.trams.all(tram => is_platform(tram.spot()) or not spots_behind(tram).has(here))
  })
}

test "a loose stone is never drawn as sound, and just those that she found are chalked" {
  after_each_action(each(Day.all), (out, action) => {
    if action != :tap { return }
    picture = Picture.of(out.shift)
    for stone in out.shift.masonry.loose { expect picture.at(spot_of(stone), :deck) is '░' | '?' }
    expect all_spots.filter(spot => picture.at(spot, :deck) == 'X')
      == out.shift.masonry.chalked.map(spot_of).sorted()
  })
}

// Returns the day as it would go on if no tram met with another delay.
fn hurried(truth: Model) -> Model {
  var worst = truth
  for edit tram in worst.trams { tram.plan.delays = [0; 4] }
  worst
}

// Returns how many trams have come as far as a spot, counting those that are there now.
fn arrivals_at(truth: Model, spot: Int) -> Int {
  truth.trams.count(
    tram => List.filled_by(tram.steps + 1, steps => tram.spot_after(steps)).has(spot)
  )
}

test "she beats every tram to an alcove that's ticked, and any other near her is crossed" {
  after_each_action(each(Day.all), (out, _) => {
    picture = Picture.of(out.shift)
    shelters = out.shift.shelters()
    for spot in all_spots {
      found =
        shelters.first_where(shelter => is_alcove(spot) and spot_of(shelter.way.end()) == spot)
      mark = picture.at(spot, :marks)
      expect (mark == '✓') == (found?.spare is not none)
      expect (mark is '✓' | '×') == (found is not none)
      if mark != '✓' { continue }

      var later = hurried(out.model)
      expect later.trams.all(tram => tram.spot() != spot)
      later.walk_to(spot)
      expect later.inspector == spot and later.fines == out.model.fines
      expect arrivals_at(later, spot) == arrivals_at(out.model, spot)
    }
  })
}

// A platform has no tick, so unless it's in the panel its color is all that says it's safe.
test "a shelter is only green if it's safe, and a lamp if it's clear" {
  after_each_action(each(Day.all), (out, _) => {
    var frame = tui.Frame.new((80, scene.height))
    scene.draw(edit frame, out.shift, [], 0)
    rows = frame.runs()
      .map(runs => runs.flat_map(run => run.text.char_list().map(cell => (cell, run.style))))
    safe =
      out.shift.shelters().filter(found => found.is_safe()).map(found => spot_of(found.way.end()))
    for spot in all_spots {
      (cell, style) = rows[if spot < low { 1 } else { 6 }][3 + spot % low]
      expect (style == palette.safe) == (cell == '○' or safe.has(spot))
      expect cell != '●' or style == palette.danger
    }
  })
}

table Arrow | glyph: Char | key: Str      | direction: Direction {
  left      | '←'         | sitting.left  | :west
  right     | '→'         | sitting.right | :east
  down      | '↓'         | sitting.down  | :down
}

// Returns the words in each row that isn't blank.
fn words_in(rows: [Text]) -> List<List<Text>> {
  rows.filter(row => not row.is_blank()).map(row => row.words().map(word => "{word}"))
}

fn number(word: Str) -> Int { word.to_int() else panic("{word} isn't a number") }

// A row of the shelter panel, such as "← alcove    2 steps  safe, 7 to spare".
data Advice { arrow: Arrow, name: Text, steps: Int, spare: Int? }

fn read_advice(words: [Text]) -> Advice {
  arrow = Arrow.all.first_where(shown => words[0] == "{shown.glyph}") else panic("it has no arrow")
  spare: Int? = match words[4..] {
    ["not", "sure", "of", "it"] => none
    ["safe,", "go", "NOW"] => 0
    ["safe,", minutes, "to", "spare"] => number(minutes)
    else => panic("it has no verdict")
  }

  Advice { arrow, name: words[1], steps: number(words[2]), spare }
}

fn shown_advice(today: Shift) -> List<Advice> {
  words_in(panel_rows(tall_screen(today), :shelter)[..3]).map(words => read_advice(words))
}

// Returns the arrows that take her all the way. The low line runs east from the foot of its ramp.
fn Advice.arrows(self) -> List<Arrow> {
  [@arrow] + List.filled(@steps - 1, if @arrow == :down { Arrow.right } else { @arrow })
}

test "the panel leads to the nearest shelter each way, and a safe one keeps for its spare time" {
  after_each_action(each(Day.all), (out, _) => {
    rows = shown_advice(out.shift)
    for arrow in Arrow.all {
      has_track = next_to(out.model.inspector, arrow.direction) is not none
      expect rows.count(advice => advice.arrow == arrow) == if has_track { 1 } else { 0 }
    }

    for advice in rows {
      var end = out.model.inspector
      for taken, arrow in advice.arrows() {
        expect taken == 0 or not is_shelter(end)
        end = next_to(end, arrow.direction) else panic("it leads off the viaduct")
      }

      expect is_shelter(end) and advice.name == (stop_name(end) else "alcove")
      expect out.shift.shelters()
        .any(found => spot_of(found.way.end()) == end and found.spare == advice.spare)

      spare = advice.spare else continue
      var later = hurried(out.model)
      for _ in 0..spare { later.pass_minute() }
      later.walk_to(end)
      expect later.inspector == end and later.fines == out.model.fines
    }
  })
}

test "at the Junction, each arrow in the panel is the key that leads to its shelter" {
  today = Shift.new([], [], :junction, 3)
  rows = shown_advice(today)
  expect rows.map(advice => advice.arrow) == [:left, :right, :down]
  for row, alcove in [28, 44, low + 46] {
    keys = rows[row].arrows().map(arrow => arrow.key).join("")
    expect Picture.of(today, keys).at(alcove, :track) == '@'
  }
}

fn expect_list_to_warn_her(out: Outing) {
  rows = words_in(panel_rows(tall_screen(out.shift), :to_pass_here))
  named = rows.filter(words => words[0] == "No.")
  counted = rows[named.size..].sum(words => number(words[1]))
  here = out.model.inspector

  // With her out of their way, the trams come as soon as they can.
  var later = Model { ..hurried(out.model), inspector: 0 }, unnamed = Set<Size>()
  for minutes in 0..20 {
    for index, tram in later.trams {
      was = out.model.trams[index]
      has_passed =
        List.filled_by(tram.steps - was.steps, on => was.spot_after(was.steps + on)).has(here)
      if not has_passed { continue }

      // A tram only goes unnamed if the list is full, and comes no sooner than the last it names.
      own_row = named.first_where(words => words[1] == "{index + 1}")
      if own_row is none and minutes <= 15 { unnamed.add(index) }
      expect (own_row is not none or rows.size == 4) and unnamed.size <= counted

      row = own_row else named.last()
      expect row is some(words) and (words[5] == "now" or number(words[6]) <= minutes)
    }

    later.pass_minute()
  }
}

test "no tram passes her sooner than the list says, or without being named or counted" {
  after_each_action(each(Day.all), (out, _) => expect_list_to_warn_her(out))
}

test "the list leaves out no tram that's about to pass, even on a crowded day" {
  each_crowded_day().play((out, _) => expect_list_to_warn_her(out))
}

fn clock(minute: Int) -> Text { "{minute / 60}:{minute % 60 / 10}{minute % 10}" }

fn stop_on(tram: ModelTram, stops_passed: Int) -> Str {
  stop_name(tram.spot_after(18 * stops_passed)) else panic("there's a stop every 18 steps")
}

// Returns the journal's words, from the last place where it says `start`.
fn journal_from(today: Shift, start: Str) -> Text {
  words = unwrapped(journal_rows(tall_screen(today)).join(" "))
  start + (words.split_text(start).last() else "")
}

fn expected_news(truth: Model, tram: ModelTram) -> Text? {
  if tram.steps == 72 or tram.plan.trip.start > truth.now + 16 { return none }
  (stops_passed, beyond) = (tram.steps / 18, tram.steps % 18)
  stop = stop_on(tram, stops_passed)
  if beyond > 0 {
    return "{beyond.with_noun("step")} out of {stop}, towards {stop_on(tram, stops_passed + 1)}"
  }

  if tram.ready_at > truth.now {
    late = tram.ready_at - tram.printed_time(stops_passed)
    timekeeping = if late == 0 { "on time" } else { "{late} late" }
    return "at {stop} until {clock(tram.ready_at)}, {timekeeping}"
  }

  ahead = tram.spot_after(tram.steps + 1)
  if truth.is_closed(ahead) { return "at {stop}, waiting for your closure to end" }
  match truth.occupant(ahead) {
    some(other) => "at {stop}, waiting for No. {other + 1} to clear the line"
    none => "at {stop}, and ready to leave"
  }
}

test "a call tells her the truth, word for word, about each tram that's out or due" {
  after_each_action(each(Day.all), (out, action) => {
    if action is not (:telephone | :close(_)) { return }
    var news = ""
    for index, tram in out.model.trams {
      told = expected_news(out.model, tram) else continue
      news.add(" No. {index + 1} for {stop_on(tram, 4)} is {told}.")
    }

    start = "{clock(out.model.now)} Depot here."
    expect journal_from(out.shift, start)
      == if news.is_empty() {
        "{start} Nothing's out, and nothing's due just yet."
      } else {
        "{start} This is all that's out or due:{news}"
      }
  })
}

// Returns the spot that's some steps from the western stop of the section that `inside` is in.
fn along_section(inside: Int, steps: Int) -> Int {
  model.spot_on(inside > low, inside % low / 18 * 18 + steps)
}

fn section_title(inside: Int) -> Text {
  [0, 18].filter_map(steps => stop_name(along_section(inside, steps))).join(" to ")
}

test "the board and the panel show just the closure that's in force, or how many are left" {
  after_each_action(each(Day.all), (out, _) => {
    picture = Picture.of(out.shift)
    boards = all_spots.filter(spot => picture.at(spot, :arches) == 'c')
    row = panel_rows(tall_screen(out.shift), :shelter)[3]
    if out.model.closures.last() is some((spot, until)) and out.model.is_closed(spot) {
      expect boards == [along_section(spot, 7)]
      expect row == "{section_title(spot)} closed until {clock(until)}"
    } else {
      expect boards.is_empty()
      expect row == "b closes a section ({3 - out.model.closures.size} left today)"
    }
  })
}

test "no ghost is drawn in a closed section" {
  after_each_action(each(Day.all), (out, _) => {
    closed = all_spots.filter(spot => out.model.is_closed(spot))
    if closed.is_empty() { return }
    picture = Picture.of(out.shift)
    for spot in closed { expect picture.at(spot, :track) is not ('›' | '‹' | '◊') }
  })
}

test "the journal gives a closure's end and any tram that's inside, just before the report" {
  after_each_action(each(Day.all), (out, action) => {
    if action is not :close(_) or out.model.is_over() { return }
    (spot, until) = out.model.closures.last() else panic("she has closed one")
    now = clock(out.model.now)
    start = "{now} {section_title(spot)} is closed"
    inside = out.model.occupant(spot).map(index => " No. {index + 1} is still in it.") else ""
    expect journal_from(out.shift, start)
      .starts_with("{start} until {clock(until)}.{inside} {now} Depot here.")
  })
}

test "the journal says once that each section is open again, first in the minute that she hears of it" (
  seed: u32,
  day: Day,
) {
  var out = Outing.new(seed, day, has_closures: true), expected = List<Text>()
  while not out.model.is_over() {
    before = copy out.model
    _ = out.go_on()
    (spot, until) = before.closures.last() else continue
    if before.is_closed(spot) and not out.model.is_closed(spot) {
      expected.push("{clock(min(until, out.model.now))}  {section_title(spot)} is open again.")
    }
  }

  (older, newest) = journal.lines(out.shift, 79, out.shift.journal.size)
  lines = (older + newest).map(line => "{line.text.trim()}")
  expect lines.filter(line => line.ends_with("open again.")) == expected
  for said in expected {
    expect lines.first_where(line => line.starts_with(said.cut(' ').0)) == said
  }
}

fn expected_sound(truth: Model, is_east: Bool) -> Str {
  spots = truth.trams.filter(tram => tram.is_out()).map(tram => tram.spot())
  that_way =
    spots.filter(spot => (direction_to(truth.inspector, spot) is some(:east | :down)) == is_east)
  match that_way.map(spot => steps_between(truth.inspector, spot)).min() {
    some(0..=6) => "ringing, 0 to 6 steps off"
    some(7..=12) => "humming, 7 to 12 steps off"
    some(13..=18) => "whispering, 13 to 18 steps off"
    else => "still"
  }
}

// The model's trams only count here once they're out, so a report that gave one away would differ.
fn expected_report(truth: Model) -> Text {
  (west, east) = (expected_sound(truth, false), expected_sound(truth, true))
  var report = if west == "still" and east == "still" {
    "The rails are still. No tram is out on the line within 18 steps."
  } else {
    "West: {west}. East: {east}."
  }

  for (name, spot) in [("Depot", 0), ("Summit", 72), ("Quarry", low + 72)] {
    if steps_between(truth.inspector, spot) <= 18 {
      report.add(" You can't hear into the {name} shed.")
    }
  }

  "{clock(truth.now)} {report}"
}

test "the rails tell her how far off the nearest tram is on each side, and name any shed in range" {
  after_each_action(each(Day.all), (out, action) => {
    if action != :listen { return }
    expect journal_from(out.shift, clock(out.model.now)) == expected_report(out.model)
  })
}

test "wherever she listens, she's told the same whether the sheds are full or empty" {
  start = Stop.junction
  trams = each(List<Tram>(), [
    Tram.new(Trip { line: :high, heading: :eastbound, start: shift_end }, [0; 4]),
    Tram.new(Trip { line: :high, heading: :westbound, start: shift_end }, [0; 4]),
    Tram.new(Trip { line: :low, heading: :westbound, start: shift_end }, [0; 4]),
  ])

  end = each(0, 72, low + 72)
  var today = Shift.new(trams, [], start, 3), empty = Model.new([], start.place(), [])
  while direction_to(empty.inspector, end) is some(direction) {
    for action in [Action.walk(direction), Action.listen] {
      today.act(action)
      empty.act(action)
    }

    expect journal_from(today, clock(empty.now)) == expected_report(empty)
  }
}

test "the printed timetable has the times that the trams are held to" (seed: u32, day: Day) {
  out = Outing.new(seed, day)
  rows = tall_screen(out.shift, "\t").lines().map(line => unwrapped(line))
  for index, tram in out.model.trams {
    calls = List.filled_by(4, stop => "{clock(tram.printed_time(stop))} {stop_on(tram, stop)}")
    arrival = "{clock(tram.printed_time(3) + 6)} {stop_on(tram, 4)}"
    expect rows.has("No. {index + 1} {calls.join(" ")} {arrival}")
  }
}

test "a row is faint just when she can place its tram nowhere but at its end, as after any call" {
  after_each_action(each(Day.all), (out, action) => {
    faint = Sitting.on_duty(out.shift).faint_trams()
    for index, tram in out.model.trams {
      is_faint = faint.has(index + 1)
      expect tram.steps == 72 or not is_faint
      expect is_faint == out.shift.reckoning.trams[index].possible.all(steps => steps == 72)
      if action is :telephone | :close(_) { expect is_faint == (tram.steps == 72) }
    }
  })
}
