// These tests read the screen as a player would, after every action of whole days, and compare what
// it says with where the model's trams are.
import extra/term_ui as ui
import ./helpers { on_duty, render }
import ./model { Model, is_alcove, is_platform, low, spot_of, steps_between }
import ./outing { Outing }
import ./shift { Action, Shift }
import ./viaduct { all_places }
import ./week { Day }

// It's tall enough for the longest call.
const screen_size = (80, 50)

fn screen_of(today: Shift, keys: Str = "") -> Text {
  var state = on_duty(today), session = ui.Session.new(screen_size)
  session.send_keys(keys)
  render(edit session, edit state)
}

fn after_each_action(day: Day, inspect: fn(Outing, Action)) {
  for round in 0..3 {
    var out = Outing.new(u32(5 * round + Int(day)), day)
    while not out.model.is_over() {
      if out.go_on() is some(action) { inspect(out, action) }
    }
  }
}

type Layer = marks | fittings | track | deck

type Picture { rows: List<List<Char>> }

fn Picture.of(today: Shift) -> Picture {
  Picture { rows: screen_of(today).lines().map(line => line.pad_end(80).char_list()) }
}

fn Picture.at(self, spot: Int, layer: Layer) -> Char {
  @rows[(if spot < low { 1 } else { 6 }) + Int(layer)][3 + spot % low]
}

const all_spots: List<Int> = all_places().map(spot_of)

fn expected_fitting(truth: Model, spot: Int, visibility: Int) -> Char {
  if is_platform(spot) { return '⌂' }
  if is_alcove(spot) { return '∩' }
  if spot % low % 18 is not (1 | 17) { return ' ' }
  if steps_between(truth.inspector, spot) > visibility + 3 { return '╷' }
  if truth.occupant(spot) is none { '○' } else { '●' }
}

test "each lamp in sight is drawn, and shows whether a tram is in its section" {
  day = each(Day.all)
  after_each_action(day, (out, _) => {
    picture = Picture.of(out.shift)
    for spot in all_spots {
      expect picture.at(spot, :fittings) == expected_fitting(out.model, spot, day.visibility)
    }
  })
}

test "a tram is only drawn where there is one, and track that looks empty is empty" {
  day = each(Day.all)
  after_each_action(day, (out, _) => {
    picture = Picture.of(out.shift)
    for spot in all_spots {
      here = out.model.trams.filter(tram => tram.is_out() and tram.spot() == spot)
      cell = picture.at(spot, :track)
      expect (cell == '@') == (spot == out.model.inspector)
      match cell {
        ' ' => expect here.is_empty()
        '›' | '‹' => expect steps_between(out.model.inspector, spot) > day.visibility
        '►' => expect here.any(tram => tram.plan.trip.heading == :eastbound)
        '◄' => expect here.any(tram => tram.plan.trip.heading == :westbound)
        else => {}
      }
    }
  })
}

test "a loose stone is never drawn as sound, and just those that she found are chalked" {
  after_each_action(each(Day.all), (out, action) => {
    if action != :tap { return }
    picture = Picture.of(out.shift)
    for stone in out.shift.masonry.loose { expect picture.at(spot_of(stone), :deck) is '░' | '?' }
    expect all_spots.filter(spot => picture.at(spot, :deck) == 'X')
      == out.shift.masonry.chalked.map(spot_of).sorted()
  })
}

// Returns the day as it would go on if no tram met with another delay.
fn hurried(truth: Model) -> Model {
  var worst = truth
  for edit tram in worst.trams { tram.plan.delays = [0; 4] }
  worst
}

// Returns how many trams have come as far as a spot, counting those that are there now.
fn arrivals_at(truth: Model, spot: Int) -> Int {
  truth.trams.count(
    tram => List.filled_by(tram.steps + 1, steps => tram.spot_after(steps)).has(spot)
  )
}

test "she beats every tram to an alcove that's ticked, and any other near her is crossed" {
  after_each_action(each(Day.all), (out, _) => {
    picture = Picture.of(out.shift)
    shelters = out.shift.shelters()
    for spot in all_spots {
      found =
        shelters.first_where(shelter => is_alcove(spot) and spot_of(shelter.way.end()) == spot)
      mark = picture.at(spot, :marks)
      expect (mark == '✓') == (found?.spare is not none)
      expect (mark is '✓' | '×') == (found is not none)
      if mark != '✓' { continue }

      var later = hurried(out.model)
      expect later.trams.all(tram => tram.spot() != spot)
      later.walk_to(spot)
      expect later.inspector == spot and later.fines == out.model.fines
      expect arrivals_at(later, spot) == arrivals_at(out.model, spot)
    }
  })
}
