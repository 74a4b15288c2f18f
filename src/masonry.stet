// The stones of the deck, one to each step between the stops, and what tapping has shown of them.
import ./viaduct { Place, all_places }

// A tap sounds the stones for this many steps on each side.
pub const tap_reach = 2

pub type Mark = untested | suspect | sound | chalked

// A tap at `from` found something hollow, this many steps away.
data Echo { from: Place, steps: Int }

fn Echo.may_be_from(self, stone: Place) -> Bool { stone.distance(@from) == @steps }

pub type Masonry {
  pub readonly loose: List<Place>,  // the loose stones that she hasn't found
  pub readonly chalked: List<Place> = [],
  sound: List<Place> = [],
  echoes: List<Echo> = [],  // those that no stone found since could have made
}
  // A stone that rang true isn't loose.
  claim every stone in @sound { not @loose.has(stone) }

pub data Tap {
  found: Bool,      // whether the stone underfoot was loose
  hollow_at: Int?,  // the distance to the nearest other loose stone, if one is in reach
}

pub fn all_stones() -> List<Place> { all_places().filter(place => not place.is_stop()) }

pub fn Masonry.new(loose: [Place]) -> Masonry { Masonry { loose } }

pub fn Masonry.mark(self, stone: Place) -> Mark {
  claim if result == :sound { not @loose.has(stone) }

  if @chalked.has(stone) { return :chalked }
  if @sound.has(stone) { return :sound }
  if @echoes.any(echo => echo.may_be_from(stone)) { :suspect } else { :untested }
}

// Returns how many stones she has settled, one way or the other.
pub fn Masonry.tested_count(self) -> Size {
  all_stones().count(stone => @mark(stone) is :sound | :chalked)
}

pub fn Masonry.tap(edit self, place: Place) -> Tap {
  // She finds a loose stone just when she's standing on it, and the others stay loose.
  claim result.found == (old @loose).has(place)
  claim every stone: Place {
    @loose.has(stone) == ((old @loose).has(stone) and stone != place)
  }

  // So she's paid for each just once.
  claim @chalked == if result.found { old @chalked + [place] } else { old @chalked }

  found = @loose.has(place)
  if found {
    @loose.retain(stone => stone != place)
    @chalked.push(place)
    @echoes.retain(echo => not echo.may_be_from(place))
  }

  hollow_at = @loose.map(stone => stone.distance(place)).filter(steps => steps <= tap_reach).min()
  if hollow_at is some(steps) { @echoes.push_unique(Echo { from: place, steps }) }
  clear_within = hollow_at else (tap_reach + 1)
  for stone in all_stones() {
    if stone.distance(place) < clear_within { @sound.push_unique(stone) }
  }

  Tap { found, hollow_at }
}
