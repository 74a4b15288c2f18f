import random

fn high(step: Int) -> Place { Place.on(:high, step) }

// Returns the marks on steps 1 to 12 of the high line.
fn marks(masonry: Masonry) -> Text {
  var shown = ""
  for step in 1..=12 {
    shown.add(match masonry.mark(high(step)) {
      :untested => "."
      :suspect => "?"
      :sound => "="
      :chalked => "X"
    })
  }

  shown
}

test "a tap that rings true clears two stones on each side" {
  var masonry = Masonry.new([high(8)])
  expect masonry.tap(high(5)) == Tap { found: false, hollow_at: none }
  expect marks(masonry) == "..=====....." and masonry.tested_count() == 5
}

test "an echo gives the distance to a loose stone, but not the side" {
  var masonry = Masonry.new([high(7)])
  expect masonry.tap(high(5)) == Tap { found: false, hollow_at: 2 }
  expect marks(masonry) == "..?===?....."

  expect masonry.tap(high(7)) == Tap { found: true, hollow_at: none }
  expect marks(masonry) == "...===X==..."
  expect not masonry.tap(high(7)).found and masonry.chalked == [high(7)]
}

test "finding a stone doesn't hide the one next to it" {
  var masonry = Masonry.new([high(7), high(8)])
  expect masonry.tap(high(7)) == Tap { found: true, hollow_at: 1 }
  expect marks(masonry) == ".....?X?...."
}

test "a tap at the junction carries into all three sections" {
  var masonry = Masonry.new([Place.on(:low, 38)])
  expect masonry.tap(high(36)).hollow_at == 2
  expect masonry.tested_count() == 3 and masonry.mark(Place.on(:low, 38)) == :suspect
}

test "finding a stone leaves the question mark on one that gave another echo" {
  var masonry = Masonry.new([high(4), high(7)])
  for step in [5, 6] { _ = masonry.tap(high(step)) }
  expect marks(masonry) == "...?==?....."
  _ = masonry.tap(high(7))
  expect marks(masonry) == "...?==X==..."
}

test "an echo leaves question marks until she finds a stone that could have made it" (seed: u32) {
  // A small stretch, which has the junction in it, keeps the echoes close together.
  nearby = all_places().filter(place => place.distance(high(36)) <= 6)
  stones = nearby.filter(place => not place.is_stop())
  var rng = random.new(seed)
  var masonry = Masonry.new(rng.sample(stones, 5)), taps = List<(Place, Tap)>()
  for _ in 0..20 {
    place = nearby[rng.below(nearby.size)]
    taps.push((place, masonry.tap(place)))

    var suspects = Set<Place>()
    for turn, (from, tap) in taps {
      is_explained =
        taps[turn + 1..].any(((at, later)) => later.found and at.distance(from) == tap.hollow_at)
      if not is_explained {
        suspects.extend(stones.filter(stone => stone.distance(from) == tap.hollow_at))
      }
    }

    for stone in stones {
      if masonry.mark(stone) is :sound | :chalked { continue }
      expect (masonry.mark(stone) == :suspect) == suspects.has(stone)
    }
  }
}
