import ./helpers { railway_after, tram }

test "the rails grow louder as a tram comes nearer" {
  // It's at step 3.
  truth = railway_after([tram(:eastbound, 0)], 1)
  expect [22, 21, 16, 15, 10, 9].map(step => listen(truth, Place.on(:high, step), :west).loudness)
    == [none, :whispering, :whispering, :humming, :humming, :ringing]
  expect listen(truth, Place.on(:high, 9), :east).loudness is none
}

test "a tram on the other branch is heard from the junction's side" {
  // It's at step 45 of the high line.
  truth = railway_after([tram(:eastbound, 0)], 19)
  expect listen(truth, Place.on(:low, 38), :west).loudness == :humming
  expect listen(truth, Place.on(:low, 38), :east).loudness is none
  expect listen(truth, Place.on(:high, 34), :east).loudness == :humming
}

test "a tram in its shed makes no sound" {
  truth = railway_after([tram(:eastbound, 16)], 1)
  expect listen(truth, Place.on(:high, 2), :west).loudness is none
}

test "a signal's lamp shows three steps further than she can see" {
  truth = Railway.new([])
  expect read_signals(truth, Place.on(:high, 7), 3).map(signal => signal.post.step) == [1]
  expect read_signals(truth, Place.on(:high, 8), 3).is_empty()
}
