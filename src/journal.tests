// The journal's words for passing trams, the rails and the depot's reports.
import ./helpers { tram }
import ./sitting { Sitting, journal_rows, low_line, position_of, right, unwrapped }

test "a tram that leaves her platform says where it's going" {
  expect Sitting.with_trams([tram(:eastbound, 0)]).press("w").contains("pulls out for Summit.")
}

test "listening tells her which side a tram is on, and roughly how far" {
  trams = [tram(:westbound, 0)]
  expect Sitting.with_trams(trams).press("l").contains("6:01  The rails are still.")
  expect Sitting.with_trams(trams)
    .press("w".repeat(25) + "l")
    .contains("6:26  West: still.  East: humming, 7 to 12 steps off.")
}

test "a tram on the other branch is to the west, even when it's drawn to her right" {
  screen = Sitting.new(274).press(right.repeat(38) + "l")
  expect position_of(screen, '@') == (3 + 38, 3)
  expect low_line(screen, :track).char_list()[3 + 43..3 + 46] == "■1►".char_list()
  expect screen.contains("6:39  West: humming, 7 to 12 steps off.  East: still.")
}

test "still rails beside a shed don't say that there's no tram" {
  screen = unwrapped(Sitting.new().press(right.repeat(2) + "w".repeat(13) + "l"))
  expect screen.contains(
    "6:16 The rails are still. No tram is out on the line within 18 steps. You can't hear into the Depot shed."
  )
}

test "the rails mention a shed that's 18 steps off, but not one that's 19" {
  report = "West: humming, 7 to 12 steps off. East: still."
  expect unwrapped(Sitting.new().press(right.repeat(18) + "l"))
    .contains("6:19 {report} You can't hear into the Depot shed.")

  further = unwrapped(Sitting.new().press(right.repeat(19) + "l"))
  expect further.contains("6:20 {report}") and not further.contains("shed")
}

test "a report still names its shed once she has walked out of range" {
  expect unwrapped(Sitting.new().press(right.repeat(18) + "l" + right)).contains("the Depot shed.")
}

test "when the rails whisper on both sides, the journal keeps every word" {
  trams = [tram(:eastbound, 18), tram(:westbound, 0, [0, 0, 9, 0])]
  lines = journal_rows(Sitting.with_trams(trams).press(right.repeat(18) + "l"))
  expect lines[0]
    == "  6:19  West: whispering, 13 to 18 steps off.  East: whispering, 13 to 18 steps"
  expect lines[1] == "        off. You can't hear into the Depot shed."
}

test "the depot's report is put into words" {
  trams = [
    tram(:eastbound, 0, [0, 6, 0, 0]),
    tram(:westbound, 0),
    tram(:eastbound, 32, [5, 0, 0, 0]),
  ]
  screen = Sitting.with_trams(trams).press("w".repeat(14) + "t")
  expect screen.contains("6:16  Depot here. This is all that's out or due:")
  expect screen.contains("No. 1 for Summit is 6 steps out of Mill, towards Junction.")
  expect screen.contains("No. 2 for Depot is at Junction, waiting for No. 1 to clear the line.")
  expect screen.contains("No. 3 for Summit is at Depot until 6:37, 5 late.")

  expect Sitting.with_trams(trams)
    .press("w".repeat(5) + "t")
    .contains("is at Chapel until 6:08, on time.")
  expect Sitting.with_trams(trams)
    .press("w".repeat(18) + "t")
    .contains("is at Junction, and ready to leave.")
  expect Sitting.with_trams([tram(:eastbound, 32)]).press("t").contains("Nothing's out")
}

test "the depot's longest report keeps every word" {
  later = List.filled(10, tram(:eastbound, 200))
  trams = later + [tram(:eastbound, 0), tram(:westbound, 0, [0, 6, 0, 0])]
  lines = journal_rows(Sitting.with_trams(trams, size: (80, 30)).press("w".repeat(14) + "t"))
  expect lines[2] == "          No. 11 for Summit is at Junction, waiting for No. 12 to clear the"
  expect lines[3] == "        line."
}
