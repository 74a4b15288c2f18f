// The pages of text: the briefing, the timetable, the help and her pay.
import ./helpers { tram }
import ./sitting { Sitting, close_east, high_line, right, unwrapped }

test "the next day's briefing and picture show the slow orders" {
  expect Sitting.with_trams([]).press("cy\r").contains("Depot to Mill")
  expect high_line(Sitting.with_trams([]).press("cy\r\r"), :arches).starts_with("   █▛▘ ▝▜█slow █")
}

test "the help says that sheds are silent" {
  expect Sitting.with_trams([]).press("?").contains("Sheds are silent.")
}

test "the timetable and the help open with no time passing, and any key closes them" {
  expect Sitting.with_trams([tram(:westbound, 16)])
    .press("\t")
    .contains("No. 1   6:16 Summit  6:24 Chapel  6:32 Junction  6:40 Mill    6:46 Depot")
  expect Sitting.with_trams([]).press("?").lines()[22].trim()
    == "ticks don't count on that, but you can."
  expect Sitting.with_trams([]).press(each("?w", "\t\t", "\t" + right)).contains("Monday 6:00")
}

const faint_legend = "A faint row is a tram that you know has finished."

test "the timetable only fades a tram once she knows that it has finished" {
  var game = Sitting.new()
  moments: List<(Text, Str, List<Int>)> = [
    (close_east + "w".repeat(43) + "t", "6:47", []),
    ("w".repeat(5), "6:52", [2]),
    ("w".repeat(15), "7:07", [2, 4]),
    ("t", "7:09", [1, 2, 3, 4]),
  ]

  for (keys, time, faint) in moments {
    expect game.press(keys).contains("Monday {time}") and game.faint_trams() == faint
    expect game.press("\t").contains(faint_legend)
    _ = game.press("\t")
  }
}

test "the line about faint rows fits under Friday's 16 trams" {
  screen = Sitting.new().press("cy\r\r".repeat(4) + "\t")
  expect screen.count("No. ") == 16 and screen.lines()[21].trim() == faint_legend
}

test "if she clocks off at once each day, the fog thickens and her wage runs out" {
  var game = Sitting.new()
  var screen = game.press("cy\r")
  for (steps, start) in [(4, "Quarry"), (3, "Summit"), (3, "Depot"), (2, "Quarry")] {
    expect screen.contains("You can see {steps} steps.")
      and screen.contains("You start at {start},")
    screen = game.press("\rcy\r")
  }

  for day in Day.all {
    crowns = [30, 15, 5, 0, 0][Int(day)]
    expect unwrapped(screen).contains("{day.title} 0 found, 0 stopped {crowns} ")
  }

  expect unwrapped(screen).contains("Crowns for the week 50 The company wonders")
}

test "the week ends after Friday, with her pay and the seed" {
  screen = Sitting.with_trams([]).press("cy\r" + "\rcy\r".repeat(4))
  expect screen.contains("THE END OF THE WEEK") and screen.contains("--seed 1.")
  expect screen.contains("Friday     0 found, 0 stopped") and screen.contains("ticket office")
}
