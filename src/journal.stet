// Puts the events of a shift into words.
import extra/tui { Run }
import ./closures { Closure }
import ./depot { Report }
import ./masonry { Tap }
import ./palette
import ./senses { Sound }
import ./shift { Entry, Event, Shift }
import ./timetable { Trip, clock_time, next_stop }
import ./viaduct { Stop, section_length }
import ./week { crowns_per_fine }

const time_width = 7

// Returns at least `rows` lines from before her latest action, if there are that many, and then the
// lines from it. The older ones are faint. A line that's wider than `columns` goes on below.
pub fn lines(today: Shift, columns: Size, rows: Size) -> (List<Run>, List<Run>) {
  older = today.journal[..today.first_new_entry].last_items(rows)
    .flat_map(entry => entry_lines(entry, today, columns))
  newest =
    today.journal[today.first_new_entry..].flat_map(entry => entry_lines(entry, today, columns))
  (older.map(line => Run { ..line, style: palette.faint }), newest)
}

fn entry_lines(entry: Entry, today: Shift, columns: Size) -> List<Run> {
  var runs = describe(entry.event, today).flat_map(line => wrapped(line, columns - time_width))
  for row, edit line in runs {
    time = if row == 0 { "{clock_time(entry.time)}  " } else { "" }
    line.text = time.pad_start(time_width) + line.text
  }

  runs
}

fn wrapped(line: Run, columns: Size) -> List<Run> {
  tui.wrap([line], columns).map(row => {
    Run { ..line, text: row.map(run => run.text).join("").trim_end() }
  })
}

pub fn tram_name(index: Size) -> Text { "No. {index + 1}" }

fn describe(event: Event, today: Shift) -> List<Run> {
  match event {
    :tram_passed(index) => [Run { text: "{tram_name(index)} rattles past, its windows streaming." }]
    :tram_left_platform(index) => {
      destination = today.trip(index).destination()
      [Run { text: "{tram_name(index)} rings its bell, and pulls out for {destination.title}." }]
    }
    :tram_forced_to_stop(index) => {
      fine = "you're fined {crowns_per_fine}"
      text = "Brakes shriek. {tram_name(index)} has to stop, and {fine}. Get to shelter!"
      [Run { text, style: palette.danger }]
    }
    :tapped(tap) => [describe_tap(tap)]
    :listened(west, east, shed) => [describe_sounds(west, east, shed)]
    :telephoned(reports) => describe_call(reports, today)
    :section_closed(closure, occupant) => [describe_closure(closure, occupant)]
    :section_reopened(section) => [
      Run { text: "{section.title()} is open again.", style: palette.warning },
    ]
  }
}

fn describe_closure(closure: Closure, occupant: Size?) -> Run {
  text = "{closure.section.title()} is closed until {clock_time(closure.until)}."
  index = occupant else return Run { text }
  Run { text: "{text} {tram_name(index)} is still in it.", style: palette.warning }
}

fn describe_tap(tap: Tap) -> Run {
  echo = tap.hollow_at.map(distance => distance.with_noun("step", "steps"))
  match (tap.found, echo) {
    (false, none) => Run { text: "Tink. The stones ring true." }
    (false, some(steps)) => Run {
      text: "Tock. Something's hollow, {steps} away.",
      style: palette.warning,
    }
    (true, none) => Run {
      text: "Clunk! A loose stone. You chalk it for the masons.",
      style: palette.chalk,
    }
    (true, some(steps)) => Run {
      text: "Clunk! You chalk a loose stone, and there's another {steps} away.",
      style: palette.chalk,
    }
  }
}

fn describe_sounds(west: Sound, east: Sound, shed: Stop?) -> Run {
  var report = if west.loudness is none and east.loudness is none {
    Run { text: "The rails are still. No tram is out on the line within {senses.earshot} steps." }
  } else {
    Run {
      text: "West: {describe_sound(west)}.  East: {describe_sound(east)}.",
      style: palette.tram,
    }
  }

  if shed is some(stop) {
    report.text.add(" You can't hear into the {stop.title} shed.")
  }

  report
}

fn describe_sound(sound: Sound) -> Text {
  loudness = sound.loudness else return "still"
  "{loudness.name}, {loudness.nearest} to {loudness.farthest} steps off"
}

fn describe_call(reports: [Report], today: Shift) -> List<Run> {
  // Each report that's worth mentioning gets a line, under its own tram's number.
  claim every i in 0..reports.size {
    if describe_report(reports[i], today.trip(i)) is some(news) {
      any line in result { line.text == "  No. {i + 1} {news}." }
    }
  }

  var said = List<Run>()
  for i, report in reports {
    news = describe_report(report, today.trip(i)) else continue
    said.push(Run { text: "  {tram_name(i)} {news}.", style: palette.tram })
  }

  greeting = if said.is_empty() {
    "Nothing's out, and nothing's due just yet."
  } else {
    "This is all that's out or due:"
  }

  [Run { text: "Depot here. {greeting}" }] + said
}

// Returns none for a tram that isn't worth mentioning.
fn describe_report(report: Report, trip: Trip) -> Text? {
  claim (result is none) == (report.status is :not_due | :finished)

  // The stop that it names, or the steps from the end that the tram came in by, are its real place.
  spec place = trip.place_at(report.progress)
  spec opening = "for {trip.destination().title} is"
  claim if result is some(text) and report.status != :running and place.stop() is some(at) {
    text.starts_with("{opening} at {at.title}")
  }

  claim if report.status == :running and place.section() is some(section) {
    (from, to) = if trip.heading == :eastbound {
      (section.west, section.east)
    } else {
      (section.east, section.west)
    }

    result
      == "{opening} {from.place().distance(place).with_noun("step")} out of {from.title}, towards {to.title}"
  }

  stop = trip.last_stop(report.progress).title
  bound = "for {trip.destination().title}"
  match report.status {
    :not_due | :finished => none
    :held_until(time) => {
      late = time - trip.departure(report.progress)
      timekeeping = if late == 0 { "on time" } else { "{late} late" }
      "{bound} is at {stop} until {clock_time(time)}, {timekeeping}"
    }
    :waiting_for_closure => "{bound} is at {stop}, waiting for your closure to end"
    :waiting_for(other) => "{bound} is at {stop}, waiting for {tram_name(other)} to clear the line"
    :ready_to_leave => "{bound} is at {stop}, and ready to leave"
    :running => {
      steps = (report.progress % section_length).with_noun("step", "steps")
      "{bound} is {steps} out of {stop}, towards {trip.last_stop(next_stop(report.progress)).title}"
    }
  }
}
