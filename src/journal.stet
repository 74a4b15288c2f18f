// Puts the events of a shift into words.
import extra/tui { Run }
import ./palette
import ./shift { Event, Shift }
import ./timetable { clock_time }

// Returns the whole journal. Lines from before her latest action are faint.
pub fn lines(today: Shift) -> List<Run> {
  var runs = List<Run>()
  for i, entry in today.journal {
    for line in describe(entry.event) {
      style = if i < today.first_new_entry { palette.faint } else { line.style }
      runs.push(Run { text: "{clock_time(entry.time).pad_start(5)}  {line.text}", style })
    }
  }

  runs
}

pub fn tram_name(index: Size) -> Text { "No. {index + 1}" }

fn describe(event: Event) -> List<Run> {
  match event {
    :tram_passed(index) => [Run { text: "{tram_name(index)} rattles past, its windows streaming." }]
    :tram_forced_to_stop(index) => {
      text = "Brakes shriek. {tram_name(index)} has to stop for you. Get to shelter!"
      [Run { text, style: palette.danger }]
    }
  }
}
