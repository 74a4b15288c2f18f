// Puts the events of a shift into words.
import extra/tui { Run }
import ./palette
import ./senses { Sound }
import ./shift { Event, Shift }
import ./timetable { clock_time }

// Returns the whole journal. Lines from before her latest action are faint.
pub fn lines(today: Shift) -> List<Run> {
  var runs = List<Run>()
  for i, entry in today.journal {
    for line in describe(entry.event) {
      style = if i < today.first_new_entry { palette.faint } else { line.style }
      runs.push(Run { text: "{clock_time(entry.time).pad_start(5)}  {line.text}", style })
    }
  }

  runs
}

pub fn tram_name(index: Size) -> Text { "No. {index + 1}" }

fn describe(event: Event) -> List<Run> {
  match event {
    :tram_passed(index) => [Run { text: "{tram_name(index)} rattles past, its windows streaming." }]
    :tram_forced_to_stop(index) => {
      text = "Brakes shriek. {tram_name(index)} has to stop for you. Get to shelter!"
      [Run { text, style: palette.danger }]
    }
    :listened(west, east) => [describe_sounds(west, east)]
  }
}

fn describe_sounds(west: Sound, east: Sound) -> Run {
  if west.loudness is none and east.loudness is none {
    return Run { text: "The rails are still. There's no tram within {senses.earshot} steps." }
  }

  Run { text: "West: {describe_sound(west)}.  East: {describe_sound(east)}.", style: palette.tram }
}

fn describe_sound(sound: Sound) -> Text {
  loudness = sound.loudness else return "still"
  "{loudness.name}, {loudness.nearest} to {loudness.farthest} steps off"
}
