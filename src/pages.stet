// The pages that come before and after a shift.
import extra/tui { Run }
import ./palette
import ./timetable { clock_time, shift_end, shift_start }
import ./viaduct { Section }
import ./week { Day, Week, bounty_per_stone, fine_per_stop, wage_per_fast_section }

fn heading(text: Str) -> Run { Run { text, style: palette.heading } }

fn prose(text: Str) -> Run { Run { text } }

const gap = Run { text: "" }

table weather(day: Day) -> Str {
  :monday    => "A thin mist lies in the valley, and the trams are nearly on time."
  :tuesday   => "The mist has climbed the piers overnight, and the rails are greasy."
  :wednesday => "It's market day, so every stop is a scrum of baskets and geese."
  :thursday  => "The fog has settled in. The depot has stopped apologizing."
  :friday    => "You can hardly see your own hammer, and every tram they own is out."
}

pub fn briefing(current: Week) -> List<Run> {
  day = current.day
  var lines: List<Run> = [heading("THE VIADUCT INSPECTOR: {day.title}"), gap]
  if day == :monday {
    lines += [
      prose(
        "Walk the viaduct and tap for loose stones. Each step and each tap takes a minute, in which a tram can cover three steps. There's no room for both of you, except in an alcove (∩) or on a platform (⌂). A tick over an alcove means that you're sure to get there first. When you can't be sure, read the signals, listen to the rails or telephone the depot."
      ),
      gap,
      prose(
        "You get {bounty_per_stone} crowns for each loose stone, and {wage_per_fast_section} a day for each section that trams can take at full speed. Stopping a tram costs you {fine_per_stop}."
      ),
      gap,
    ]
  }

  lines.push(prose("{weather(day)} You can see {day.visibility} steps."))
  lines.push(
    prose(
      "You start from {day.start.title} at {clock_time(shift_start)}, and have until {clock_time(shift_end)}."
    )
  )
  if current.slow_sections.is_empty() { return lines }
  lines
    + [gap, prose("The stones that you missed are still loose. Trams must go slowly here:")]
    + slow_orders(current.slow_sections)
}

fn slow_orders(sections: [Section]) -> List<Run> {
  sections.map(section => Run {
    text: "  {section.west.title} to {section.east.title}",
    style: palette.warning,
  })
}

pub fn payslip(current: Week) -> List<Run> {
  slip = current.payslip()
  var lines: List<Run> = [
    heading("PAYSLIP: {slip.day.title}"),
    gap,
    account("{slip.fast_sections.with_noun("section", "sections")} at full speed", slip.wage()),
    account("{slip.stones_found.with_noun("loose stone", "loose stones")} found", slip.bounty()),
    account("{slip.forced_stops.with_noun("tram", "trams")} forced to stop", -slip.fines()),
    Run { ..account("Crowns for the day", slip.total()), style: palette.heading },
    gap,
  ]

  missed = current.shift.masonry.loose
  if missed.is_empty() {
    lines.push(Run {
      text: "Not a loose stone is left. The night tram rides like silk.",
      style: palette.safe,
    })

    return lines
  }

  stones = missed.size.with_noun("loose stone", "loose stones")
  lines.push(prose("The night tram jolts over {stones} that you missed. Slow orders go up:"))
  lines + slow_orders(week.sections_with(missed))
}

fn account(label: Str, crowns: Int) -> Run {
  prose("  {label.pad_end(30)}{"{crowns}".pad_start(6)}")
}

// A perfect week pays 260 crowns.
table verdict(crowns: Int) -> Str {
  260..     => "Flawless. The company puts your name on the keystone."
  230..=259 => "You're made Chief Inspector, with a new hammer."
  180..=229 => "A sound week's work. The drivers have started to wave."
  100..=179 => "The viaduct is still standing, and so are you."
  0..=99    => "The company wonders whether you'd prefer the ticket office."
  else      => "You owe the company money. The drivers have a name for you."
}

pub fn end_of_week(current: Week, seed: u32) -> List<Run> {
  days = current.payslips().map(slip => {
    account(
      "{slip.day.title.pad_end(11)}{slip.stones_found} found, {slip.forced_stops} stopped",
      slip.total(),
    )
  })

  ending = [
    Run { ..account("Crowns for the week", current.total_pay()), style: palette.heading },
    gap,
    prose(verdict(current.total_pay())),
    gap,
    Run { text: "To try this week again, start with --seed {seed}.", style: palette.faint },
  ]

  [heading("THE END OF THE WEEK"), gap] + days + ending
}
