// The pages of text: the briefing, the timetable, the help and her pay.
import extra/tui { Run }
import ./closures { closure_minutes, closures_per_day }
import ./depot
import ./journal { tram_name }
import ./masonry
import ./palette
import ./senses
import ./shift { Shift }
import ./timetable { Heading, clock_time, full_speed, shift_end, shift_start, slow_speed }
import ./viaduct { Section, last_step, section_length }
import ./week { Day, Week, bounty_per_stone, crowns_per_fine, wage_per_fast_section }

fn heading(text: Str) -> Run { Run { text, style: palette.heading } }

fn prose(text: Str) -> Run { Run { text } }

// An empty paragraph would take up no row.
const gap = Run { text: " " }

table weather(day: Day) -> Str {
  :monday    => "A thin mist lies in the valley, and the trams are nearly on time."
  :tuesday   => "The mist has climbed the piers overnight, and the rails are greasy."
  :wednesday => "It's market day, so every stop is a scrum of baskets and geese."
  :thursday  => "The fog has settled in. The depot has stopped apologizing."
  :friday    => "You can hardly see your own hammer, and every tram they own is out."
}

const introduction: Text = """
  Walk the viaduct and tap for loose stones. Each step and each tap takes a
  minute, in which a tram can cover three steps. There's no room for both of
  you, except in an alcove (∩) or on a platform (⌂).

  A tick over an alcove means that you're sure to get there first. When you
  can't be sure, read the signals, listen to the rails or phone the depot.

  On a platform, b has the depot close a section to trams, {closures_per_day} times a day. It
  stays closed for {closure_minutes} minutes, or until you next step onto a platform. A
  tram that's already in it runs on.
  """

const terms_of_pay: Text = """
  Each loose stone that you find earns {bounty_per_stone} crowns.
  Each section that trams can take at full speed earns {wage_per_fast_section} a day.
  Forcing a tram to stop costs {crowns_per_fine}. Until you're next in shelter, that covers
  every tram going the same way.
  """

pub fn briefing(current: Week) -> List<Run> {
  day = current.day
  var lines: List<Run> = [heading("THE VIADUCT INSPECTOR: {day.title}"), gap]
  if day == :monday {
    lines += [prose(introduction), gap, prose(terms_of_pay), gap]
  }

  hours = "{clock_time(shift_start)} to {clock_time(shift_end)}"
  lines.push(prose(weather(day)))
  lines.push(prose("You can see {day.visibility} steps."))
  lines.push(prose("You start at {day.start.title}, and work from {hours}."))
  if current.slow_sections.is_empty() { return lines }
  lines
    + [gap, prose("The stones that you missed are still loose. Trams must go slowly here:")]
    + slow_orders(current.slow_sections)
}

fn slow_orders(sections: [Section]) -> List<Run> {
  sections.map(section => Run { text: "  {section.title()}", style: palette.warning })
}

// The printed timetable has a row for each tram, with its stops in the order that it calls at them.
pub fn printed_timetable(today: Shift) -> List<Run> {
  title = "TIMETABLE  It's now {clock_time(today.now())}. A tram may leave late, but never early."
  var lines: List<Run> = [heading(title)]
  for direction in Heading.all {
    lines.push(gap)
    for index, tram in today.reckoning.trams {
      if tram.trip.heading == direction { lines.push(timetable_row(today, index)) }
    }
  }

  lines + [gap, prose("A faint row is a tram that you know has finished.")]
}

fn timetable_row(today: Shift, index: Size) -> Run {
  // A row is only faint if its tram really has finished.
  claim if result.style == palette.faint { today.truth().trams[index].progress == last_step }

  tram = today.reckoning.trams[index]
  var row = tram_name(index).pad_end(6)
  for progress in 0..=last_step by section_length {
    time = clock_time(tram.trip.due_at(progress))
    row.add("{time.pad_start(6)} {tram.trip.last_stop(progress).title.pad_end(6)}")
  }

  has_finished = tram.certain() == last_step
  Run { text: row, style: if has_finished { palette.faint } else { palette.plain } }
}

const key_help: Text = """
  ← →    Walk. At the Junction, ↓ leads to the low line.
  Space  Tap. This sounds {masonry.tap_reach} stones each way, and finds one underfoot.
  l      Listen to the rails, for trams within {senses.earshot} steps. Sheds are silent.
  t      Telephone the depot from a platform ({depot.call_minutes} minutes). It knows where
         every tram is, and how long it will be held there.
  b      Close a section to trams, from a platform ({depot.call_minutes} minutes, {closures_per_day} a day).
         None enters for {closure_minutes} minutes, or until you step onto a platform.
  w      Wait.     s  Walk all the way to the nearest safe shelter.
  r      Rest in shelter until something happens. Any key stops it.
  Tab    Read the timetable (no time).     c  Clock off early.     q  Quit.
  """

const picture_help: Text = """
  @      You.   ■3►  Tram No. 3.   › ‹  A tram might be here (◊ either way).
  ∩ ⌂    An alcove and a platform, where trams can pass you.
  ✓ ×    You're sure to reach this alcove first, or you're not.
  ○ ●    A signal: the section that it stands in is clear, or has a tram.
  ░ █    A stone that's untested, and one that rang true.
  ? X    A stone that may be loose, and one that you've chalked.

  Trams cover {full_speed} steps a minute, or {slow_speed} under a slow order. A section only takes
  one at a time, so a late tram holds up the one that it should meet. The
  ticks don't count on that, but you can.
  """

pub fn help() -> List<Run> {
  keys = [heading("KEYS  Each takes a minute, unless it says otherwise."), prose(key_help)]
  keys + [heading("THE PICTURE"), prose(picture_help)]
}

pub fn payslip(current: Week) -> List<Run> {
  slip = current.payslip()
  var lines: List<Run> = [
    heading("PAYSLIP: {slip.day.title}"),
    gap,
    account("{slip.fast_sections.with_noun("section", "sections")} at full speed", slip.wage()),
    account("{slip.stones_found.with_noun("loose stone", "loose stones")} found", slip.bounty()),
    account("{slip.fine_count.with_noun("tram", "trams")} forced to stop", -slip.fines()),
    Run { ..account("Crowns for the day", slip.total()), style: palette.heading },
    gap,
  ]

  missed = current.shift.masonry.loose
  if missed.is_empty() {
    lines.push(Run {
      text: "Not a loose stone is left. The night tram rides like silk.",
      style: palette.safe,
    })

    return lines
  }

  stones = missed.size.with_noun("loose stone", "loose stones")
  lines.push(prose("The night tram jolts over {stones} that you missed. Slow orders:"))
  lines + slow_orders(week.sections_with(missed))
}

fn account(label: Str, crowns: Int) -> Run {
  prose("  {label.pad_end(30)}{"{crowns}".pad_start(6)}")
}

// A perfect week pays 286 crowns.
table verdict(crowns: Int) -> Str {
  286..     => "Flawless. The company puts your name on the keystone."
  270..=285 => "You're made Chief Inspector, with a new hammer."
  240..=269 => "A sound week's work. The drivers have started to wave."
  180..=239 => "The viaduct is still standing, and so are you."
  0..=179   => "The company wonders whether you'd prefer the ticket office."
  else      => "You owe the company money. The drivers have a name for you."
}

pub fn end_of_week(current: Week, seed: u32) -> List<Run> {
  days = current.payslips().map(slip => {
    account(
      "{slip.day.title.pad_end(11)}{slip.stones_found} found, {slip.fine_count} stopped",
      slip.total(),
    )
  })

  ending = [
    Run { ..account("Crowns for the week", current.total_pay()), style: palette.heading },
    gap,
    prose(verdict(current.total_pay())),
    gap,
    Run { text: "To try this week again, start with --seed {seed}.", style: palette.faint },
  ]

  [heading("THE END OF THE WEEK"), gap] + days + ending
}
