import ./outing { after_each_action }
import ./week { Day }

test "the list names or counts each tram that could pass within 15 minutes, and wastes no row" {
  after_each_action(each(Day.all), (out, _) => {
    var frame = Frame.new((40, 2 * height))
    draw_approaching(edit frame, out.shift)
    rows = frame.text().trim_end().lines()[1..].map(row => "{row}")

    reckoned = approaches(out.shift)
    soon = reckoned.count(approach => approach.earliest - out.shift.now() <= 15)
    named = reckoned.first_items(if soon > 4 { 3 } else { 4 })
    for row, approach in named { expect rows[row].starts_with("No. {approach.index + 1} ") }
    expect rows[named.size..].join("\n")
      == if soon > 4 { "and {soon - 3} more within 15 min" } else { "" }

    // So no tram that's coming soon is left out for one that isn't.
    expect reckoned.map(approach => approach.earliest).is_sorted()
  })
}
