// When the trams could pass the inspector, by her reckoning, and which of them she's warned of.
import ./reckoning { Whereabouts }
import ./shift { Shift }
import ./viaduct { last_step }

// A tram that could pass her within this many minutes is always named or counted.
pub const warning_minutes = 15

pub const max_rows = 4

pub data Approach { index: Size, due: Int, earliest: Int }

pub data Shortlist {
  named: List<Approach>,  // each of these gets a row
  others: Size,           // how many more could pass soon, which take the last row if there are any
}

pub fn shortlist(coming: [Approach], now: Int) -> Shortlist {
  proved require is_soonest_first(coming)

  // Each tram that could pass within 15 minutes is either named or counted.
  claim result.named == coming.first_items(if result.others > 0 { 3 } else { 4 })
  claim result.others
    == coming[result.named.size..].count(approach => approach.earliest <= now + 15)

  limit = now + warning_minutes
  has_room = coming.size <= max_rows or coming[max_rows].earliest > limit
  if has_room {
    return Shortlist { named: coming.first_items(max_rows), others: 0 }
  }

  others = coming[max_rows - 1..].count(approach => approach.earliest <= limit)
  Shortlist { named: coming[..max_rows - 1], others }
}

pub spec fn is_soonest_first(coming: [Approach]) -> Bool {
  every i in 0..coming.size {
    every j in i..coming.size { coming[i].earliest <= coming[j].earliest }
  }
}

// Returns the trams that may yet pass her, starting with the one that could come soonest.
pub fn reckon(today: Shift) -> List<Approach> {
  claim is_soonest_first(result)

  var found = List<Approach>()
  for index, tram in today.reckoning.trams {
    here = tram.trip.progress_to(today.place) else continue

    // At the end of a line, a tram doesn't count as here once it's in its shed.
    unfinished = Whereabouts { ..tram, possible: tram.possible.filter(at => at < last_step) }
    arrival = unfinished.earliest_at(today.place, today.now(), today.closure()) else continue
    due = tram.trip.due_at(here)

    // A tram passes a platform when it leaves, which may be well after it arrives.
    waits_here = today.place.is_stop() and here < last_step
    departure = tram.trip.earliest_departure(here, tram.held_until, today.closure())
    earliest = if waits_here { max(arrival, departure) } else { arrival }
    found.push(Approach { index, due, earliest })
  }

  found.sorted_by(approach => approach.earliest)
}
