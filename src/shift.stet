// One day's work on the viaduct. Nothing moves until the inspector does something.
import ./railway { Railway, Tram }
import ./reckoning { Reckoning }
import ./senses
import ./shelter { Shelter }
import ./timetable { ShiftTime, shift_end }
import ./viaduct { Direction, Place, Stop }

pub type Action = walk(Direction) | wait

pub table Refusal | message: Str {
  shift_over      | "The shift is over."
  no_track        | "There's only fog that way."
  tram_in_the_way | "There's a tram in the way."
}

// Trams are named by their positions in the timetable.
pub type Event = tram_passed(Size) | tram_forced_to_stop(Size)

pub data Entry { time: ShiftTime, event: Event }

pub type Shift {
  railway: Railway,
  pub readonly reckoning: Reckoning,
  pub readonly visibility: Int,  // how many steps she can see
  pub readonly place: Place,
  pub readonly forced_stops: Size = 0,
  pub readonly journal: List<Entry> = [],
  pub readonly first_new_entry: Size = 0,  // where her latest action's entries begin
}
  // No tram ever runs her down.
  claim @place.is_shelter() or every tram in @railway.trams { tram.place() != @place }
  // She never rules out the place where a tram really is.
  claim @reckoning.allows(@railway.trams)

pub fn Shift.new(trams: [Tram], start: Stop, visibility: Int) -> Shift {
  reckoning = Reckoning.new(trams.map(tram => tram.trip))
  Shift { railway: Railway.new(trams), reckoning, visibility, place: start.place() }
}

pub fn Shift.now(self) -> ShiftTime { @railway.now }

pub fn Shift.is_over(self) -> Bool { @now() == shift_end }

// Returns the shelters around her, nearest first.
pub fn Shift.shelters(self) -> List<Shelter> {
  // Each is marked safe only if she'd beat every real tram to each step of the way.
  claim every found in result {
    found.way.start() == @place
      and found.way.end().is_shelter()
      and if found.spare is some(spare) {
        found.way.is_clear(@railway.trams, @now(), @now() + spare)
      }
  }

  shelter.survey(@place, @reckoning, @now())
}

// An action that's refused takes no time.
pub fn Shift.act(edit self, action: Action) {
  if @is_over() { fail Refusal.shift_over }
  entry_count = @journal.size
  match action {
    :walk(direction) => @step_to(@place.neighbor(direction) else fail Refusal.no_track)
    :wait => @pass_minute()
  }

  @first_new_entry = entry_count
}

fn Shift.step_to(edit self, next: Place) {
  if not next.is_shelter() and @railway.trams.any(tram => tram.place() == next) {
    fail Refusal.tram_in_the_way
  }

  @place = next
  @pass_minute()
}

fn Shift.pass_minute(edit self) {
  before = copy @railway.trams
  obstacle = if @place.is_shelter() { none } else { @place }
  @reckoning.advance(@railway.now, obstacle)
  @railway.advance(obstacle)
  @reckoning.learn(senses.look(@railway, @place, @visibility))

  events = what_happened(before, @railway.trams, @place)
  @forced_stops += events.count(event => event is :tram_forced_to_stop(_))
  for event in events { @journal.push(Entry { time: @railway.now, event }) }
}

fn what_happened(before: [Tram], after: [Tram], place: Place) -> List<Event> {
  var events = List<Event>()
  for i, tram in after {
    if tram.brakes == :just_applied { events.push(:tram_forced_to_stop(i)) }
    if tram.trip.progress_to(place) is some(here) and before[i].progress <= here < tram.progress {
      events.push(:tram_passed(i))
    }
  }

  events
}
