// One day's work on the viaduct. Nothing moves until the inspector does something.
import ./closures { Closure, in_force }
import ./depot { Report }
import ./fines { Tally, brakes_tell_the_tally, count_directions, has_run_a_minute }
import ./masonry { Masonry, Tap }
import ./railway { Railway, Tram, are_legal_moves, none_entered, ran_if_free }
import ./reckoning { Reckoning }
import ./refusals { Refusal }
import ./senses { Signal, Sound }
import ./shelter { Shelter, Way, stays_clear, waiting_is_safe }
import ./timetable { Heading, ShiftTime, Trip, shift_end }
import ./viaduct { Direction, Place, Section, Stop }

pub type Action =
  | walk(Direction)
  | wait
  | take_shelter
  | tap
  | listen
  | telephone
  | close(Direction)

// Trams are named by their positions in the timetable.
pub type Event =
  | tram_passed(Size)
  | tram_left_platform(Size)
  | tram_forced_to_stop(Size)
  | tapped(Tap)
  | listened(west: Sound, east: Sound, shed: Stop?)
  | telephoned(List<Report>)
  | section_closed(Closure, occupant: Size?)
  | section_reopened(Section)

pub data Entry { time: ShiftTime, event: Event }

pub type Shift {
  railway: Railway,
  pub readonly reckoning: Reckoning,
  pub readonly masonry: Masonry,
  pub readonly visibility: Int,  // how many steps she can see
  pub readonly place: Place,
  pub readonly fine_count: Size = 0,
  fined_headings: List<Heading> = [],  // since she was last in shelter
  pub readonly journal: List<Entry> = [],
  pub readonly first_new_entry: Size = 0,  // where her latest action's entries begin
  tally: ProofOnly<Tally> = proof_only(Tally { earlier_fines: 0, stopped: [] }),
}
  // No tram ever runs her down.
  claim @place.is_shelter() or every tram in @railway.trams { tram.place() != @place }
  // She never rules out the place where a tram really is.
  claim @reckoning.allows(@railway.trams)
  // Between one shelter and the next she's fined once for each direction in which a tram has to
  // stop, and at no other time.
  claim @fine_count == @tally.fines()
  claim every heading: Heading { @fined_headings.has(heading) == @tally.stopped.has(heading) }

pub fn Shift.new(trams: [Tram], loose: [Place], start: Stop, visibility: Int) -> Shift {
  claim result.truth().trams == trams

  reckoning = Reckoning.new(trams.map(tram => tram.trip))
  Shift {
    railway: Railway.new(trams),
    reckoning,
    masonry: Masonry.new(loose),
    visibility,
    place: start.place(),
  }
}

// Where the trams really are. Only claims can ask, so the screen can't give it away.
pub spec fn Shift.truth(self) -> Railway { @railway }

pub fn Shift.now(self) -> ShiftTime { @railway.now }

pub fn Shift.is_over(self) -> Bool { @now() == shift_end }

pub fn Shift.closure(self) -> Closure? { @railway.closure }

pub fn Shift.closures_left(self) -> Size { @railway.closures_left }

// Returns why she can't have a section closed now, or none if she can.
pub fn Shift.closure_refusal(self) -> Refusal? {
  if @is_over() { return :too_late_to_close }
  if not @place.is_stop() { return :no_telephone }
  if @closure() is not none { return :already_closed }
  if @closures_left() == 0 { :no_closures_left } else { none }
}

pub fn Shift.trip(self, index: Size) -> Trip {
  claim result == @railway.trams[index].trip

  @reckoning.trams[index].trip
}

// Returns the signals that she can see.
pub fn Shift.signals(self) -> List<Signal> {
  claim every signal in result { signal.is_true(@railway) }

  senses.read_signals(@railway, @place, @visibility)
}

// Returns the shelters around her, nearest first.
pub fn Shift.shelters(self) -> List<Shelter> {
  // Each is marked safe only if she'd beat every real tram to each step of the way.
  claim every found in result { found.is_true(@place, @railway) }

  shelter.survey(@place, @reckoning, @now(), @closure())
}

// Returns the nearest shelter in each direction.
pub fn Shift.nearest_shelters(self) -> List<Shelter> {
  claim every found in result { found.is_true(@place, @railway) }

  var nearest = List<Shelter>()
  for found in @shelters() {
    direction = found.way.direction()
    if not nearest.any(nearer => nearer.way.direction() == direction) { nearest.push(found) }
  }

  nearest
}

// An action that's refused takes no time.
pub fn Shift.act(edit self, action: Action) {
  claim if fails { identical(self, old self) }
  claim have_same_trips(old @railway.trams, @railway.trams)

  // No minute is left out of the tally of fines.
  claim never uses Railway.advance except [Shift.pass_minute]

  // Nothing else ends a closure early.
  claim never uses Railway.reopen except [Shift.pass_minute]

  // A closure only begins when she asks, with none in force, and each uses up one of the day's.
  claim if @closure() is not none and @closure() != old @closure() {
    action is :close(_) and old @closure() is none and @closures_left() == old @closures_left() - 1
  } else {
    @closures_left() == old @closures_left()
  }

  // If she may ask, she gets the section that she picked, for 30 minutes from when she hangs up.
  claim if action is :close(direction)
      and (old @place).is_stop()
      and (old @place).neighbor(direction) is some(next)
      and old @closure() is none
      and old @closures_left() > 0
      and old @now() + 2 < shift_end {
    @now() == old @now() + 2
      and @closure() is some(closed)
      and closed.section == next.section()
      and closed.until == @now() + 30
  }

  // A loose stone stays loose until she taps it, and no other comes loose during a shift.
  claim every stone: Place {
    is_tapped = succeeds and action == :tap and stone == @place
    @masonry.loose.has(stone) == ((old @masonry.loose).has(stone) and not is_tapped)
  }

  // She can spend her spare time where she is, and stop no tram.
  claim if action is :wait | :tap | :listen { keeps_spare_time(old self, self) }

  // Nor does she stop one, or find one in her way, if she then walks to shelter a step at a time.
  claim if action is :walk(direction)
      and not (old self).is_over()
      and (old @place).neighbor(direction) is some(next) {
    keeps_ways_clear(old self, self, next)
  }

  if @is_over() { fail Refusal.shift_over }
  entry_count = @journal.size
  match action {
    :walk(direction) => @step_to(@place.neighbor(direction) else fail Refusal.no_track)
    :wait => @stand()
    :take_shelter => @take_shelter()
    :tap => @tap()
    :listen => @listen()
    :telephone => @telephone()
    :close(direction) => @close(direction)
  }

  @first_new_entry = entry_count
}

pub spec fn have_same_trips(before: [Tram], after: [Tram]) -> Bool {
  after.size == before.size and every i in 0..after.size { after[i].trip == before[i].trip }
}

// Whether each way that she didn't yet have to set off on is still clear, and has cost her no fine.
pub spec fn keeps_spare_time(before: Shift, after: Shift) -> Bool {
  every way: Way {
    every set_off: Int {
      if before.can_wait(way, set_off) {
        way.is_clear(after.railway.trams, after.now(), after.closure(), set_off)
          and after.fine_count == before.fine_count
      }
    }
  }
}

spec fn Shift.can_wait(self, way: Way, set_off: Int) -> Bool {
  way.start() == @place
    and @now() < set_off
    and way.is_clear(@railway.trams, @now(), @closure(), set_off)
}

// Whether, for each clear way that began with a step to `next`, she has taken that step without a
// fine, and the rest is still clear.
pub spec fn keeps_ways_clear(before: Shift, after: Shift, next: Place) -> Bool {
  every way: Way {
    if way.from != way.to and before.can_set_off(way) and way.rest().start() == next {
      after.can_set_off(way.rest()) and after.fine_count == before.fine_count
    }
  }
}

spec fn Shift.can_set_off(self, way: Way) -> Bool {
  way.start() == @place
    and way.is_clear(@railway.trams, @now(), @closure(), @now())
    and (@closure() is none or way.is_in_one_section())
}

// Passes a minute where she is.
fn Shift.stand(edit self) {
  claim keeps_spare_time(old self, self)

  @pass_minute(@place)
  prove every way: Way {
    every set_off: Int {
      if (old self).can_wait(way, set_off) {
        way.is_clear(@railway.trams, @now(), @closure(), set_off) and @fine_count == old @fine_count
      }
    }
  } by {
    waiting_is_safe(
      way,
      set_off,
      old @railway.trams,
      @railway.trams,
      old @now(),
      old @closure(),
      obstacle_at(@place),
    )
  }
}

fn Shift.tap(edit self) {
  @stand()
  @record(:tapped(@masonry.tap(@place)))
}

fn Shift.listen(edit self) {
  @stand()
  west = senses.listen(@railway, @place, :west)
  east = senses.listen(@railway, @place, :east)
  @reckoning.learn(west.clues(@place))
  @reckoning.learn(east.clues(@place))
  @record(:listened(west, east, senses.shed_in_earshot(@place)))
}

fn Shift.telephone(edit self) {
  // What she's told is true at the moment when she hangs up.
  claim if succeeds { @ends_with_true_report() }

  if not @place.is_stop() { fail Refusal.no_telephone }
  @stand_through_call()
  @hear_report()
}

// Calls to ask for the section that a step in this direction would take her into.
fn Shift.close(edit self, direction: Direction) {
  // The usual report is true when she hangs up, as it is after any call.
  claim if succeeds { @ends_with_true_report() }

  // So is the news of which tram, if any, is still in the section.
  spec asked_for = (old @place).neighbor(direction)?.section()
  claim if succeeds and not @is_over() {
    @journal.get(@journal.size - 2)?.event is some(:section_closed(closure, occupant))
      and closure == @closure()
      and every i in 0..@railway.trams.size {
        (occupant == i) == (@railway.trams[i].section() == asked_for)
      }
  }

  if @closure_refusal() is some(refusal) { fail refusal }
  section = @place.neighbor(direction)?.section() else fail Refusal.no_track
  @stand_through_call()
  if not @is_over() {
    closure = @railway.close(section)
    @record(:section_closed(closure, @railway.occupant(section)))
  }

  @hear_report()
}

spec fn Shift.ends_with_true_report(self) -> Bool {
  @journal.last()?.event is some(:telephoned(reports)) and depot.are_true(reports, @railway)
}

// The hooter cuts a call short.
fn Shift.stand_through_call(edit self) {
  for _ in 0..depot.call_minutes {
    if not @is_over() { @stand() }
  }
}

fn Shift.hear_report(edit self) {
  reports = depot.report(@railway)
  @reckoning.learn(depot.clues(reports))
  @record(:telephoned(reports))
}

// Walks to the nearest shelter that's marked safe.
fn Shift.take_shelter(edit self) {
  claim @fine_count == old @fine_count
  claim if succeeds { @place.is_shelter() or @is_over() }

  if @place.is_shelter() { fail Refusal.already_sheltered }
  nearest = @shelters().first_where(found => found.is_safe()) else fail Refusal.no_safe_shelter
  @follow(nearest.way)
}

// Walks the whole of a way, by the same steps that the player could take one at a time.
fn Shift.follow(edit self, way: Way) {
  proved require @can_set_off(way)

  // Nothing blocks her, and no tram has to stop for her.
  claim succeeds and (@place == way.end() or @is_over())
  claim @fine_count == old @fine_count
  claim have_same_trips(old @railway.trams, @railway.trams)

  // A closure may end on the way, but none begins.
  claim @closure() is none or @closure() == old @closure()

  var left = way
  while left.from != left.to and not @is_over() {
    // She stands at the start of what's left of the way.
    invariant left.start() == @place and left.end() == way.end()

    // What's left of the way stays clear, and so no step of it costs her anything.
    invariant @can_set_off(left)

    @step_to(left.rest().start())
    left = left.rest()
  }
}

fn Shift.step_to(edit self, next: Place) {
  proved require @place.distance(next) == 1

  claim keeps_ways_clear(old self, self, next)

  // No tram is on the first step of a clear way.
  prove every way: Way {
    if way.from != way.to and @can_set_off(way) {
      way.is_clear_at(way.rest().from, @railway.trams, @now(), @closure(), @now())
    }
  }

  if not next.is_shelter() and @railway.trams.any(tram => tram.place() == next) {
    fail Refusal.tram_in_the_way
  }

  @pass_minute(next)
  prove every way: Way {
    if way.from != way.to and (old self).can_set_off(way) and way.rest().start() == next {
      @can_set_off(way.rest()) and @fine_count == old @fine_count
    }
  } by {
    stays_clear(
      way,
      old @railway.trams,
      @railway.trams,
      old @now(),
      (old self).closure_on_reaching(next),
      obstacle_at(next),
    )
  }
}

// Stepping onto a platform ends a closure before the trams move, but staying on one doesn't.
spec fn Shift.closure_on_reaching(self, next: Place) -> Closure? {
  if next == @place or next.section() is not none { @closure() } else { none }
}

// She spends a minute at `next`, which is where she is or a step away.
fn Shift.pass_minute(edit self, next: Place) {
  // She doesn't walk into a tram.
  proved require @place.distance(next) <= 1
  proved require next.is_shelter() or every tram in @railway.trams { tram.place() != next }

  spec closure = (old self).closure_on_reaching(next)
  claim @tally == (old @tally).after_minute(old @railway, @railway, next)
  claim @place == next and @now() == old @now() + 1
  claim are_legal_moves(old @railway.trams, @railway.trams, old @now(), closure, obstacle_at(next))
  claim if every tram in @railway.trams { tram.brakes == :off } { @fine_count == old @fine_count }

  // A closure keeps trams out until its time is up or she steps onto a platform, and no longer.
  claim none_entered(closure, old @railway.trams, @railway.trams)
  claim every i in 0..@railway.trams.size {
    ran_if_free(old @railway.trams, @railway.trams, i, old @now(), closure, obstacle_at(next))
  }

  claim @closure() == in_force(closure, @now()) and @closures_left() == old @closures_left()

  before = copy @railway
  @move_to(next)
  @run_trams()
  fined = @charge_fines(before)
  @record_minute(before, fined)
  @look_around()
}

// Stepping onto a platform ends her closure.
fn Shift.move_to(edit self, next: Place) {
  proved require next.is_shelter() or every tram in @railway.trams { tram.place() != next }

  if next != @place and next.is_stop() { @railway.reopen() }
  @place = next
}

// Runs the trams for a minute, and her reckoning of them.
fn Shift.run_trams(edit self) {
  obstacle = obstacle_at(@place)
  @reckoning.advance(@railway.now, @railway.closure, obstacle)
  @railway.advance(obstacle)

  // Her reckoning has allowed for every move that the trams could have made.
  prove @reckoning.allows(@railway.trams)
}

// Fines her for the minute since `before`, and returns the trams that the fines are for.
fn Shift.charge_fines(edit self, before: Railway) -> List<Size> {
  proved require has_run_a_minute(before, @railway, @place)

  if @place.is_shelter() { @fined_headings.clear() }
  fined = newly_stopped(@railway.trams, edit @fined_headings)
  @fine_count += fined.size

  // Going by the brakes comes to the same as going by the rule.
  proof brakes_tell_the_tally(@tally, before, @railway, @place)
  @tally = proof_only(@tally.after_minute(before, @railway, @place))
  fined
}

// Writes the minute since `before` in the journal.
fn Shift.record_minute(edit self, before: Railway, fined: [Size]) {
  if before.closure is some(ended) and @closure() is none {
    @record(:section_reopened(ended.section))
  }

  for event in what_happened(before.trams, @railway.trams, @place, fined) {
    // She knows where this tram is even if it's in its shed, or already lost in the fog.
    if event is :tram_passed(i) | :tram_left_platform(i) | :tram_forced_to_stop(i) {
      @reckoning.learn([:tram_at(i, @railway.trams[i].progress)])
    }

    @record(event)
  }
}

fn Shift.look_around(edit self) {
  @reckoning.learn(senses.look(@railway, @place, @visibility))
  @reckoning.learn(@signals().map(signal => signal.clue()))
}

fn Shift.record(edit self, take event: Event) { @journal.push(Entry { time: @railway.now, event }) }

fn obstacle_at(place: Place) -> Place? {
  if place.is_shelter() { none } else { place }
}

// Returns the first tram that's braking in each direction that isn't in `headings`, and adds those.
fn newly_stopped(trams: [Tram], edit headings: List<Heading>) -> List<Size> {
  claim every heading: Heading {
    headings.has(heading)
      == ((old headings).has(heading)
        or any tram in trams { tram.brakes == :on and tram.trip.heading == heading })
  }

  claim result.size == count_directions(headings) - count_directions(old headings)

  var stopped = List<Size>()
  for i, tram in trams {
    if tram.brakes == :on and not headings.has(tram.trip.heading) {
      headings.push(tram.trip.heading)
      stopped.push(i)
    }
  }

  stopped
}

fn what_happened(before: [Tram], after: [Tram], place: Place, fined: [Size]) -> List<Event> {
  var events = List<Event>()
  for i, tram in after {
    if fined.has(i) { events.push(:tram_forced_to_stop(i)) }
    if tram.trip.progress_to(place) is some(here) and before[i].progress <= here < tram.progress {
      events.push(if place.is_stop() { :tram_left_platform(i) } else { :tram_passed(i) })
    }
  }

  events
}
