// The state of the interface, and what the player can do to it.
import ./refusals { Refusal }
import ./shift { Action, Shift }
import ./week { Week }

pub type Page = briefing | on_duty | payslip | end_of_week

// She can read these at any point, and it takes no time.
pub type Leaflet = timetable | help

// These can't be undone, so the player is asked first, and answers yes or no.
pub table Leaving | prompt: Str {
  clock_off       | "Clock off now? Any loose stones that are left will slow the trams. (y/n)"
  quit            | "Quit? The week isn't saved. (y/n)"
}

// Only one is on show at a time, and n or Esc cancels it.
pub type Question =
  | confirm(Leaving)
  | close_which_way  // an arrow answers it

pub fn Question.prompt(self) -> Str {
  match self {
    :confirm(leaving) => leaving.prompt
    :close_which_way => "Close which way? (an arrow, or Esc)"
  }
}

// Returns why it can't be asked now, or none if it can.
fn Question.refusal(self, today: Shift) -> Refusal? {
  match self {
    :confirm(:clock_off) => if today.place.is_stop() { none } else { :not_on_platform }
    :confirm(:quit) => none
    :close_which_way => today.closure_refusal()
  }
}

// A rest that has ended by itself is remembered until her next key, which may have been meant to
// stop it. Its time is by the player's clock, and not the game's.
pub type Resting = no | yes | just_ended(at: Duration)

// An arrow that comes this soon after a rest has ended is taken as meant to stop it.
const reaction_time = 500ms

pub data App {
  seed: u32,
  week: Week,
  page: Page = :briefing,
  leaflet: Leaflet? = none,  // covers the page while it's open
  question: Question? = none,
  refusal: Refusal? = none,        // why the last key did nothing
  is_call_put_away: Bool = false,  // until her next action
  resting: Resting = :no,
}

pub fn App.new(seed: u32) -> App { App { seed, week: Week.new(seed) } }

pub fn App.act(edit self, action: Action) {
  // Nothing that she does today changes today's speeds, not even finding the stone.
  claim if (old @week).keeps_slow_orders() { @week.keeps_slow_orders() }

  @refusal = none
  @week.shift.act(action) catch refusal {
    @refusal = refusal
    return
  }

  @is_call_put_away = false
}

// Passes a minute of a rest, whether it's the first or a later one.
pub fn App.rest(edit self, now: Duration) {
  // Wherever she tries it, resting never costs her a fine or moves her.
  claim @week.shift.fine_count == old @week.shift.fine_count
  claim @week.total_pay() == (old @week).total_pay()
  claim @week.shift.place == old @week.shift.place

  if not @week.shift.place.is_shelter() and not @week.shift.is_over() {
    @refusal = :not_in_shelter
    return
  }

  before = copy @week.shift
  @act(:wait)
  @resting = if ends_rest(before, @week.shift) { :just_ended(now) } else { :yes }
}

// In shelter, a minute's rest leaves everything just as w would, apart from whether she's resting.
pub fn rest_is_waiting(start: App, now: Duration) -> ProofOnly<Bool> {
  claim if start.week.shift.place.is_shelter() { result }

  var rested = copy start, waited = App { ..start, resting: :no }
  rested.rest(now)
  waited.act(:wait)
  proof_only(identical(rested, App { ..waited, resting: rested.resting }))
}

// Whether a minute brought something that she may have been waiting for.
fn ends_rest(before: Shift, after: Shift) -> Bool {
  after.is_over() or after.journal.size > before.journal.size or has_row_turned_safe(before, after)
}

// The SHELTER panel has a row for the nearest shelter each way.
fn has_row_turned_safe(before: Shift, after: Shift) -> Bool {
  earlier = before.nearest_shelters()
  after.nearest_shelters().any(row => {
    row.is_safe() and earlier.any(was => was.way == row.way and not was.is_safe())
  })
}

// Takes note of her first key since a rest ended by itself. Returns true if it's an arrow that was
// just too late to stop the rest, and so mustn't walk her.
pub fn App.leave_rest(edit self, is_arrow: Bool, now: Duration) -> Bool {
  // No time passes, and no pay changes.
  claim identical(@week, old @week)

  is_too_late = is_arrow and @resting is :just_ended(at) and now - at <= reaction_time
  if is_too_late { @refusal = :rest_just_ended }
  @resting = :no
  is_too_late
}

// Puts a long call away, or brings it back.
pub fn App.switch_call(edit self) {
  // No time passes, and no pay changes.
  claim identical(@week, old @week)

  (@is_call_put_away, @refusal) = (not @is_call_put_away, none)
}

pub fn App.ask(edit self, question: Question) {
  // In a window that's too small, q asks its question even during a rest.
  @resting = :no
  @refusal = question.refusal(@week.shift)
  if @refusal is none { @question = question }
}

// Goes on to whatever follows this page. A shift is only left this way once its time is up.
pub fn App.go_on(edit self) {
  match @page {
    :briefing => @page = :on_duty
    :on_duty => if @week.shift.is_over() { @page = :payslip }
    :payslip => match @week.next_day() {
      some(tomorrow) => (@week, @page) = (tomorrow, :briefing)
      none => @page = :end_of_week
    }
    :end_of_week => {}
  }

  @refusal = none
}
