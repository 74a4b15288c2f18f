// What the depot says when the inspector telephones.
import ./railway { Railway, Tram }
import ./senses { Clue }
import ./timetable { Minute, Progress, is_at_stop }
import ./viaduct { last_step }

pub const call_minutes = 2

// The depot knows whether a tram will start late once it's due within this many minutes.
const notice = 16

pub type Status =
  | not_due
  | held_until(Minute)
  | waiting_for_closure
  | waiting_for(index: Size)  // another tram is in the section ahead
  | ready_to_leave
  | running
  | finished

pub data Report { progress: Progress, status: Status }

pub spec fn Report.is_true(self, tram: Tram, railway: Railway) -> Bool {
  is_standing = is_at_stop(tram.progress) and tram.progress < last_step
  is_ready = is_standing and tram.held_until <= railway.now
  is_shut_out = railway.closure is some(closed) and closed.section == tram.section_ahead()
  is_status_true = match @status {
    :not_due => tram.progress == 0 and railway.now + notice < tram.trip.start
    :held_until(time) => is_standing and railway.now < time and time == tram.held_until
    :waiting_for_closure => is_ready and is_shut_out
    :waiting_for(other) => is_ready
      and not is_shut_out
      and other < railway.trams.size
      and railway.trams[other].section() == tram.section_ahead()
    :ready_to_leave => is_ready
      and not is_shut_out
      and every other in railway.trams { other.section() != tram.section_ahead() }
    :running => tram.section() is not none
    :finished => tram.progress == last_step
  }

  @progress == tram.progress and is_status_true
}

// Whether there's a true report for each tram, in the timetable's order.
pub spec fn are_true(reports: [Report], railway: Railway) -> Bool {
  reports.size == railway.trams.size
    and every i in 0..reports.size { reports[i].is_true(railway.trams[i], railway) }
}

pub fn report(railway: Railway) -> List<Report> {
  claim are_true(result, railway)

  railway.trams.map(tram => Report { progress: tram.progress, status: status_of(tram, railway) })
}

fn status_of(tram: Tram, railway: Railway) -> Status {
  ahead = tram.section_ahead() else return :finished
  if not is_at_stop(tram.progress) { return :running }
  if tram.progress == 0 and tram.trip.start > railway.now + notice { return :not_due }
  if tram.held_until > railway.now { return :held_until(tram.held_until) }
  if railway.closure?.section == ahead { return :waiting_for_closure }
  if railway.occupant(ahead) is some(other) { :waiting_for(other) } else { :ready_to_leave }
}

pub fn clues(reports: [Report]) -> List<Clue> {
  claim every railway: Railway {
    if are_true(reports, railway) {
      every clue in result { clue.is_true(railway) }
    }
  }

  var found = List<Clue>()
  for i, told in reports {
    found.push(:tram_at(i, told.progress))
    if told.status is :held_until(time) { found.push(:tram_held(i, time)) }
  }

  found
}
