// The inspector can have the depot close a section to trams. A closure changes no printed time.
import ./timetable { Minute }
import ./viaduct { Section }

pub const closure_minutes = 30
pub const closures_per_day = 3

// No tram may enter this section before `until`.
pub data Closure { section: Section, until: Minute }

pub spec fn in_force(closure: Closure?, now: Int) -> Closure? {
  if closure is some(closed) and now < closed.until { closure } else { none }
}
