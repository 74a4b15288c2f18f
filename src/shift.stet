// One day's work on the viaduct. Nothing moves until the inspector does something.
import ./viaduct { Direction, Place, Stop }

pub type Shift { pub readonly place: Place }

pub fn Shift.new() -> Shift { Shift { place: Stop.depot.place() } }

pub fn Shift.walk(edit self, direction: Direction) {
  @place = @place.neighbor(direction) else return
}
