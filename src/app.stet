// The state of the interface.
import ./shift { Shift }

pub data App { shift: Shift }

pub fn App.new() -> App { App { shift: Shift.new() } }
