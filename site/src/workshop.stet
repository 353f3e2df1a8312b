// The design that's being worked on, and what follows from it.
import ./curve { Curve }
import ./design { Design }
import ./drag { Drag, Pointer }
import ./grip { Grip }
import ./motion { Motion }
import ./presets { Preset }

pub var design = Design.first()

// A drag only changes the design when it ends, so one that's interrupted leaves no trace.
var drag: Drag? = none
var chosen_index = 1

pub live is_dragging = @drag is not none
pub live curve = @drag?.curve else @design.curve
pub live selected = min(@chosen_index, @curve.points.size - 1)
pub live duration = @design.duration
pub live motion = Motion(@curve)

// Every change comes through here. It ends any drag, whose grip may no longer exist.
fn change(next: Design) {
  @drag = none
  @design = next
}

pub fn reshape(next: Curve) { change(Design { ..@design, curve: next }) }

pub fn start_from(preset: Preset) { reshape(preset.curve()) }

pub fn select(index: Int) { @chosen_index = index }

pub fn nudge(grip: Grip, later: F64, higher: F64) {
  reshape(grip.pulled(@curve, grip.spot(@curve).moved(later, higher)))
}

pub fn begin_drag(grip: Grip, pointer: Pointer) {
  @chosen_index = grip.index
  @drag = Drag(@design.curve, grip, pointer)
}

pub fn drag_to(pointer: Pointer) {
  if edit @drag is some(drag) { drag.move_to(pointer) }
}

pub fn end_drag() { reshape(@curve) }

pub fn cancel_drag() { @drag = none }
