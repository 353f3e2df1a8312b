// The drag that's under way, if there is one. It has a curve of its own, which only goes into the
// design when it's dropped, so one that's interrupted leaves no trace.
import ./curve { Curve }
import ./drag { Drag, Pointer }
import ./grip { Grip }
import ./scale { Scale }

var drag: Drag? = none

pub live is_under_way = @drag is not none
pub live curve = @drag?.curve

pub fn begin(from: Curve, grip: Grip, pointer: Pointer) { @drag = Drag(from, grip, pointer) }

// Returns what's being dragged, once the pointer has gone too far for a click.
pub fn move_to(pointer: Pointer, scale: Scale) -> Grip? {
  if edit @drag is some(drag) {
    drag.move_to(pointer, scale)
    if drag.has_moved { return drag.grip }
  }

  none
}

pub fn carry_to(changed: Curve) { @drag = @drag?.carried_to(changed) }

pub fn end() { @drag = none }
