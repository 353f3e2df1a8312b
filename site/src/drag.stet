// A drag that's under way. Each move starts again from the curve as it was when the drag began, so
// a handle that's squeezed on the way springs back, and rounding errors don't build up.
import ./curve { Curve }
import ./grip { Grip }
import ./scale { Scale }
import ./spot { Spot }

// A hand that moves less than this was only clicking.
const click_pixels = 3.0
const snap_pixels = 3.0

// Where the pointer is, in pixels from the top left corner of a graph of this size.
pub data Pointer { x: F64, y: F64, width: F64, height: F64 }

pub type Drag {
  original: Curve,
  pressed_at: Pointer,
  pub readonly grip: Grip,
  pub readonly has_moved: Bool = false,
  pub readonly curve: Curve,
}

pub fn Drag.new(curve: Curve, grip: Grip, pressed_at: Pointer) -> Drag {
  Drag { original: curve, grip, pressed_at, curve }
}

// The press that begins a drag also finishes any entry in a field, which may change the curve. So a
// drag that hasn't moved yet carries on from the new curve, unless a point has come or gone.
pub fn Drag.carried_to(self, curve: Curve) -> Drag? {
  if @has_moved or curve.points.size != @original.points.size { return none }
  Drag(curve, @grip, @pressed_at)
}

pub fn Drag.move_to(edit self, pointer: Pointer, scale: Scale) {
  (right, up) = (pointer.x - @pressed_at.x, @pressed_at.y - pointer.y)
  if not @has_moved and right.hypot(up) < click_pixels { return }
  @has_moved = true

  per_pixel = scale.span() / pointer.height
  wanted = @grip.spot(@original).moved(right / pointer.width, up * per_pixel)
  in_view = Spot {
    time: wanted.time.clamp(0.0, 1.0),
    progress: wanted.progress.clamp(scale.low, scale.high),
  }

  @curve = @grip.pulled(@original, in_view, snap: snap_pixels * per_pixel)
}
