// The proof that time never runs backward anywhere along a curve.
//
// A Curve's claims only say where its points and handles are. The two handles of a segment may
// cross, so it isn't obvious that the line between them can't double back. Nothing here is built.
import ./curve { Curve, Point }

// A cubic Bézier's value, `step` of `steps` along it, multiplied by the cube of `steps`.
spec fn bezier(first: Int, second: Int, third: Int, last: Int, step: Int, steps: Int) -> Int {
  rest = steps - step
  first * rest * rest * rest
    + 3 * second * rest * rest * step
    + 3 * third * rest * step * step
    + last * step * step * step
}

// The times of a segment's four control points. paths.stet claims to draw exactly these, and
// played.stet proves that they're the ones that are played.
pub spec fn control_times(from: Point, to: Point) -> (Int, Int, Int, Int) {
  (from.time, from.time + from.leaving.reach, to.time - to.arriving.reach, to.time)
}

spec fn time_along(curve: Curve, segment: Int, step: Int, steps: Int) -> Int {
  require 0 <= segment < curve.points.size - 1

  (first, second, third, last) = control_times(curve.points[segment], curve.points[segment + 1])
  bezier(first, second, third, last, step, steps)
}

// A Curve's claims share `runs_forward` with the code, so this says what they have to mean.
pub proof fn handles_are_inside_segments(curve: Curve, segment: Int) {
  require 0 <= segment < curve.points.size - 1

  spec times = control_times(curve.points[segment], curve.points[segment + 1])
  claim times.0 < times.1 < times.3 and times.0 < times.2 < times.3
}

// However finely a segment is divided, a later step is never at an earlier time.
pub proof fn time_never_runs_backward(
  curve: Curve,
  segment: Int,
  early: Int,
  late: Int,
  steps: Int,
) {
  require 0 <= segment < curve.points.size - 1
  require 0 <= early <= late <= steps
  claim time_along(curve, segment, early, steps) <= time_along(curve, segment, late, steps)

  (first, second, third, last) = control_times(curve.points[segment], curve.points[segment + 1])
  bezier_rises(first, second, third, last, early, late, steps)
}

// The rise between two steps is a weighted sum of the three gaps between the control values. Only
// the middle gap can be negative, and the outer two always outweigh it.
proof fn bezier_rises(
  first: Int,
  second: Int,
  third: Int,
  last: Int,
  early: Int,
  late: Int,
  steps: Int,
) {
  require first <= second <= last and first <= third <= last
  require 0 <= early <= late <= steps
  claim bezier(first, second, third, last, early, steps)
    <= bezier(first, second, third, last, late, steps)

  (early_rest, late_rest) = (steps - early, steps - late)
  opening = squares(early_rest, late_rest)
  middle = early_rest * (2 * early + late) + late_rest * (early + 2 * late)
  closing = squares(early, late)

  // `squares` is never negative, so the outer weights together are at least the middle one.
  prove opening + closing - middle == squares(early_rest - early, late_rest - late)

  weighted = (second - first) * opening + (third - second) * middle + (last - third) * closing
  outer_gaps_outweigh(second - first, third - second, last - third, opening, middle, closing)
  mul_nonnegative(late - early, weighted)

  // That product is the rise.
  prove bezier(first, second, third, last, late, steps)
      - bezier(first, second, third, last, early, steps)
    == (late - early) * weighted
}

spec fn squares(a: Int, b: Int) -> Int { a * a + a * b + b * b }

proof fn outer_gaps_outweigh(
  first_gap: Int,
  middle_gap: Int,
  last_gap: Int,
  opening: Int,
  middle: Int,
  closing: Int,
) {
  require min(first_gap, last_gap) >= max(0, -middle_gap)
  require opening >= 0 and closing >= 0 and 0 <= middle <= opening + closing
  claim first_gap * opening + middle_gap * middle + last_gap * closing >= 0
}
