// Joins are flagged by their stored slopes. This proves that those are the speeds which the motion
// really has on their two sides, as it's played in floating point. Nothing here is built.
import ./cubic { Cubic }
import ./curve { Curve, Handle, Point, runs_forward }
import ./motion { Motion, Segment }
import ./spot { Spot }

pub proof fn played_speeds_are_the_slopes(curve: Curve, index: Int) {
  require 0 <= index < curve.points.size - 1

  spec segment = Motion(curve).segments[index]
  claim is_speed_of(segment.speed(0.0), curve.points[index].leaving)
  claim is_speed_of(segment.speed(1.0), curve.points[index + 1].arriving)

  segment_has_slopes(curve.points[index], curve.points[index + 1])
}

// This allows a thousandth of the least difference between two slopes.
spec fn is_speed_of(speed: F64, handle: Handle) -> Bool { (speed - slope(handle)).abs() <= 1e-6 }

spec fn slope(handle: Handle) -> F64 { F64(handle.slope) / 1000.0 }

// At each end, a Bézier's rates are three times its handle's rise and run.
proof fn segment_has_slopes(from: Point, to: Point) {
  require runs_forward(from, to)
  claim is_speed_of(Segment(from, to).speed(0.0), from.leaving)
  claim is_speed_of(Segment(from, to).speed(1.0), to.arriving)

  (a, b) = (Spot.of_point(from), Spot.of_handle(from, :leaving))
  (c, d) = (Spot.of_handle(to, :arriving), Spot.of_point(to))
  rates_at_ends(a.time, b.time, c.time, d.time)
  rates_at_ends(a.progress, b.progress, c.progress, d.progress)
  tips_are_along_slopes(from)
  tips_are_along_slopes(to)
  (across, up) = (Segment(from, to).time, Segment(from, to).progress)
  (leaving, arriving) = (slope(from.leaving), slope(to.arriving))
  ratio_is_slope(up.rate(0.0), across.rate(0.0), b.progress - a.progress, b.time - a.time, leaving)
  ratio_is_slope(up.rate(1.0), across.rate(1.0), d.progress - c.progress, d.time - c.time, arriving)
}

proof fn rates_at_ends(first: F64, second: F64, third: F64, last: F64) {
  require first.abs() <= 110.0 and second.abs() <= 110.0
  require third.abs() <= 110.0 and last.abs() <= 110.0

  spec cubic = Cubic.bezier(first, second, third, last)
  claim (cubic.rate(0.0) - 3.0 * (second - first)).abs() <= 6e-12
  claim (cubic.rate(1.0) - 3.0 * (last - third)).abs() <= 6e-12
}

// A handle reaches at least a thousandth, so dividing by its run can't magnify an error by much.
spec fn is_along(rise: F64, run: F64, steepness: F64) -> Bool {
  0.0009 <= run <= 1.1 and rise.abs() <= 110.0 and (rise - steepness * run).abs() <= 1e-12
}

proof fn tips_are_along_slopes(point: Point) {
  spec before = Spot.of_handle(point, :arriving)
  spec at = Spot.of_point(point)
  spec after = Spot.of_handle(point, :leaving)
  claim is_along(at.progress - before.progress, at.time - before.time, slope(point.arriving))
  claim is_along(after.progress - at.progress, after.time - at.time, slope(point.leaving))
}

proof fn ratio_is_slope(progress_rate: F64, time_rate: F64, rise: F64, run: F64, steepness: F64) {
  require is_along(rise, run, steepness) and steepness.abs() <= 101.0
  require (progress_rate - 3.0 * rise).abs() <= 6e-12 and (time_rate - 3.0 * run).abs() <= 6e-12
  claim (progress_rate / time_rate - steepness).abs() <= 1e-6
}
