// The proofs that the motion which the page plays, in floating point, keeps the exact curve's rules
// to within rounding. Nothing here is built.
import ./curve { Curve, Point, runs_forward }
import ./forward { control_times }
import ./motion { Motion, Segment }

spec fn bezier(first: F64, second: F64, third: F64, last: F64, u: F64) -> F64 {
  rest = 1.0 - u
  first * rest * rest * rest
    + 3.0 * second * rest * rest * u
    + 3.0 * third * rest * u * u
    + last * u * u * u
}

spec fn drawn_time(from: Point, to: Point, u: F64) -> F64 {
  (first, second, third, last) = control_times(from, to)
  bezier(F64(first), F64(second), F64(third), F64(last), u) / 1000.0
}

spec fn played(curve: Curve, index: Int) -> Segment {
  require 0 <= index < curve.points.size - 1

  Motion(curve).segments[index]
}

// All along a segment, the time that's played is the time that's drawn.
pub proof fn played_time_is_drawn_time(curve: Curve, index: Int, u: F64) {
  require 0 <= index < curve.points.size - 1
  require 0.0 <= u <= 1.0

  spec drawn = drawn_time(curve.points[index], curve.points[index + 1], u)
  claim Motion(curve).segments.size == curve.points.size - 1
  claim (played(curve, index).time.at(u) - drawn).abs() <= 1e-13

  segment_follows_controls(curve.points[index], curve.points[index + 1], u)
}

// Rounding can't set the time back by more than a trillionth of the animation.
pub proof fn played_time_never_runs_backward(curve: Curve, index: Int, early: F64, late: F64) {
  require 0 <= index < curve.points.size - 1
  require 0.0 <= early <= late <= 1.0
  claim played(curve, index).time.at(early) <= played(curve, index).time.at(late) + 1e-12

  segment_rises(curve.points[index], curve.points[index + 1], early, late)
}

// Nor can it at a join, since each segment runs from its own point's time to the next one's.
pub proof fn played_segments_meet_at_points(curve: Curve, index: Int) {
  require 0 <= index < curve.points.size - 1

  spec time = played(curve, index).time
  claim (time.at(0.0) - F64(curve.points[index].time) / 1000.0).abs() <= 1e-12
  claim (time.at(1.0) - F64(curve.points[index + 1].time) / 1000.0).abs() <= 1e-12

  segment_follows_controls(curve.points[index], curve.points[index + 1], 1.0)
}

proof fn segment_follows_controls(from: Point, to: Point, u: F64) {
  require runs_forward(from, to) and 0.0 <= u <= 1.0
  claim (Segment(from, to).time.at(u) - drawn_time(from, to, u)).abs() <= 1e-13
}

proof fn segment_rises(from: Point, to: Point, early: F64, late: F64) {
  require runs_forward(from, to) and 0.0 <= early <= late <= 1.0
  claim Segment(from, to).time.at(early) <= Segment(from, to).time.at(late) + 1e-12

  (first, second, third, last) = control_times(from, to)
  bezier_rises(F64(first), F64(second), F64(third), F64(last), early, late)
  segment_follows_controls(from, to, early)
  segment_follows_controls(from, to, late)
}

// This is the argument in forward.stet, with room for rounding at each step.
proof fn bezier_rises(first: F64, second: F64, third: F64, last: F64, early: F64, late: F64) {
  require 0.0 <= first <= second <= last <= 1000.0 and first <= third <= last
  require 0.0 <= early <= late <= 1.0
  claim bezier(first, second, third, last, early)
    <= bezier(first, second, third, last, late) + 5e-10

  (early_rest, late_rest) = (1.0 - early, 1.0 - late)
  opening = squares(early_rest, late_rest)
  middle = early_rest * (2.0 * early + late) + late_rest * (early + 2.0 * late)
  closing = squares(early, late)
  squares_are_not_negative(early_rest - early, late_rest - late)
  prove middle <= opening + closing + 1e-13
  outer_gaps_outweigh(second - first, third - second, last - third, opening, middle, closing)
  weighted = (second - first) * opening + (third - second) * middle + (last - third) * closing
  prove (late - early) * weighted >= -2.1e-10
}

spec fn squares(a: F64, b: F64) -> F64 { a * a + a * b + b * b }

proof fn squares_are_not_negative(a: F64, b: F64) {
  require a.abs() <= 1.0 and b.abs() <= 1.0
  claim squares(a, b) >= -1e-14
}

proof fn outer_gaps_outweigh(
  first_gap: F64,
  middle_gap: F64,
  last_gap: F64,
  opening: F64,
  middle: F64,
  closing: F64,
) {
  require 0.0 <= first_gap <= 1000.0 and 0.0 <= last_gap <= 1000.0 and middle_gap.abs() <= 1000.0
  require first_gap + middle_gap >= -1e-12 and last_gap + middle_gap >= -1e-12
  require 0.0 <= opening <= 4.0 and 0.0 <= closing <= 4.0
  require 0.0 <= middle <= 7.0 and middle <= opening + closing + 1e-13
  claim first_gap * opening + middle_gap * middle + last_gap * closing >= -2e-10
}
