// Finds the jolts in a curve, which are the joins where its speed suddenly changes.
//
// Every point is a join. That includes the start and the finish, which join the motion to rest.
import ./curve { Curve, Point, Slope, Time }
import ./duration { Milliseconds }

pub const max_limit = 10_000

// Speeds are in percent of the way per second, so a shorter animation has harder jolts.
pub type JoltLimit = Int where 0 <= it <= max_limit

// `before` and `after` are the speeds on the two sides, to the nearest whole number. `jump` is
// their difference, rounded up so that a flagged join never seems to be within the limit.
pub data Join { time: Time, before: Int, after: Int, jump: Int, is_flagged: Bool }

// The exact speed at a slope is `100 * slope / duration`, so this multiplies through by the
// duration.
spec fn speeds_differ_by_more(point: Point, duration: Int, limit: Int) -> Bool {
  (before, after) = (100 * point.arriving.slope, 100 * point.leaving.slope)
  after - before > limit * duration or before - after > limit * duration
}

// A shown speed is within a half of the exact one.
spec fn is_nearest_speed(shown: Int, slope: Int, duration: Int) -> Bool {
  -duration <= 2 * (shown * duration - 100 * slope) <= duration
}

// Returns a join for each of the curve's points, in their order.
pub fn find(curve: Curve, duration: Milliseconds, limit: JoltLimit) -> List<Join> {
  claim result.size == curve.points.size
  claim every i, point in curve.points {
    result[i].is_flagged == speeds_differ_by_more(point, duration, limit)
  }

  // A join is at its point's time, and its jump is the least limit that wouldn't flag it.
  claim every i, point in curve.points {
    result[i].time == point.time
      and is_nearest_speed(result[i].before, point.arriving.slope, duration)
      and is_nearest_speed(result[i].after, point.leaving.slope, duration)
      and speeds_differ_by_more(point, duration, result[i].jump - 1)
      and not speeds_differ_by_more(point, duration, result[i].jump)
  }

  // The motion comes from rest and goes to rest, and a join's three figures agree but for rounding.
  claim result[0].before == 0 and result[result.size - 1].after == 0
  claim every join in result { ((join.after - join.before).abs() - join.jump).abs() <= 1 }

  // The figure beside a flag never contradicts it, and a point that's kept smooth is never flagged.
  claim every join in result { join.is_flagged == (join.jump > limit) }
  claim every i, point in curve.points { not (point.is_linked and result[i].is_flagged) }

  curve.points.map(point => measure(point, duration, limit))
}

fn measure(point: Point, duration: Milliseconds, limit: JoltLimit) -> Join {
  jump = ((point.leaving.slope - point.arriving.slope).abs() * 100).ceil_div(duration)
  Join {
    time: point.time,
    before: speed(point.arriving.slope, duration),
    after: speed(point.leaving.slope, duration),
    jump,
    is_flagged: jump > limit,
  }
}

pub fn speed(slope: Slope, duration: Milliseconds) -> Int {
  claim is_nearest_speed(result, slope, duration)

  size = (slope.abs() * 100 + duration / 2) / duration
  if slope < 0 { -size } else { size }
}
