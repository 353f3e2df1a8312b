// The points of a curve that's still being fitted. There may be too many, and until they become
// points, their handles may be too long or too steep.
import ./curve { Curve, Handle, Point, Progress, Time, max_progress, min_gap, min_progress, whole }
import ./motion { Segment }
import ./spot { Spot, from_thousandths, to_thousandths }

pub type Style = smooth | straight

// `before` and `after` are the reaches of its handles. Straight segments only use its place.
pub data Knot { time: Time, progress: Progress, slope: Int = 0, before: Int = 1, after: Int = 1 }

fn Style.handles(self, from: Knot, to: Knot) -> (Handle, Handle) {
  width = to.time - from.time
  if self == :smooth {
    return (Handle.within(width, from.after, from.slope), Handle.within(width, to.before, to.slope))
  }

  slope = to_thousandths(F64(to.progress - from.progress) / F64(width))
  handle = Handle.within(width, width / 3, slope)
  (handle, handle)
}

pub fn Style.segment(self, from: Knot, to: Knot) -> Segment {
  (leaving, arriving) = @handles(from, to)
  Segment(
    Point { time: from.time, progress: from.progress, leaving },
    Point { time: to.time, progress: to.progress, arriving },
  )
}

// Returns none if there are too many knots.
pub fn Style.curve(self, knots: [Knot]) -> Curve? {
  var points = knots.map(knot => Point { time: knot.time, progress: knot.progress })
  for i in 1..knots.size {
    (leaving, arriving) = @handles(knots[i - 1], knots[i])
    points[i - 1].leaving = leaving
    points[i].arriving = arriving
    points[i].is_linked = self == :smooth and i < knots.size - 1
  }

  Curve.through(points)
}

// Returns a still knot at the nearest place that's allowed.
pub fn Knot.near(spot: Spot) -> Knot {
  Knot {
    time: to_thousandths(spot.time).clamp(0, whole),
    progress: to_thousandths(spot.progress).clamp(min_progress, max_progress),
  }
}

pub fn Knot.spot(self) -> Spot {
  Spot { time: from_thousandths(@time), progress: from_thousandths(@progress) }
}

pub fn are_spaced(knots: [Knot]) -> Bool {
  for i in 1..knots.size {
    if knots[i].time - knots[i - 1].time < min_gap { return false }
  }

  true
}
