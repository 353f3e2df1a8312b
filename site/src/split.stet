// Adds a point on a curve, and changes its shape as little as the rules allow.
import ./curve { Curve, Handle, Point, max_points, max_progress, min_gap, min_progress }
import ./motion { Segment }
import ./spot { from_thousandths, to_thousandths }

pub table Refusal | message: Str {
  full            | "A curve can have at most 24 points."
  crowded         | "That's too close in time to another point."
}

// Returns the new curve, and the index of the new point.
pub fn at_time(curve: Curve, time: Int) -> (Curve, Int) {
  if curve.points.size == max_points { fail Refusal.full }
  index = curve.points.find_where(point => point.time > time - min_gap) else fail Refusal.crowded
  if index == 0 or curve.points[index].time < time + min_gap { fail Refusal.crowded }

  three = divide(curve.points[index - 1], curve.points[index], time)
  points = curve.points[..index - 1] + three + curve.points[index + 1..]
  (Curve.through(points) else panic("each handle was fitted to its segment"), index)
}

pub fn middle_of_widest_segment(curve: Curve) -> Int {
  times = curve.points.map(point => point.time)
  spans = List.filled_by(times.size - 1, i => (times[i], times[i + 1]))
  (from, to) = spans.max_by(span => span.1 - span.0) else panic("a curve has a segment")
  (from + to) / 2
}

// When a Bézier is cut at `u`, the handles of the two parts shrink by `u` and by `1 - u`.
fn divide(take from: Point, take to: Point, time: Int) -> List<Point> {
  segment = Segment(from, to)
  u = segment.time.solve(from_thousandths(time))
  (before, after) = (time - from.time, to.time - time)
  (run, slope) = (segment.time.rate(u) / 3.0, to_thousandths(segment.speed(u)))
  middle = Point {
    time,
    progress: to_thousandths(segment.progress.at(u)).clamp(min_progress, max_progress),
    arriving: Handle.within(before, to_thousandths(run * u), slope),
    leaving: Handle.within(after, to_thousandths(run * (1.0 - u)), slope),
    is_linked: true,
  }

  from.leaving = shrunk(from.leaving, u, before)
  to.arriving = shrunk(to.arriving, 1.0 - u, after)
  [from, middle, to]
}

fn shrunk(handle: Handle, share: F64, width: Int) -> Handle {
  Handle.within(width, to_thousandths(from_thousandths(handle.reach) * share), handle.slope)
}
