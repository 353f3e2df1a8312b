// Adds a point on a curve, and keeps the curve's shape.
import ./curve { Curve, Handle, Point, Side, max_points, max_progress, min_gap, min_progress }
import ./motion { Motion, Segment }
import ./spot { from_thousandths, to_thousandths }

// The most that adding a point may change the progress at any moment.
const max_change = 0.005

// Why a point wasn't added.
pub table PointRefusal | message: Str {
  full                 | "A curve can have at most {max_points} points."
  crowded              | "That's too close in time to another point."
  reshapes             | "A point there would change the curve's shape."
}

// Returns the new curve, and the index of the point at that time. If one point can't keep the
// shape, a second comes with it.
pub fn at_time(curve: Curve, time: Int) -> (Curve, Int) {
  claim if succeeds { result.0.points[result.1].time == time }
  claim if succeeds {
    any end in 1..curve.points.size {
      only_divides(curve.points, result.0.points, end)
        and Motion(curve).is_surely_within(
          Motion(result.0),
          0.005,
          F64(curve.points[end - 1].time) / 1000.0,
          F64(curve.points[end].time) / 1000.0,
        )
    }
  }

  if curve.points.size == max_points { fail PointRefusal.full }
  index =
    curve.points.find_where(point => point.time > time - min_gap) else fail PointRefusal.crowded
  if index == 0 or curve.points[index].time < time + min_gap { fail PointRefusal.crowded }

  (from, to) = (curve.points[index - 1], curve.points[index])
  var alone = cut(curve, index, [time])
  for side in Side.all { fit_reach(edit alone, index, side, curve) }

  if keeps_shape(curve, alone, from.time, to.time) { return (alone, index) }
  if curve.points.size + 2 > max_points { fail PointRefusal.reshapes }
  for second in second_times(from, to, time) {
    paired = cut(curve, index, [min(time, second), max(time, second)])
    if keeps_shape(curve, paired, from.time, to.time) {
      return (paired, if second < time { index + 1 } else { index })
    }
  }

  fail PointRefusal.reshapes
}

// One or two smooth points have come into the segment that ends at `end`, and all else is as it
// was, but for the reach of that segment's handles. So no jolt is made or changed.
spec fn only_divides(was: [Point], now: [Point], end: Int) -> Bool {
  added = now.size - was.size
  1 <= added <= 2
    and 0 < end < was.size
    and (every i in end..end + added { now[i].is_linked })
    and (every i, point in was {
      kept = now[if i < end { i } else { i + added }]
      kept.time == point.time
        and kept.progress == point.progress
        and kept.arriving.slope == point.arriving.slope
        and kept.leaving.slope == point.leaving.slope
        and (i == end or kept.arriving.reach == point.arriving.reach)
        and (i == end - 1 or kept.leaving.reach == point.leaving.reach)
    })
}

pub fn middle_of_widest_segment(curve: Curve) -> Int {
  times = curve.points.map(point => point.time)
  spans = List.filled_by(times.size - 1, i => (times[i], times[i + 1]))
  (from, to) = spans.max_by(span => span.1 - span.0) else panic("a curve has a segment")
  (from + to) / 2
}

// Returns every time that a second point could have. A segment is sharpest where its time moves
// slowest, and a cut there leaves the handles most room, so those come first.
fn second_times(from: Point, to: Point, time: Int) -> List<Int> {
  clock = Segment(from, to).time
  List
    .filled_by(to.time - from.time, i => from.time + i)
    .filter(second => [from.time, time, to.time].all(taken => (second - taken).abs() >= min_gap))
    .sorted_by(second => clock.rate(clock.solve(from_thousandths(second))))
}

// A short, steep handle's tip moves far when its reach is rounded. The handle that faces it can
// often make up for that, so this gives it the nearest reach that keeps the shape, if any does.
fn fit_reach(edit divided: Curve, index: Int, side: Side, original: Curve) {
  claim divided.points.size == old divided.points.size
  claim every i, was in old divided.points {
    now = divided.points[i]
    if i == index { now.time == was.time and now.is_linked == was.is_linked } else { now == was }
  }

  handle = divided.points[index].handle(side)
  end = if side == :arriving { index } else { index + 1 }
  (from, to) = (divided.points[end - 1].time, divided.points[end].time)
  reaches = List.filled_by(to - from - 1, i => i + 1)
  var trial = copy divided
  for reach in reaches.sorted_by(reach => (reach - handle.reach).abs()) {
    trial.set_handle(index, side, reach, handle.slope)
    if keeps_shape(original, trial, from, to) {
      divided = trial
      return
    }
  }
}

fn keeps_shape(curve: Curve, divided: Curve, from: Int, to: Int) -> Bool {
  Motion(curve)
    .is_surely_within(Motion(divided), max_change, from_thousandths(from), from_thousandths(to))
}

// Puts points at these times in the segment that ends at `index`. That changes the shape wherever a
// figure has to be rounded or cut short.
fn cut(curve: Curve, index: Int, times: [Int]) -> Curve {
  require 1 <= times.size <= 2
  claim only_divides(curve.points, result.points, index)
  claim every i, time in times { result.points[index + i].time == time }

  parts = divide(curve.points[index - 1], curve.points[index], times)
  points = curve.points[..index - 1] + parts + curve.points[index + 1..]
  Curve.through(points) else panic("each handle was fitted to its segment")
}

// Each part of a Bézier has handles in proportion to its share of `u`.
fn divide(from: Point, to: Point, times: [Int]) -> List<Point> {
  segment = Segment(from, to)
  places = [0.0] + times.map(time => segment.time.solve(from_thousandths(time))) + [1.0]
  var points = [from] + times.map(time => point_on(segment, time)) + [to]
  for i in 1..points.size {
    (width, third) = (points[i].time - points[i - 1].time, (places[i] - places[i - 1]) / 3.0)
    leaving = to_thousandths(segment.time.rate(places[i - 1]) * third)
    arriving = to_thousandths(segment.time.rate(places[i]) * third)
    points[i - 1].leaving = Handle.within(width, leaving, points[i - 1].leaving.slope)
    points[i].arriving = Handle.within(width, arriving, points[i].arriving.slope)
  }

  points
}

// Returns the nearest smooth point that's allowed, whose handles have yet to be given their reach.
fn point_on(segment: Segment, time: Int) -> Point {
  u = segment.time.solve(from_thousandths(time))
  progress = to_thousandths(segment.progress.at(u)).clamp(min_progress, max_progress)
  handle = Handle.within(min_gap, 1, to_thousandths(segment.speed(u)))
  Point { time, progress, arriving: handle, leaving: handle, is_linked: true }
}
