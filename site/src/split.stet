// Adds a point on a curve, and keeps the curve's shape.
import ./curve { Curve, Handle, Point, max_points, max_progress, min_gap, min_progress }
import ./motion { Motion, Segment }
import ./spot { from_thousandths, to_thousandths }

// The most that adding a point may change the progress at any moment.
const max_change = 0.005

pub table Refusal | message: Str {
  full            | "A curve can have at most 24 points."
  crowded         | "That's too close in time to another point."
  reshapes        | "A point there would change the curve's shape."
}

// Returns the new curve, and the index of the point at that time. If one point can't keep the
// shape, a second comes with it.
pub fn at_time(curve: Curve, time: Int) -> (Curve, Int) {
  if curve.points.size == max_points { fail Refusal.full }
  index = curve.points.find_where(point => point.time > time - min_gap) else fail Refusal.crowded
  if index == 0 or curve.points[index].time < time + min_gap { fail Refusal.crowded }

  if cut(curve, index, [time]) is some(divided) { return (divided, index) }
  for second in second_times(curve.points[index - 1], curve.points[index], time) {
    divided = cut(curve, index, [time, second].sorted()) else continue
    return (divided, if second < time { index + 1 } else { index })
  }

  fail Refusal.reshapes
}

pub fn middle_of_widest_segment(curve: Curve) -> Int {
  times = curve.points.map(point => point.time)
  spans = List.filled_by(times.size - 1, i => (times[i], times[i + 1]))
  (from, to) = spans.max_by(span => span.1 - span.0) else panic("a curve has a segment")
  (from + to) / 2
}

// Returns every time that a second point could have. A segment is sharpest where its time moves
// slowest, and a cut there leaves the handles most room, so those come first.
fn second_times(from: Point, to: Point, time: Int) -> List<Int> {
  clock = Segment(from, to).time
  List
    .filled_by(to.time - from.time, i => from.time + i)
    .filter(second => [from.time, time, to.time].all(taken => (second - taken).abs() >= min_gap))
    .sorted_by(second => clock.rate(clock.solve(from_thousandths(second))))
}

// Puts points at these times in the segment that ends at `index`. Returns none if that makes too
// many, or changes the shape, as it can when a figure has to be rounded or cut short.
fn cut(curve: Curve, index: Int, times: [Int]) -> Curve? {
  (from, to) = (curve.points[index - 1], curve.points[index])
  points = curve.points[..index - 1] + divide(from, to, times) + curve.points[index + 1..]
  divided = try Curve.through(points)
  if keeps_shape(curve, divided, from.time, to.time) { divided } else { none }
}

fn keeps_shape(curve: Curve, divided: Curve, from: Int, to: Int) -> Bool {
  Motion(curve).stays_near(Motion(divided), max_change, from_thousandths(from), from_thousandths(to))
}

// Each part of a Bézier has handles in proportion to its share of `u`.
fn divide(from: Point, to: Point, times: [Int]) -> List<Point> {
  segment = Segment(from, to)
  places = [0.0] + times.map(time => segment.time.solve(from_thousandths(time))) + [1.0]
  var points = [from] + times.map(time => point_on(segment, time)) + [to]
  for i in 1..points.size {
    (width, third) = (points[i].time - points[i - 1].time, (places[i] - places[i - 1]) / 3.0)
    leaving = to_thousandths(segment.time.rate(places[i - 1]) * third)
    arriving = to_thousandths(segment.time.rate(places[i]) * third)
    points[i - 1].leaving = Handle.within(width, leaving, points[i - 1].leaving.slope)
    points[i].arriving = Handle.within(width, arriving, points[i].arriving.slope)
  }

  points
}

// Returns the nearest smooth point that's allowed, whose handles have yet to be given their reach.
fn point_on(segment: Segment, time: Int) -> Point {
  u = segment.time.solve(from_thousandths(time))
  progress = to_thousandths(segment.progress.at(u)).clamp(min_progress, max_progress)
  handle = Handle.within(min_gap, 1, to_thousandths(segment.speed(u)))
  Point { time, progress, arriving: handle, leaving: handle, is_linked: true }
}
