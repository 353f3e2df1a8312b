// SVG paths for the graphs. Each is drawn in thousandths, with its heights negated, since SVG's
// y axis points down.
import ./curve { Curve, Point }
import ./figures
import ./forward
import ./motion { Motion }
import ./spot { Spot }

pub fn of_curve(curve: Curve) -> Text {
  spec points = curve.points
  claim result.bytes
    == "M0,0".bytes
      + range_list(1, points.size).flat_map(i => segment(points[i - 1], points[i]).bytes)

  var path = "M0,0"
  for i in 1..curve.points.size { path.add(segment(curve.points[i - 1], curve.points[i])) }

  path
}

// The times that are drawn are the very ones that are proved to run forward.
fn segment(from: Point, to: Point) -> Text {
  spec times = forward.control_times(from, to)
  spec drawn = heights(from, to)
  claim result == " C{times.1},{drawn.0} {times.2},{drawn.1} {times.3},{drawn.2}"

  (second, third, last) = heights(from, to)
  (leaves_until, arrives_from) = (from.time + from.leaving.reach, to.time - to.arriving.reach)
  " C{leaves_until},{second} {arrives_from},{third} {to.time},{last}"
}

fn heights(from: Point, to: Point) -> (Text, Text, Text) {
  (
    thousandths(-Spot.of_handle(from, :leaving).progress),
    thousandths(-Spot.of_handle(to, :arriving).progress),
    thousandths(-Spot.of_point(to).progress),
  )
}

pub fn of_motion(motion: Motion) -> Text {
  var path = "M{coordinates(motion.segments[0].spot(0.0))}"
  for piece in motion.segments {
    (from, to) = (piece.spot(0.0), piece.spot(1.0))
    leaving = from.moved(piece.time.rate(0.0) / 3.0, piece.progress.rate(0.0) / 3.0)
    arriving = to.moved(piece.time.rate(1.0) / -3.0, piece.progress.rate(1.0) / -3.0)
    path.add(" C{coordinates(leaving)} {coordinates(arriving)} {coordinates(to)}")
  }

  path
}

pub fn through(spots: [Spot]) -> Text { "M{spots.map(coordinates).join(" L")}" }

// The same for a graph of something other than progress.
pub fn through_pairs(pairs: [(F64, F64)]) -> Text {
  "M{pairs.map(((time, height)) => pair(time, height)).join(" L")}"
}

// A line with no length and round ends is a dot, which stays round however the graph is stretched.
pub fn dots(spots: [Spot]) -> Text { spots.map(spot => "M{coordinates(spot)} h0").join(" ") }

fn coordinates(spot: Spot) -> Text { pair(spot.time, spot.progress) }

fn pair(time: F64, height: F64) -> Text { "{thousandths(time)},{thousandths(-height)}" }

fn thousandths(fraction: F64) -> Text { figures.short(fraction * 1000.0, 2) }
