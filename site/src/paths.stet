// SVG paths for the graphs. Each is drawn in thousandths, with its heights negated, since SVG's
// y axis points down.
import ./curve { Curve }
import ./figures
import ./spot { Spot }

pub fn of_curve(curve: Curve) -> Text {
  var path = "M0,0"
  for i in 1..curve.points.size {
    (from, to) = (curve.points[i - 1], curve.points[i])
    spots = [Spot.of_handle(from, :leaving), Spot.of_handle(to, :arriving), Spot.of_point(to)]
    path.add(" C{spots.map(coordinates).join(" ")}")
  }

  path
}

pub fn through(spots: [Spot]) -> Text { "M{spots.map(coordinates).join(" L")}" }

// The same for a graph of something other than progress.
pub fn through_pairs(pairs: [(F64, F64)]) -> Text {
  "M{pairs.map(((time, height)) => pair(time, height)).join(" L")}"
}

// A line with no length and round ends is a dot, which stays round however the graph is stretched.
pub fn dots(spots: [Spot]) -> Text { spots.map(spot => "M{coordinates(spot)} h0").join(" ") }

fn coordinates(spot: Spot) -> Text { pair(spot.time, spot.progress) }

fn pair(time: F64, height: F64) -> Text { "{thousandths(time)},{thousandths(-height)}" }

fn thousandths(fraction: F64) -> Text { figures.short(fraction * 1000.0, 2) }
