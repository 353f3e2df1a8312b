import random
import ./formats { Format }
import ./parsing
import ./presets { Preset }
import ./samples { Damping, Stiffness, released, traced }
import ./stops { Stops }
import ./tokens

// Returns none unless the page's own measurement passes the curve.
fn found(text: Str, style: Style = :smooth) -> Curve? {
  easing = parsing.easing_in(tokens.of(text))
  shape = try propose(easing, style)
  if Motion(shape).is_within_or_at(easing.motion(), 0.01) { shape } else { none }
}

fn fitted(text: Str, style: Style = :smooth) -> Curve {
  found(text, style: style) else panic("no curve was found for {text}")
}

// The slow model of an easing is many spots with straight lines between them. This returns the
// furthest that either it or the traced curve has a spot from the other's lines.
fn slow_gap(shape: Curve, model: [(F64, F64)]) -> F64 {
  drawn = traced(shape, 300)
  max(furthest_spot(drawn, model), furthest_spot(model, drawn))
}

fn furthest_spot(spots: [(F64, F64)], lines: [(F64, F64)]) -> F64 {
  var widest = 0.0, end = 1
  for (time, progress) in spots {
    while end < lines.size - 1 and lines[end].0 < time { end += 1 }

    ((early, low), (late, high)) = (lines[end - 1], lines[end])
    widest = max(widest, (low + (high - low) * (time - early) / (late - early) - progress).abs())
  }

  widest
}

// That's 1%, and a little for the model's own straight lines.
const allowed = 0.01005

fn is_smooth(shape: Curve) -> Bool {
  shape.points[1..shape.points.size - 1].all(point => point.is_linked)
}

fn end_slopes(shape: Curve) -> (Int, Int) {
  (shape.points[0].leaving.slope, shape.points[shape.points.size - 1].arriving.slope)
}

fn places(shape: Curve) -> List<(Int, Int)> {
  shape.points.map(point => (Int(point.time), Int(point.progress)))
}

fn bezier_model(x1: F64, y1: F64, x2: F64, y2: F64) -> List<(F64, F64)> {
  List.filled_by(5001, i => {
    (u, v) = (F64(i) / 5000.0, F64(5000 - i) / 5000.0)
    (3.0 * u * v * (v * x1 + u * x2) + u * u * u, 3.0 * u * v * (v * y1 + u * y2) + u * u * u)
  })
}

test "a keyword gives two points, with its true speeds" {
  shapes = ["linear", "ease", "ease-in", "ease-out", "ease-in-out"].map(name => fitted(name))
  expect shapes.all(shape => shape.points.size == 2) and shapes[0] == Preset.steady.curve()
  expect shapes.map(end_slopes) == [(1000, 1000), (400, 0), (0, 1724), (1724, 0), (0, 0)]
}

// These are in hundredths.
type Across = Int where 5 <= it <= 95
type Up = Int where -100 <= it <= 200

test "an ordinary Bézier gives two points, with its own handles" (
  a: Across,
  b: Up,
  c: Across,
  d: Up,
) {
  (x1, y1, x2, y2) = (F64(a) / 100.0, F64(b) / 100.0, F64(c) / 100.0, F64(d) / 100.0)
  shape = fitted("cubic-bezier({x1}, {y1}, {x2}, {y2})", style: :straight)
  expect shape.points.size == 2 and slow_gap(shape, bezier_model(x1, y1, x2, y2)) <= 0.001
  (first, last) = end_slopes(shape)
  expect 2 * (first * a - 1000 * b).abs() <= a
  expect 2 * (last * (100 - c) - 1000 * (100 - d)).abs() <= 100 - c
}

test "Béziers that stand upright are followed, from the steepest speed allowed" {
  (x1, y1, x2, y2, slopes) = each(
    (0.0, 0.55, 0.45, 1.0, (100_000, 0)),
    (0.55, 0.0, 1.0, 0.45, (0, 100_000)),
    (0.0, 0.0, 0.0, 1.0, (100_000, 0)),
    (0.0, 1.0, 1.0, 0.0, (100_000, 100_000)),
    (0.0, 0.2, 0.9, 0.5, (100_000, 5000)),
    (0.2, 0.0, 0.0, 1.0, (0, 0)),
  )
  shape = fitted("cubic-bezier({x1}, {y1}, {x2}, {y2})")
  expect slow_gap(shape, bezier_model(x1, y1, x2, y2)) <= allowed
  expect end_slopes(shape) == slopes and is_smooth(shape) and shape.points.size <= 4
}

test "an extreme Bézier is only passed if it's within 1%" {
  (xs, ys) = ([0.0, 0.004, 0.5, 1.0], [-1.0, 0.0, 0.4, 1.0])
  (x1, y1, x2, y2) = (each(xs), each(ys), each(xs), each(ys))
  if found("cubic-bezier({x1}, {y1}, {x2}, {y2})") is some(shape) {
    expect slow_gap(shape, bezier_model(x1, y1, x2, y2)) <= allowed and is_smooth(shape)
  }
}

fn expect_true_spring(stiffness: F64, damping: F64) {
  shape = fitted("spring(1, {stiffness}, {damping})", style: :straight)
  heights = released(1.0, stiffness, damping, 7000)
  length = 1 + (heights.find_last_where(it => (it - 1.0).abs() > 0.001) else panic("it moves"))
  expect slow_gap(shape, List.filled_by(length + 1, i => (F64(i) / F64(length), heights[i])))
    <= allowed
  expect is_smooth(shape) and end_slopes(shape) == (0, 0)
  for i in 1..length {
    is_turn = (heights[i] > heights[i - 1]) != (heights[i + 1] > heights[i])
    if not is_turn or (heights[i] - 1.0).abs() <= 0.01 { continue }

    // The model only knows a turn's time to half a millisecond.
    expect shape.points.any(
      point => point.leaving.slope == 0
        and 2 * (point.time * length - 1000 * i).abs() <= length + 1000
        and F64(point.progress).is_near(heights[i] * 1000.0, 0.6)
    )
  }
}

test "a spring has no jolt, and a still point on each turn" (
  stiffness: Stiffness,
  damping: Damping,
) {
  expect_true_spring(F64(stiffness), F64(damping))
}

test "so have the stiffest, the slackest and some that are far bouncier" {
  expect_true_spring(each(50.0, 1000.0), each(6.0, 10.0, 50.0))
}

fn is_straight(shape: Curve) -> Bool {
  points = shape.points
  List.filled_by(points.size - 1, i => (points[i], points[i + 1])).all(((from, to)) => {
    (width, rise) = (to.time - from.time, to.progress - from.progress)
    from.leaving.slope == to.arriving.slope
      and 2 * (to.arriving.slope * width - 1000 * rise).abs() <= width
  })
}

fn as_stops(model: [(F64, F64)]) -> Text {
  "linear({model.map(((time, progress)) => "{progress} {time * 100.0}%").join(", ")})"
}

fn expect_follows(shape: Curve, model: [(F64, F64)], style: Style) {
  expect slow_gap(shape, model) <= allowed
  expect if style == :smooth { is_smooth(shape) } else { is_straight(shape) }
}

test "every preset's export is followed both ways, at every tolerance" {
  exported = Stops.following(each(Preset.all).curve(), each(1..=50))
  for style in Style.all {
    shape = fitted(Format.css.write(exported, 600), style: style)
    expect_follows(shape, exported.spots().map(spot => (spot.time, spot.progress)), style)
    expect style == :straight or shape.points.size <= 12
  }
}

test "smoothing puts a point on each peak and dip, and rounds a corner off" {
  spring = fitted(Format.css.write(Stops.following(Preset.spring.curve(), 1), 600))
  expect places(spring)[1..4] == [(220, 1300), (430, 890), (630, 1040)]
  ledge = fitted("linear(0, 0.25 25% 75%, 1)").points
  expect ledge.size == 4 and ledge[1..3].all(it => min(it.arriving.reach, it.leaving.reach) >= 10)
}

test "stops that can all be points are exactly the straight curve's, and can be smoothed" (
  seed: u32,
) {
  var rng = random.new(seed), wanted: List<(Int, Int)> = [(0, 0)], time = 0
  for _ in 0..22 {
    time += 10 + rng.below(2) * rng.below(140)
    if time <= 990 { wanted.push((time, rng.below(1001))) }
  }

  wanted.push((1000, 1000))
  model = wanted.map(place => (F64(place.0) / 1000.0, F64(place.1) / 1000.0))
  shape = fitted(as_stops(model), style: :straight)
  expect places(shape) == wanted and is_straight(shape)
  if found(as_stops(model)) is some(smooth) { expect_follows(smooth, model, :smooth) }
}

test "a stop in line with its neighbors is kept, and one between thousandths is rounded" {
  expect places(fitted("linear(0, 0.25, 0.5, 1)", style: :straight))
    == [(0, 0), (333, 250), (667, 500), (1000, 1000)]
}

test "stops that are too close together, or that jump a little, are followed both ways" {
  (later, higher) = each((0.503, 0.525), (0.5, 0.515))
  (model, style) = ([(0.0, 0.0), (0.5, 0.5), (later, higher), (1.0, 1.0)], each(Style.all))
  expect_follows(fitted(as_stops(model), style: style), model, style)
}

test "500 noisy stops are followed both ways, by few points" {
  var rng = random.new(each(1..=3))
  model = List.filled_by(500, i => {
    time = F64(i) / 499.0
    (time, 1.0 - (-7.0 * time).exp() * (14.0 * time).cos() + (rng.float() - 0.5) * 0.006)
  })

  style = each(Style.all)
  shape = fitted(as_stops(model), style: style)
  expect_follows(shape, model, style)
  expect style == :straight or shape.points.size <= 8
}
