// Curves for other tests, and a slow model of them that shares no code with Motion.
import random { Rng }
import ./curve { Curve, Handle, Point, Progress, Reach, Slope, Time }
import ./presets { Preset }

pub type PointCount = Int where 2 <= it <= curve.max_points

// A test that takes one of these is run on generated curves. Any curve at all can be `scattered`.
pub type Sample = tugged(Preset, List<Tug>) | scattered(size: PointCount, seed: u32)

pub fn Sample.curve(self) -> Curve {
  match self {
    :tugged(preset, tugs) => tugged(preset, tugs)
    :scattered(size, seed) => scattered(size, seed)
  }
}

pub type Index = Int where 0 <= it <= 5

// Each tug moves one point and both of its handles.
pub data Tug { index: Index, time: Time, progress: Progress, arriving: Handle, leaving: Handle }

fn tugged(preset: Preset, tugs: [Tug]) -> Curve {
  var shape = preset.curve()
  for tug in tugs {
    shape.move_point(tug.index, tug.time, tug.progress)
    shape.set_handle(tug.index, :arriving, tug.arriving.reach, tug.arriving.slope)
    shape.set_handle(tug.index, :leaving, tug.leaving.reach, tug.leaving.slope)
  }

  shape
}

// Generated lists are short and generated numbers are small, so this draws its own from a seed.
pub fn scattered(size: PointCount, seed: u32) -> Curve {
  var rng = random.stream(seed, size)
  slack = curve.whole - (size - 1) * curve.min_gap
  var delays: List<Int> = [0, slack]
  for _ in 2..size { delays.push(draw(edit rng, 0, slack)) }

  delays.sort()
  times = List.filled_by(size, i => i * curve.min_gap + delays[i])
  steepest = if rng.chance(0.5) { 3000 } else { curve.max_slope }
  var points: List<Point> = [Point { time: 0, progress: 0 }]
  for time in times[1..size - 1] {
    progress = draw(edit rng, curve.min_progress, curve.max_progress)
    points.push(Point { time, progress, is_linked: rng.chance(0.3) })
  }

  points.push(Point { time: curve.whole, progress: curve.whole })
  for i in 1..size {
    width = times[i] - times[i - 1]
    points[i - 1].leaving = draw_handle(edit rng, width, steepest)
    points[i].arriving = draw_handle(edit rng, width, steepest)
    if points[i - 1].is_linked { points[i - 1].leaving.slope = points[i - 1].arriving.slope }
  }

  Curve.through(points) else panic("these points make a curve")
}

fn draw_handle(edit rng: Rng, width: Int, steepest: Int) -> Handle {
  Handle { reach: draw(edit rng, 1, width - 1), slope: draw(edit rng, -steepest, steepest) }
}

// Mistakes gather at the ends of a range, so a quarter of the draws are there.
fn draw(edit rng: Rng, low: Int, high: Int) -> Int {
  match rng.below(8) {
    0 => low
    1 => high
    else => low + rng.below(high - low + 1)
  }
}

test "scattered curves reach every limit, even with all 24 points" {
  shapes = List.filled_by(100, seed => scattered(24, u32(seed)).points)
  expect shapes.all(points => points.size == 24)
  pairs = shapes.flat_map(points => List.filled_by(23, i => (points[i], points[i + 1])))
  expect pairs.any(((a, b)) => b.time - a.time == 10)
  expect pairs.any(((a, b)) => (b.progress - a.progress).abs() == 3000)
  expect pairs.any(((a, b)) => a.leaving.reach + b.arriving.reach == 2 * (b.time - a.time - 1))
  expect pairs.any(((a, _)) => a.leaving == Handle { reach: 1, slope: -100_000 })
  expect pairs.any(((a, b)) => a.is_linked and not b.is_linked)
}

// This has as many points as a curve may, and swings as far as it may between each two.
pub fn zigzag() -> Curve {
  handle = Handle { reach: 40, slope: 0 }
  var points: List<Point> = [Point { time: 0, progress: 0 }]
  for i in 1..=22 {
    progress = if i % 2 == 0 { -1000 } else { 2000 }
    points.push(Point { time: i * 43, progress, arriving: handle, leaving: handle })
  }

  points.push(Point { time: 1000, progress: 1000 })
  Curve.through(points) else panic("these points make a curve")
}

pub fn one_segment(
  first_reach: Reach,
  first_slope: Slope,
  last_reach: Reach,
  last_slope: Slope,
) -> Curve {
  Curve.through([
    Point { time: 0, progress: 0, leaving: Handle { reach: first_reach, slope: first_slope } },
    Point { time: 1000, progress: 1000, arriving: Handle { reach: last_reach, slope: last_slope } },
  ]) else panic("any two handles fit one segment")
}

// cubic-bezier(0.87, 0, 0.13, 1), whose long handles cross.
pub fn sharp() -> Curve { one_segment(870, 0, 870, 0) }

// cubic-bezier(0.3, 4, 0.7, 4), which rises far above where a point can be.
pub fn tall() -> Curve { one_segment(300, 13_333, 300, -10_000) }

// Returns the time and progress at many steps along each segment, by de Casteljau's construction.
pub fn traced(shape: Curve, steps: Int) -> List<(F64, F64)> {
  var spots = List<(F64, F64)>()
  for i in 1..shape.points.size {
    (times, heights) = controls(shape.points[i - 1], shape.points[i])
    for step in 0..=steps {
      share = F64(step) / F64(steps)
      spots.push((blend(times, share) / 1e3, blend(heights, share) / 1e6))
    }
  }

  spots
}

// Returns the time and the speed at a share of the way along a segment. The last line of de
// Casteljau's construction is the tangent there.
pub fn tangent(times: [Int], heights: [Int], share: F64) -> (F64, F64) {
  run = blend(times[1..], share) - blend(times[..3], share)
  rise = blend(heights[1..], share) - blend(heights[..3], share)
  (blend(times, share) / 1e3, rise / run / 1e3)
}

// Returns a segment's control times in thousandths, and its control heights in millionths.
pub fn controls(a: Point, b: Point) -> (List<Int>, List<Int>) {
  times = [a.time, a.time + a.leaving.reach, b.time - b.arriving.reach, b.time]
  heights = [
    a.progress * 1000,
    a.progress * 1000 + a.leaving.reach * a.leaving.slope,
    b.progress * 1000 - b.arriving.reach * b.arriving.slope,
    b.progress * 1000,
  ]
  (times, heights)
}

fn blend(values: [Int], share: F64) -> F64 {
  if values.size == 1 { return F64(values[0]) }
  (1.0 - share) * blend(values[..values.size - 1], share) + share * blend(values[1..], share)
}

// Returns a spring's progress at each millisecond, by small steps of Newton's law.
pub fn released(mass: F64, stiffness: F64, damping: F64, milliseconds: Int) -> List<F64> {
  step = 1e-5
  var places: List<F64> = [0.0], place = 0.0, speed = 0.0
  for _ in 0..milliseconds {
    for _ in 0..100 {
      halfway_place = place + speed * step / 2.0
      halfway_speed = speed + (stiffness * (1.0 - place) - damping * speed) / mass * step / 2.0
      place += halfway_speed * step
      speed += (stiffness * (1.0 - halfway_place) - damping * halfway_speed) / mass * step
    }

    places.push(place)
  }

  places
}

// With a mass of 1, every spring in these ranges has to be imported.
pub type Stiffness = Int where 50 <= it <= 1000
pub type Damping = Int where 10 <= it <= 50
