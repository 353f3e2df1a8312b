// Curves for other tests, and a slow model of them that shares no code with Motion.
import ./curve { Curve, Handle, Point, Progress, Reach, Slope, Time }
import ./presets { Preset }

pub type Index = Int where 0 <= it <= 5

// Each tug moves one point and both of its handles.
pub data Tug { index: Index, time: Time, progress: Progress, arriving: Handle, leaving: Handle }

pub fn tugged(preset: Preset, tugs: [Tug]) -> Curve {
  var shape = preset.curve()
  for tug in tugs {
    shape.move_point(tug.index, tug.time, tug.progress)
    shape.set_handle(tug.index, :arriving, tug.arriving.reach, tug.arriving.slope)
    shape.set_handle(tug.index, :leaving, tug.leaving.reach, tug.leaving.slope)
  }

  shape
}

// This has as many points as a curve may, and swings as far as it may between each two.
pub fn zigzag() -> Curve {
  handle = Handle { reach: 40, slope: 0 }
  var points: List<Point> = [Point { time: 0, progress: 0 }]
  for i in 1..=22 {
    progress = if i % 2 == 0 { -1000 } else { 2000 }
    points.push(Point { time: i * 43, progress, arriving: handle, leaving: handle })
  }

  points.push(Point { time: 1000, progress: 1000 })
  Curve.through(points) else panic("these points make a curve")
}

pub fn one_segment(
  first_reach: Reach,
  first_slope: Slope,
  last_reach: Reach,
  last_slope: Slope,
) -> Curve {
  Curve.through([
    Point { time: 0, progress: 0, leaving: Handle { reach: first_reach, slope: first_slope } },
    Point { time: 1000, progress: 1000, arriving: Handle { reach: last_reach, slope: last_slope } },
  ]) else panic("any two handles fit one segment")
}

// Returns the time and progress at many steps along each segment, by de Casteljau's construction.
pub fn traced(shape: Curve, steps: Int) -> List<(F64, F64)> {
  var spots = List<(F64, F64)>()
  for i in 1..shape.points.size {
    (a, b) = (shape.points[i - 1], shape.points[i])
    times = [a.time, a.time + a.leaving.reach, b.time - b.arriving.reach, b.time]
    heights = [
      a.progress * 1000,
      a.progress * 1000 + a.leaving.reach * a.leaving.slope,
      b.progress * 1000 - b.arriving.reach * b.arriving.slope,
      b.progress * 1000,
    ]
    for step in 0..=steps {
      share = F64(step) / F64(steps)
      spots.push((blend(times, share) / 1e3, blend(heights, share) / 1e6))
    }
  }

  spots
}

fn blend(values: [Int], share: F64) -> F64 {
  if values.size == 1 { return F64(values[0]) }
  (1.0 - share) * blend(values[..values.size - 1], share) + share * blend(values[1..], share)
}
