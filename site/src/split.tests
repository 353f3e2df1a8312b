import ./curve { Time }
import ./joins
import ./motion { Motion }
import ./presets { Preset }
import ./samples { Sample, one_segment, traced }

test "a new point leaves a preset's shape as it was, to a fifth of a percent" {
  shape = each(Preset.all).curve()
  time = each(50, 333, 500, 900)
  (divided, index) = at_time(shape, time)
  expect divided.points[index].time == time
  motion = Motion(divided)
  expect traced(shape, 50).all(spot => motion.progress_at(spot.0).is_near(spot.1, 0.002))
}

test "a new point never makes or changes a jolt" (sample: Sample, time: Time) {
  shape = sample.curve()
  if shape.points.size == 24 {
    expect at_time(shape, time) fails Refusal.full
    return
  }

  if shape.points.any(point => (point.time - time).abs() < 10) {
    expect at_time(shape, time) fails Refusal.crowded
    return
  }

  (divided, index) = at_time(shape, time)
  var expected = joins.find(shape, 100, 0).map(join => join.jump)
  expected.insert(index, 0)
  expect joins.find(divided, 100, 0).map(join => join.jump) == expected
}

test "a full curve takes no more points" {
  var shape = Preset.ease.curve()
  for _ in 0..22 { shape = at_time(shape, middle_of_widest_segment(shape)).0 }

  expect at_time(shape, middle_of_widest_segment(shape)) fails Refusal.full
}

// cubic-bezier(0.87, 0, 0.13, 1), whose long handles cross.
fn sharp() -> Curve { one_segment(870, 0, 870, 0) }

// cubic-bezier(0.3, 4, 0.7, 4), which rises far above where a point can be.
fn tall() -> Curve { one_segment(300, 13_333, 300, -10_000) }

test "a point at 64% leaves a sharp curve's shape as it was" {
  motion = Motion(at_time(sharp(), 640).0)
  expect traced(sharp(), 500).all(spot => motion.progress_at(spot.0).is_near(spot.1, 0.005))
}

test "a point is refused where the curve is higher than a point can be" {
  expect at_time(tall(), 500) fails _
}

// Each curve's own steps are closest where it's steepest, so both are traced.
fn widest_move(before: Curve, after: Curve) -> F64 {
  var widest = 0.0
  for (shape, motion) in [(before, Motion(after)), (after, Motion(before))] {
    for (time, progress) in traced(shape, 300) {
      widest = max(widest, (motion.progress_at(time) - progress).abs())
    }
  }

  widest
}

test "a new point never moves any curve by more than 0.5%" (sample: Sample, time: Time) {
  shape = sample.curve()
  for chosen in [time, 1000 - time, middle_of_widest_segment(shape)] {
    (divided, _) = at_time(shape, chosen) catch _ { continue }
    expect widest_move(shape, divided) <= 0.005
  }
}
