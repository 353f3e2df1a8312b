import ./curve { Time }
import ./joins
import ./motion { Motion }
import ./presets { Preset }
import ./samples { Sample, one_segment, sharp, tall, traced }

test "a new point leaves a preset's shape as it was, to a fifth of a percent" {
  shape = each(Preset.all).curve()
  time = each(50, 333, 500, 900)
  (divided, index) = at_time(shape, time)
  expect divided.points[index].time == time
  motion = Motion(divided)
  expect traced(shape, 50).all(spot => motion.progress_at(spot.0).is_near(spot.1, 0.002))
}

test "a new point never makes or changes a jolt" (sample: Sample, time: Time) {
  shape = sample.curve()
  if shape.points.size == 24 {
    expect at_time(shape, time) fails PointRefusal.full
    return
  }

  if shape.points.any(point => (point.time - time).abs() < 10) {
    expect at_time(shape, time) fails PointRefusal.crowded
    return
  }

  (divided, index) = at_time(shape, time) catch :reshapes { return }
  expect divided.points[index].time == time

  old_joins = joins.find(shape, 100, 0)
  new_joins = joins.find(divided, 100, 0)
  added = new_joins.filter(join => not old_joins.has(join))
  expect new_joins.filter(join => old_joins.has(join)) == old_joins
  expect 1 <= added.size <= 2 and added.all(join => join.jump == 0)
}

test "a full curve takes no more points" {
  var shape = Preset.ease.curve()
  for _ in 0..22 { shape = at_time(shape, middle_of_widest_segment(shape)).0 }

  expect at_time(shape, middle_of_widest_segment(shape)) fails PointRefusal.full
}

test "a point at 64% leaves a sharp curve's shape as it was" {
  motion = Motion(at_time(sharp(), 640).0)
  expect traced(sharp(), 500).all(spot => motion.progress_at(spot.0).is_near(spot.1, 0.005))
}

test "a point is refused where the curve is higher than a point can be" {
  expect at_time(tall(), 500) fails PointRefusal.reshapes
}

// Each curve's own steps are closest where it's steepest, so both are traced.
fn widest_move(before: Curve, after: Curve) -> F64 {
  var widest = 0.0
  for (shape, motion) in [(before, Motion(after)), (after, Motion(before))] {
    for (time, progress) in traced(shape, 300) {
      widest = max(widest, (motion.progress_at(time) - progress).abs())
    }
  }

  widest
}

test "a new point never moves any curve by more than 0.5%" (sample: Sample, time: Time) {
  shape = sample.curve()
  for chosen in [time, 1000 - time, middle_of_widest_segment(shape)] {
    (divided, _) = at_time(shape, chosen) catch _ { continue }
    expect widest_move(shape, divided) <= 0.005
  }
}

test "every preset and the sharp curve take a point at every whole percent that's free" {
  shape = each(Preset.all.map(preset => preset.curve()) + [sharp()])
  for time in 10..1000 by 10 {
    if shape.points.any(point => point.time == time) { continue }
    (divided, index) = at_time(shape, time)
    expect divided.points[index].time == time and widest_move(shape, divided) <= 0.005
    expect shape == sharp() or divided.points.size == shape.points.size + 1
  }
}

// Waits at zero for all but one of its points, and then rises as the sharp curve does.
fn sharp_with(size: Int) -> Curve {
  handle = Handle { reach: 700, slope: 0 }
  var points = List.filled_by(size - 1, i => Point { time: i * 10, progress: 0 })
  points[size - 2].leaving = handle
  points.push(Point { time: 1000, progress: 1000, arriving: handle })
  Curve.through(points) else panic("these points make a curve")
}

test "a second point may be the 24th, but not the 25th" {
  expect at_time(sharp_with(22), 700).0.points.size == 24
  expect at_time(sharp_with(23), 700) fails PointRefusal.reshapes
  expect at_time(sharp_with(23), 605).0.points.size == 24
}

test "no second point comes where a handle of the first can make up for rounding" {
  // This is cubic-bezier(0, 0.55, 0.45, 1), as nearly as a handle can stand upright.
  shape = one_segment(6, 91_667, 550, 0)
  for time in 50..1000 by 50 {
    (divided, _) = at_time(shape, time)
    expect divided.points.size == 3 and widest_move(shape, divided) <= 0.005
  }
}
