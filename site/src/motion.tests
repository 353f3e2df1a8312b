import random
import ./presets { Preset }
import ./samples { Sample, controls, one_segment, tangent, traced }

test "Ease matches CSS's ease-in-out" {
  motion = Motion(Preset.ease.curve())
  expect motion.progress_at(0.25).to_fixed(4) == "0.1292"
  expect motion.top_speed().speed.is_near(1.0 / 0.58, 1e-9)
}

test "a curve that only touches its target doesn't overshoot" {
  expect Motion(each(Preset.ease, Preset.bounce, Preset.steady).curve()).overshoot() is none
}

test "a peak between two points is found" {
  // This is the well-known "back" easing, which was tuned to overshoot by a tenth.
  peak = Motion(one_segment(333, 4706, 333, 0)).overshoot() else panic("it overshoots")
  expect (peak.time.to_fixed(2), peak.progress.to_fixed(3)) == ("0.58", "1.100")
}

test "the motion settles when it last enters the band, and touching its edge isn't leaving it" {
  expect Motion(Preset.steady.curve()).settling_time(0.05).is_near(0.95, 1e-9)

  // The spring peaks at exactly 104% at 0.63.
  spring = Motion(Preset.spring.curve())
  expect 0.43 < spring.settling_time(0.04) < 0.55
  expect 0.63 < spring.settling_time(0.039) < 0.66
}

test "progress matches a slow model, in which time only goes forward" (sample: Sample) {
  shape = sample.curve()
  motion = Motion(shape)
  var latest = 0.0
  for (time, progress) in traced(shape, 40) {
    expect time >= latest
    expect motion.progress_at(time).is_near(progress, 1e-7)
    latest = time
  }
}

test "the measures match a slow model" (sample: Sample) {
  shape = sample.curve()
  (motion, spots) = (Motion(shape), traced(shape, 4000))
  highest = spots.map(spot => spot.1).max() else panic("there are spots")
  expect (motion.overshoot()?.progress else 1.0).is_near(highest, 1e-4)
  if motion.overshoot() is some(peak) {
    expect motion.progress_at(peak.time).is_near(peak.progress, 1e-7)
  }

  outside = spots.find_last_where(spot => (spot.1 - 1.0).abs() > 0.0205) else panic("0 is outside")
  expect spots[outside].0 - 1e-9 <= motion.settling_time(0.0205) <= spots[outside + 1].0 + 1e-9

  // The average speed over a stretch can't be more than the top speed.
  top = motion.top_speed().speed.abs()
  for i in 1..spots.size {
    expect (spots[i].1 - spots[i - 1].1).abs() <= top * (spots[i].0 - spots[i - 1].0) + 1e-9
  }
}

// The claims about stops rest on this measurement, so it's tried on lines that they'd never choose.
fn expect_true_gaps(shape: Curve, seed: u32) {
  (motion, spots) = (Motion(shape), traced(shape, 4000))
  var rng = random.new(seed)
  for _ in 0..10 {
    first = rng.below(spots.size - 2)
    last = min(first + 2 + rng.below(12_000), spots.size - 1)
    from = Spot { time: spots[first].0, progress: spots[first].1 + rng.normal() / 100.0 }
    to = Spot { time: spots[last].0, progress: spots[last].1 + rng.normal() / 100.0 }
    gaps = spots[first..=last].map(((time, progress)) => {
      share = (time - from.time) / (to.time - from.time)
      ((1.0 - share) * from.progress + share * to.progress - progress).abs()
    })

    widest = gaps.max() else panic("there are spots")

    // The model's steps can fall a little to each side of a peak.
    expect widest - 1e-7 <= motion.gap_from_line(from, to) <= widest + 2e-4
  }
}

test "the gap from any line matches a slow model" (sample: Sample, seed: u32) {
  expect_true_gaps(sample.curve(), seed)
}

test "the gap from a line is right where long, steep handles cross" {
  expect_true_gaps(one_segment(999, each(42_467, 100_000), 999, 100_000), u32(each(0..20)))
}

// Returns the slow model's top speed, in either direction. A peak can be far narrower than a step,
// so this closes in on each one.
fn fastest(shape: Curve) -> F64 {
  var top = 0.0
  for i in 1..shape.points.size {
    (times, heights) = controls(shape.points[i - 1], shape.points[i])
    speeds = List.filled_by(501, step => tangent(times, heights, F64(step) / 500.0).1.abs())
    for step, speed in speeds {
      (before, after) = (max(step - 1, 0), min(step + 1, 500))
      if speed < speeds[before] or speed < speeds[after] { continue }
      top = max(top, peak_between(times, heights, F64(before) / 500.0, F64(after) / 500.0))
    }

    top = max(top, max(speeds[0], speeds[500]))
  }

  top
}

fn peak_between(times: [Int], heights: [Int], from: F64, to: F64) -> F64 {
  var low = from, high = to
  for _ in 0..60 {
    (early, late) = ((2.0 * low + high) / 3.0, (low + 2.0 * high) / 3.0)
    is_rising = tangent(times, heights, early).1.abs() < tangent(times, heights, late).1.abs()
    if is_rising { low = early } else { high = late }
  }

  tangent(times, heights, low).1.abs()
}

// Whether the slow model has this speed at this time. At a join, either side will do.
fn is_true_reading(shape: Curve, reading: Reading) -> Bool {
  for i in 1..shape.points.size {
    (times, heights) = controls(shape.points[i - 1], shape.points[i])
    if not F64(times[0]) - 1e-9 <= reading.time * 1e3 <= F64(times[3]) + 1e-9 { continue }
    var low = 0.0, high = 1.0
    for _ in 0..50 {
      middle = (low + high) / 2.0
      if tangent(times, heights, middle).0 < reading.time { low = middle } else { high = middle }
    }

    if is_same_speed(reading.speed, tangent(times, heights, low).1) { return true }
  }

  false
}

fn is_same_speed(a: F64, b: F64) -> Bool { a.is_near(b, 1e-6 * (1.0 + b.abs())) }

fn expect_true_top_speed(shape: Curve) {
  top = Motion(shape).top_speed()
  expect is_same_speed(top.speed.abs(), fastest(shape))
  expect is_true_reading(shape, top)
}

test "the top speed is neither too low nor too high, and is reached when it says" (sample: Sample) {
  expect_true_top_speed(sample.curve())
}

test "the top speed is right on the sharpest curves" {
  expect_true_top_speed(
    one_segment(each(1, 999), each(-100_000, 0, 100_000), each(1, 999), each(-100_000, 0, 100_000))
  )
}

test "the graphed speeds are in order, and they and the playhead's are true" (sample: Sample) {
  (shape, motion) = (sample.curve(), Motion(sample.curve()))
  var latest = 0.0
  for reading in motion.speeds() {
    expect reading.time >= latest - 1e-12 and is_true_reading(shape, reading)
    expect is_true_reading(shape, Reading { ..reading, speed: motion.speed_at(reading.time) })
    latest = reading.time
  }

  expect latest.is_near(1.0, 1e-12)
}

// Adding a point rests on this measurement, so it's tried just on each side of the true distance.
test "how near two motions stay matches a slow model" (sample: Sample, seed: u32) {
  shape = sample.curve()
  var rng = random.new(seed), bent = copy shape
  index = rng.below(shape.points.size - 1)
  handle = shape.points[index].leaving
  bent.set_handle(index, :leaving, handle.reach + rng.below(5) - 2, handle.slope + rng.below(99))

  (motion, other) = (Motion(shape), Motion(bent))
  gaps = traced(shape, 2000).map(spot => (other.progress_at(spot.0) - spot.1).abs())
    + traced(bent, 2000).map(spot => (motion.progress_at(spot.0) - spot.1).abs())
  widest = gaps.max() else panic("there are spots")
  expect motion.is_surely_within(other, widest * 1.01 + 1e-4, 0.0, 1.0)
  expect not motion.is_surely_within(other, widest - 1e-7, 0.0, 1.0)
}

// Each curve's own steps are closest where it's steepest, so both are traced.
test "the widest gap between any two curves matches a slow model" (one: Sample, another: Sample) {
  (motion, other) = (Motion(one.curve()), Motion(another.curve()))
  gaps = traced(one.curve(), 1000).map(spot => (other.progress_at(spot.0) - spot.1).abs())
    + traced(another.curve(), 1000).map(spot => (motion.progress_at(spot.0) - spot.1).abs())
  widest = gaps.max() else panic("there are spots")
  expect widest - 2e-6 <= motion.widest_gap(other) <= widest * 1.001 + 1e-5
  expect motion.is_within_or_at(other, widest * 1.001 + 1e-5)
    and not motion.is_within_or_at(other, widest - 1e-7)
}

fn lines(pairs: [(F64, F64)]) -> Motion {
  Motion.straight_through(pairs.map(((time, progress)) => Spot { time, progress }))
}

test "a gap counts both sides of a jump, and a spike however brief" {
  steady = Motion(Preset.steady.curve())
  (time, width) = (each(0.123, 0.5), each(0.0, 1e-9))
  (before, after) = each((0.07, 0.0), (0.0, -0.07))
  other = lines([
    (0.0, 0.0), (time - 1e-9, time), (time, time + before), (time + width, time + after),
    (time + 2e-9, time), (1.0, 1.0),
  ])
  expect steady.widest_gap(other).is_near(0.07, 1e-6)
  expect steady.is_within_or_at(other, 0.070001) and not steady.is_within_or_at(other, 0.069999)
}

test "a gap of exactly the limit is at it, and so not surely within it" {
  (steady, short) = (Motion(Preset.steady.curve()), lines([(0.0, 0.0), (1.0, 0.99)]))
  expect steady.is_within_or_at(short, 0.01) and not steady.is_surely_within(short, 0.01, 0.0, 1.0)
}
