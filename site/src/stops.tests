import ./curve { Curve, Handle, Point, max_slope }
import ./design { Band }
import ./figures
import ./presets { Preset }
import ./samples { Sample, one_segment, scattered, traced, zigzag }
import ./split
import ./spot { from_thousandths }

// Measures the stops against the slow model, and not by the function that chose them.
fn expect_to_follow(shape: Curve, tolerance: Tolerance, steps: Int) {
  stops = Stops.following(shape, tolerance)
  gaps = traced(shape, steps).map(((time, progress)) => (stops.progress_at(time) - progress).abs())
  widest = gaps.max() else panic("there are spots")
  reported = stops.widest_gap(Motion(shape))
  expect widest - 1e-9 <= reported <= F64(tolerance) / 1000.0
  expect reported - widest < 1e-4
}

test "a straight line needs only its ends" {
  expect Stops.following(Preset.steady.curve(), 1).list == [first_stop, last_stop]
}

test "a parabola gets the fewest stops that can lie on it" {
  // A line of length h strays from t² by h²/4, so 1.1% allows a length of 0.21, and needs five.
  stops = Stops.following(one_segment(333, 0, 333, 2000), 11)
  expect stops.list.size == 6
}

test "the stops follow any curve within the tolerance" (sample: Sample, tolerance: Tolerance) {
  expect_to_follow(sample.curve(), tolerance, 4000)
}

test "the stops follow the sharpest curves within the finest tolerance" {
  shape =
    one_segment(each(1, 999), each(-100_000, 0, 100_000), each(1, 999), each(-100_000, 0, 100_000))
  expect_to_follow(shape, 1, 20_000)
}

test "the stops follow the narrowest and tallest segment" {
  var shape = Preset.wind_up.curve()
  shape.move_point(1, 10, 2000)
  shape.set_handle(0, :leaving, each(1, 9), each(-100_000, 0, 100_000))
  shape.set_handle(1, :arriving, each(1, 9), each(-100_000, 0, 100_000))
  expect_to_follow(shape, 1, 20_000)
}

test "a bounce's stops land exactly on its bounces" {
  stops = Stops.following(Preset.bounce.curve(), each(1..=50))
  expect stops.list.filter(stop => stop.progress == 10_000).map(stop => stop.time)
    == [390_000, 750_000, 1_000_000]
}

test "a hold is one level line" {
  list = Stops.following(Preset.two_step.curve(), each(1..=50)).list
  expect list.filter(stop => 400_000 <= stop.time <= 600_000)
    == [Stop { time: 400_000, progress: 5000 }, Stop { time: 600_000, progress: 5000 }]
}

fn matters(point: Point) -> Bool {
  speeds = [point.arriving.slope, point.leaving.slope]
  speeds[0] != speeds[1] or speeds == [0, 0]
}

test "every corner and still point of any curve is exported" (
  sample: Sample,
  tolerance: Tolerance,
) {
  spots = Stops.following(sample.curve(), tolerance).spots()
  expect sample.curve().points.filter(matters).all(point => spots.has(Spot.of_point(point)))
}

test "a smooth, moving point gets no stop, but the slightest corner does" {
  var shape = split.at_time(Preset.steady.curve(), 500).0
  expect Stops.following(shape, 10).list == [first_stop, last_stop]
  shape.unlink(1)
  expect Stops.following(shape, 10).list == [first_stop, last_stop]
  shape.set_handle(1, :leaving, 100, 1001)
  expect Stops.following(shape, 10).list
    == [first_stop, Stop { time: 500_000, progress: 5000 }, last_stop]
}

test "the stops follow the busiest curve" { expect_to_follow(zigzag(), 1, 4000) }

// Returns the widest gap of the lines that last a millionth, and start within 40 of a time.
fn widest_shortest_line(motion: Motion, near: F64) -> F64 {
  middle = (near * F64(full_time)).to_int() else panic("a time is finite")
  var widest = 0.0
  for time in max(middle - 40, 0)..min(middle + 40, full_time) {
    (from, to) = (stop_at(motion, time, 1), stop_at(motion, time + 1, 1))
    widest = max(widest, motion.gap_from_line(from.spot(), to.spot()))
  }

  widest
}

// A curve is sharpest where its time moves slowest, which is at a point or where its handles cross.
fn expect_shortest_lines_to_fit(shape: Curve) {
  motion = Motion(shape)
  for segment in motion.segments {
    places = List.filled_by(1001, i => F64(i) / 1000.0)
    slowest = places.min_by(u => segment.time.rate(u)) else panic("there are places")
    for u in [0.0, slowest, 1.0] {
      expect widest_shortest_line(motion, segment.time.at(u)) <= 0.0005
    }
  }
}

test "a line of a millionth uses at most half the finest tolerance, on the sharpest curves" {
  reaches = (each(1, 990, 998, 999), each(1, 990, 998, 999))
  slopes = (each(-max_slope, max_slope), each(-max_slope, max_slope))
  expect_shortest_lines_to_fit(one_segment(reaches.0, slopes.0, reaches.1, slopes.1))
}

test "a line of a millionth uses at most half the finest tolerance, on any curve" (sample: Sample) {
  expect_shortest_lines_to_fit(sample.curve())
}

// Tries every way to put stops on the slow model's spots, and returns the fewest lines that do.
// None may pass a corner or a still point.
fn fewest_lines(shape: Curve, tolerance: Tolerance) -> Int {
  steps = 6000 / shape.points.size
  (spots, room) = (traced(shape, steps), F64(tolerance) / 1000.0)
  var fewest = List.filled_by(spots.size, i => i)
  for from, (start, height) in spots {
    // A line passes near enough to every spot so far if its slope is between these.
    var least = -1e99, most = 1e99
    for to in from + 1..spots.size {
      (run, rise) = (max(spots[to].0 - start, 1e-15), spots[to].1 - height)
      if least <= rise / run <= most { fewest[to] = min(fewest[to], fewest[from] + 1) }
      least = max(least, (rise - room) / run)
      most = min(most, (rise + room) / run)
      if least > most { break }

      // A point is traced twice, and the second time it begins the next segment.
      if to % (steps + 1) == 0 and matters(shape.points[to / (steps + 1)]) { break }
    }
  }

  fewest[spots.size - 1]
}

fn lines(shape: Curve, tolerance: Tolerance) -> Int {
  Stops.following(shape, tolerance).list.size - 1
}

test "no curve gets far more stops than it needs" (sample: Sample, tolerance: Tolerance) {
  fewest = fewest_lines(sample.curve(), tolerance)
  expect lines(sample.curve(), tolerance) <= fewest + fewest / 3 + 3
}

// One curve can be unlucky, so a total is held to much less.
test "over curves of every size, the stops are within 8% of the fewest" {
  tolerance = each(1, 10, 50)
  shapes = List.filled_by(23, i => scattered(i + 2, 0)) + Preset.all.map(preset => preset.curve())
  fewest = shapes.sum(shape => fewest_lines(shape, tolerance))
  expect shapes.sum(shape => lines(shape, tolerance)) * 100 <= fewest * 108
}

test "two straight lines that meet between whole percents get one stop there" {
  (progress, before, after) = each((1000, 8000, 0), (500, 4000, 568))
  (steep, gentle) = (Handle { reach: 50, slope: before }, Handle { reach: 50, slope: after })
  shape = Curve.through([
    Point { time: 0, progress: 0, leaving: steep },
    Point { time: 125, progress, arriving: steep, leaving: gentle },
    Point { time: 1000, progress: 1000, arriving: gentle },
  ]) else panic("these points make a curve")
  expect Stops.following(shape, 10).list
    == [first_stop, Stop { time: 125_000, progress: progress * 10 }, last_stop]
}

test "a stop that a later one makes needless is dropped" {
  // The search first stops at 8.5%.
  stops = Stops.following(Preset.spring.curve(), 12)
  expect stops.list.size == 16 and stops.list.all(stop => stop.time != 85_000)
}

// If one were turned down, the usual stops would stand in for it without a word.
test "the round stops that are proposed always keep the rules" (
  sample: Sample,
  tolerance: Tolerance,
) {
  motion = Motion(sample.curve())
  ends = sample.curve().points.filter(matters).map(stop_on)
  for i in 1..ends.size {
    usual = stretch(motion, ends[i - 1], ends[i], tolerance)
    expect in_round_figures(motion, usual, tolerance) == rounding.propose(motion, usual, tolerance)
  }
}

// Works the measures out from the stops' whole numbers.
fn expect_true_measures(stops: Stops, band: Band) {
  played = Motion.straight_through(stops.spots())
  highest = stops.list.map(stop => stop.progress).max() else panic("there are stops")
  expect (played.overshoot() is none) == (highest == 10_000)
  expect (played.overshoot()?.progress else 1.0).is_near(F64(highest) / 1e4, 1e-12)

  last_outside = stops.list.find_last_where(stop => (stop.progress - 10_000).abs() > band * 10)
    else panic("the first stop is outside")
  (from, to) = (stops.list[last_outside], stops.list[last_outside + 1])
  edge = if from.progress < 10_000 { 10_000 - band * 10 } else { 10_000 + band * 10 }
  share = F64(edge - from.progress) / F64(to.progress - from.progress)
  time = (F64(from.time) + share * F64(to.time - from.time)) / 1e6
  expect played.settling_time(F64(band) / 1000.0).is_near(time, 1e-9)
}

test "any stops' measures match their figures" (sample: Sample, tolerance: Tolerance, band: Band) {
  expect_true_measures(Stops.following(sample.curve(), tolerance), band)
}

test "a stop on the band's edge hasn't left it" {
  expect_true_measures(Stops.following(Preset.spring.curve(), 30), each(14, 15, 39, 40, 109, 110))
}

test "a steady motion and its stops settle at the same printed time" {
  shape = Preset.steady.curve()
  (drawn, played) = (Motion(shape), Motion.straight_through(Stops.following(shape, 10).spots()))
  for band in 1..=200 {
    times = [drawn, played].map(motion => motion.settling_time(from_thousandths(band)))
    for duration in 50..=1000 by 25 {
      expect figures.milliseconds(times[0], duration) == figures.milliseconds(times[1], duration)
    }
  }
}
