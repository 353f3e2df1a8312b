import ./curve { Curve }
import ./presets { Preset }
import ./samples { Sample, one_segment, traced, zigzag }

// Measures the stops against the slow model, and not by the function that chose them.
fn expect_to_follow(shape: Curve, tolerance: Tolerance, steps: Int) {
  stops = Stops.following(Motion(shape), tolerance)
  gaps = traced(shape, steps).map(((time, progress)) => (stops.progress_at(time) - progress).abs())
  widest = gaps.max() else panic("there are spots")
  reported = stops.widest_gap(Motion(shape))
  expect widest - 1e-9 <= reported <= F64(tolerance) / 1000.0
  expect reported - widest < 1e-4
}

test "a straight line needs only its ends" {
  expect Stops.following(Motion(Preset.steady.curve()), 1).list == [first_stop, last_stop]
}

test "a parabola gets the fewest stops that can lie on it" {
  // A line of length h strays from t² by h²/4, so 1.1% allows a length of 0.21, and needs five.
  stops = Stops.following(Motion(one_segment(333, 0, 333, 2000)), 11)
  expect stops.list.size == 6
}

test "the stops follow any curve within the tolerance" (sample: Sample, tolerance: Tolerance) {
  expect_to_follow(sample.curve(), tolerance, 4000)
}

test "the stops follow the sharpest curves within the finest tolerance" {
  shape =
    one_segment(each(1, 999), each(-100_000, 0, 100_000), each(1, 999), each(-100_000, 0, 100_000))
  expect_to_follow(shape, 1, 20_000)
}

test "the stops follow the narrowest and tallest segment" {
  var shape = Preset.wind_up.curve()
  shape.move_point(1, 10, 2000)
  shape.set_handle(0, :leaving, each(1, 9), each(-100_000, 0, 100_000))
  shape.set_handle(1, :arriving, each(1, 9), each(-100_000, 0, 100_000))
  expect_to_follow(shape, 1, 20_000)
}

test "a bounce's stops land exactly on its bounces" {
  stops = Stops.following(Motion(Preset.bounce.curve()), 10)
  expect stops.list.filter(stop => stop.progress == 10_000).map(stop => stop.time)
    == [390_000, 750_000, 1_000_000]
}

test "the stops follow the busiest curve" { expect_to_follow(zigzag(), 1, 4000) }
