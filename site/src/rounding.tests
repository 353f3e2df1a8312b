import ./curve { Curve, max_slope }
import ./presets { Preset }
import ./samples { Sample, one_segment, scattered, sharp, traced, zigzag }
import ./spot { Spot }
import ./stops { NotRound, Stops }

fn rounded(shape: Curve, tolerance: Tolerance) -> Stops {
  Stops.following(shape, tolerance, round_figures: true)
}

fn looks_round(stop: Stop) -> Bool { stop.time % 10_000 == 0 and stop.progress % 100 == 0 }

// The ends, the corners and the still points.
fn fixed_stops(shape: Curve) -> List<Stop> {
  shape.points
    .filter(point => point.arriving.slope != point.leaving.slope or point.leaving.slope == 0)
    .map(point => Stop { time: point.time * 1000, progress: point.progress * 10 })
}

fn others_that_are_not_round(shape: Curve, tolerance: Tolerance) -> List<Stop> {
  fixed = fixed_stops(shape)
  rounded(shape, tolerance).list.filter(stop => not looks_round(stop) and not fixed.has(stop))
}

fn expect_to_keep_the_rules(shape: Curve, tolerance: Tolerance) {
  found = rounded(shape, tolerance)
  expect fixed_stops(shape).all(stop => found.list.has(stop))
  expect found.count_not_round(shape) == NotRound {
    on_corner_or_still: fixed_stops(shape).count(stop => not looks_round(stop)),
    for_tolerance: others_that_are_not_round(shape, tolerance).size,
  }

  for (time, progress) in traced(shape, 1000) {
    expect (found.progress_at(time) - progress).abs() <= F64(tolerance) / 1000.0 + 1e-9
  }
}

test "any curve keeps its tolerance, corners and still points" (
  sample: Sample,
  tolerance: Tolerance,
) {
  expect_to_keep_the_rules(sample.curve(), tolerance)
}

test "so do the sharpest curves and the busiest" {
  tolerance = each(1, 10, 50)
  expect_to_keep_the_rules(zigzag(), tolerance)
  for (reach, slope) in [(1, max_slope), (999, max_slope), (999, -max_slope), (999, 0)] {
    expect_to_keep_the_rules(one_segment(reach, slope, reach, slope), tolerance)
  }
}

// Measures a line from every round stop that has been reached to every later one.
fn can_be_round(motion: Motion, from: Stop, to: Stop, tolerance: Tolerance) -> Bool {
  limit = F64(tolerance) / 1000.0
  var reached = List.filled(1, from.spot())
  for whole_percent in 1..100 {
    time = whole_percent * 10_000
    if not from.time < time < to.time { continue }
    height = motion.progress_at(F64(time) / 1e6)
    near = (height * 100.0).to_int() else panic("progress is finite")
    var arrivals = List<Spot>()
    for hundredths in near - 6..=near + 6 {
      spot = Stop { time, progress: hundredths * 100 }.spot()
      if (spot.progress - height).abs() > limit + 1e-6 { continue }
      if reached.reversed().any(start => motion.gap_from_line(start, spot) <= limit) {
        arrivals.push(spot)
      }
    }

    reached.append(arrivals)
  }

  reached.any(start => motion.gap_from_line(start, to.spot()) <= limit)
}

fn expect_round_wherever_possible(shape: Curve, tolerance: Tolerance) {
  (fixed, others) = (fixed_stops(shape), others_that_are_not_round(shape, tolerance))
  for i in 1..fixed.size {
    is_round = not others.any(stop => fixed[i - 1].time < stop.time < fixed[i].time)
    expect is_round == can_be_round(Motion(shape), fixed[i - 1], fixed[i], tolerance)
  }
}

test "between two fixed stops, any curve's are round if they can be" (
  sample: Sample,
  tolerance: Tolerance,
) {
  expect_round_wherever_possible(sample.curve(), tolerance)
}

test "so are each preset's, at every tolerance" {
  expect_round_wherever_possible(each(Preset.all).curve(), each(1..=50))
}

test "where some stops can't be round, none of those could be swapped for a round one" (
  sample: Sample,
  tolerance: Tolerance,
) {
  (shape, list) = (sample.curve(), rounded(sample.curve(), tolerance).list)
  for stop in others_that_are_not_round(shape, tolerance) {
    at = list.find(stop) else panic("it's in the list")
    expect not can_be_round(Motion(shape), list[at - 1], list[at + 1], tolerance)
  }
}

test "from 0.6% up, a preset's stops are all round but for Spring's last turn, and hardly more" {
  (preset, tolerance) = (each(Preset.all), each(6..=50))
  list = rounded(preset.curve(), tolerance).list
  expect list.filter(stop => not looks_round(stop))
    == if preset == :spring { [Stop { time: 820_000, progress: 9850 }] } else { [] }
  expect list.size <= Stops.following(preset.curve(), tolerance).list.size + 4
}

test "over curves of every size, round figures add at most 15% to the stops" {
  tolerance = each(1, 5, 10, 50)
  shapes = List.filled_by(23, i => scattered(i + 2, 0)) + Preset.all.map(preset => preset.curve())
  usual = shapes.sum(shape => Stops.following(shape, tolerance).list.size)
  expect shapes.sum(shape => rounded(shape, tolerance).list.size) * 100 <= usual * 115
}

test "a loose tolerance isn't spent on an overshoot or a dip that the curve doesn't have" {
  list = rounded(each(Preset.ease.curve(), Preset.two_step.curve(), sharp()), each(1..=50)).list
  expect list.map(stop => stop.progress) == list.map(stop => stop.progress).sorted()
}

test "a stop leaves the nearest hundredth if that keeps the figures round" {
  // This is at 0.082 after 1% of the time, but bulges too far above a line to 0.08.
  list = rounded(one_segment(20, 20_000, 500, 0), 10).list
  expect list.all(looks_round) and list[1] == Stop { time: 10_000, progress: 900 }
}
