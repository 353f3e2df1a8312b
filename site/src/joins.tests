import ./motion { Motion, Segment }
import ./presets { Preset }
import ./samples { Sample }

fn flags(preset: Preset, duration: Milliseconds, limit: JoltLimit) -> List<Bool> {
  find(preset.curve(), duration, limit).map(join => join.is_flagged)
}

test "a join has the speeds on its two sides" {
  expect find(Preset.panel.curve(), 500, 50)[2]
    == Join { time: 680, before: -220, after: 120, jump: 340, is_flagged: true }
}

test "a jump of exactly the limit isn't flagged" {
  expect flags(:panel, 500, 340) == [false, false, false, false]
  expect flags(:panel, 500, 339) == [false, false, true, false]
}

test "a jump that's over the limit by a fraction is flagged, and rounded up" {
  // The speeds differ by 283 and a third.
  expect find(Preset.panel.curve(), 600, 283)[2]
    == Join { time: 680, before: -183, after: 100, jump: 284, is_flagged: true }
}

test "an abrupt start or stop is a jolt" {
  expect flags(:steady, 1000, 99) == [true, true]
  expect flags(:steady, 1000, 100) == [false, false]
  expect flags(:ease, 50, 0) == [false, false]
}

// Clocks a segment from the places that it passes near one end, and not by any formula for speed.
// Time and progress are both cubics, for which these four weights give the exact rate.
fn clocked_speed(segment: Segment, end: F64, duration: Milliseconds) -> F64 {
  step = if end == 0.0 { 0.01 } else { -0.01 }
  var seconds = 0.0, percent = 0.0
  for i, weight in [-11.0, 18.0, -9.0, 2.0] {
    spot = segment.spot(end + F64(i) * step)
    seconds += weight * spot.time * F64(duration) / 1000.0
    percent += weight * spot.progress * 100.0
  }

  percent / seconds
}

test "a join has the speeds that the motion really has, and is flagged by them" (
  sample: Sample,
  duration: Milliseconds,
  limit: JoltLimit,
) {
  segments = Motion(sample.curve()).segments
  for i, join in find(sample.curve(), duration, limit) {
    before = if i == 0 { 0.0 } else { clocked_speed(segments[i - 1], 1.0, duration) }
    after = if i == segments.size { 0.0 } else { clocked_speed(segments[i], 0.0, duration) }
    time = if i == 0 { 0.0 } else { segments[i - 1].spot(1.0).time }
    expect F64(join.time).is_near(time * 1000.0, 1e-9)

    // A jump that's over a limit is over it by at least 1e-4, so this can't hide a wrong flag.
    rounding = 5e-5
    expect F64(join.before).is_near(before, 0.5 + rounding)
    expect F64(join.after).is_near(after, 0.5 + rounding)
    jump = (after - before).abs() - rounding
    expect F64(join.jump) == jump.ceil() and join.is_flagged == (jump > F64(limit))
  }
}
