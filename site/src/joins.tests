import ./presets { Preset }

fn flags(preset: Preset, duration: Milliseconds, limit: JoltLimit) -> List<Bool> {
  find(preset.curve(), duration, limit).map(join => join.is_flagged)
}

test "a join has the speeds on its two sides" {
  expect find(Preset.panel.curve(), 500, 50)[2]
    == Join { time: 680, before: -220, after: 120, jump: 340, is_flagged: true }
}

test "a jump of exactly the limit isn't flagged" {
  expect flags(:panel, 500, 340) == [false, false, false, false]
  expect flags(:panel, 500, 339) == [false, false, true, false]
}

test "a jump that's over the limit by a fraction is flagged, and rounded up" {
  // The speeds differ by 283 and a third.
  expect find(Preset.panel.curve(), 600, 283)[2]
    == Join { time: 680, before: -183, after: 100, jump: 284, is_flagged: true }
}

test "an abrupt start or stop is a jolt" {
  expect flags(:steady, 1000, 99) == [true, true]
  expect flags(:steady, 1000, 100) == [false, false]
  expect flags(:ease, 50, 0) == [false, false]
}
