import ./samples { Damping, Stiffness, released }

fn length(mass: F64, stiffness: F64, damping: F64) -> F64 {
  Spring { mass, stiffness, damping }.milliseconds()
}

test "a spring's length is right on both sides of critical damping" {
  expect length(1.0, 100.0, 10.0) == 1271.0 and length(3.0, 300.0, 30.0) == 1271.0
  expect length(1.0, 100.0, 20.0 + each(-1e-12, 0.0, 1e-12)) == 924.0
  expect length(1.0, 50.0, 50.0) == 6788.0

  // With next to no mass, it takes ln(1000) seconds.
  expect length(1e-200, 1.0, 1.0) == 6908.0
}

test "a spring's length, turns and motion match a slow model" (
  stiffness: Stiffness,
  damping: Damping,
  is_heavy: Bool,
) {
  mass = if is_heavy { 2.5 } else { 1.0 }
  spring = Spring { mass, stiffness: F64(stiffness), damping: F64(damping) }
  places = released(mass, F64(stiffness), F64(damping), 7500)
  whole = 1 + (places.find_last_where(place => (place - 1.0).abs() > 0.001) else panic("it moves"))
  expect spring.milliseconds() == F64(whole)

  motion = spring.motion()
  for time in 0..=whole {
    expect motion.progress_at(F64(time) / F64(whole)).is_near(places[time], 5e-7)
  }

  turns = List.filled_by(whole, i => i + 1).filter(time => {
    (before, here, after) = (places[time - 1], places[time], places[time + 1])
    (here > before) != (after > here) and (here - 1.0).abs() > 0.01
  })

  expect spring.turns().size == turns.size
  for i, turn in spring.turns() {
    expect (turn.time * F64(whole)).is_near(F64(turns[i]), 0.51)
    expect turn.progress.is_near(places[turns[i]], 1e-4)
  }
}
