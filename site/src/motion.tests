import random
import ./presets { Preset }
import ./samples { Sample, one_segment, traced }

test "Ease matches CSS's ease-in-out" {
  motion = Motion(Preset.ease.curve())
  expect motion.progress_at(0.25).to_fixed(4) == "0.1292"
  expect motion.top_speed().speed.is_near(1.0 / 0.58, 1e-9)
}

test "a curve that only touches its target doesn't overshoot" {
  expect Motion(each(Preset.ease, Preset.bounce, Preset.steady).curve()).overshoot() is none
}

test "a peak between two points is found" {
  // This is the well-known "back" easing, which was tuned to overshoot by a tenth.
  peak = Motion(one_segment(333, 4706, 333, 0)).overshoot() else panic("it overshoots")
  expect (peak.time.to_fixed(2), peak.progress.to_fixed(3)) == ("0.58", "1.100")
}

test "the motion settles when it last enters the band, and touching its edge isn't leaving it" {
  expect Motion(Preset.steady.curve()).settling_time(0.05).is_near(0.95, 1e-9)

  // The spring peaks at exactly 104% at 0.63.
  spring = Motion(Preset.spring.curve())
  expect 0.43 < spring.settling_time(0.04) < 0.55
  expect 0.63 < spring.settling_time(0.039) < 0.66
}

test "progress matches a slow model, in which time only goes forward" (sample: Sample) {
  shape = sample.curve()
  motion = Motion(shape)
  var latest = 0.0
  for (time, progress) in traced(shape, 40) {
    expect time >= latest
    expect motion.progress_at(time).is_near(progress, 1e-7)
    latest = time
  }
}

test "the measures match a slow model" (sample: Sample) {
  shape = sample.curve()
  (motion, spots) = (Motion(shape), traced(shape, 4000))
  highest = spots.map(spot => spot.1).max() else panic("there are spots")
  expect (motion.overshoot()?.progress else 1.0).is_near(highest, 1e-4)

  outside = spots.find_last_where(spot => (spot.1 - 1.0).abs() > 0.0205) else panic("0 is outside")
  expect spots[outside].0 - 1e-9 <= motion.settling_time(0.0205) <= spots[outside + 1].0 + 1e-9

  // The average speed over a stretch can't be more than the top speed.
  top = motion.top_speed().speed.abs()
  for i in 1..spots.size {
    expect (spots[i].1 - spots[i - 1].1).abs() <= top * (spots[i].0 - spots[i - 1].0) + 1e-9
  }
}

// The claims about stops rest on this measurement, so it's tried on lines that they'd never choose.
test "the gap from any line matches a slow model" (sample: Sample, seed: u32) {
  (motion, spots) = (Motion(sample.curve()), traced(sample.curve(), 1000))
  var rng = random.new(seed)
  for _ in 0..10 {
    first = rng.below(spots.size - 2)
    last = min(first + 2 + rng.below(3000), spots.size - 1)
    from = Spot { time: spots[first].0, progress: spots[first].1 + rng.normal() / 100.0 }
    to = Spot { time: spots[last].0, progress: spots[last].1 + rng.normal() / 100.0 }
    gaps = spots[first..=last].map(((time, progress)) => {
      share = (time - from.time) / (to.time - from.time)
      ((1.0 - share) * from.progress + share * to.progress - progress).abs()
    })

    widest = gaps.max() else panic("there are spots")

    // The model's steps can fall a little to each side of a peak.
    expect widest - 1e-7 <= motion.gap_from_line(from, to) <= widest + 2e-4
  }
}
