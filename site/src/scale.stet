// The range of values that a graph shows from bottom to top, and where its grid lines go.
import ./curve { Curve }
import ./motion { Motion }
import ./spot { Spot }

pub data Scale { low: F64, high: F64, step: F64 }

// Returns a scale of round numbers that shows zero and all the values, with a little room to spare.
pub fn Scale.covering(values: [F64], most_steps: F64) -> Scale {
  (least, most) = (min(values.min() else 0.0, 0.0), max(values.max() else 0.0, 0.0))
  step = round_step((most - least) / most_steps)
  room = step / 8.0
  Scale {
    low: ((least - room) / step).floor() * step,
    high: ((most + room) / step).ceil() * step,
    step,
  }
}

// A segment lies between its points and handles, so this shows all of the line too.
pub fn Scale.of_curve(curve: Curve, original: Motion? = none) -> Scale {
  var heights = curve.points.flat_map(point => [
    Spot.of_handle(point, :arriving).progress,
    Spot.of_point(point).progress,
    Spot.of_handle(point, :leaving).progress,
  ])
  if original is some(motion) {
    for segment in motion.segments {
      heights.extend(segment.progress.extremes().map(u => segment.progress.at(u)))
    }
  }

  Scale.covering(heights, 7.0)
}

fn round_step(least: F64) -> F64 {
  power = 10.0.pow(least.log10().floor())
  power * ([1.0, 2.5, 5.0].first_where(factor => factor * power >= least) else 10.0)
}

pub fn Scale.span(self) -> F64 { @high - @low }

pub fn Scale.ticks(self) -> List<F64> {
  steps = (@span() / @step).round().to_int() else panic("a scale is finite")
  List.filled_by(steps + 1, i => @low + F64(i) * @step)
}

pub fn Scale.percent_from_top(self, value: F64) -> F64 {
  ((@high - value) / @span() * 100.0).round_to(3)
}

pub fn percent_from_left(time: F64) -> F64 { (time * 100.0).round_to(3) }

expect Scale.covering([1.0], 7.0).ticks() == [-0.25, 0.0, 0.25, 0.5, 0.75, 1.0, 1.25]
expect Scale.covering([-180.0, 640.0], 4.0).ticks() == [-250.0, 0.0, 250.0, 500.0, 750.0]
expect Scale.covering([1.0], 7.0).percent_from_top(1.1) == 10.0
