// Adjusts a few knots, to bring their segments nearer to some samples of an easing.
import ./curve { max_progress, max_slope, min_progress, whole }
import ./knot { Knot, Style, are_spaced }
import ./spot { Spot }

pub type Figure = time | progress | slope | before | after

// This bounds the time that an import takes.
const rounds_per_stride = 8

// `free` has the figures that may change, each with its knot's index. The samples are in order.
//
// This is Hooke and Jeeves's search. It tries a stride each way in each figure, carries on in the
// direction that helped, and shortens the stride once nothing does.
pub fn polished(
  take knots: List<Knot>,
  free: [(Int, Figure)],
  style: Style,
  samples: [Spot],
) -> List<Knot> {
  ways = ways_to_move(free)
  var least = misfit(knots, style, samples, F64.infinity())
  for stride in [32, 16, 8, 4, 2, 1] {
    for _ in 0..rounds_per_stride {
      var helped = List<Move>()
      for way in ways {
        for amount in [stride, -stride] {
          moves = way.map(move => Move { ..move, amount: move.amount * amount })
          if take_if_better(edit knots, edit least, moves, style, samples) {
            helped.extend(moves)
            break
          }
        }
      }

      if helped.is_empty() { break }
      while take_if_better(edit knots, edit least, helped, style, samples) {}
    }
  }

  knots
}

// It moves a point or a handle's tip by about `amount` thousandths.
data Move { index: Int, figure: Figure, amount: Int }

// A segment's two reaches often only help if they change together.
fn ways_to_move(free: [(Int, Figure)]) -> List<List<Move>> {
  var ways = List<List<Move>>()
  for (index, figure) in free {
    move = Move { index, figure, amount: 1 }
    ways.push([move])
    if figure != :after { continue }
    for amount in [1, -1] {
      ways.push([move, Move { index: index + 1, figure: :before, amount }])
    }
  }

  ways
}

fn take_if_better(
  edit knots: List<Knot>,
  edit least: F64,
  moves: [Move],
  style: Style,
  samples: [Spot],
) -> Bool {
  var trial = copy knots
  for move in moves { move.apply(edit trial) }

  if not are_spaced(trial) { return false }

  // A gain that's too small to see isn't worth moving a handle for.
  goal = least * 0.99 - 1e-32
  score = misfit(trial, style, samples, goal)
  if score >= goal { return false }
  knots = trial
  least = score
  true
}

fn Move.apply(self, edit knots: List<Knot>) {
  var knot = knots[@index]
  match @figure {
    :time => knot.time = (knot.time + @amount).clamp(0, whole)
    :progress => knot.progress = (knot.progress + @amount).clamp(min_progress, max_progress)
    :slope => knot.slope =
      (knot.slope + @amount * whole / max(knot.before, knot.after)).clamp(-max_slope, max_slope)
    :before =>
      knot.before = max(min(knot.before + @amount, knot.time - knots[@index - 1].time - 1), 1)
    :after => knot.after = max(min(knot.after + @amount, knots[@index + 1].time - knot.time - 1), 1)
  }

  knots[@index] = knot
}

// Adds up the eighth powers of the gaps, so that the widest count most. It stops at `enough`.
fn misfit(knots: [Knot], style: Style, samples: [Spot], enough: F64) -> F64 {
  var total = 0.0, next = 0
  for i in 1..knots.size {
    (segment, end) = (style.segment(knots[i - 1], knots[i]), knots[i].spot().time)
    var u = 0.0
    while next < samples.size and samples[next].time <= end and total < enough {
      u = segment.time.solve_onward(samples[next].time, u)
      gap = segment.progress.at(u) - samples[next].progress
      fourth = gap * gap * gap * gap
      total += fourth * fourth
      next += 1
    }
  }

  total
}
