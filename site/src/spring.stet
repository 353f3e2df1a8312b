// A mass on a spring, released from rest at 0 toward 1. Its times are in seconds.
import json { Json }
import math { pi }
import ./motion { Motion }
import ./spot { Spot }

// A spring has finished once it stays this near its target.
const finished_within = 0.001

// A turn that's further than this from the target has to be a point.
const least_turn = 0.01

pub type Positive = F64 where 0.0 < it < F64.infinity()

pub data Spring is Json { mass: Positive, stiffness: Positive, damping: Positive }

fn Spring.decay(self) -> F64 { @damping / @mass / 2.0 }

fn Spring.undamped_rate(self) -> F64 { @stiffness.sqrt() / @mass.sqrt() }

fn Spring.swings(self) -> Bool { @decay() < @undamped_rate() }

// How fast it swings, in radians. If it doesn't, its two rates of decay are this far from their
// mean.
fn Spring.spread(self) -> F64 {
  (@decay() - @undamped_rate()).abs().sqrt() * (@decay() + @undamped_rate()).sqrt()
}

fn Spring.swing_time(self) -> F64 { pi / @spread() }

// This is the decay less the spread, in a form that stays accurate when they're nearly equal.
fn Spring.creep(self) -> F64 {
  @undamped_rate() * (@undamped_rate() / (@decay() + @spread()))
}

// How far it's short of its target.
fn Spring.shortfall(self, time: F64) -> F64 {
  angle = @spread() * time
  if @swings() {
    return (-@decay() * time).exp() * (angle.cos() + @decay() * angle.sin() / @spread())
  }

  lag = if angle == 0.0 { time } else { -(-2.0 * angle).expm1() / (2.0 * @spread()) }
  (-@creep() * time).exp() * (1.0 + @creep() * lag)
}

// Counts its turns that are further than this from the target.
fn Spring.turns_beyond(self, distance: F64) -> F64 {
  if not @swings() { return 0.0 }
  (-distance.ln() / (@decay() * @swing_time())).ceil() - 1.0
}

pub fn Spring.turn_count(self) -> F64 { @turns_beyond(least_turn) }

// The first whole millisecond from which it has finished. Absurd figures may give NaN.
pub fn Spring.milliseconds(self) -> F64 {
  // From its last turn that's too far away, it comes near enough just once.
  var early = if @swings() { @turns_beyond(finished_within) * @swing_time() } else { 0.0 }
  var late = early + (if @swings() { @swing_time() } else { 20.0 / @creep() })
  for _ in 0..80 {
    middle = (early + late) / 2.0
    if @shortfall(middle).abs() <= finished_within { late = middle } else { early = middle }
  }

  (late * 1000.0).ceil()
}

// The turns that have to be points, with their times as fractions of the whole.
pub fn Spring.turns(self) -> List<Spot> {
  whole = @milliseconds() / 1000.0
  List.filled_by(@turn_count().to_int() else panic("a spring that finishes has few turns"), i => {
    time = F64(i + 1) * @swing_time()
    Spot { time: time / whole, progress: 1.0 - @shortfall(time) }
  })
}

pub fn Spring.motion(self) -> Motion {
  whole = @milliseconds() / 1000.0
  Motion.tracing(time => 1.0 - @shortfall(time * whole))
}
