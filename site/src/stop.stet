// One stop, and whether a line between two is close enough to the curve.
import ./motion { Motion }
import ./spot { Spot, from_thousandths }

// A stop is counted in the last decimal places that are exported, so the line that's measured
// against the curve is exactly the one that a browser will play.
pub const full_time = 1_000_000
pub const full_progress = 10_000

pub const min_tolerance = 1
pub const max_tolerance = 50

// How far a line may stray from the curve, in thousandths of the way.
pub type Tolerance = Int where min_tolerance <= it <= max_tolerance

pub data Stop { time: Int, progress: Int }

pub fn Stop.spot(self) -> Spot {
  Spot { time: F64(@time) / F64(full_time), progress: F64(@progress) / F64(full_progress) }
}

pub fn is_close(motion: Motion, from: Stop, to: Stop, tolerance: Tolerance) -> Bool {
  motion.gap_from_line(from.spot(), to.spot()) <= from_thousandths(tolerance)
}
