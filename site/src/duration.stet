// How long the animation lasts.

pub const min_duration = 50
pub const max_duration = 10_000

pub type Milliseconds = Int where min_duration <= it <= max_duration

pub fn nearest_duration(milliseconds: F64) -> Milliseconds {
  milliseconds.round().to_int_clamped(min_duration, max_duration)
}
