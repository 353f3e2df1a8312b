// Takes her entries for the design's settings, each as the nearest that's allowed.
import ./design { Design, max_band }
import ./duration { nearest_duration }
import ./joins
import ./stop { Tolerance }
import ./workshop

// A fraction is rounded down, so that a jump over the limit that was typed is always flagged.
pub fn set_jolt_limit(speed: F64) {
  jolt_limit = speed.floor().to_int_clamped(0, joins.max_limit)
  workshop.change(Design { ..workshop.design, jolt_limit })
}

pub fn set_duration(milliseconds: F64) {
  workshop.change(Design { ..workshop.design, duration: nearest_duration(milliseconds) })
}

pub fn set_band(percent: F64) {
  band = (percent * 10.0).round().to_int_clamped(1, max_band)
  workshop.change(Design { ..workshop.design, band })
}

pub fn set_tolerance(tolerance: Tolerance) {
  workshop.change(Design { ..workshop.design, tolerance }, run: :sliding)
}

pub fn set_round_figures(is_on: Bool) { workshop.change(workshop.design.with_round_figures(is_on)) }
