import json { Json }
import ./curve { Curve }
import ./duration { Milliseconds }
import ./easing { Easing }
import ./joins { JoltLimit }
import ./presets { Preset }
import ./stop { Tolerance }

pub const max_band = 200

// How near its target a motion has to stay to count as settled, in thousandths of the way.
pub type Band = Int where 1 <= it <= max_band

// Everything that the designer has chosen.
pub data Design {
  curve: Curve,
  duration: Milliseconds = 800,
  jolt_limit: JoltLimit = 25,
  band: Band = 20,
  tolerance: Tolerance = 10,
  round_figures: Bool = false,
  // The easing that she imported, which is only there for comparison.
  original: Easing? = none,
}

pub Design is Json

pub fn Design.first() -> Design { Design { curve: Preset.panel.curve() } }

pub fn Design.without_original(self) -> Design {
  claim result.original is none and identical(Design { ..result, original: @original }, self)

  Design { ..self, original: none }
}

pub fn Design.with_round_figures(self, is_on: Bool) -> Design {
  claim result.round_figures == is_on
  claim identical(Design { ..result, round_figures: @round_figures }, self)

  Design { ..self, round_figures: is_on }
}

// The speed that goes the whole way in the whole time, in percent per second.
pub fn Design.steady_speed(self) -> F64 { 100_000.0 / F64(@duration) }
