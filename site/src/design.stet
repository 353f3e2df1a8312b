import ./curve { Curve }
import ./joins { JoltLimit, Milliseconds }
import ./presets { Preset }
import ./stops { Tolerance }

// Everything that the designer has chosen.
pub data Design {
  curve: Curve,
  duration: Milliseconds = 800,
  jolt_limit: JoltLimit = 25,
  tolerance: Tolerance = 10,
}

pub fn Design.first() -> Design { Design { curve: Preset.panel.curve() } }

// The speed that goes the whole way in the whole time, in percent per second.
pub fn Design.steady_speed(self) -> F64 { 100_000.0 / F64(@duration) }
