// The design that's being worked on, and what follows from it.
import ./design { Design }
import ./motion { Motion }
import ./presets { Preset }

pub var design = Design.first()

pub live curve = @design.curve
pub live duration = @design.duration
pub live motion = Motion(@curve)

pub fn start_from(preset: Preset) { @design.curve = preset.curve() }
