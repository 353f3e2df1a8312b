// The selected point, which the inspector shows and the keys act on.
import ./workshop

var chosen_index = 1

// The curve may have lost points since she chose.
pub live index = min(@chosen_index, workshop.curve.points.size - 1)

pub fn select(chosen: Int) { @chosen_index = chosen }
