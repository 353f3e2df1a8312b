// Keeps the keyboard in the right place when a point is added, which renumbers those after it.

// These controls belong to a point, and are drawn afresh when its number changes.
const redrawn = ".jolt button, .inspector [role=switch]"

fn place_among(selector: Str) -> Int? { Window.find(selector, "").find_where(found => found.1) }

pub fn is_on_knob() -> Bool { place_among(".knob") is not none }

// From a point or a handle she goes to the new point, and on any other control she stays. This has
// to be called before the new point is drawn.
pub fn follow_new_point(index: Int) {
  if is_on_knob() { Window.focus_match(".knob.point", index) }
  if place_among(redrawn) is some(place) { Window.focus_match(redrawn, place) }
}
