// Where the keyboard is, and all that moves it or holds it still.
//
// The views mark the elements that matter here, and nothing else is used to find them.
// - `data-knob` is on each point and handle, and holds its `knob_mark`.
// - `data-figures` is around the selected point's fields.
// - `data-redrawn` is on a control that's drawn afresh when its point's number changes.
import browser
import ./grip { Grip }
import ./selection

const knobs = "[data-knob]"
const fields = "[data-figures] input:enabled"
const redrawn = "[data-redrawn]"

var root: HTMLElement? = none

pub fn attach(outermost: HTMLElement) { @root = outermost }

pub fn knob_mark(grip: Grip) -> Text { "{grip.index} {grip.side?.name else "point"}" }

// The pointer can select one point while the focus is on another, and the keys go by what's shown.
pub fn grip_for_keys(focused: Grip) -> Grip {
  if focused.index == selection.index { focused } else { Grip { index: selection.index } }
}

// Tab selects each point that it passes, so the keyboard needs this way round them. The whole
// figure is selected, as Tab would leave it, so that what she types replaces it.
pub action go_to_figures() {
  restart if running

  await next_draw()
  field = find(fields).first()?.as<HTMLInputElement>() else panic("every point has a figure to set")
  field.focus()
  field.select()
}

// A finger doesn't move the focus by itself, so an entry in a field would never be finished.
pub fn follow_touch(grip: Grip) { go_to_knob(grip) }

// From a point or a handle she goes to the new point, and on any other control she stays. This has
// to be called before the new point is drawn.
pub fn follow_new_point(index: Int) {
  if is_on_knob() { go_to_knob(Grip { index }) }
  if place_among(redrawn) is some(place) { go_to(redrawn, place) }
}

// A double click on the graph would otherwise take her off her point before it had added the new
// one.
pub fn stay_on_knob(press: PointerEvent) {
  if press.target_is_self and is_on_knob() { press.prevent_default() }
}

fn is_on_knob() -> Bool { place_among(knobs) is not none }

// Returns which of the matches has the focus.
fn place_among(selector: Str) -> Int? { find(selector).find_where(it => it.matches(":focus")) }

fn go_to_knob(grip: Grip) { go_to("[data-knob='{knob_mark(grip)}']", 0) }

// The control may be gone by the time that the page is drawn, and then she stays where she is.
action go_to(selector: Text, place: Int) {
  restart if running

  await next_draw()
  if find(selector).get(place) is some(control) { control.focus() }
}

fn find(selector: Str) -> List<browser.Element> {
  (@root else panic("the page is drawn before it has any events")).query_selector_all(selector)
}
