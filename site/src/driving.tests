// What the page tests share. A test begins with `open_page`, or a helper that's built like it. Only
// one that sets the browser up in some other way calls `open_blank_tab` itself.
import codec
import json
import test_tabs { BrowserTab, css, open_blank_tab, open_tab, role }
import ./curve { Curve }
import ./design { Design }

pub const panel_path =
  "M0,0 C140,0 180,-1180 400,-1180 C490,-1180 590,-1039 680,-940 C760,-988 840,-1000 1000,-1000"

pub const ease_path = "M0,0 C420,0 580,-1000 1000,-1000"

// Opens the page with its samples paused, since running their frames makes a test much slower.
pub fn open_page(address: Str = "/", browser: Str = "tab") -> BrowserTab {
  tab = open_blank_tab(browser: browser)
  tab.set_reduced_motion(true)
  tab.visit(address)
  tab
}

// Opens it as most people get it, for the tests that are about its playing.
pub fn open_playing_page() -> BrowserTab { open_tab("/") }

pub fn open_design(design: Design) -> BrowserTab {
  tab = open_page()
  tab.store(:unsent, "design", json.encode(design))
  tab
}

pub fn open_curve(curve: Curve) -> BrowserTab { open_design(Design { curve }) }

pub fn open_on_phone(width: Int, height: Int) -> BrowserTab {
  tab = open_blank_tab()
  tab.add_touch_screen()
  tab.set_reduced_motion(true)
  tab.resize(width, height)
  tab.visit("/")
  tab
}

// The address of a link that carries this JSON.
pub fn link_to(design: Str) -> Text { "/#design={codec.base64_url(design)}" }

// Presses Copy link, and returns the link as an address that a tab can visit.
pub fn copied_link(tab: BrowserTab) -> Text {
  tab.click("Copy link")
  (site, some(fragment)) = (tab.copied() else "").cut('#') else panic("the link has a fragment")
  expect site.starts_with("http")
  "/#{fragment}"
}

// Opens this tab's link in someone else's browser.
pub fn follow_link(sender: BrowserTab) -> BrowserTab {
  open_page(address: copied_link(sender), browser: "receiver")
}

// Presses Copy code, and returns just what was copied.
pub fn copy_code(tab: BrowserTab) -> Text {
  tab.click("Copy code")
  tab.copied() else panic("it was copied")
}

pub fn copy_code_as(tab: BrowserTab, format: Str) -> Text {
  tab.click(role(:tab, format))
  copy_code(tab)
}

pub fn on_one_line(code: Str) -> Text { code.words().list().join(" ") }

pub fn jolts(tab: BrowserTab) -> List<Text> { tab.texts(css(".jolt strong")) }

// The Measures card's overshoot, settling time and top speed, each followed by its detail.
pub fn curve_measures(tab: BrowserTab) -> List<Text> { tab.texts(css(".report dd")) }

// The Export card's overshoot and settling time, each followed by its detail.
pub fn stops_measures(tab: BrowserTab) -> List<Text> { tab.texts(css(".export dd")) }

// The selected point's name, time, progress and two speeds, as the inspector shows them.
pub fn point_figures(tab: BrowserTab) -> List<Text> {
  labels = ["Time", "Progress", "Speed before", "Speed after"]
  tab.texts(css(".inspector h3")) + labels.map(label => tab.value(label))
}

// The target for a point or a handle, counting from 1 in the order that Tab reaches them.
pub fn nth_knob(place: Int) -> Text { css(":nth-child({place} of .knob)") }

pub fn drawn_curve(tab: BrowserTab) -> Text { path(tab, ".curve") }

pub fn path(tab: BrowserTab, selector: Str) -> Text {
  tab.attribute(css(selector), "d") else panic("{selector} has no path")
}

// Returns the pixel for a place on the curve's graph, while that runs from -25% to 125%.
pub fn pixel(tab: BrowserTab, time: F64, progress: F64) -> (F64, F64) {
  plot = tab.bounding_box(css("#curve-plot"))
  (time * plot.width, (1.25 - progress) / 1.5 * plot.height)
}

pub fn point_at(tab: BrowserTab, time: F64, progress: F64) {
  (x, y) = pixel(tab, time, progress)
  tab.point_at(css("#curve-plot"), x, y)
}

// Drags a knob, and doesn't let go.
pub fn pull(tab: BrowserTab, knob: Str, time: F64, progress: F64) {
  tab.hover(knob)
  tab.pointer_down()
  point_at(tab, time, progress)
}

pub fn enter(tab: BrowserTab, field: Str, text: Str) {
  tab.type(field, text)
  tab.press_in(field, "enter")
}

pub fn import_text(tab: BrowserTab, text: Str) {
  tab.click("Import")
  tab.type("Easing", text)
  tab.click("Import it")
}

// Reads the number in one of an element's own styles.
pub fn style(tab: BrowserTab, selector: Str, property: Str) -> F64 {
  for rule in (tab.attribute(css(selector), "style") else "").split(';') {
    (name, some(text)) = rule.cut(':') else continue
    if name.trim() == property { return text.replace("%", "").trim().to_float() else break }
  }

  panic("{selector} has no number for {property}")
}

// How far an element is from the left and the top of its graph, in percent.
pub fn place(tab: BrowserTab, selector: Str) -> (F64, F64) {
  (style(tab, selector, "left"), style(tab, selector, "top"))
}
