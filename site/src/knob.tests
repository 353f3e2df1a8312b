import test_tabs { BrowserTab, css, open_blank_tab }
import ./driving {
  drawn_curve, enter, nth_knob, open_on_phone, open_page, panel_path, pixel, point_at, pull,
}
import ./presets { Preset }

with test_tabs

fn is_within_a_pixel(tab: BrowserTab, knob: Str, time: F64, progress: F64) -> Bool {
  (plot, box) = (tab.bounding_box(css("#curve-plot")), tab.bounding_box(knob))
  (x, y) = pixel(tab, time, progress)
  (box.x + box.width / 2.0).is_near(plot.x + x, 1.0)
    and (box.y + box.height / 2.0).is_near(plot.y + y, 1.0)
}

test "a point or a handle follows the pointer, and stays where it's dropped" {
  tab = open_page()
  knob = each("Point 2", "Handle before point 2", "Handle after point 1")
  pull(tab, knob, 0.3, 0.6)
  expect is_within_a_pixel(tab, knob, 0.3, 0.6) and drawn_curve(tab) != panel_path
  held = drawn_curve(tab)
  tab.pointer_up()
  point_at(tab, 0.31, 0.61)
  expect drawn_curve(tab) == held
}

test "a knob that was only clicked doesn't go on following the pointer" {
  tab = open_page()
  tab.click("Point 2")
  point_at(tab, 0.415, 1.18)
  expect drawn_curve(tab) == panel_path
}

test "a handle that's dragged past the next point stops short of it" {
  tab = open_page()
  pull(tab, "Handle after point 1", 0.9, 0.0)
  tab.pointer_up()
  expect drawn_curve(tab) == panel_path.replace("C140,0", "C399,0")
}

test "the graph makes room once a point is dropped at its edge" {
  tab = open_page()
  pull(tab, "Point 2", 0.4, 1.3)
  expect tab.texts(css(".editor .level")).last() == "125%"
  tab.pointer_up()
  expect tab.texts(css(".editor .level")).last() == "150%"
}

test "Escape abandons a drag" {
  tab = open_page()
  pull(tab, "Point 2", 0.3, 0.6)
  tab.press("escape")
  point_at(tab, 0.2, 0.2)
  tab.pointer_up()
  expect drawn_curve(tab) == panel_path
}

// Hiding a tab blurs its window.
test "a drag is abandoned each time that the window loses focus" {
  tab = open_page()
  for _ in 0..2 {
    pull(tab, "Point 2", 0.3, 0.6)
    expect drawn_curve(tab) != panel_path
    tab.hide()
    tab.show()
    expect drawn_curve(tab) == panel_path
    point_at(tab, 0.2, 0.2)
    tab.pointer_up()
    expect drawn_curve(tab) == panel_path and tab.is_disabled("Undo")
  }
}

test "a drag outlasts a field's loss of focus, and a drop outlasts the window's" {
  tab = open_page()
  tab.focus("Duration")
  pull(tab, "Point 2", 0.3, 0.6)
  held = drawn_curve(tab)
  tab.pointer_up()
  tab.hide()
  tab.show()
  expect drawn_curve(tab) == held and held != panel_path
}

test "a second finger is ignored, and a canceled touch changes nothing" {
  tab = open_blank_tab()
  tab.add_touch_screen()
  tab.visit("/")
  (peak, middle, dip) = (pixel(tab, 0.4, 1.18), pixel(tab, 0.3, 0.6), pixel(tab, 0.68, 0.94))
  tab.finger_down(css("#curve-plot"), peak.0, peak.1)
  tab.finger_move(css("#curve-plot"), middle.0, middle.1)
  held = drawn_curve(tab)
  tab.finger_down(css("#curve-plot"), dip.0, dip.1, finger: 2)
  tab.finger_move(css("#curve-plot"), dip.0, dip.1 + 50.0, finger: 2)
  tab.finger_up(finger: 2)
  expect drawn_curve(tab) == held and held != panel_path
  tab.cancel_touch()
  expect drawn_curve(tab) == panel_path
}

test "the arrow keys move a knob, and further with Shift" {
  tab = open_page()
  tab.click("Ease")
  for key in ["shift+up", "down", "shift+left", "right"] {
    tab.press_in("Handle after point 1", key)
  }

  tab.press_in("Point 2", "down")

  // A slope is rounded to thousandths at each press, so the tip ends a hair below 4.5%.
  expect drawn_curve(tab) == "M0,0 C375,-44.63 580,-1000 1000,-1000"
}

test "a drag works straight after typing a duration" {
  tab = open_page()
  tab.type("Duration", "500")
  pull(tab, "Point 2", 0.3, 0.6)
  tab.pointer_up()
  expect is_within_a_pixel(tab, "Point 2", 0.3, 0.6)
}

// Drags the panel's third point to 60% of the way, at 60% of the time.
fn drag_third_point(tab: BrowserTab, by_touch: Bool) {
  if by_touch {
    (from, to) = (pixel(tab, 0.68, 0.94), pixel(tab, 0.6, 0.6))
    tab.finger_down(css("#curve-plot"), from.0, from.1)
    tab.finger_move(css("#curve-plot"), to.0, to.1)
    tab.finger_up()
  } else {
    pull(tab, "Point 3", 0.6, 0.6)
    tab.pointer_up()
  }
}

test "a typed progress is kept when a finger drags another point" {
  tab = open_page()
  tab.type("Progress", "110")
  drag_third_point(tab, true)
  expect is_within_a_pixel(tab, "Point 2", 0.4, 1.1)
}

test "a drag finishes an entry in any field, just as Enter would have" {
  set_time_limit(120s)
  (tab, by_touch) = (open_page(), each(false, true))
  point_fields = ["Time", "Progress", "Speed before", "Speed after"]
  for field in point_fields[..] + ["Duration", "Settled within", "Jolt limit"] {
    tab.click("Point 2")
    enter(tab, field, "50")
    entered = tab.stored(:unsent, "design")
    drag_third_point(tab, by_touch)
    dragged = tab.stored(:unsent, "design")
    for control in ["Undo", "Undo", "Point 2"] { tab.click(control) }

    tab.type(field, "50")
    drag_third_point(tab, by_touch)
    expect tab.stored(:unsent, "design") == dragged and dragged != entered
    tab.click("Undo")
    expect tab.stored(:unsent, "design") == entered
    tab.click("Undo")
  }
}

test "a sideways arrow key doesn't flatten a handle that can go no further" {
  tab = open_page()
  tab.click("Bounce")
  for _ in 0..6 { tab.press_in("Handle before point 2", "shift+left") }

  speed = tab.value("Speed before")
  for _ in 0..6 { tab.press("shift+left") }

  expect tab.value("Speed before") == speed
}

// Returns the middle of each match, in pixels from the top left corner of the graph.
fn middles(tab: BrowserTab, target: Str) -> List<(F64, F64)> {
  plot = tab.bounding_box(css("#curve-plot"))
  tab.bounding_boxes(target)
    .map(box => (box.x + box.width / 2.0 - plot.x, box.y + box.height / 2.0 - plot.y))
}

test "on a phone, a finger on one of Spring's last handles drags that one" {
  tab = open_on_phone(390, 800)
  tab.click("Spring")
  (x, y) = middles(tab, "Handle after point 5")[0]
  tab.finger_down(css("#curve-plot"), x, y)
  tab.finger_move(css("#curve-plot"), x, y + 40.0)
  tab.finger_up()
  expect middles(tab, "Handle after point 5")[0].1.is_near(y + 40.0, 1.0)
}

test "on the narrowest phone, a touch on any mark of any preset takes that knob" {
  set_time_limit(120s)
  tab = open_on_phone(340, 800)
  for preset in Preset.all {
    tab.click(preset.label)
    for i, (x, y) in middles(tab, css(".knob")) {
      tab.finger_down(css("#curve-plot"), x, y)
      expect tab.is_focused(nth_knob(i + 1))
      tab.cancel_touch()
    }
  }
}
