import test_tabs { css }
import ./driving { drawn_curve, ease_path, open_page, panel_path, point_at, pull }

with test_tabs

test "a whole drag is one step to undo and redo, and a click is none" {
  tab = open_page()
  tab.click("Point 3")
  expect tab.is_disabled("Undo") and tab.is_disabled("Redo")
  pull(tab, "Point 2", 0.3, 0.6)
  point_at(tab, 0.35, 0.7)
  tab.pointer_up()
  dropped = drawn_curve(tab)
  tab.click("Undo")
  expect drawn_curve(tab) == panel_path and tab.is_disabled("Undo")
  tab.click("Redo")
  expect drawn_curve(tab) == dropped
}

test "a run of arrow keys on one knob is one step" {
  tab = open_page()
  for knob in ["Point 2", "Point 2", "Point 3", "Point 3"] { tab.press_in(knob, "up") }

  tab.press("ctrl+z")
  expect drawn_curve(tab) == panel_path.replace("1180", "1190")
  tab.press_in("Point 3", "up")
  expect tab.is_disabled("Redo")
  tab.press("ctrl+z")
  tab.press("ctrl+z")
  expect drawn_curve(tab) == panel_path
  tab.press(each("ctrl+shift+z", "ctrl+y"))
  expect drawn_curve(tab) == panel_path.replace("1180", "1190")
}

test "Undo in the middle of a drag takes back only the drag" {
  tab = open_page()
  tab.click("Ease")
  pull(tab, "Handle after point 1", 0.3, 0.6)
  tab.press("ctrl+z")
  tab.pointer_up()
  expect drawn_curve(tab) == ease_path
}

test "a point that's removed while it's held doesn't pass the drag to its neighbor" {
  tab = open_page()
  pull(tab, "Point 2", 0.05, 0.6)
  tab.press(each("delete", "backspace"))
  point_at(tab, 0.2, 0.2)
  tab.pointer_up()
  expect drawn_curve(tab) == "M0,0 C140,0 590,-1039 680,-940 C760,-988 840,-1000 1000,-1000"
}

test "a point that's removed before the pointer has moved doesn't pass the drag on either" {
  tab = open_page()
  tab.hover("Point 2")
  tab.pointer_down()
  tab.press("delete")
  point_at(tab, 0.2, 0.2)
  tab.pointer_up()
  expect drawn_curve(tab) == "M0,0 C140,0 590,-1039 680,-940 C760,-988 840,-1000 1000,-1000"
}

test "a field keeps its own keys" {
  tab = open_page()
  tab.press_in("Time", "backspace")
  expect tab.count(css(".point")) == 4
  tab.press_in("Point 1", "a")
  expect tab.count(css(".point")) == 5
}

test "the keyboard can add a point at a chosen time, as a double click can" {
  tab = open_page()
  for time in [0.1, 0.55, 0.9] {
    point_at(tab, time, 0.3)
    tab.double_click(css("#curve-plot"))
    expect tab.count(css(".point")) == 5
    tab.click("Undo")
    tab.type("Playhead", "{time}")
    tab.press_in("Playhead", "i")
    expect tab.count(css(".point")) == 5 and tab.value("Time") == (time * 100.0).to_fixed(0)
    tab.click("Undo")
  }
}

test "the help opens and closes" {
  tab = open_page()
  tab.press("?")
  expect tab.is_visible("Shaping a curve")
  tab.click("Close")
  expect not tab.is_visible("Shaping a curve")
}
