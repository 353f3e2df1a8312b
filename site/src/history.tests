import test_tabs
import ./driving { drawn_curve, ease_path, open_page, panel_path, point_at, pull }

with test_tabs

test "a whole drag is one step to undo and redo, and a click is none" {
  tab = open_page()
  tab.click("Point 3")
  expect tab.is_disabled("Undo") and tab.is_disabled("Redo")
  pull(tab, "Point 2", 0.3, 0.6)
  point_at(tab, 0.35, 0.7)
  tab.pointer_up()
  dropped = drawn_curve(tab)
  tab.click("Undo")
  expect drawn_curve(tab) == panel_path and tab.is_disabled("Undo")
  tab.click("Redo")
  expect drawn_curve(tab) == dropped
}

test "a run of arrow keys on one knob is one step" {
  tab = open_page()
  for knob in ["Point 2", "Point 2", "Point 3", "Point 3"] { tab.press_in(knob, "up") }

  tab.press("ctrl+z")
  expect drawn_curve(tab) == panel_path.replace("1180", "1190")
  tab.press_in("Point 3", "up")
  expect tab.is_disabled("Redo")
  tab.press("ctrl+z")
  tab.press("ctrl+z")
  expect drawn_curve(tab) == panel_path
  tab.press(each("ctrl+shift+z", "ctrl+y"))
  expect drawn_curve(tab) == panel_path.replace("1180", "1190")
}

test "Undo in the middle of a drag takes back only the drag" {
  tab = open_page()
  tab.click("Ease")
  pull(tab, "Handle after point 1", 0.3, 0.6)
  tab.press("ctrl+z")
  tab.pointer_up()
  expect drawn_curve(tab) == ease_path
}
