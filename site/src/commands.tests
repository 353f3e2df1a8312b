import test_tabs { css }
import ./driving { open_page, point_at }

with test_tabs

test "a field keeps its own keys" {
  tab = open_page()
  tab.press_in("Time", "backspace")
  expect tab.count(css(".point")) == 4
  tab.press_in("Point 1", "a")
  expect tab.count(css(".point")) == 5
}

test "the keyboard can add a point at a chosen time, as a double click can" {
  tab = open_page()
  for time in [0.1, 0.55, 0.9] {
    point_at(tab, time, 0.3)
    tab.double_click(css("#curve-plot"))
    expect tab.count(css(".point")) == 5
    tab.click("Undo")
    tab.type("Playhead", "{time}")
    tab.press_in("Playhead", "i")
    expect tab.count(css(".point")) == 5 and tab.value("Time") == (time * 100.0).to_fixed(0)
    tab.click("Undo")
  }
}

test "the help opens and closes" {
  tab = open_page()
  tab.press("?")
  expect tab.is_visible("Shaping a curve")
  tab.click("Close")
  expect not tab.is_visible("Shaping a curve")
}
