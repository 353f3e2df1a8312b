import test_tabs { css }
import ./driving { open_page }

with test_tabs

test "a field keeps its own keys" {
  tab = open_page()
  tab.press_in("Time", "backspace")
  expect tab.count(css(".point")) == 4
  tab.press_in("Point 1", "a")
  expect tab.count(css(".point")) == 5
}

test "the help opens and closes" {
  tab = open_page()
  tab.press("?")
  expect tab.is_visible("Shaping a curve")
  tab.click("Close")
  expect not tab.is_visible("Shaping a curve")
}
