import test_tabs
import ./driving { drawn_curve, ease_path, enter, open_page, panel_path }

with test_tabs

test "a preset asks before it replaces her curve, but not before it replaces another preset" {
  tab = open_page()
  enter(tab, "Duration", "300")
  tab.click("Ease")
  expect drawn_curve(tab) == ease_path
  tab.click("Panel")
  expect drawn_curve(tab) == panel_path
  enter(tab, "Time", "41")
  tab.click("Ease")
  expect drawn_curve(tab) != ease_path
  tab.click("Keep mine")
  tab.reload()
  expect tab.value("Time") == "41"
  tab.click("Ease")
  tab.click("Replace it")
  expect drawn_curve(tab) == ease_path and tab.value("Duration") == "300"
  tab.click("Undo")
  expect tab.value("Time") == "41"
}
