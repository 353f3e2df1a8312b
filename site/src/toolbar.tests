import json
import test_tabs
import ./design { Design }
import ./driving { drawn_curve, ease_path, enter, link_to, open_page, panel_path }

with test_tabs

test "a preset asks before it replaces her curve, but not before it replaces another preset" {
  tab = open_page()
  enter(tab, "Duration", "300")
  tab.click("Ease")
  expect drawn_curve(tab) == ease_path
  tab.click("Panel")
  expect drawn_curve(tab) == panel_path
  enter(tab, "Time", "41")
  tab.click("Ease")
  expect drawn_curve(tab) != ease_path
  tab.click("Keep mine")
  tab.reload()
  expect tab.value("Time") == "41"
  tab.click("Ease")
  tab.click("Replace it")
  expect drawn_curve(tab) == ease_path and tab.value("Duration") == "300"
  tab.click("Undo")
  expect tab.value("Time") == "41"
}

test "however little she has changed the curve, nothing replaces it without a yes" {
  set_time_limit(120s)
  tab = open_page()
  match each("point", "handle", "speed", "corner", "added", "removed", "unfinished entry") {
    "point" => tab.press_in("Point 3", "up")
    "handle" => tab.press_in("Handle after point 1", "right")
    "speed" => enter(tab, "Speed after", "1")
    "corner" => tab.click("Keep smooth")
    "added" => tab.click("Add a point")
    "removed" => tab.click("Remove this point")
    else => {
      tab.type("Time", "41")
      tab.click("Ease")
      tab.press("escape")
      expect tab.value("Time") == "41"
    }
  }

  (drawn, saved) = (drawn_curve(tab), tab.stored(:unsent, "design"))
  for preset in Preset.all {
    tab.click(preset.label)
    tab.press("escape")
    expect drawn_curve(tab) == drawn and tab.stored(:unsent, "design") == saved
  }

  tab.visit(link_to(json.encode(Design.first())))
  tab.press("escape")
  tab.reload()
  expect drawn_curve(tab) == drawn and tab.stored(:unsent, "design") == saved
}

test "no key changes the curve behind the question, so declining changes nothing" {
  tab = open_page()
  enter(tab, "Time", "41")
  drawn = drawn_curve(tab)
  tab.click("Ease")
  for key in ["backspace", "a", "ctrl+z"] {
    tab.press(key)
    expect drawn_curve(tab) == drawn
  }

  tab.click("Keep mine")
  tab.press("ctrl+z")
  expect drawn_curve(tab) == panel_path and tab.is_disabled("Undo")
}
