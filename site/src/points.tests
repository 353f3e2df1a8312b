import test_tabs { BrowserTab, css }
import ./driving { drawn_curve, enter, open_curve, open_page, panel_path, point_at, point_figures }
import ./samples { sharp, tall }

with test_tabs

fn add_at(tab: BrowserTab, time: F64) {
  tab.type("Playhead", "{time}")
  tab.press_in("Playhead", "i")
}

test "a second point comes with a message, hers is selected, and one Undo removes both" {
  message = "A second point was added to keep the curve's shape."
  tab = open_curve(sharp())
  add_at(tab, 0.5)
  expect tab.count(css(".point")) == 3 and not tab.is_visible(message)
  tab.click("Undo")
  add_at(tab, 0.64)
  expect tab.count(css(".point")) == 4 and tab.is_visible(message)
  expect (tab.value("Time"), tab.value("Progress")) == ("64", "89.1")
  expect tab.is_visible("No jolts, from start to finish.")
  tab.click("Undo")
  expect drawn_curve(tab) == "M0,0 C870,0 130,-1000 1000,-1000" and tab.is_disabled("Undo")
}

test "a point that would change the shape is refused, and leaves Undo and Redo as they were" {
  tab = open_curve(tall())
  before = drawn_curve(tab)
  enter(tab, "Duration", "300")
  tab.click("Undo")
  match each("playhead", "button", "double click") {
    "playhead" => add_at(tab, 0.5)
    "button" => tab.click("Add a point")
    else => tab.double_click(css("#curve-plot"))
  }

  expect tab.is_visible("A point there would change the curve's shape.")
  expect drawn_curve(tab) == before and tab.is_disabled("Undo") and not tab.is_disabled("Redo")
}

test "a point is refused at half a percent from another, and added at a whole percent" {
  tab = open_page()
  add_at(tab, 0.405)
  expect tab.is_visible("That's too close in time to another point.")
  expect tab.count(css(".point")) == 4 and tab.is_disabled("Undo")
  add_at(tab, 0.41)
  expect tab.count(css(".point")) == 5
  expect (tab.value("Time"), tab.value("Progress")) == ("41", "117.9")
}

test "a double click adds a point at that time, unless it's on a knob" {
  tab = open_page()
  tab.double_click("Handle after point 1")
  expect drawn_curve(tab) == panel_path
  tab.double_click(css("#curve-plot"))
  expect tab.count(css(".point")) == 5 and point_figures(tab)[..2] == ["Point 3", "50"]
}

test "the keyboard can add a point at a chosen time, as a double click can" {
  tab = open_page()
  for time in [0.1, 0.55, 0.9] {
    point_at(tab, time, 0.3)
    tab.double_click(css("#curve-plot"))
    expect tab.count(css(".point")) == 5
    tab.click("Undo")
    tab.type("Playhead", "{time}")
    tab.press_in("Playhead", "i")
    expect tab.count(css(".point")) == 5 and tab.value("Time") == (time * 100.0).to_fixed(0)
    tab.click("Undo")
  }
}
