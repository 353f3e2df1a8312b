import test_tabs { BrowserTab, css, wait }
import ./driving { drawn_curve, enter, nth_knob, open_page, panel_path, point_figures }

with test_tabs

test "it shows the point that was clicked" {
  tab = open_page()
  tab.click("Point 3")
  expect point_figures(tab) == ["Point 3", "68", "94", "-138", "75"]
  tab.click("Point 4")
  expect point_figures(tab) == ["Finish", "100", "100", "0", "0"]
  expect ["Time", "Progress", "Speed after", "Remove this point"].all(name => tab.is_disabled(name))
  expect drawn_curve(tab) == panel_path
}

test "a typed figure is taken, or the nearest that's allowed" {
  tab = open_page()
  enter(tab, "Progress", "112.5")
  enter(tab, "Time", "99999999999999999999")
  enter(tab, "Speed after", "-50")
  expect point_figures(tab) == ["Point 2", "67", "112.5", "-50", "-50"]
  expect drawn_curve(tab).contains(" 450,-1213 670,-1125 ")
}

test "an entry that isn't a number changes nothing" {
  tab = open_page()
  enter(tab, "Time", each("soon", "", "NaN"))
  expect drawn_curve(tab) == panel_path
}

test "an unfinished entry goes to its own point when another is clicked" {
  tab = open_page()
  tab.type("Progress", "110")
  tab.click("Point 3")
  expect drawn_curve(tab) == panel_path.replace("1180", "1100") and tab.value("Progress") == "94"
}

test "handles turn separately until the point is kept smooth" {
  tab = open_page()
  tab.click("Keep smooth")
  enter(tab, "Speed after", "-310")
  expect tab.value("Speed before") == "0"
  tab.click("Keep smooth")
  expect point_figures(tab) == ["Point 2", "40", "118", "-90", "-90"]
}

test "points are added in the widest gap, and removed" {
  tab = open_page()
  tab.click("Steady")
  tab.click("Add a point")
  expect point_figures(tab) == ["Point 2", "50", "50", "125", "125"]
  tab.click("Remove this point")
  expect tab.count(css(".point")) == 2 and tab.is_disabled("Remove this point")
  for _ in 0..23 { tab.click("Add a point") }

  expect tab.count(css(".point")) == 24 and tab.is_visible("A curve can have at most 24 points.")
}

// Presses Tab until the focus is on this control.
fn tab_to(tab: BrowserTab, target: Str) {
  for _ in 0..25 {
    if tab.is_focused(target) { return }
    tab.press("tab")
  }

  panic("Tab doesn't reach {target}")
}

test "the keyboard alone can turn a smooth point into a corner" {
  tab = open_page()
  tab.press_in("Point 2", "enter")
  tab_to(tab, "Keep smooth")
  tab.press("space")
  expect point_figures(tab)[0] == "Point 2" and not tab.is_checked("Keep smooth")
}

test "from any knob, the keyboard reaches every field that a click on it offers" {
  set_time_limit(120s)
  tab = open_page()
  fields = ["Time", "Progress", "Speed before", "Speed after", "Keep smooth"]
  for place in 1..=tab.count(css(".knob")) {
    knob = nth_knob(place)
    tab.click(knob)
    (shown, offered) = (point_figures(tab), fields.filter(field => tab.is_enabled(field)))
    tab.press_in(knob, "enter")
    for field in offered { tab_to(tab, field) }

    expect point_figures(tab) == shown and not offered.is_empty()
  }

  expect tab.is_disabled("Undo")
}

test "the keyboard brings up the tip that explains Keep smooth" {
  tab = open_page()
  tab.press_in("Speed after", "tab")
  wait(1s)
  expect tab.is_visible("Both handles turn together")
}

test "a speed is shown whole, even the fastest that there can be" {
  tab = open_page()
  tab.resize(each(340, 1400), 800)
  for (duration, speed) in [("800", "-12500"), ("50", "-200000")] {
    enter(tab, "Duration", duration)
    enter(tab, "Speed after", speed)
    for field in ["Speed before", "Speed after"] {
      expect tab.value(field) == speed and not tab.overflows_horizontally(field)
    }
  }
}

test "on a small laptop, the fields fit in one row and show their figures whole" {
  tab = open_page()
  tab.resize(1280, 760)
  enter(tab, "Progress", "-99.9")
  expect tab.bounding_box(css(".inspector")).height < 80.0
  expect not tab.overflows_horizontally("Progress")
}
