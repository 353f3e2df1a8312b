import test_tabs { BrowserTab, css, role, wait }
import ./driving {
  curve_measures, drawn_curve, enter, jolts, nth_knob, open_curve, open_page, panel_path, point_at,
  point_figures, pull,
}
import ./samples { scattered }

with test_tabs

test "it shows the point that was clicked" {
  tab = open_page()
  tab.click("Point 3")
  expect point_figures(tab) == ["Point 3", "68", "94", "-138", "75"]
  tab.click("Point 4")
  expect point_figures(tab) == ["Finish", "100", "100", "0", "0"]
  expect ["Time", "Progress", "Speed after", "Remove this point"].all(name => tab.is_disabled(name))
  expect drawn_curve(tab) == panel_path
}

test "a typed figure is taken, or the nearest that's allowed" {
  tab = open_page()
  enter(tab, "Progress", "112.5")
  enter(tab, "Time", "99999999999999999999")
  enter(tab, "Speed after", "-50")
  expect point_figures(tab) == ["Point 2", "67", "112.5", "-50", "-50"]
  expect drawn_curve(tab).contains(" 450,-1213 670,-1125 ")
}

test "an entry that isn't a number changes nothing" {
  tab = open_page()
  enter(tab, "Time", each("soon", "", "NaN"))
  expect drawn_curve(tab) == panel_path
}

test "an unfinished entry goes to its own point when another is clicked" {
  tab = open_page()
  tab.type("Progress", "110")
  tab.click("Point 3")
  expect drawn_curve(tab) == panel_path.replace("1180", "1100") and tab.value("Progress") == "94"
}

test "handles turn separately until the point is kept smooth" {
  tab = open_page()
  tab.click("Keep smooth")
  enter(tab, "Speed after", "-310")
  expect tab.value("Speed before") == "0"
  tab.click("Keep smooth")
  expect point_figures(tab) == ["Point 2", "40", "118", "-90", "-90"]
}

test "points are added in the widest gap, and removed" {
  tab = open_page()
  tab.click("Steady")
  tab.click("Add a point")
  expect point_figures(tab) == ["Point 2", "50", "50", "125", "125"]
  tab.click("Remove this point")
  expect tab.count(css(".point")) == 2 and tab.is_disabled("Remove this point")
  for _ in 0..23 { tab.click("Add a point") }

  expect tab.count(css(".point")) == 24 and tab.is_visible("A curve can have at most 24 points.")
}

// Presses Tab until the focus is on this control.
fn tab_to(tab: BrowserTab, target: Str) {
  for _ in 0..25 {
    if tab.is_focused(target) { return }
    tab.press("tab")
  }

  panic("Tab doesn't reach {target}")
}

test "the keyboard alone can turn a smooth point into a corner" {
  tab = open_page()
  tab.press_in("Point 2", "enter")
  tab_to(tab, "Keep smooth")
  tab.press("space")
  expect point_figures(tab)[0] == "Point 2" and not tab.is_checked("Keep smooth")
}

test "from any knob, the keyboard reaches every field that a click on it offers" {
  set_time_limit(120s)
  tab = open_page()
  fields = ["Time", "Progress", "Speed before", "Speed after", "Keep smooth"]
  for place in 1..=tab.count(css(".knob")) {
    knob = nth_knob(place)
    tab.click(knob)
    (shown, offered) = (point_figures(tab), fields.filter(field => tab.is_enabled(field)))
    tab.press_in(knob, "enter")
    for field in offered { tab_to(tab, field) }

    expect point_figures(tab) == shown and not offered.is_empty()
  }

  expect tab.is_disabled("Undo")
}

test "the keyboard brings up the tip that explains Keep smooth" {
  tab = open_page()
  tab.press_in("Speed after", "tab")
  wait(1s)
  expect tab.is_visible("Both handles turn together")
}

test "a speed is shown whole, even the fastest that there can be" {
  tab = open_page()
  tab.resize(each(340, 1400), 800)
  for (duration, speed) in [("800", "-12500"), ("50", "-200000")] {
    enter(tab, "Duration", duration)
    enter(tab, "Speed after", speed)
    for field in ["Speed before", "Speed after"] {
      expect tab.value(field) == speed and not tab.overflows_horizontally(field)
    }
  }
}

test "on a small laptop, the fields fit in one row and show their figures whole" {
  tab = open_page()
  tab.resize(1280, 760)
  enter(tab, "Progress", "-99.9")
  expect tab.bounding_box(css(".inspector")).height < 80.0
  expect not tab.overflows_horizontally("Progress")
}

// Presses each key by itself. Unlike `type`, this doesn't clear a field first.
fn press_keys(tab: BrowserTab, keys: Str) {
  for key in keys.words() { tab.press(key) }
}

test "a time that's typed after Enter replaces the old one, and is one step to undo" {
  tab = open_page()
  tab.click("Point 2")
  press_keys(tab, "enter 3 0 enter")
  expect point_figures(tab)[..3] == ["Point 2", "30", "118"]
  expect curve_measures(tab)[..2] == ["18%", "at 240 ms"]
  tab.click("Undo")
  expect drawn_curve(tab) == panel_path and tab.is_disabled("Undo")
}

test "it replaces the time of a point that she has just added" {
  tab = open_page()
  tab.click("Point 3")
  press_keys(tab, "a shift+up enter 2 5 enter")
  expect point_figures(tab)[..3] == ["Point 2", "25", "79.3"]
  tab.click("Point 3")
  expect point_figures(tab)[..3] == ["Point 3", "40", "118"]
}

test "Tab goes on from there to replace the progress" {
  tab = open_page()
  tab.click("Point 2")
  press_keys(tab, "enter 3 0 tab 1 1 0 enter")
  expect point_figures(tab)[..3] == ["Point 2", "30", "110"]
}

test "it replaces the time after Enter on a handle" {
  tab = open_page()
  tab.click("Handle after point 3")
  press_keys(tab, "enter 7 0 enter")
  expect point_figures(tab)[..3] == ["Point 3", "70", "94"]
}

test "it replaces the speed at the finish and at the start" {
  tab = open_page()
  tab.click("Steady")
  tab.click("Point 2")
  press_keys(tab, "enter 0 enter")
  expect jolts(tab) == ["Start jumps by 125 %/s"]
  tab.click("Point 1")
  press_keys(tab, "enter 5 0 enter")
  expect jolts(tab) == ["Start jumps by 50 %/s"]
}

test "Enter twice changes nothing, and the figure is replaced on her next visit too" {
  tab = open_page()
  tab.click("Point 2")
  press_keys(tab, "enter enter")
  expect drawn_curve(tab) == panel_path and tab.is_disabled("Undo")
  tab.click("Point 2")
  press_keys(tab, "up enter 3 5 enter")
  expect point_figures(tab)[..3] == ["Point 2", "35", "118.5"]
}

test "an arrow key after Enter lets her edit the old figure" {
  tab = open_page()
  tab.click("Point 2")
  press_keys(tab, "enter right . 5 enter")
  expect point_figures(tab)[..3] == ["Point 2", "40.5", "118"]
}

// From the knob that she's on, this goes to its figures and types one, and then undoes the entry.
fn expect_typed_figure_is_whole_entry(tab: BrowserTab) {
  (curve, saved) = (drawn_curve(tab), tab.stored(:unsent, "design"))
  can_undo = tab.is_enabled("Undo")
  tab.press("enter")
  field = ["Time", "Speed before", "Speed after"].first_where(name => tab.is_enabled(name))
    else panic("every point has a figure to set")
  expect tab.is_focused(field) and drawn_curve(tab) == curve
  expect tab.stored(:unsent, "design") == saved and tab.is_enabled("Undo") == can_undo

  press_keys(tab, "3 7")
  expect tab.value(field) == "37"
  tab.press("enter")
  if drawn_curve(tab) != curve { tab.click(role(:button, "Undo")) }
  expect drawn_curve(tab) == curve and tab.is_enabled("Undo") == can_undo
}

test "from any knob, Enter changes nothing, and the figure that she types is the whole entry" {
  set_time_limit(120s)
  size = each(2, 3, 5)
  tab = open_curve(scattered(size, u32(size)))
  for place in 1..=tab.count(css(".knob")) {
    tab.focus(nth_knob(place))
    expect_typed_figure_is_whole_entry(tab)
  }
}

// Each of these leaves the keyboard on a knob.
type Approach =
  | nudge
  | add_point
  | leave_caret_in_figure
  | leave_unreadable_entry
  | finish_entry
  | select_another_point

fn arrive_by(tab: BrowserTab, approach: Approach, knob: Str) {
  tab.focus(knob)
  match approach {
    :nudge => press_keys(tab, "up left")
    :add_point => tab.press("a")
    :leave_caret_in_figure => press_keys(tab, "enter home right")
    :leave_unreadable_entry => press_keys(tab, "enter x")
    :finish_entry => press_keys(tab, "enter 5 5 enter")
    :select_another_point => {
      tab.hover(knob)
      tab.pointer_down()
      tab.press("shift+tab")
      tab.pointer_up()
    }
  }

  if tab.count(css(".knob:focus")) == 0 { tab.click(knob) }
}

test "it's the whole entry whatever she did just before" {
  set_time_limit(120s)
  (tab, knob) = (open_page(), each("Handle after point 1", "Point 3", "Point 4"))
  for approach in Approach.all {
    arrive_by(tab, approach, knob)
    expect_typed_figure_is_whole_entry(tab)
  }
}

test "it's the whole entry though the old figure changes before she types" {
  tab = open_page()
  pull(tab, "Point 2", 0.3, 0.6)
  tab.press("enter")
  point_at(tab, 0.455, 0.6)
  tab.pointer_up()
  expect tab.value("Time") == "45.5"
  press_keys(tab, "3 7 enter")
  expect point_figures(tab)[..3] == ["Point 2", "37", "60"]
}

test "a click in a field doesn't select its figure, even after Enter has been there" {
  tab = open_page()
  tab.press_in("Point 2", "enter")
  tab.click("Point 2")
  tab.click("Time")
  press_keys(tab, ". 5 enter")
  expect tab.value("Time") == "40.5"
}
