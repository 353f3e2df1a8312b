import random
import test_tabs { BrowserTab, css, role }
import ./driving {
  curve_measures, drawn_curve, enter, jolts, nth_knob, open_curve, open_page, panel_path, point_at,
  point_figures, pull,
}
import ./samples { scattered }

with test_tabs

fn selected(tab: BrowserTab) -> Text { tab.name_of(css(".point.selected")) }

// The drawn places of every point but the selected one, and of their handles.
fn other_places(tab: BrowserTab) -> List<Text> {
  var places = List<Text>()
  for i, place in drawn_curve(tab).words().list() {
    if "Point {(i + 1) / 3 + 1}" != selected(tab) { places.push(place) }
  }

  places
}

table Key     | keys: Str {
  add         | "a"
  at_playhead | "i"
  remove      | "delete"
  undo        | "ctrl+z"
  redo        | "ctrl+y"
  next        | "tab"
  back        | "shift+tab"
}

type Place = Int where 1 <= it <= 4
type Step = focus(Place) | press(Key) | press_while_holding(Place, Key) | double_click

fn expect_keys_keep_to_selection(steps: [Step]) {
  tab = open_page()
  tab.type("Playhead", "0.85")
  tab.click("Point 3")
  for step in steps {
    match step {
      :focus(place) => tab.focus(nth_knob(place))
      :press(key) => tab.press(key.keys)
      :press_while_holding(place, key) => {
        tab.hover(nth_knob(place))
        tab.pointer_down()
        tab.press(key.keys)
        tab.pointer_up()
      }
      :double_click => add_by(tab, :double_click)
    }

    expect_no_other_point_changes(tab, "up")
  }

  expect_no_other_point_changes(tab, "enter")
}

fn expect_no_other_point_changes(tab: BrowserTab, key: Str) {
  if tab.count(css(".knob:focus")) == 0 { return }
  (shown, others) = (selected(tab), other_places(tab))
  tab.press(key)
  expect selected(tab) == shown and other_places(tab) == others
}

test "whatever she has done, the arrow keys and Enter keep to the selected point" {
  set_time_limit(120s)

  // Opening the page takes most of the time, so these sessions are few and long.
  var rng = random.new(each(1..=4)), steps = List<Step>()
  for _ in 0..30 {
    (place, key) = (1 + rng.below(4), Key.all[rng.below(Key.all.size)])
    steps.push(match rng.below(8) {
      0 => :focus(place)
      1 => :double_click
      2 | 3 => :press_while_holding(place, key)
      else => :press(key)
    })
  }

  expect_keys_keep_to_selection(steps)
}

test "they keep to it after any key that's pressed while a point is held" {
  set_time_limit(120s)
  expect_keys_keep_to_selection([:press_while_holding(3, each(Key.all))])
}

fn shown_place(tab: BrowserTab) -> (Text, Text) { (tab.value("Time"), tab.value("Progress")) }

test "after A on a point, the arrow keys and Enter act on the new point" {
  tab = open_page()
  tab.click("Point 3")
  tab.press("a")
  expect shown_place(tab) == ("20", "74.3")
  tab.press("shift+up")
  expect shown_place(tab) == ("20", "79.3") and drawn_curve(tab).contains(" 400,-1180 C")
  tab.press("enter")
  expect tab.is_focused("Time")
  enter(tab, "Time", "25")
  expect shown_place(tab) == ("25", "79.3") and drawn_curve(tab).contains(" 400,-1180 C")
}

test "after I on a point, the arrow keys move the new point" {
  tab = open_page()
  tab.type("Playhead", "0.85")
  tab.click("Point 2")
  tab.press("i")
  expect shown_place(tab) == ("85", "99.4")
  tab.press("up")
  expect shown_place(tab) == ("85", "99.9") and drawn_curve(tab).contains(" 400,-1180 C")
}

test "Enter twice on Add a point adds two" {
  tab = open_page()
  tab.press_in("Add a point", "enter")
  tab.press("enter")
  expect tab.count(css(".point")) == 6
}

type Way = widest | playhead | double_click

fn add_by(tab: BrowserTab, way: Way) {
  match way {
    :widest => tab.press("a")
    :playhead => tab.press("i")
    :double_click => {
      point_at(tab, 0.55, 0.3)
      tab.double_click(css("#curve-plot"))
    }
  }
}

test "from any point or handle, adding a point takes her to it" {
  set_time_limit(120s)
  (tab, (way, time)) =
    (open_page(), each((Way.widest, "20"), (:playhead, "85"), (:double_click, "55")))
  tab.type("Playhead", "0.85")
  for place in 1..=tab.count(css(".knob")) {
    tab.focus(nth_knob(place))
    add_by(tab, way)
    expect tab.is_focused(css(".point.selected")) and tab.value("Time") == time
    tab.click("Undo")
  }
}

test "she stays on her handle if the point is refused" {
  tab = open_page()
  tab.press_in("Handle after point 2", "i")
  expect tab.count(css(".point")) == 4 and tab.is_focused("Handle after point 2")
}

test "from any other control, she stays there" {
  set_time_limit(120s)
  tab = open_page()
  tab.click("Bounce")
  smooth_buttons = [1, 2, 3].map(row => css(".jolt:nth-child({row}) button"))
  buttons = ["Add a point", "Remove this point", "Undo", "Ease", "Import", "Copy code"].map(
    name => role(:button, name)
  )
  for control in smooth_buttons
      + buttons
      + ["Keep smooth", "Playhead", "Tolerance", "Round figures"] {
    tab.click("Point 3")
    tab.press_in(control, "a")
    expect tab.count(css(".point")) == 5 and tab.is_focused(control)
    tab.click(role(:button, "Undo"))
  }
}

// Presses each key by itself. Unlike `type`, this doesn't clear a field first.
fn press_keys(tab: BrowserTab, keys: Str) {
  for key in keys.words() { tab.press(key) }
}

test "a time that's typed after Enter replaces the old one, and is one step to undo" {
  tab = open_page()
  tab.click("Point 2")
  press_keys(tab, "enter 3 0 enter")
  expect point_figures(tab)[..3] == ["Point 2", "30", "118"]
  expect curve_measures(tab)[..2] == ["18%", "at 240 ms"]
  tab.click("Undo")
  expect drawn_curve(tab) == panel_path and tab.is_disabled("Undo")
}

test "it replaces the time of a point that she has just added" {
  tab = open_page()
  tab.click("Point 3")
  press_keys(tab, "a shift+up enter 2 5 enter")
  expect point_figures(tab)[..3] == ["Point 2", "25", "79.3"]
  tab.click("Point 3")
  expect point_figures(tab)[..3] == ["Point 3", "40", "118"]
}

test "Tab goes on from there to replace the progress" {
  tab = open_page()
  tab.click("Point 2")
  press_keys(tab, "enter 3 0 tab 1 1 0 enter")
  expect point_figures(tab)[..3] == ["Point 2", "30", "110"]
}

test "it replaces the time after Enter on a handle" {
  tab = open_page()
  tab.click("Handle after point 3")
  press_keys(tab, "enter 7 0 enter")
  expect point_figures(tab)[..3] == ["Point 3", "70", "94"]
}

test "it replaces the speed at the finish and at the start" {
  tab = open_page()
  tab.click("Steady")
  tab.click("Point 2")
  press_keys(tab, "enter 0 enter")
  expect jolts(tab) == ["Start jumps by 125 %/s"]
  tab.click("Point 1")
  press_keys(tab, "enter 5 0 enter")
  expect jolts(tab) == ["Start jumps by 50 %/s"]
}

test "Enter twice changes nothing, and the figure is replaced on her next visit too" {
  tab = open_page()
  tab.click("Point 2")
  press_keys(tab, "enter enter")
  expect drawn_curve(tab) == panel_path and tab.is_disabled("Undo")
  tab.click("Point 2")
  press_keys(tab, "up enter 3 5 enter")
  expect point_figures(tab)[..3] == ["Point 2", "35", "118.5"]
}

test "an arrow key after Enter lets her edit the old figure" {
  tab = open_page()
  tab.click("Point 2")
  press_keys(tab, "enter right . 5 enter")
  expect point_figures(tab)[..3] == ["Point 2", "40.5", "118"]
}

// From the knob that she's on, this goes to its figures and types one, and then undoes the entry.
fn expect_typed_figure_is_whole_entry(tab: BrowserTab) {
  (curve, saved) = (drawn_curve(tab), tab.stored(:unsent, "design"))
  can_undo = tab.is_enabled("Undo")
  tab.press("enter")
  field = ["Time", "Speed before", "Speed after"].first_where(name => tab.is_enabled(name))
    else panic("every point has a figure to set")
  expect tab.is_focused(field) and drawn_curve(tab) == curve
  expect tab.stored(:unsent, "design") == saved and tab.is_enabled("Undo") == can_undo

  press_keys(tab, "3 7")
  expect tab.value(field) == "37"
  tab.press("enter")
  if drawn_curve(tab) != curve { tab.click(role(:button, "Undo")) }
  expect drawn_curve(tab) == curve and tab.is_enabled("Undo") == can_undo
}

test "from any knob, Enter changes nothing, and the figure that she types is the whole entry" {
  set_time_limit(120s)
  size = each(2, 3, 5)
  tab = open_curve(scattered(size, u32(size)))
  for place in 1..=tab.count(css(".knob")) {
    tab.focus(nth_knob(place))
    expect_typed_figure_is_whole_entry(tab)
  }
}

// Each of these leaves the keyboard on a knob.
type Approach =
  | nudge
  | add_point
  | leave_caret_in_figure
  | leave_unreadable_entry
  | finish_entry
  | select_another_point

fn arrive_by(tab: BrowserTab, approach: Approach, knob: Str) {
  tab.focus(knob)
  match approach {
    :nudge => press_keys(tab, "up left")
    :add_point => tab.press("a")
    :leave_caret_in_figure => press_keys(tab, "enter home right")
    :leave_unreadable_entry => press_keys(tab, "enter x")
    :finish_entry => press_keys(tab, "enter 5 5 enter")
    :select_another_point => {
      tab.hover(knob)
      tab.pointer_down()
      tab.press("shift+tab")
      tab.pointer_up()
    }
  }

  if tab.count(css(".knob:focus")) == 0 { tab.click(knob) }
}

test "it's the whole entry whatever she did just before" {
  set_time_limit(120s)
  (tab, knob) = (open_page(), each("Handle after point 1", "Point 3", "Point 4"))
  for approach in Approach.all {
    arrive_by(tab, approach, knob)
    expect_typed_figure_is_whole_entry(tab)
  }
}

test "it's the whole entry though the old figure changes before she types" {
  tab = open_page()
  pull(tab, "Point 2", 0.3, 0.6)
  tab.press("enter")
  point_at(tab, 0.455, 0.6)
  tab.pointer_up()
  expect tab.value("Time") == "45.5"
  press_keys(tab, "3 7 enter")
  expect point_figures(tab)[..3] == ["Point 2", "37", "60"]
}

test "a click in a field doesn't select its figure, even after Enter has been there" {
  tab = open_page()
  tab.press_in("Point 2", "enter")
  tab.click("Point 2")
  tab.click("Time")
  press_keys(tab, ". 5 enter")
  expect tab.value("Time") == "40.5"
}
