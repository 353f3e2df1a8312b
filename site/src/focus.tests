import random
import test_tabs { BrowserTab, css, role }
import ./driving { drawn_curve, enter, nth_knob, open_page, point_at }

with test_tabs

fn selected(tab: BrowserTab) -> Text { tab.name_of(css(".point.selected")) }

// The drawn places of every point but the selected one, and of their handles.
fn other_places(tab: BrowserTab) -> List<Text> {
  var places = List<Text>()
  for i, place in drawn_curve(tab).words().list() {
    if "Point {(i + 1) / 3 + 1}" != selected(tab) { places.push(place) }
  }

  places
}

table Key     | keys: Str {
  add         | "a"
  at_playhead | "i"
  remove      | "delete"
  undo        | "ctrl+z"
  redo        | "ctrl+y"
  next        | "tab"
  back        | "shift+tab"
}

type Place = Int where 1 <= it <= 4
type Step = focus(Place) | press(Key) | press_while_holding(Place, Key) | double_click

fn expect_keys_keep_to_selection(steps: [Step]) {
  tab = open_page()
  tab.type("Playhead", "0.85")
  tab.click("Point 3")
  for step in steps {
    match step {
      :focus(place) => tab.focus(nth_knob(place))
      :press(key) => tab.press(key.keys)
      :press_while_holding(place, key) => {
        tab.hover(nth_knob(place))
        tab.pointer_down()
        tab.press(key.keys)
        tab.pointer_up()
      }
      :double_click => add_by(tab, :double_click)
    }

    expect_no_other_point_changes(tab, "up")
  }

  expect_no_other_point_changes(tab, "enter")
}

fn expect_no_other_point_changes(tab: BrowserTab, key: Str) {
  if tab.count(css(".knob:focus")) == 0 { return }
  (shown, others) = (selected(tab), other_places(tab))
  tab.press(key)
  expect selected(tab) == shown and other_places(tab) == others
}

test "whatever she has done, the arrow keys and Enter keep to the selected point" {
  set_time_limit(120s)

  // Opening the page takes most of the time, so these sessions are few and long.
  var rng = random.new(each(1..=4)), steps = List<Step>()
  for _ in 0..30 {
    (place, key) = (1 + rng.below(4), Key.all[rng.below(Key.all.size)])
    steps.push(match rng.below(8) {
      0 => :focus(place)
      1 => :double_click
      2 | 3 => :press_while_holding(place, key)
      else => :press(key)
    })
  }

  expect_keys_keep_to_selection(steps)
}

test "they keep to it after any key that's pressed while a point is held" {
  set_time_limit(120s)
  expect_keys_keep_to_selection([:press_while_holding(3, each(Key.all))])
}

fn shown_place(tab: BrowserTab) -> (Text, Text) { (tab.value("Time"), tab.value("Progress")) }

test "after A on a point, the arrow keys and Enter act on the new point" {
  tab = open_page()
  tab.click("Point 3")
  tab.press("a")
  expect shown_place(tab) == ("20", "74.3")
  tab.press("shift+up")
  expect shown_place(tab) == ("20", "79.3") and drawn_curve(tab).contains(" 400,-1180 C")
  tab.press("enter")
  expect tab.is_focused("Time")
  enter(tab, "Time", "25")
  expect shown_place(tab) == ("25", "79.3") and drawn_curve(tab).contains(" 400,-1180 C")
}

test "after I on a point, the arrow keys move the new point" {
  tab = open_page()
  tab.type("Playhead", "0.85")
  tab.click("Point 2")
  tab.press("i")
  expect shown_place(tab) == ("85", "99.4")
  tab.press("up")
  expect shown_place(tab) == ("85", "99.9") and drawn_curve(tab).contains(" 400,-1180 C")
}

test "Enter twice on Add a point adds two" {
  tab = open_page()
  tab.press_in("Add a point", "enter")
  tab.press("enter")
  expect tab.count(css(".point")) == 6
}

type Way = widest | playhead | double_click

fn add_by(tab: BrowserTab, way: Way) {
  match way {
    :widest => tab.press("a")
    :playhead => tab.press("i")
    :double_click => {
      point_at(tab, 0.55, 0.3)
      tab.double_click(css("#curve-plot"))
    }
  }
}

test "from any point or handle, adding a point takes her to it" {
  set_time_limit(120s)
  (tab, (way, time)) =
    (open_page(), each((Way.widest, "20"), (:playhead, "85"), (:double_click, "55")))
  tab.type("Playhead", "0.85")
  for place in 1..=tab.count(css(".knob")) {
    tab.focus(nth_knob(place))
    add_by(tab, way)
    expect tab.is_focused(css(".point.selected")) and tab.value("Time") == time
    tab.click("Undo")
  }
}

test "she stays on her handle if the point is refused" {
  tab = open_page()
  tab.press_in("Handle after point 2", "i")
  expect tab.count(css(".point")) == 4 and tab.is_focused("Handle after point 2")
}

test "from any other control, she stays there" {
  set_time_limit(120s)
  tab = open_page()
  tab.click("Bounce")
  smooth_buttons = [1, 2, 3].map(row => css(".jolt:nth-child({row}) button"))
  buttons = ["Add a point", "Remove this point", "Undo", "Ease", "Import", "Copy code"].map(
    name => role(:button, name)
  )
  for control in smooth_buttons
      + buttons
      + ["Keep smooth", "Playhead", "Tolerance", "Round figures"] {
    tab.click("Point 3")
    tab.press_in(control, "a")
    expect tab.count(css(".point")) == 5 and tab.is_focused(control)
    tab.click(role(:button, "Undo"))
  }
}
