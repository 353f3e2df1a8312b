import json
import test_tabs { BrowserTab, css, open_blank_tab }
import ./driving {
  drawn_curve, ease_path, enter, open_curve, open_page, panel_path, point_at, pull,
}
import ./samples { sharp, tall }

with test_tabs

test "the design outlasts a reload" {
  tab = open_page()
  tab.click("Ease")
  enter(tab, "Duration", "450")
  tab.reload()
  expect drawn_curve(tab) == ease_path and tab.value("Duration") == "450"
}

// No test can kill a browser, so this starts another with only the area that outlasts a crash.
test "the design outlasts a crash of the browser" {
  tab = open_page()
  tab.click("Ease")
  restarted = open_page(browser: "restarted")
  for key in tab.stored_keys(:unsent) { restarted.store(:unsent, key, tab.stored(:unsent, key)) }

  restarted.reload()
  expect drawn_curve(restarted) == ease_path
}

test "a design that an earlier version of the page saved is carried on" {
  tab = open_blank_tab()
  tab.store(:local, "design", json.encode(Design { curve: Preset.ease.curve(), duration: 300 }))
  tab.visit("/")
  expect drawn_curve(tab) == ease_path and tab.value("Duration") == "300"
  tab.click("Panel")
  tab.reload()
  expect drawn_curve(tab) == panel_path and tab.value("Duration") == "300"
}

test "two tabs share one design, and neither can undo over the other's work" {
  (first, second) = (open_page(), open_page())
  first.click("Ease")
  enter(second, "Duration", "450")
  expect drawn_curve(second) == ease_path and first.value("Duration") == "450"
  expect first.is_disabled("Undo")
}

test "another tab's change ends a drag" {
  tab = open_page()
  tab.click("Ease")
  ease = tab.stored(:unsent, "design")
  tab.click("Panel")
  pull(tab, "Point 3", 0.7, 0.5)
  tab.store(:unsent, "design", ease)
  point_at(tab, 0.7, 0.4)
  tab.pointer_up()
  expect drawn_curve(tab) == ease_path
}

const afresh = "Your saved design couldn't be read, so the page has started afresh."

test "a saved curve that would run backward isn't loaded, and the page says so" {
  tab = open_page()
  expect not tab.is_visible(afresh)
  enter(tab, "Time", "41")
  text = tab.stored(:unsent, "design") else panic("it was saved")
  tab.store(:unsent, "design", text.replace(`"reach":140`, `"reach":900`))
  tab.reload()
  expect drawn_curve(tab) == panel_path and tab.is_visible(afresh)
}

test "whatever is saved, the page opens the latest design or says that it has started afresh" {
  ease = json.encode(Design { curve: Preset.ease.curve() })
  texts: List<Text?> = [none, ease, ease.first_bytes(40)]
  (latest, earlier) = (each(texts), each(texts))
  tab = open_page()
  tab.store(:unsent, "design", latest)
  tab.store(:local, "design", earlier)
  tab.reload()
  hers = if latest is none { earlier } else { latest }
  expect drawn_curve(tab) == (if hers == ease { ease_path } else { panel_path })
  expect tab.is_visible(afresh) == (hers is not none and hers != ease)

  enter(tab, "Duration", "300")
  tab.reload()
  expect tab.value("Duration") == "300" and not tab.is_visible(afresh)
}

test "editing goes on when nothing can be saved" {
  tab = open_page()
  tab.store(:unsent, "design", each(none, some("damaged")))
  tab.set_storage_full(true)
  tab.click("Ease")
  expect drawn_curve(tab) == ease_path
}

fn add_at(tab: BrowserTab, time: F64) {
  tab.type("Playhead", "{time}")
  tab.press_in("Playhead", "i")
}

test "a second point comes with a message, hers is selected, and one Undo removes both" {
  message = "A second point was added to keep the curve's shape."
  tab = open_curve(sharp())
  add_at(tab, 0.5)
  expect tab.count(css(".point")) == 3 and not tab.is_visible(message)
  tab.click("Undo")
  add_at(tab, 0.64)
  expect tab.count(css(".point")) == 4 and tab.is_visible(message)
  expect (tab.value("Time"), tab.value("Progress")) == ("64", "89.1")
  expect tab.is_visible("No jolts, from start to finish.")
  tab.click("Undo")
  expect drawn_curve(tab) == "M0,0 C870,0 130,-1000 1000,-1000" and tab.is_disabled("Undo")
}

test "a point that would change the shape is refused, and leaves Undo and Redo as they were" {
  tab = open_curve(tall())
  before = drawn_curve(tab)
  enter(tab, "Duration", "300")
  tab.click("Undo")
  match each("playhead", "button", "double click") {
    "playhead" => add_at(tab, 0.5)
    "button" => tab.click("Add a point")
    else => tab.double_click(css("#curve-plot"))
  }

  expect tab.is_visible("A point there would change the curve's shape.")
  expect drawn_curve(tab) == before and tab.is_disabled("Undo") and not tab.is_disabled("Redo")
}

test "a point is refused at half a percent from another, and added at a whole percent" {
  tab = open_page()
  add_at(tab, 0.405)
  expect tab.is_visible("That's too close in time to another point.")
  expect tab.count(css(".point")) == 4 and tab.is_disabled("Undo")
  add_at(tab, 0.41)
  expect tab.count(css(".point")) == 5
  expect (tab.value("Time"), tab.value("Progress")) == ("41", "117.9")
}
