import json
import test_tabs { open_blank_tab }
import ./driving { drawn_curve, ease_path, enter, open_page, panel_path, point_at, pull }
import ./presets { Preset }

with test_tabs

test "the design outlasts a reload" {
  tab = open_page()
  tab.click("Ease")
  enter(tab, "Duration", "450")
  tab.reload()
  expect drawn_curve(tab) == ease_path and tab.value("Duration") == "450"
}

// No test can kill a browser, so this starts another with only the area that outlasts a crash.
test "the design outlasts a crash of the browser" {
  tab = open_page()
  tab.click("Ease")
  restarted = open_page(browser: "restarted")
  for key in tab.stored_keys(:unsent) { restarted.store(:unsent, key, tab.stored(:unsent, key)) }

  restarted.reload()
  expect drawn_curve(restarted) == ease_path
}

test "a design that an earlier version of the page saved is carried on" {
  tab = open_blank_tab()
  tab.store(:local, "design", json.encode(Design { curve: Preset.ease.curve(), duration: 300 }))
  tab.visit("/")
  expect drawn_curve(tab) == ease_path and tab.value("Duration") == "300"
  tab.click("Panel")
  tab.reload()
  expect drawn_curve(tab) == panel_path and tab.value("Duration") == "300"
}

test "two tabs share one design, and neither can undo over the other's work" {
  (first, second) = (open_page(), open_page())
  first.click("Ease")
  enter(second, "Duration", "450")
  expect drawn_curve(second) == ease_path and first.value("Duration") == "450"
  expect first.is_disabled("Undo")
}

test "another tab's change ends a drag" {
  tab = open_page()
  tab.click("Ease")
  ease = tab.stored(:unsent, "design")
  tab.click("Panel")
  pull(tab, "Point 3", 0.7, 0.5)
  tab.store(:unsent, "design", ease)
  point_at(tab, 0.7, 0.4)
  tab.pointer_up()
  expect drawn_curve(tab) == ease_path
}

const afresh = "Your saved design couldn't be read, so the page has started afresh."

test "a saved curve that would run backward isn't loaded, and the page says so" {
  tab = open_page()
  expect not tab.is_visible(afresh)
  enter(tab, "Time", "41")
  text = tab.stored(:unsent, "design") else panic("it was saved")
  tab.store(:unsent, "design", text.replace(`"reach":140`, `"reach":900`))
  tab.reload()
  expect drawn_curve(tab) == panel_path and tab.is_visible(afresh)
}

test "whatever is saved, the page opens the latest design or says that it has started afresh" {
  ease = json.encode(Design { curve: Preset.ease.curve() })
  texts: List<Text?> = [none, ease, ease.first_bytes(40)]
  (latest, earlier) = (each(texts), each(texts))
  tab = open_page()
  tab.store(:unsent, "design", latest)
  tab.store(:local, "design", earlier)
  tab.reload()
  hers = if latest is none { earlier } else { latest }
  expect drawn_curve(tab) == (if hers == ease { ease_path } else { panel_path })
  expect tab.is_visible(afresh) == (hers is not none and hers != ease)

  enter(tab, "Duration", "300")
  tab.reload()
  expect tab.value("Duration") == "300" and not tab.is_visible(afresh)
}

test "editing goes on when nothing can be saved" {
  tab = open_page()
  tab.store(:unsent, "design", each(none, some("damaged")))
  tab.set_storage_full(true)
  tab.click("Ease")
  expect drawn_curve(tab) == ease_path
}
