import json
import test_tabs { BrowserTab, css, open_tab, role }
import ./design { Design }
import ./driving { enter, open_page, path }
import ./samples { zigzag }

with test_tabs

fn copy_code(tab: BrowserTab) -> Text {
  tab.click("Copy code")
  (tab.copied() else "").words().list().join(" ")
}

fn roughest_ease() -> BrowserTab {
  tab = open_tab("/")
  tab.click("Ease")
  tab.type("Tolerance", "50")
  tab
}

test "the stops that are counted, drawn and copied are the same ones" {
  tab = roughest_ease()
  expect copy_code(tab)
    == ":root \{ --duration: 800ms; --easing: linear( 0 0%, 0.187 30%, 0.927 81%, 1 100% ); }"
  expect path(tab, ".stop-lines") == "M0,0 L300,-187 L810,-927 L1000,-1000"
  expect path(tab, ".stop-dots") == "M0,0 h0 M300,-187 h0 M810,-927 h0 M1000,-1000 h0"
  expect tab.texts(css(".summary > *")) == ["4 stops", "widest gap 4.97%"]
  expect tab.texts(css(".tolerance strong")) == ["5%"]
  tab.click("Show stops")
  expect tab.count(css(".stop-lines, .stop-dots")) == 0
}

test "the other formats can be copied and downloaded, and have the duration" {
  tab = open_tab("/")
  tab.click("Steady")
  enter(tab, "Duration", "250")
  tab.click(role(:tab, "Keyframes"))
  expect copy_code(tab)
    == `.slide { animation: slide 250ms linear both; } `
      + `@keyframes slide { 0% { translate: 0% } 100% { translate: 100% } }`
  tab.click(role(:tab, "JSON"))
  expect copy_code(tab) == `{ "duration": 250, "stops": [ [0, 0], [1, 1] ] }`
  tab.click("Save")
  expect tab.downloads().map(file => (file.name, file.text()))
    == [("easing.json", "{tab.copied() else ""}\n")]
}

test "a slide of the tolerance is one step to undo" {
  tab = roughest_ease()
  tab.type("Tolerance", "1")
  tab.click("Undo")
  expect tab.value("Tolerance") == "10"
}

test "the busiest curve can be edited and exported at the finest tolerance" {
  tab = open_page()
  tab.store(:unsent, "design", json.encode(Design { curve: zigzag(), tolerance: 1 }))
  tab.press_in("Point 2", "down")
  copied = copy_code(tab)
  expect copied.contains("linear( 0 0%, ") and copied.contains(", 1 100% );")
  expect tab.texts(css(".summary strong")) == ["{copied.split(',').list().size} stops"]
}
