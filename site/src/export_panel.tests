import json
import test_tabs { BrowserTab, css, open_tab, role }
import ./design { Design }
import ./driving { enter, open_curve, open_page, path }
import ./samples { one_segment, zigzag }

with test_tabs

fn copy_code(tab: BrowserTab) -> Text {
  tab.click("Copy code")
  (tab.copied() else "").words().list().join(" ")
}

fn roughest_ease() -> BrowserTab {
  tab = open_tab("/")
  tab.click("Ease")
  tab.type("Tolerance", "50")
  tab
}

test "the stops that are counted, drawn and copied are the same ones" {
  tab = roughest_ease()
  expect copy_code(tab)
    == ":root \{ --duration: 800ms; --easing: linear( 0 0%, 0.187 30%, 0.927 81%, 1 100% ); }"
  expect path(tab, ".stop-lines") == "M0,0 L300,-187 L810,-927 L1000,-1000"
  expect path(tab, ".stop-dots") == "M0,0 h0 M300,-187 h0 M810,-927 h0 M1000,-1000 h0"
  expect tab.texts(css(".summary > *")) == ["4 stops", "widest gap 4.97%"]
  expect tab.texts(css(".tolerance strong")) == ["5%"]
  tab.click("Show stops")
  expect tab.count(css(".stop-lines, .stop-dots")) == 0
}

test "the other formats can be copied and downloaded, and have the duration" {
  tab = open_tab("/")
  tab.click("Steady")
  enter(tab, "Duration", "250")
  tab.click(role(:tab, "Keyframes"))
  expect copy_code(tab)
    == `.slide { animation: slide 250ms linear both; } `
      + `@keyframes slide { 0% { translate: 0% } 100% { translate: 100% } }`
  tab.click(role(:tab, "JSON"))
  expect copy_code(tab) == `{ "duration": 250, "stops": [ [0, 0], [1, 1] ] }`
  tab.click("Save")
  expect tab.downloads().map(file => (file.name, file.text()))
    == [("easing.json", "{tab.copied() else ""}\n")]
}

test "a slide of the tolerance is one step to undo" {
  tab = roughest_ease()
  tab.type("Tolerance", "1")
  tab.click("Undo")
  expect tab.value("Tolerance") == "10"
}

test "the busiest curve can be edited and exported at the finest tolerance" {
  tab = open_page()
  tab.store(:unsent, "design", json.encode(Design { curve: zigzag(), tolerance: 1 }))
  tab.press_in("Point 2", "down")
  copied = copy_code(tab)
  expect copied.contains("linear( 0 0%, ") and copied.contains(", 1 100% );")
  expect tab.texts(css(".summary strong")) == ["{copied.split(',').list().size} stops"]
}

fn measures(tab: BrowserTab) -> List<Text> { tab.texts(css(".export dd")) }

test "a spring's turns are exported exactly, and so is its overshoot" {
  tab = open_page()
  tab.click("Spring")
  tab.type("Tolerance", "30")
  copied = copy_code(tab)
  expect [" 1.3 22%,", " 0.89 43%,", " 1.04 63%,", " 0.985 82%,"].all(stop => copied.contains(stop))
  expect measures(tab)[..2] == ["30%", "at 176 ms"]
}

test "the stops have their own settling time, by her band and duration" {
  tab = open_page()
  tab.click("Steady")
  enter(tab, "Speed before", "105")
  tab.click("Point 1")
  enter(tab, "Speed after", "145")
  enter(tab, "Settled within", "10")
  tab.type("Tolerance", "50")
  expect tab.is_visible("2 stops") and tab.texts(css(".report dd"))[2] == "707 ms"
  expect tab.texts(css(".report h2"))[0] == "Measures of the curve"
  expect measures(tab) == ["None", "peaks at 100%", "720 ms", "to ±10%"]
  enter(tab, "Duration", "300")
  expect measures(tab)[2] == "270 ms"
}

test "an overshoot that the stops leave out isn't reported of them" {
  tab = open_curve(one_segment(333, 1000, 30, -1000))
  tab.type("Tolerance", "50")
  expect tab.texts(css(".report dd"))[0] != "None" and measures(tab)[0] == "None"
}

test "the stops' two measures share the card's width, so their words don't run together" {
  tab = open_page()
  tab.resize(each(340, 870, 1400), 800)
  tab.click("Ease")
  expect tab.texts(css(".export dd.hint")) == ["peaks at 100%", "to ±2%"]

  // The first of those takes about 85 pixels.
  expect tab.bounding_box(css(".export dl > :first-child")).width >= 120.0
}
