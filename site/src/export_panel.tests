import test_tabs { BrowserTab, css }
import ./design { Design }
import ./driving {
  copy_code, copy_code_as, curve_measures, drawn_curve, enter, jolts, on_one_line, open_curve,
  open_design, open_on_phone, open_page, path, pull, stops_measures, style,
}
import ./samples { one_segment, zigzag }

with test_tabs

// These tests are about the code's figures, and not its layout.
fn flat_code(tab: BrowserTab) -> Text { on_one_line(copy_code(tab)) }

fn flat_code_as(tab: BrowserTab, format: Str) -> Text { on_one_line(copy_code_as(tab, format)) }

fn roughest_ease() -> BrowserTab {
  tab = open_page()
  tab.click("Ease")
  tab.type("Tolerance", "50")
  tab
}

test "the stops that are counted, drawn and copied are the same ones" {
  tab = roughest_ease()
  expect flat_code(tab)
    == ":root \{ --duration: 800ms; --easing: linear( 0 0%, 0.187 30%, 0.927 81%, 1 100% ); }"
  expect path(tab, ".stop-lines") == "M0,0 L300,-187 L810,-927 L1000,-1000"
  expect path(tab, ".stop-dots") == "M0,0 h0 M300,-187 h0 M810,-927 h0 M1000,-1000 h0"
  expect tab.texts(css(".summary > *")) == ["4 stops", "widest gap 4.97%"]
  expect tab.texts(css(".tolerance strong")) == ["5%"]
  tab.click("Show stops")
  expect tab.count(css(".stop-lines, .stop-dots")) == 0
}

test "the other formats can be copied and downloaded, and have the duration" {
  tab = open_page()
  tab.click("Steady")
  enter(tab, "Duration", "250")
  expect flat_code_as(tab, "Keyframes")
    == `.slide { animation: slide 250ms linear both; } `
      + `@keyframes slide { 0% { translate: 0% } 100% { translate: 100% } }`
  expect flat_code_as(tab, "JSON") == `{ "duration": 250, "stops": [ [0, 0], [1, 1] ] }`
  tab.click("Save")
  expect tab.downloads().map(file => (file.name, file.text()))
    == [("easing.json", "{tab.copied() else ""}\n")]
}

test "the CSS and the keyframes are saved just as they're copied, with a line break at the end" {
  tab = open_page()
  var copied = List<Text>()
  for choice in ["CSS", "Keyframes"] {
    copied.push(copy_code_as(tab, choice))
    tab.click("Save")
  }

  expect tab.downloads().map(file => (file.name, file.text()))
    == [("easing.css", "{copied[0]}\n"), ("keyframes.css", "{copied[1]}\n")]
}

test "the slider runs from the finest tolerance to the roughest" {
  tab = open_page()
  for (key, shown) in [("home", "0.1%"), ("end", "5%")] {
    tab.press_in("Tolerance", key)
    expect tab.texts(css(".tolerance strong")) == [shown]
  }
}

test "a slide of the tolerance is one step to undo" {
  tab = roughest_ease()
  tab.type("Tolerance", "1")
  tab.click("Undo")
  expect tab.value("Tolerance") == "10"
}

test "the busiest curve can be edited and exported at the finest tolerance" {
  tab = open_design(Design { curve: zigzag(), tolerance: 1 })
  tab.press_in("Point 2", "down")
  copied = flat_code(tab)
  expect copied.contains("linear( 0 0%, ") and copied.contains(", 1 100% );")
  expect tab.texts(css(".summary strong")) == ["{copied.split(',').list().size} stops"]
}

test "a spring's turns are exported exactly, and so is its overshoot" {
  tab = open_page()
  tab.click("Spring")
  tab.type("Tolerance", "30")
  copied = flat_code(tab)
  expect [" 1.3 22%,", " 0.89 43%,", " 1.04 63%,", " 0.985 82%,"].all(stop => copied.contains(stop))
  expect stops_measures(tab)[..2] == ["30%", "at 176 ms"]
}

test "the stops have their own settling time, by her band and duration" {
  tab = open_page()
  tab.click("Steady")
  enter(tab, "Speed before", "105")
  tab.click("Point 1")
  enter(tab, "Speed after", "145")
  enter(tab, "Settled within", "10")
  tab.type("Tolerance", "50")
  expect tab.is_visible("2 stops") and curve_measures(tab)[2] == "707 ms"
  expect tab.texts(css(".report h2"))[0] == "Measures of the curve"
  expect stops_measures(tab) == ["None", "peaks at 100%", "720 ms", "to ±10%"]
  enter(tab, "Duration", "300")
  expect stops_measures(tab)[2] == "270 ms"
}

test "an overshoot that the stops leave out isn't reported of them" {
  tab = open_curve(one_segment(333, 1000, 30, -1000))
  tab.type("Tolerance", "50")
  expect curve_measures(tab)[0] != "None" and stops_measures(tab)[0] == "None"
}

test "the slightest overshoot is reported of the curve, and not of its stops" {
  tab = open_page()
  for control in ["Ease", "Point 2"] { tab.click(control) }

  enter(tab, "Speed before", "-5")
  expect curve_measures(tab)[..2] == ["<0.1%", "at 792 ms"] and stops_measures(tab)[0] == "None"
}

test "the stops' two measures share the card's width, so their words don't run together" {
  tab = open_page()
  tab.resize(each(340, 870, 1400), 800)
  tab.click("Ease")
  expect tab.texts(css(".export dd.hint")) == ["peaks at 100%", "to ±2%"]

  // The first of those takes about 85 pixels.
  expect tab.bounding_box(css(".export dl > :first-child")).width >= 120.0
}

// Returns each stop's time and progress in percent, and panics unless both are whole.
fn round_stops(tab: BrowserTab) -> List<(Int, Int)> {
  (_, some(rest)) = flat_code_as(tab, "CSS").cut_text("linear( ") else panic("it has a list")
  rest.cut_text("% )").0.split_text("%, ").list().map(stop => {
    (progress, some(time)) = stop.cut(' ') else panic("a stop has two figures")
    (whole, fraction) = progress.cut('.')
    digits = (fraction else "").pad_end(2, fill: '0')
    (some(percent), some(hundredths), 2) =
      (time.to_int(), "{whole}{digits}".to_int(), digits.size) else panic("{stop} isn't round")
    (percent, hundredths)
  })
}

// Returns the stops, once the count, the graph and every format have agreed on them.
fn expect_round_everywhere(tab: BrowserTab) -> List<(Int, Int)> {
  found = round_stops(tab)
  expect tab.texts(css(".summary strong")) == ["{found.size} stops"]
  places = found.map(((time, progress)) => "{time * 10},{-progress * 10}")
  expect path(tab, ".stop-dots") == places.map(place => "M{place} h0").join(" ")
  expect path(tab, ".stop-lines") == "M{places.join(" L")}"

  frames = found.map(((time, progress)) => "{time}% \{ translate: {progress}% }")
  expect flat_code_as(tab, "Keyframes").ends_with("slide \{ {frames.join(" ")} }")
  pairs = found.map(((time, progress)) => "[{F64(time) / 100.0}, {F64(progress) / 100.0}]")
  expect flat_code_as(tab, "JSON")
    .ends_with("[ {pairs.join(", ").replace(".0,", ",").replace(".0]", "]")} ] }")
  tab.click("Save")
  expect tab.downloads().last()?.text() == "{tab.copied() else ""}\n"
  found
}

test "Round figures changes Panel's stops, and not its curve, measures or jolts" {
  tab = open_page()
  before = (drawn_curve(tab), tab.texts(css(".report, .speed-graph")))
  expect not tab.is_checked("Round figures")
  tab.click("Round figures")
  found = expect_round_everywhere(tab)
  expect found.size <= 18
  expect (drawn_curve(tab), tab.texts(css(".report, .speed-graph"))) == before
  expect ["18%", "619 ms", "684 %/s"].all(figure => curve_measures(tab).has(figure))
  expect jolts(tab) == ["Point 3 jumps by 213 %/s"]

  // The stops reach the band's edge at 76% of 800 ms.
  expect found[found.size - 3..] == [(68, 94), (76, 98), (100, 100)]
  expect stops_measures(tab) == ["18%", "at 320 ms", "608 ms", "to ±2%"]
}

test "turning it off brings the usual stops back, and each turn is a step to undo" {
  tab = open_page()
  usual = flat_code(tab)
  for _ in 0..2 { tab.click("Round figures") }

  expect flat_code(tab) == usual and usual.contains(" 1.116 31.7%,") and tab.is_visible("13 stops")
  tab.click("Undo")
  expect tab.is_checked("Round figures") and round_stops(tab).has((33, 114))
  tab.click("Undo")
  expect not tab.is_checked("Round figures") and flat_code(tab) == usual
  expect tab.is_disabled("Undo")
}

test "a preset leaves it on, and the preview plays the round stops" {
  set_time_limit(120s)
  tab = open_page()
  for control in ["Round figures", "Ease", "Exported stops"] { tab.click(control) }

  found = expect_round_everywhere(tab)
  expect tab.is_checked("Round figures") and found.size <= 12
  for (time, progress) in found {
    tab.type("Playhead", figures.short(F64(time) / 100.0, 2))
    expect style(tab, ".sliding", "left").is_near(F64(progress), 1e-6)
  }
}

test "an import leaves it on" {
  tab = open_page()
  for control in ["Round figures", "Import", "Smooth it"] { tab.click(control) }

  tab.type("Easing", "linear(0, 0.25 25% 75%, 1)")
  tab.click("Import it")
  expect tab.is_checked("Round figures")
  expect flat_code_as(tab, "JSON").ends_with("[ [0, 0], [0.25, 0.25], [0.75, 0.25], [1, 1] ] }")
  expect flat_code_as(tab, "Keyframes").contains(" 75% \{ translate: 25% } ")
}

test "the round stops follow her edits, even during a drag" {
  set_time_limit(120s)
  tab = open_page()
  tab.click("Round figures")
  enter(tab, "Progress", "110")
  expect expect_round_everywhere(tab).has((40, 110))
  tab.type("Tolerance", "50")
  expect expect_round_everywhere(tab).size < 9

  before = path(tab, ".stop-dots")
  pull(tab, "Handle after point 1", 0.3, 0.0)
  dragged = path(tab, ".stop-dots")
  tab.pointer_up()
  expect dragged != before and path(tab, ".stop-dots") == dragged
  _ = expect_round_everywhere(tab)
}

test "Round figures works by keyboard, and by touch on a phone" {
  tab = open_on_phone(340, 700)
  tab.focus("Tolerance")
  for key in ["tab", "space"] { tab.press(key) }

  expect tab.is_focused("Round figures") and tab.is_checked("Round figures")
  tab.press("ctrl+z")
  expect not tab.is_checked("Round figures")
  tab.tap("Round figures")
  expect round_stops(tab).has((33, 114)) and not tab.overflows_horizontally(css("html"))
}

fn notes(tab: BrowserTab) -> List<Text> { tab.texts(css(".roundness p")) }

test "a corner or a still point that isn't round stays exact, and the card says so" {
  set_time_limit(120s)
  tab = open_page()
  tab.click("Spring")
  expect notes(tab).is_empty()
  tab.click("Round figures")
  expect flat_code(tab).contains(" 0.985 82%,")
  expect notes(tab) == ["1 corner or still point stays exact, not round."]
  enter(tab, "Time", "22.5")
  expect flat_code(tab).contains(" 1.3 22.5%,")
  expect notes(tab) == ["2 corners or still points stay exact, not round."]
  tab.click("Round figures")
  expect notes(tab).is_empty()
}

test "a tolerance that round stops can't keep is kept, and the card says so" {
  tab = open_page()
  tab.click("Round figures")
  expect notes(tab) == ["Every stop is round."]
  tab.type("Tolerance", "3")
  long = flat_code(tab).words().list().filter(word => (word.cut('.').1 else "").size > 2)
  expect long == ["0.054", "0.643", "0.876", "1.085"]
  expect notes(tab) == ["4 stops aren't round, to keep the tolerance."]
  expect tab.texts(css(".summary .hint")) == ["widest gap 0.3%"]
}

test "those notes don't resize the graph, or make the page taller than a laptop's window" {
  tab = open_page()
  tab.resize(1400, 760)
  before = tab.bounding_box(css("#curve-plot"))
  for control in ["Round figures", "Spring"] { tab.click(control) }

  tab.type("Tolerance", "1")
  expect notes(tab).size == 2 and tab.bounding_box(css("#curve-plot")) == before
  expect tab.bounding_box(css(".workshop")).height <= 760.0
}
