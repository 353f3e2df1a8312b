import test_tabs { css }
import ./driving { curve_measures, enter, open_page, path, place }

with test_tabs

// These figures were worked out separately, from a million samples of each segment.
test "the panel's measures are listed, and marked on the graph" {
  tab = open_page()
  expect curve_measures(tab) == ["18%", "at 320 ms", "619 ms", "to ±2%", "684 %/s", "at 121 ms"]
  expect path(tab, ".overshoot") == "M400,-1180 L400,-1000" and tab.is_visible("18% over")
  expect (place(tab, ".overshoot-mark").0, place(tab, ".settling-mark").0) == (40.0, 77.393)
  expect path(tab, ".settling").starts_with("M773.93,-1000")
}

test "a shorter duration shortens the times, and raises the speeds and the jolts" {
  tab = open_page()
  tab.click("Steady")
  enter(tab, "Duration", "200")
  enter(tab, "Settled within", "5")
  expect curve_measures(tab)[..5] == ["None", "peaks at 100%", "190 ms", "to ±5%", "500 %/s"]
  expect tab.is_visible("Start jumps by 500 %/s") and tab.count(css(".overshoot")) == 0
  expect ["y", "height"].map(name => tab.attribute(css(".band"), name))
    == [some("-1050"), some("100")]
}

test "a setting that's out of range becomes the nearest that's allowed" {
  tab = open_page()
  enter(tab, "Duration", "0")
  enter(tab, "Settled within", "500")
  expect (tab.value("Duration"), tab.value("Settled within")) == ("50", "20")
}

test "the top speed counts a move backward" {
  tab = open_page()
  tab.click("Point 3")
  enter(tab, "Speed before", "-2000")
  expect curve_measures(tab)[4..] == ["2000 %/s", "at 544 ms"]
}
