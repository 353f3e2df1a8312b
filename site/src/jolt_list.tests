import test_tabs { BrowserTab, css, open_tab }
import ./driving { enter, path, place, pull }

with test_tabs

fn listed(tab: BrowserTab) -> List<Text> { tab.texts(css(".jolt strong")) }

test "a jolt is listed, and marked on both graphs" {
  tab = open_tab("/")

  // Slopes of -1.1 and 0.6, over 0.8 seconds, are -137.5 and 75 percent a second.
  expect listed(tab) == ["Point 3 jumps by 213 %/s"] and tab.is_visible("From -138 to 75 %/s")
  expect place(tab, ".jolt-ring") == (68.0, 20.667)
  expect path(tab, ".jump") == "M680,138000 L680,-75000"
  expect tab.texts(css(".jump-size")) == ["213 %/s"]
}

test "the speed graph has both sides of a join, and starts and ends at rest" {
  tab = open_tab("/")
  line = path(tab, ".speed")
  expect line.starts_with("M0,0 ") and line.ends_with(" L1000,0")
  expect line.contains(" L680,137500 L680,-75000 ")
  expect tab.texts(css(".speed-graph .level")) == ["-250", "0", "250", "500", "750"]
}

test "smoothing a jolt clears it everywhere" {
  tab = open_tab("/")
  tab.click("Smooth Point 3")
  expect tab.is_visible("No jolts, from start to finish.")
  expect tab.count(css(".jolt, .jolt-ring, .jump, .jump-size")) == 0
}

test "a join is flagged only while its jump is over the limit" {
  tab = open_tab("/")
  tab.click("Steady")
  enter(tab, "Jolt limit", "125")
  expect listed(tab).is_empty()
  enter(tab, "Jolt limit", each("124", "124.9", "-5"))
  expect listed(tab) == ["Start jumps by 125 %/s", "Finish jumps by 125 %/s"]
  expect tab.texts(css(".jolt-count")) == ["2 jolts"]
  tab.click("Smooth Finish")
  expect listed(tab) == ["Start jumps by 125 %/s"]
}

test "a jolt shows while the drag that makes it is still going" {
  tab = open_tab("/")
  pull(tab, "Handle after point 1", 0.1, 0.5)
  expect listed(tab).size == 2 and listed(tab)[0].starts_with("Start jumps")
}
