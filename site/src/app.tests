import test_tabs { css, open_tab }

with test_tabs

test "the page opens with a panel's curve, on labeled axes" {
  tab = open_tab("/")
  expect tab.attribute(css(".curve"), "d")
    == "M0,0 C140,0 180,-1180 400,-1180 C490,-1180 590,-1039 680,-940 C760,-988 840,-1000 1000,-1000"
  expect tab.attribute(css(".editor .drawing"), "viewBox") == "0 -1250 1000 1500"
  expect tab.texts(css(".editor .level")) == ["-25%", "0%", "25%", "50%", "75%", "100%", "125%"]
  expect tab.texts(css(".editor .moment")) == ["0 ms", "200 ms", "400 ms", "600 ms", "800 ms"]
}

test "a preset replaces the curve" {
  tab = open_tab("/")
  tab.click("Ease")
  expect tab.attribute(css(".curve"), "d") == "M0,0 C420,0 580,-1000 1000,-1000"
  expect tab.texts(css(".presets [aria-pressed=true]")) == ["Ease"]
}
