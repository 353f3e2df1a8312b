import test_tabs { css, role }
import ./driving { drawn_curve, ease_path, open_page, panel_path, path }

with test_tabs

test "the page opens with a panel's curve, on labeled axes" {
  tab = open_page()
  expect drawn_curve(tab) == panel_path
  expect path(tab, ".arms.selected") == "M400,-1180 L180,-1180 M400,-1180 L490,-1180"
  expect tab.attribute(role(:img, "Progress against time"), "viewBox") == "0 -1250 1000 1500"
  expect tab.texts(css(".editor .level")) == ["-25%", "0%", "25%", "50%", "75%", "100%", "125%"]
  expect tab.texts(css(".editor .moment")) == ["0 ms", "200 ms", "400 ms", "600 ms", "800 ms"]
}

test "a preset replaces the curve" {
  tab = open_page()
  tab.click("Ease")
  expect drawn_curve(tab) == ease_path
  expect tab.texts(css(".presets [aria-pressed=true]")) == ["Ease"]
}

test "the page fits a phone, a tablet and a laptop" {
  tab = open_page()
  tab.resize(each(340, 870, 1280), 760)
  tab.click("Bounce")
  expect not tab.overflows_horizontally(css("html"))
}

test "a jolt that comes and goes doesn't resize the graph" {
  tab = open_page()
  tab.resize(1400, 760)
  before = tab.bounding_box(css("#curve-plot"))
  tab.click("Bounce")
  tab.type("Tolerance", "1")
  expect tab.bounding_box(css("#curve-plot")) == before
}

test "a long list of stops doesn't make the page taller than a laptop's window" {
  tab = open_page()
  tab.resize(1400, 800)
  tab.type("Tolerance", "1")
  expect tab.bounding_box(css(".workshop")).height <= 800.0
}

test "random clicks and keys don't break the page" {
  set_time_limit(120s)
  open_page().run_random_steps(150)
}
