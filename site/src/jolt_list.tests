import test_tabs { BrowserTab, css }
import ./design { Design }
import ./driving {
  copy_code, curve_measures, drawn_curve, enter, import_text, jolts, on_one_line, open_design,
  open_page, path, place, pull,
}
import ./samples { scattered }

with test_tabs

test "a jolt is listed, and marked on both graphs" {
  tab = open_page()

  // Slopes of -1.1 and 0.6, over 0.8 seconds, are -137.5 and 75 percent a second.
  expect jolts(tab) == ["Point 3 jumps by 213 %/s"] and tab.is_visible("From -138 to 75 %/s")
  expect place(tab, ".jolt-ring") == (68.0, 20.667)
  expect path(tab, ".jump") == "M680,138000 L680,-75000"
  expect tab.texts(css(".jump-size")) == ["213 %/s"]
}

test "the speed graph has both sides of a join, and starts and ends at rest" {
  tab = open_page()
  line = path(tab, ".speed")
  expect line.starts_with("M0,0 ") and line.ends_with(" L1000,0")
  expect line.contains(" L680,137500 L680,-75000 ")
  expect tab.texts(css(".speed-graph .level")) == ["-250", "0", "250", "500", "750"]
}

test "smoothing a jolt clears it everywhere" {
  tab = open_page()
  tab.click("Smooth Point 3")
  expect tab.is_visible("No jolts, from start to finish.")
  expect tab.count(css(".jolt, .jolt-ring, .jump, .jump-size")) == 0
}

// This is README.md's example.
test "with its jolt smoothed, Panel has these measures and this CSS" {
  tab = open_page()
  tab.click("Smooth Point 3")
  expect jolts(tab).is_empty() and curve_measures(tab)[..3] == ["18%", "at 320 ms", "693 ms"]
  expect tab.texts(css(".summary strong")) == ["14 stops"]
  expect copy_code(tab) == """
    :root \{
      --duration: 800ms;
      --easing: linear(
        0 0%,
        0.038 4.2%,
        0.154 8.3%,
        0.394 13.4%,
        0.795 21.1%,
        0.991 26.3%,
        1.116 31.7%,
        1.176 37.8%,
        1.18 40%,
        1.135 48.1%,
        0.955 65%,
        0.938 73.7%,
        1 98%,
        1 100%
      );
    }
    """
}

test "smoothing the start of ease-out really eases it in, and is one step to undo" {
  tab = open_page()
  import_text(tab, "ease-out")
  imported = drawn_curve(tab)
  tab.click("Smooth Start")
  expect drawn_curve(tab) == "M0,0 C200,0 580,-1000 1000,-1000" and jolts(tab).is_empty()
  expect [0, 2, 4].map(i => curve_measures(tab)[i]) == ["None", "716 ms", "187 %/s"]
  expect tab.texts(css(".comparison strong")) == ["12.7%"]
  tab.click("Undo")
  expect drawn_curve(tab) == imported and jolts(tab) == ["Start jumps by 216 %/s"]
}

test "smoothing the finish of ease-in really eases it out" {
  tab = open_page()
  import_text(tab, "ease-in")
  tab.click("Smooth Finish")
  expect drawn_curve(tab) == "M0,0 C420,0 800,-1000 1000,-1000"
    and curve_measures(tab)[2] == "757 ms"
}

test "smoothing doesn't lengthen a long handle, or one of an inner point" {
  tab = open_page()
  tab.click("Steady")
  tab.click("Smooth Start")
  expect on_one_line(copy_code(tab))
    .contains("linear( 0 0%, 0.037 14%, 0.153 30%, 0.413 53%, 0.937 94%, 1 100% )")
  expect jolts(tab) == ["Finish jumps by 125 %/s"]
  tab.click("Undo")
  tab.click("Panel")
  tab.click("Smooth Point 3")
  expect curve_measures(tab)[2] == "693 ms"
}

test "a join is flagged only while its jump is over the limit" {
  tab = open_page()
  tab.click("Steady")
  enter(tab, "Jolt limit", "125")
  expect jolts(tab).is_empty()
  enter(tab, "Jolt limit", each("124", "124.9", "-5"))
  expect jolts(tab) == ["Start jumps by 125 %/s", "Finish jumps by 125 %/s"]
  expect tab.texts(css(".jolt-count")) == ["2 jolts"]
  tab.click("Smooth Finish")
  expect jolts(tab) == ["Start jumps by 125 %/s"]
}

test "a jolt shows while the drag that makes it is still going" {
  tab = open_page()
  pull(tab, "Handle after point 1", 0.1, 0.5)
  expect jolts(tab).size == 2 and jolts(tab)[0].starts_with("Start jumps")
}

fn centers(tab: BrowserTab, selector: Str) -> List<(F64, F64)> {
  tab.bounding_boxes(css(selector)).map(box => (box.x + box.width / 2.0, box.y + box.height / 2.0))
}

// What `find` returns is proved. This checks that the page feeds it the design, and shows it all.
test "on a curve of 24 points, just the flagged joins are listed and marked, each in its place" {
  design = Design { curve: scattered(24, u32(each(0..3))), duration: 700, jolt_limit: 150 }
  found = joins.find(design.curve, 700, 150)
  flagged = List.filled_by(24, i => i).filter(i => found[i].is_flagged)
  expect 6 < flagged.size < 24

  tab = open_design(design)
  expect jolts(tab) == flagged.map(i => "{design.curve.name_of(i)} jumps by {found[i].jump} %/s")
  expect tab.texts(css(".jolt p"))
    == flagged.map(i => "From {found[i].before} to {found[i].after} %/s")
  expect tab.texts(css(".jump-size")) == flagged.map(i => "{found[i].jump} %/s")

  (rings, points) = (centers(tab, ".jolt-ring"), centers(tab, ".point"))
  expect rings.size == flagged.size and tab.count(css(".jump")) == flagged.size
  for order, i in flagged {
    Join { time, before, after, .. } = found[i]
    expect rings[order].0.is_near(points[i].0, 1.0) and rings[order].1.is_near(points[i].1, 1.0)
    expect path(tab, ":nth-child({order + 1} of .jump)")
      == "M{time},{-1000 * before} L{time},{-1000 * after}"
    expect place(tab, ":nth-child({order + 1} of .mark:has(.jump-size))").0 == F64(time) / 10.0
  }
}
