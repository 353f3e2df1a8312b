import test_tabs { BrowserTab, css }
import ./driving {
  copy_code_as, drawn_curve, ease_path, enter, follow_link, import_text, link_to, open_page, path,
  pull, style,
}

with test_tabs

fn gap(tab: BrowserTab) -> Text { tab.texts(css(".comparison strong")).join("") }

// Counts the line, its label, the second box and the gap.
fn parts(tab: BrowserTab) -> Int {
  tab.count(css(".original, .original-label, .ghosting, .comparison"))
}

const straight_path = "M0,0 C333.33,-333.33 666.67,-666.67 1000,-1000"

fn ease_beside_linear() -> BrowserTab {
  tab = open_page()
  import_text(tab, "linear")
  expect gap(tab) == "0%"
  tab.click("Ease")
  tab
}

test "the original outlasts a preset, a new Duration, a reload and a link" {
  set_time_limit(120s)
  tab = ease_beside_linear()
  expect path(tab, ".original") == straight_path and gap(tab) == "12.1%"
  enter(tab, "Duration", "0.3s")
  expect tab.value("Duration") == "300" and gap(tab) == "12.1%"
  tab.reload()
  expect gap(tab) == "12.1%"
  receiver = follow_link(tab)
  expect path(receiver, ".original") == straight_path and gap(receiver) == "12.1%"
}

test "a link carries a spring or a list of stops exactly" {
  set_time_limit(120s)
  tab = open_page()
  import_text(tab, each("spring(1.1, 170, 12.5)", "linear(0, 0.7, 1.1, 0.996)"))
  receiver = follow_link(tab)
  expect receiver.stored(:unsent, "design") == tab.stored(:unsent, "design")
  expect path(receiver, ".original") == path(tab, ".original")
}

test "Forget original removes all of it, by keyboard too, and Undo brings it back" {
  set_time_limit(120s)
  tab = ease_beside_linear()
  tab.press_in("Forget original", "enter")
  expect parts(tab) == 0 and drawn_curve(tab) == ease_path and tab.is_focused(css(".editor"))
  tab.press("ctrl+z")
  expect parts(tab) == 4 and gap(tab) == "12.1%"
}

fn measures_jolts_and_code(tab: BrowserTab) -> List<Text> {
  var shown = tab.texts(css(".report, .speed-graph")) + [drawn_curve(tab)]
  for format in ["CSS", "Keyframes", "JSON"] {
    shown.push(copy_code_as(tab, format))
    shown.extend(tab.texts(css(".export .choices")))
  }

  shown
}

test "keeping or forgetting an original changes no measure, jolt or code" {
  set_time_limit(120s)
  tab = open_page()
  import_text(tab, each("cubic-bezier(0.3, 4, 0.7, 4)", "spring(1, 100, 10)", "linear(0, -0.5, 1)"))
  enter(tab, "Speed before", "40")
  kept = measures_jolts_and_code(tab)
  tab.click("Forget original")
  expect measures_jolts_and_code(tab) == kept
}

test "another import replaces the original, and undoing the first leaves none" {
  tab = open_page()
  import_text(tab, "linear")
  import_text(tab, "ease-out")

  // The curve's first handle has to have some length, but the easing's has none.
  expect path(tab, ".original") == "M0,0 C0,0 580,-1000 1000,-1000"
  tab.click("Undo")
  expect path(tab, ".original") == straight_path
  tab.click("Undo")
  expect parts(tab) == 0
}

test "the second box follows the original, whatever the first follows" {
  tab = ease_beside_linear()
  tab.type("Playhead", "0.25")
  expect style(tab, ".ghosting", "left") == 25.0
    and style(tab, ".sliding", "left").is_near(12.92, 0.01)
  tab.click("Exported stops")
  enter(tab, "Duration", "2s")
  expect style(tab, ".ghosting", "left") == 25.0
}

test "the label is on the side of the original that's away from her curve" {
  tab = open_page()
  import_text(tab, "linear")
  for (preset, above) in [("Panel", 0), ("Wind-up", 1)] {
    tab.click(preset)
    expect tab.count(css(".original-label.above")) == above
  }
}

test "the gap changes during a drag" {
  tab = open_page()
  import_text(tab, "ease-in-out")
  pull(tab, "Handle after point 1", 0.42, 0.45)

  // A handle lifts its curve by at most four ninths of its own rise.
  expect (gap(tab).replace("%", "").to_float() else panic("it's a number")).is_near(20.0, 0.4)
  tab.press("escape")
  expect gap(tab) == "0%"
}

test "the graph makes room for the original, and a knob still follows the pointer" {
  tab = open_page()
  tab.resize(each(340, 1400), 800)
  import_text(tab, "linear(0, -0.7, 1.9, 1)")
  for control in ["Panel", "Replace it"] { tab.click(control) }

  levels = tab.texts(css(".editor .level"))
  expect levels.first() == "-100%" and levels.last() == "200%"
  plot = tab.bounding_box(css("#curve-plot"))
  tab.hover("Point 2")
  tab.pointer_down()
  tab.point_at(css("#curve-plot"), 0.4 * plot.width, 0.1 * plot.height)
  expect tab.bounding_box(css("#curve-plot")) == plot
  tab.pointer_up()
  expect (tab.value("Progress").to_float() else panic("it's a number")).is_near(170.0, 1.5)
  expect not tab.overflows_horizontally(css("html"))
}

// This is just as the page wrote it before there were originals.
const earlier_design = `{"curve":{"points":[`
  + `{"time":0,"progress":0,"arriving":{"reach":1,"slope":0},`
  + `"leaving":{"reach":420,"slope":0},"is_linked":false},`
  + `{"time":1000,"progress":1000,"arriving":{"reach":420,"slope":0},`
  + `"leaving":{"reach":1,"slope":0},"is_linked":false}`
  + `]},"duration":600,"jolt_limit":30,"band":40,"tolerance":25}`

test "a design or a link from before opens with no original and no warning" {
  tab = open_page()
  if each("saved", "link") == "saved" {
    tab.store(:unsent, "design", earlier_design)
    tab.reload()
  } else {
    tab.visit(link_to(earlier_design))
  }

  expect ["Duration", "Jolt limit", "Settled within", "Tolerance"].map(field => tab.value(field))
    == ["600", "30", "4", "25"]
  expect drawn_curve(tab) == ease_path and parts(tab) == 0 and not tab.is_visible("Dismiss")
}

// Each is just as the page writes it, so that what has been saved and sent goes on working.
test "a design or a link opens with its original, and is saved as it was written" {
  set_time_limit(120s)
  (written, line) = each(
    (`"bezier":{"x1":0,"y1":0,"x2":0.58,"y2":1}`, "M0,0 C0,0 580,-1000 1000,-1000"),
    (`"lines":[[0,0],[0.3,0.9],[1,1]]`, " 300,-900 "),
    (`"spring":{"mass":1,"stiffness":100,"damping":10}`, " 1000,-1000.98"),
  )
  text = earlier_design.replace("25}", "25,\"round_figures\":false,\"original\":\{{written}}}")
  (saver, receiver) = (open_page(), open_page(address: link_to(text), browser: "receiver"))
  saver.store(:unsent, "design", text)
  saver.reload()
  for tab in [saver, receiver] {
    expect drawn_curve(tab) == ease_path and path(tab, ".original").contains(line)
    expect tab.stored(:unsent, "design") == text
  }
}
