import test_tabs { css }
import ./driving {
  copied_link, drawn_curve, ease_path, enter, follow_link, link_to, open_design, open_page,
  panel_path,
}
import ./paths
import ./samples { scattered }

with test_tabs

const refusal = "That link is damaged, so its curve wasn't opened."

fn link_to_quick_ease() -> Text {
  tab = open_page(browser: "sender")
  tab.click("Ease")
  enter(tab, "Duration", "240")
  copied_link(tab)
}

test "a link opens its design once, and a reload keeps later changes" {
  tab = open_page(address: link_to_quick_ease())
  expect drawn_curve(tab) == ease_path and tab.value("Duration") == "240"
  tab.click("Panel")
  tab.reload()
  expect drawn_curve(tab) == panel_path and not tab.is_visible("Open it")
}

test "a link asks before it replaces someone's work" {
  link = link_to_quick_ease()
  tab = open_page()
  enter(tab, "Duration", "999")
  tab.visit(link)
  tab.click("Keep mine")
  expect drawn_curve(tab) == panel_path
  tab.visit(link)
  tab.click("Open it")
  expect drawn_curve(tab) == ease_path
  tab.click("Undo")
  expect tab.value("Duration") == "999"
}

test "a link to the design that's already open asks nothing" {
  tab = open_page()
  enter(tab, "Duration", "300")
  tab.visit(copied_link(tab))
  expect not tab.is_visible("Open it") and tab.value("Duration") == "300"
  expect not tab.address().contains("design=")
}

test "a link that's been cut short says so" {
  tab = open_page(address: link_to_quick_ease().first_bytes(60))
  expect tab.is_visible(refusal)
  expect drawn_curve(tab) == panel_path
}

// This is written out, so that links which have been sent go on working.
const sound_design = `{"curve":{"points":[`
  + `{"time":0,"progress":0,"leaving":{"reach":5,"slope":0}},`
  + `{"time":400,"progress":1200,"is_linked":true,`
  + `"arriving":{"reach":6,"slope":500},"leaving":{"reach":7,"slope":500}},`
  + `{"time":1000,"progress":1000,"arriving":{"reach":8,"slope":250}}`
  + `]},"duration":600,"jolt_limit":30,"band":40,"tolerance":25}`

// Each is a part of that design, the furthest that it may go, and a step beyond that.
const edges: List<(Text, Text, Text)> = [
  (`"time":0,`, `"time":0,`, `"time":1,`),
  (`"progress":0,`, `"progress":0,`, `"progress":1,`),
  (`"time":0,`, `"time":0,"is_linked":false,`, `"time":0,"is_linked":true,`),
  (`"time":0,`, `"time":0,`, `"time":0,"arriving":{"reach":1,"slope":1},`),
  (`"time":1000`, `"time":1000`, `"time":999`),
  (`"progress":1000`, `"progress":1000`, `"progress":999`),
  (`"time":1000`, `"time":1000`, `"time":1000,"leaving":{"reach":1,"slope":1}`),
  (`"slope":250}`, `"slope":0},"is_linked":false`, `"slope":0},"is_linked":true`),
  (`"time":400`, `"time":10`, `"time":9`),
  (`"time":400`, `"time":990`, `"time":991`),
  (`"time":400`, `"time":401`, `"time":400.5`),
  (`"progress":1200`, `"progress":2000`, `"progress":2001`),
  (`"progress":1200`, `"progress":-1000`, `"progress":-1001`),
  (`"reach":5`, `"reach":399`, `"reach":400`),
  (`"reach":8`, `"reach":599`, `"reach":600`),
  (`"reach":6`, `"reach":1`, `"reach":0`),
  (`"slope":250`, `"slope":100000`, `"slope":100001`),
  (`"slope":250`, `"slope":-100000`, `"slope":-100001`),
  (`7,"slope":500`, `9,"slope":500`, `7,"slope":501`),
  (`"duration":600`, `"duration":50`, `"duration":49`),
  (`"duration":600`, `"duration":10000`, `"duration":10001`),
  (`"jolt_limit":30`, `"jolt_limit":0`, `"jolt_limit":-1`),
  (`"jolt_limit":30`, `"jolt_limit":10000`, `"jolt_limit":10001`),
  (`"band":40`, `"band":1`, `"band":0`),
  (`"band":40`, `"band":200`, `"band":201`),
  (`"tolerance":25`, `"tolerance":1`, `"tolerance":0`),
  (`"tolerance":25`, `"tolerance":50`, `"tolerance":51`),
]

// Each is an original that's sound, and one like it that isn't.
const originals: List<(Text, Text)> = [
  (`"bezier":{"x1":1,"y1":0,"x2":0,"y2":1}`, `"bezier":{"x1":1.001,"y1":0,"x2":0,"y2":1}`),
  (`"bezier":{"x1":0,"y1":1000,"x2":0,"y2":1}`, `"bezier":{"x1":0,"y1":1e300,"x2":0,"y2":1}`),
  (`"lines":[[0,0],[0.5,1],[0.5,0],[1,1]]`, `"lines":[[0,0],[0.5,1],[0.4,0],[1,1]]`),
  (`"lines":[[0,0],[1,1]]`, `"lines":[[0,0],[0.9,1]]`),
  (`"lines":[[0,0],[1,0]]`, `"lines":[]`),
  (
    `"spring":{"mass":1,"stiffness":100,"damping":2}`,
    `"spring":{"mass":1,"stiffness":100,"damping":0}`,
  ),
  (
    `"spring":{"mass":1,"stiffness":6000,"damping":10}`,
    `"spring":{"mass":1,"stiffness":1e12,"damping":10}`,
  ),
]

fn with_original(original: Str) -> Text {
  sound_design.replace(`"band"`, "\"original\":\{{original}},\"band\"")
}

// A design whose points are at these times, each with a progress to match.
fn design_through(times: [Int]) -> Text {
  points = times.map(time => "\{\"time\":{time},\"progress\":{time}}")
  `{"curve":{"points":[` + points.join(",") + "]}}"
}

fn design_of_size(size: Int) -> Text {
  design_through(List.filled_by(size, i => i * 1000 / (size - 1)))
}

fn sound_designs() -> List<Text> {
  edges.map(((part, furthest, _)) => sound_design.replace(part, furthest))
    + originals.map(((sound, _)) => with_original(sound))
    + [design_of_size(2), design_of_size(24), design_through([0, 300, 600, 1000])]
}

fn broken_designs() -> List<Text> {
  edges.map(((part, _, beyond)) => sound_design.replace(part, beyond))
    + originals.map(((_, broken)) => with_original(broken))
    + [design_through([]), design_through([0]), design_of_size(25), "\{}", "null"]
    + [design_through([0, 600, 300, 1000]), design_through([0, 300, 300, 1000])]
}

test "a link that goes to the edge of a rule is opened" {
  set_time_limit(120s)
  tab = open_page()
  for text in sound_designs() {
    shared = json.decode<Design>(text)
    tab.store(:unsent, "design", none)
    tab.visit(link_to(text))
    expect drawn_curve(tab) == paths.of_curve(shared.curve) and not tab.is_visible(refusal)
    expect tab.stored(:unsent, "design") == json.encode(shared)
  }
}

test "a well-formed link that breaks a rule is refused, and the work is kept" {
  set_time_limit(120s)
  tab = open_page()
  tab.click("Ease")
  saved = tab.stored(:unsent, "design")
  for text in broken_designs() {
    expect not tab.is_visible(refusal)
    tab.visit(link_to(text))
    expect tab.is_visible(refusal) and not tab.is_visible("Open it")
    expect drawn_curve(tab) == ease_path and tab.stored(:unsent, "design") == saved
    tab.click("Dismiss")
  }
}

test "Round figures and its stops outlast a reload, and go with a link" {
  sender = open_page()
  for control in ["Round figures", "Two-step"] { sender.click(control) }

  code = sender.texts(css(".export .output"))
  sender.reload()
  for tab in [sender, follow_link(sender)] {
    expect tab.is_checked("Round figures") and tab.texts(css(".export .output")) == code
  }
}

test "a design and a link from before Round figures open with it off, and no warning" {
  tab = open_page()
  if each(true, false) {
    tab.store(each(:unsent, :local), "design", sound_design)
    tab.reload()
  } else {
    tab.click("Round figures")
    tab.visit(link_to(sound_design))
    tab.click("Open it")
  }

  expect tab.value("Duration") == "600" and not tab.is_checked("Round figures")
  expect not tab.is_visible("Dismiss")
}

test "a link carries every figure of a curve of 24 points" {
  sent = Design { curve: scattered(24, 1), duration: 70, jolt_limit: 3, band: 199, tolerance: 49 }
  receiver = follow_link(open_design(sent))
  expect json.decode<Design>(receiver.stored(:unsent, "design") else "") == sent
}
