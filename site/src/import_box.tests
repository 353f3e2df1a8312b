import test_tabs { BrowserTab, css }
import ./driving {
  copy_code_as, curve_measures, drawn_curve, ease_path, enter, import_text, jolts, open_on_phone,
  open_page, panel_path, path,
}

with test_tabs

fn reasons(tab: BrowserTab) -> List<Text> { tab.texts(css("form [role=alert]")) }

test "an import replaces her curve and Duration, and one Undo brings both back" {
  tab = open_page()
  import_text(tab, "transition: transform 300ms ease-out 50ms;")
  expect tab.count(css(".point")) == 2 and tab.value("Duration") == "300"
  expect jolts(tab) == ["Start jumps by 575 %/s"] and not tab.is_visible("Import it")
  tab.click("Undo")
  expect drawn_curve(tab) == panel_path and tab.value("Duration") == "800"
  expect tab.is_disabled("Undo")
}

test "her other settings stay" {
  tab = open_page()
  enter(tab, "Jolt limit", "7")
  enter(tab, "Settled within", "5")
  tab.type("Tolerance", "33")
  import_text(tab, "spring(1, 100, 10)")
  expect ["Duration", "Jolt limit", "Settled within", "Tolerance"].map(field => tab.value(field))
    == ["1271", "7", "5", "33"]
}

test "Smooth it is on at first, and with it off the stops are corners" {
  tab = open_page()
  import_text(tab, "linear(0, 0.25 25% 75%, 1)")
  expect jolts(tab).map(jolt => jolt.cut(' ').0) == ["Start", "Finish"]
  tab.click("Import")
  expect tab.is_checked("Smooth it") and tab.value("Easing") == ""
  tab.type("Easing", "linear(0, 0.25 25% 75%, 1)")
  tab.click("Smooth it")
  tab.click("Import it")
  expect tab.texts(css(".jump-size")) == ["125 %/s", "125 %/s", "375 %/s", "375 %/s"]
}

// Tries each text in the open box. Its reason has to have these words, and nothing may change.
fn expect_refusals(tab: BrowserTab, refused: [(Str, Str)]) {
  (drawn, saved) = (drawn_curve(tab), tab.stored(:unsent, "design"))
  for (text, words) in refused {
    tab.type("Easing", "")
    expect reasons(tab).is_empty()
    tab.paste("Easing", text)
    tab.click("Import it")
    expect reasons(tab)[0].contains(words) and tab.value("Easing") == text
    expect drawn_curve(tab) == drawn and tab.stored(:unsent, "design") == saved
  }
}

test "a refusal gives its reason, keeps her text, and leaves the design, Undo and Redo alone" {
  set_time_limit(120s)
  tab = open_page()
  for control in ["Ease", "Bounce", "Undo", "Import"] { tab.click(control) }

  expect_refusals(tab, [
    ("opacity 200ms", "no easing"),
    ("opacity 200ms ease, transform 300ms ease-in", "several easings"),
    ("steps(4)", "Steps can't"),
    ("cubic-bezier(1.2, 0, 0.5, 1)", "each x from 0 to 1"),
    ("linear(0, 0.5)", "ends at 50%"),
    ("linear(0, 0.3 60%, 0.7 40%, 1)", "jumps at 60%"),
    ("spring(1, 100, 0)", "three positive numbers"),
    ("spring(1, 100, 1)", "takes 13."),
    ("200ms cubic-bezier(0, 1, 0, 1)", "No curve was found"),
  ])

  tab.click("Cancel")
  expect drawn_curve(tab) == ease_path and not tab.is_disabled("Redo")
  tab.click("Undo")
  expect drawn_curve(tab) == panel_path and tab.is_disabled("Undo")
}

test "a setting that's named ease, or an easing in separate words, is refused and changes nothing" {
  set_time_limit(120s)
  tab = open_page()
  tab.click("Import")
  keywords = "ease-in, ease-out or ease-in-out"
  expect_refusals(tab, [
    (`gsap.to(".box", { x: 100, duration: 1, ease: "bounce.out" })`, "no easing"),
    (`transition={{ duration: 0.3, ease: [0.34, 1.56, 0.64, 1] }}`, "no easing"),
    (`{ "ease": "bounce.out" }`, "no easing"),
    (`<Motion ease="backOut" />`, "no easing"),
    ("const ease = [0.34, 1.56, 0.64, 1]", "no easing"),
    ("Ease Out", keywords),
    ("Ease In Out", keywords),
    ("Ease in and out", keywords),
    (`open ? "ease-out" : "ease-in"`, "several easings"),
  ])

  tab.click("Cancel")
  expect drawn_curve(tab) == panel_path and tab.stored(:unsent, "design") is none
  expect tab.is_disabled("Undo") and tab.is_disabled("Redo")
}

test "a refusal gives the limit that the easing is beyond" {
  tab = open_page()
  tab.click("Import")
  too_many = List.filled_by(501, i => "{F64(i) / 500.0}").join(", ")
  for (text, reason) in [
    ("spring(1, 1000, 3)", "That spring turns too often for a curve of 24 points."),
    (
      "spring(1, 1, 0.5)",
      "That spring takes 26.879 seconds to settle, and Duration has to be from 50 ms to 10 seconds.",
    ),
    ("linear({too_many})", "linear(…) can have at most 500 stops."),
    ("linear(0, 1 30%)", "That easing ends at 333.33%, and a curve has to end at 100%."),
  ] {
    expect_refusals(tab, [(text, reason)])
    expect reasons(tab) == [reason]
  }
}

test "in a choice with no spaces, the first easing passes for a setting's name" {
  tab = open_page()
  import_text(tab, `open?"ease-out":"ease-in"`)
  expect path(tab, ".original") == "M0,0 C420,0 1000,-1000 1000,-1000"
  expect jolts(tab) == ["Finish jumps by 216 %/s"]
}

test "Cancel keeps her text for next time, and an import clears it" {
  tab = open_page()
  tab.click("Import")
  tab.type("Easing", "ease-out")
  for control in ["Cancel", "Import"] { tab.click(control) }

  expect tab.value("Easing") == "ease-out"
  for control in ["Import it", "Import"] { tab.click(control) }

  expect tab.value("Easing") == ""
}

test "the value of a setting that's named ease is imported" {
  tab = open_page()
  import_text(tab, `{ ease: "cubic-bezier(0.34, 1.56, 0.64, 1)" }`)
  expect curve_measures(tab)[0] == "9.8%"
  import_text(tab, `{ "ease": "ease-out" }`)
  expect jolts(tab) == ["Start jumps by 216 %/s"]
  import_text(tab, "transition: opacity 200ms ease;")
  expect drawn_curve(tab) == "M0,0 C250,-100 250,-1000 1000,-1000"
    and tab.value("Duration") == "200"
}

test "the page's own Keyframes export is refused, and changes nothing" {
  tab = open_page()
  pasted = copy_code_as(tab, "Keyframes")
  import_text(tab, pasted)
  expect reasons(tab) == ["Keyframes can't be imported, but the CSS export can."]
  expect tab.value("Easing") == pasted
  tab.click("Cancel")
  expect drawn_curve(tab) == panel_path and tab.stored(:unsent, "design") is none
  expect tab.is_disabled("Undo") and tab.is_disabled("Redo")
}

test "the keyboard alone can import, and no key changes the curve behind the box" {
  tab = open_page()
  tab.press_in("Import", "enter")
  expect tab.is_focused("Easing")
  expect tab.is_visible("Importing replaces your curve. Undo brings it back.")
  tab.type("Easing", "linear(0, 0.5, 1)")
  for key in ["tab", "space", "a", "backspace", "escape"] { tab.press(key) }

  expect drawn_curve(tab) == panel_path and tab.is_focused("Import")
  for key in ["enter", "tab", "tab", "tab", "enter"] { tab.press(key) }

  expect tab.count(css(".point")) == 3 and tab.is_focused("Import")
  tab.press("ctrl+z")
  expect drawn_curve(tab) == panel_path
}

test "on a phone, the box and its reason fit the screen, even with a long text" {
  tab = open_on_phone(340, 700)
  tab.tap("Import")
  tab.paste("Easing", "linear(\n{"0,\n".repeat(200)}0.5)")
  tab.tap("Import it")
  for part in ["dialog[open]", "form [role=alert]", "form footer"] {
    box = tab.bounding_box(css(part))
    expect box.x >= 0.0
      and box.x + box.width <= 340.0
      and box.y >= 0.0
      and box.y + box.height <= 700.0
  }

  tab.type("Easing", "ease-in-out")
  tab.tap("Import it")
  expect drawn_curve(tab) == ease_path and not tab.overflows_horizontally(css("html"))
}
