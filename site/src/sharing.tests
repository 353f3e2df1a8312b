import test_tabs
import ./driving { drawn_curve, ease_path, enter, open_page, panel_path }

with test_tabs

fn link_to_quick_ease() -> Text {
  tab = open_page(browser: "sender")
  tab.click("Ease")
  enter(tab, "Duration", "240")
  tab.click("Copy link")
  (site, some(fragment)) = (tab.copied() else "").cut('#') else panic("the link has a fragment")
  expect site.starts_with("http")
  "/#{fragment}"
}

test "a link opens its design once, and a reload keeps later changes" {
  tab = open_page(address: link_to_quick_ease())
  expect drawn_curve(tab) == ease_path and tab.value("Duration") == "240"
  tab.click("Panel")
  tab.reload()
  expect drawn_curve(tab) == panel_path and not tab.is_visible("Open it")
}

test "a link asks before it replaces someone's work" {
  link = link_to_quick_ease()
  tab = open_page()
  enter(tab, "Duration", "999")
  tab.visit(link)
  tab.click("Keep mine")
  expect drawn_curve(tab) == panel_path
  tab.visit(link)
  tab.click("Open it")
  expect drawn_curve(tab) == ease_path
  tab.click("Undo")
  expect tab.value("Duration") == "999"
}

test "a link that's been cut short says so" {
  tab = open_page(address: link_to_quick_ease().first_bytes(60))
  expect tab.is_visible("That link is damaged, so its curve wasn't opened.")
  expect drawn_curve(tab) == panel_path
}
