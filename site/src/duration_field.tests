import test_tabs { BrowserTab, css, open_blank_tab }
import ./driving { enter, open_page }

with test_tabs

const invalid = "Duration: This isn't valid."

fn notices(tab: BrowserTab) -> List<Text> { tab.texts(css("#notices")) }

fn length(tab: BrowserTab) -> Text { tab.texts(css(".editor .moment"))[4] }

test "Duration takes a time with its unit, and then shows it in milliseconds" {
  tab = open_page()
  entries = [
    ("300ms", "300"), ("0.3s", "300"), (" 1.5 S ", "1500"), ("0.3s", "300"), ("450 ms", "450"),
    ("11s", "10000"), (".01s", "50"), ("700", "700"),
  ]

  for (typed, shown) in entries {
    enter(tab, "Duration", typed)
    expect tab.value("Duration") == shown and length(tab) == "{shown} ms"
  }

  // Leaving the field finishes an entry too.
  tab.type("Duration", "2s")
  tab.focus("Time")
  expect tab.value("Duration") == "2000" and not tab.is_visible(invalid)
  tab.click("Undo")
  expect tab.value("Duration") == "700"
}

test "a time with its unit gets no notice, and an entry that can't be read still does" {
  tab = open_page()
  always(
    () => notices(tab).is_empty(),
    () => {
      enter(tab, "Duration", "300ms")
      expect tab.value("Duration") == "300"
      tab.type("Duration", "0.5s")
      tab.press("tab")
      expect tab.value("Duration") == "500"
    },
  )

  enter(tab, "Duration", "soon")
  expect tab.is_visible(invalid) and length(tab) == "500 ms"
}

type Ending = enter | tab | click | tap | drag

fn finish_entry(tab: BrowserTab, ending: Ending) {
  match ending {
    :enter | :tab => tab.press(ending.name)
    :click => tab.click("Point 3")
    :tap => tab.tap("Slow motion")
    :drag => tab.drag("Point 3", css("#curve-plot"))
  }
}

// These come in turn, so some repeat the duration that's there, and some follow a notice.
test "however an entry is finished, there's a notice just when it couldn't be taken" {
  set_time_limit(120s)
  (tab, ending) = (open_page(), each(Ending.all))
  entries: List<(Str, Int?)> = [
    ("800ms", 800), ("0.3s", 300), ("300 ms", 300), ("soon", none), ("1.5 S", 1500), ("700", 700),
    ("1s 2s", none), ("700ms", 700), ("11s", 10_000), ("1e999s", 10_000), ("-2s", 50),
    ("1.234s", 1234), ("120.5ms", 121),
  ]

  for (typed, taken) in entries {
    before = length(tab)
    tab.type("Duration", typed)
    finish_entry(tab, ending)
    if taken is some(milliseconds) {
      expect notices(tab).is_empty() and tab.value("Duration") == "{milliseconds}"
      expect length(tab) == "{milliseconds} ms"
    } else {
      expect tab.is_visible(invalid) and length(tab) == before
    }
  }
}

// There it's the page that moves the focus.
test "a touch on a point takes a time with its unit too" {
  tab = open_page()
  tab.type("Duration", "0.3s")
  tab.tap("Point 3")
  expect notices(tab).is_empty() and tab.value("Duration") == "300" and length(tab) == "300 ms"
}

test "Duration turns down anything else" {
  tab = open_page()
  enter(tab, "Duration", each("soon", "3em", "1s 2s"))
  tab.focus("Time")
  expect tab.value("Duration") == "800" and tab.is_visible(invalid) and tab.is_disabled("Undo")
}

test "Duration still reads a bare number as her language writes it" {
  tab = open_blank_tab()
  tab.set_language("de")
  tab.visit("/")
  enter(tab, "Duration", "300,6")
  expect tab.value("Duration") == "301"
  enter(tab, "Duration", "1.234s")
  expect tab.value("Duration") == "1234" and notices(tab).is_empty()
}
