import test_tabs { BrowserTab, css, open_blank_tab, wait }
import ./driving { drawn_curve, open_page, open_playing_page, panel_path, place, pull, style }

with test_tabs

// The slide's place, the fade's opacity, the growth's scale and the panel's height.
fn samples(tab: BrowserTab) -> List<F64> {
  styles = [
    (".sliding", "left"), (".fading", "opacity"), (".growing", "scale"), (".sheet", "height"),
  ]
  styles.map(((selector, property)) => style(tab, selector, property).round_to(2))
}

// Returns how far the playhead goes in a time, in percent.
fn advance(tab: BrowserTab, time: Duration) -> F64 {
  before = style(tab, ".editor .playhead", "left")
  wait(time)
  style(tab, ".editor .playhead", "left") - before
}

test "scrubbing pauses, and puts the samples and both playheads at that moment" {
  tab = open_playing_page()
  tab.type("Playhead", "0.4")
  wait(1s)
  expect samples(tab) == [118.0, 1.0, 1.18, 71.0] and tab.texts(css(".clock")) == ["320 ms"]
  expect place(tab, ".editor .playhead-dot") == (40.0, 4.667)
  expect place(tab, ".speed-graph .playhead-dot") == (40.0, 75.0)

  // A steady 125 %/s is an eighth of the way down a graph from 150 to -50.
  tab.click("Steady")
  expect place(tab, ".speed-graph .playhead-dot") == (40.0, 12.5)
}

test "a box that winds up slides backward, but isn't turned inside out" {
  tab = open_page()
  tab.click("Wind-up")
  tab.type("Playhead", "0.26")
  expect samples(tab) == [-14.0, 0.0, 0.0, 5.0]
}

test "the samples can follow the exported stops" {
  tab = open_page()
  tab.click("Ease")
  tab.type("Tolerance", "50")
  tab.type("Playhead", "0.25")
  expect samples(tab)[0] == 12.92 and style(tab, ".tick:nth-child(9)", "left") == 12.92

  // The first line goes to 18.7% at 0.3.
  tab.click("Exported stops")
  expect samples(tab)[0] == 15.58
}

test "it plays in real time or at a quarter of it, pauses, and repeats" {
  tab = open_playing_page()
  wait(400ms)
  expect advance(tab, 400ms).is_near(50.0, 2.5)
  tab.click("Slow motion")
  expect advance(tab, 400ms).is_near(12.5, 1.0)
  tab.click("Pause")
  expect advance(tab, 1s) == 0.0
  tab.press("p")
  expect advance(tab, 2500ms) < 0.0
}

test "she can drag, type and undo while it plays" {
  tab = open_playing_page()
  wait(400ms)
  pull(tab, "Point 2", 0.3, 0.6)
  expect advance(tab, 100ms) > 0.0
  tab.pointer_up()
  for key in ["enter", "2", "5", "enter"] { tab.press(key) }

  expect (tab.value("Time"), tab.value("Progress")) == ("25", "60")
  for _ in 0..2 { tab.click("Undo") }

  expect drawn_curve(tab) == panel_path and advance(tab, 100ms) > 0.0
}

test "it starts paused for someone who has asked for less motion" {
  tab = open_blank_tab()
  tab.set_reduced_motion(true)
  tab.visit("/")
  expect advance(tab, 1s) == 0.0
  tab.click("Play")
  expect advance(tab, 1s) > 0.0
}
