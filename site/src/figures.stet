// Numbers as the page prints them.

// Rounds to some decimal places, and leaves off any zeros at the end.
pub fn short(number: F64, places: Int) -> Text {
  var text = number.to_fixed(places)
  while text.has('.') and (text.ends_with("0") or text.ends_with(".")) {
    text.truncate(text.size - 1)
  }

  if text == "-0" { "0" } else { text }
}

pub fn percent(fraction: F64, places: Int = 1) -> Text { "{short(fraction * 100.0, places)}%" }

// The same for an amount that's known to be more than nothing, and mustn't print as 0%.
pub fn small_percent(fraction: F64) -> Text {
  if fraction < 0.0009 { "<0.1%" } else { percent(fraction) }
}

// Prints a time that's a fraction of the whole duration. Half a millisecond rounds up, even if the
// time that was solved for came out a hair short.
pub fn milliseconds(time: F64, duration: Int) -> Text {
  "{short((time * F64(duration)).round_to(6), 0)} ms"
}

expect [100.0, 1.5, 0.126, -0.001, -20.0].map(n => short(n, 2))
  == ["100", "1.5", "0.13", "0", "-20"]

expect percent(1.18) == "118%" and milliseconds(0.25, 600) == "150 ms"
expect small_percent(0.0002) == "<0.1%" and small_percent(1.001 - 1.0) == "0.1%"
