import json
import ./browser_stops { css_of, every_list, first_miss }
import ./figures
import ./formats { Format }
import ./joins
import ./presets { Preset }
import ./stops { Stops }

fn imported(text: Str, style: Style = :smooth) -> Design {
  var hers = Design.first()
  apply(edit hers, text, style)
  hers
}

fn jumps(hers: Design) -> List<Int> {
  joins.find(hers.curve, hers.duration, 0).map(join => join.jump)
}

fn code(hers: Design) -> Text {
  Format.css.write(Stops.following(hers.curve, hers.tolerance), hers.duration)
    .words()
    .list()
    .join(" ")
}

test "a declaration gives its curve and its first time" {
  hers = imported("transition: transform 300ms ease-out 50ms;")
  expect hers.duration == 300 and jumps(hers) == [575, 0]
}

test "a time or an easing in a comment doesn't count" {
  hers = imported("--ease-in: CUBIC-BEZIER(.34, 1.56, .64, 1); /* was ease 2s */")
  peak = Motion(hers.curve).overshoot() else panic("it overshoots")
  expect hers.curve.points.size == 2 and figures.percent(peak.progress - 1.0) == "9.8%"
  expect hers.duration == 800
}

test "another easing beside keyframes is imported, and so is linear if they're in a comment" {
  expect imported(`.a { animation: pop 300ms ease-out } @keyframes pop { to { scale: 2 } }`)
    == imported("300ms ease-out")
  hers = imported("/* @keyframes */ 200ms linear")
  expect hers.duration == 200 and code(hers).contains("linear( 0 0%, 1 100% )")
}

fn duration(text: Str) -> Int { imported(text).duration }

test duration {
  "cubic-bezier(0, 0.55, 0.45, 1)" => 800
  "ease .25S"                      => 250
  "--in-2s: 3em ease 120.5ms 1s"   => 121
  "0s ease 1s"                     => 50
  "ease 1e999s"                    => 10_000
  "300ms spring(1, 100, 10)"       => 1271
  "spring(1, 100, 20)"             => 924
  "spring(1, 50, 50)"              => 6788
}

test "a spring has no jolts, and its turns are stops at every tolerance" {
  hers = imported("spring(1, 100, 10)")
  expect jumps(hers).all(jump => jump == 0)
  for tolerance in 1..=50 {
    text = code(Design { ..hers, tolerance })
    expect text.contains(" 1.163 28.5%,") and text.contains(" 0.973 57.1%,")
  }
}

test "without smoothing, the stops become corners" {
  expect jumps(imported("linear(0, 0.25 25% 75%, 1)", style: :straight)) == [125, 125, 375, 375]
  expect code(imported("linear(0, 0.2, 0.8 60%, 0.996)", style: :straight))
    .contains("linear( 0 0%, 0.2 30%, 0.8 60%, 1 100% )")
}

test "Spring's finest export comes back with few points, or with straight segments" {
  sent = Design { curve: Preset.spring.curve(), duration: 600, tolerance: 1 }
  expect Stops.following(sent.curve, sent.tolerance).list.size == 53
  hers = imported(code(sent))
  count = hers.curve.points.size
  expect hers.duration == 600 and count <= 10 and jumps(hers)[1..count - 1].all(jump => jump == 0)
  expect imported(code(sent), style: :straight).duration == 600
}

test "an easing may start and end up to 1% off, and the stops still run from zero to one" {
  hers = imported(each("linear(0.01, 0.99)", "linear(-0.01, 0.7, 1.01)"), style: each(Style.all))
  expect code(hers).contains("linear( 0 0%,") and code(hers).contains(" 1 100% )")
}

fn reason(text: Str) -> Text {
  _ = imported(text) catch refusal { return refusal.message() }
  "accepted"
}

test "a refusal says what's wrong" {
  (text, words) = each(
    ("opacity 200ms", "no easing"),
    ("opacity 200ms ease, transform 300ms ease-in", "several easings"),
    ("steps(4)", "Steps can't"),
    ("cubic-bezier(1.2, 0, 0.5, 1)", "each x from 0 to 1"),
    ("linear(0, 0.5)", "ends at 50%"),
    ("linear(0.0101, 1)", "starts at 1.01%"),
    ("linear(0, 0.3 60%, 0.7 40%, 1)", "jumps at 60%"),
    ("spring(1, 100, 0)", "three positive numbers"),
    ("spring(1, 100, 1)", "takes 13."),
    ("spring(1, 1e6, 2000)", "takes 10 ms"),
    ("cubic-bezier(0, 1, 0, 1)", "No curve was found"),
    ("linear(0, 0.5 50%, 0.6 50.0001%, 0.5 50.0002%, 1)", "No curve was found"),
  )
  expect reason(text).contains(words)
}

test "a wait and then a jump is refused, and a wait and then a climb is kept" {
  (list, time) = each(
    ("0 50% 50%, 1 50% 100%", 0.5),
    ("0 0% 50%, 1 50% 100%", 0.5),
    ("0 30%, 0 30%, 0.5 30%, 1", 0.3),
    ("0 40%, 0 20%, 0.5 30%, 1", 0.4),
  )
  expect imported("linear({list})", style: each(Style.all)) fails ImportRefusal.jumps_at(at)
    and at == time
  expect code(imported("linear(0 50% 50%, 1)", style: :straight))
    .contains("linear( 0 0%, 0 50%, 1 100% )")
}

test "a list of stops gives a curve within 1% of what a browser plays, or is refused" {
  set_time_limit(120s)
  heights: List<F64> =
    each([0.0, 1.0], [0.0, 0.0, 1.0], [0.0, 0.015, 1.0], [0.0, 0.985, 1.0], [0.0, 1.0, 1.0])
  style = each(Style.all)
  var accepted = 0
  for list in every_list(heights) {
    motion = Motion((imported(css_of(list), style: style) catch _ { continue }).curve)
    accepted += 1
    expect first_miss(list, 0.01 + 1e-8, time => motion.progress_at(time)) == none
  }

  expect accepted >= 10
}

type Percent = Int where -20 <= it <= 120
type Hundredths = Int where -120 <= it <= 220
data Written { progress: Hundredths, from: Percent?, to: Percent? }

test "any list of stops is refused, or gives a design that's saved and exported whole" (
  list: List<Written>,
  style: Style,
) {
  inner = list.map(stop => {
    times = [stop.from, stop.to].filter_map(time => " {try time}%")
    "{F64(stop.progress) / 100.0}{times.join("")}, "
  })

  hers = imported("linear(0, {inner.join("")}1)", style: style) catch refusal {
    expect refusal is :jumps_at(_) | :starts_at(_) | :ends_at(_) | :no_curve
    return
  }

  expect json.decode<Design>(json.encode(hers)) == hers
  expect code(hers).contains("linear( 0 0%,") and code(hers).contains(" 1 100% )")
}
