// Finds the one easing in some text.
import ./duration { max_duration, min_duration }
import ./easing { Bezier, Easing, Fraction, Height, ShortSpring, lines_through, max_stops }
import ./import_refusal { ImportRefusal }
import ./list_timing { WrittenStop, as_played }
import ./spring { Positive, Spring }
import ./tokens { Token }

// Fails with an ImportRefusal.
pub fn easing_in(text: [Token]) -> Easing {
  starts = List.filled_by(text.size, at => at).filter(at => begins_easing(text[at..]))
  if starts.any(at => begins_separate_words(text[at..])) { fail ImportRefusal.separate_words }
  at = starts.first() else fail ImportRefusal.no_easing
  if starts.size > 1 { fail ImportRefusal.several }
  rest = text[at + 1..]
  match text[at] {
    :call("cubic-bezier") => :bezier(bezier(rest) else fail ImportRefusal.bad_bezier)
    :call("linear") =>
      :lines(lines_through(as_played(stops(rest))) else fail ImportRefusal.no_curve)
    :call("spring") => :spring(short_enough(spring(rest) else fail ImportRefusal.bad_spring))
    // With a space before its bracket, a list of stops would pass for the keyword.
    :name("linear") if rest.first() == :mark('(') => fail ImportRefusal.bad_stops
    // There the motion is in the keyframes, and the keyword only joins them.
    :name("linear") if text.has(:name("@keyframes")) => fail ImportRefusal.keyframes
    :name(name) => :bezier(keyword(name) else fail ImportRefusal.steps)
    else => fail ImportRefusal.steps
  }
}

fn begins_easing(text: [Token]) -> Bool {
  if tokens.begins_with_setting_name(text) { return false }
  match text {
    [:call("cubic-bezier" | "linear" | "spring" | "steps"), ..] => true
    [:name("step-start" | "step-end"), ..] => true
    [:name(name), ..] => keyword(name) is not none
    else => false
  }
}

// Design tools write "Ease Out", which isn't CSS's `ease`.
fn begins_separate_words(text: [Token]) -> Bool {
  [:name("ease"), :name(word) | :call(word) | :label(word), ..] = text else return false
  word is "in" | "out" | "in-out"
}

table keyword(name: Str) -> Bezier? {
  "linear"      => Bezier { x1: 1.0 / 3.0, y1: 1.0 / 3.0, x2: 2.0 / 3.0, y2: 2.0 / 3.0 }
  "ease"        => Bezier { x1: 0.25, y1: 0.1, x2: 0.25, y2: 1.0 }
  "ease-in"     => Bezier { x1: 0.42, y1: 0.0, x2: 1.0, y2: 1.0 }
  "ease-out"    => Bezier { x1: 0.0, y1: 0.0, x2: 0.58, y2: 1.0 }
  "ease-in-out" => Bezier { x1: 0.42, y1: 0.0, x2: 0.58, y2: 1.0 }
  else          => none
}

// Returns what's between the commas, up to the closing bracket.
fn arguments(rest: [Token]) -> List<List<Token>>? {
  var found: List<List<Token>> = [[]]
  for token in rest[..try rest.find(:mark(')'))] {
    if token == :mark(',') { found.push([]) } else { found[found.size - 1].push(token) }
  }

  found
}

fn numbers(rest: [Token]) -> List<F64>? {
  var found = List<F64>()
  for argument in try arguments(rest) {
    [:number(amount, "")] = argument else return none
    found.push(amount)
  }

  found
}

fn bezier(rest: [Token]) -> Bezier? {
  [x1, y1, x2, y2] = try numbers(rest) else return none
  Bezier {
    x1: try Fraction.of(x1),
    x2: try Fraction.of(x2),
    y1: Height.of(y1) else fail ImportRefusal.no_curve,
    y2: Height.of(y2) else fail ImportRefusal.no_curve,
  }
}

fn spring(rest: [Token]) -> Spring? {
  [mass, stiffness, damping] = try numbers(rest) else return none
  Spring {
    mass: try Positive.of(mass),
    stiffness: try Positive.of(stiffness),
    damping: try Positive.of(damping),
  }
}

fn short_enough(found: Spring) -> ShortSpring {
  length = found.milliseconds()
  if not F64(min_duration) <= length <= F64(max_duration) {
    fail ImportRefusal.spring_takes(length)
  }

  ShortSpring.of(found) else fail ImportRefusal.too_many_turns
}

fn stops(rest: [Token]) -> List<WrittenStop> {
  listed = arguments(rest) else fail ImportRefusal.bad_stops
  if listed.size < 2 { fail ImportRefusal.bad_stops }
  if listed.size > max_stops { fail ImportRefusal.too_many_stops }
  listed.map(argument => stop(argument) else fail ImportRefusal.bad_stops)
}

// A stop's number comes before its percentages or after them.
fn stop(argument: [Token]) -> WrittenStop? {
  (height, percents): (F64, List<F64>) = match argument {
    [:number(progress, "")] => (progress, [])
    [:number(progress, ""), :number(at, "%")] | [:number(at, "%"), :number(progress, "")] =>
      (progress, [at])
    [:number(progress, ""), :number(from, "%"), :number(to, "%")] => (progress, [from, to])
    [:number(from, "%"), :number(to, "%"), :number(progress, "")] => (progress, [from, to])
    else => return none
  }

  if not percents.all(percent => percent.is_finite()) { return none }
  WrittenStop { progress: height, percents }
}
