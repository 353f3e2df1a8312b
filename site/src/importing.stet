// Turns pasted text into a design. The search only proposes a curve, and it's measured here.
import ./curve { Curve }
import ./design { Design }
import ./duration { Milliseconds, nearest_duration }
import ./easing { Easing, spots_of }
import ./fit { max_gap }
import ./import_refusal { ImportRefusal }
import ./knot { Style }
import ./motion { Motion, rounding_allowance }
import ./parsing
import ./spot { Spot }
import ./tokens { Token }

// Fails with an ImportRefusal.
pub fn apply(edit design: Design, text: Str, style: Style) {
  spec was = old design
  claim if fails { identical(design, was) }
  claim if succeeds {
    design.original is some(original)
      and Motion(design.curve).is_within_or_at(original.motion(), 0.01)
  }

  // Her other settings stay.
  claim design.jolt_limit == was.jolt_limit
    and design.band == was.band
    and design.tolerance == was.tolerance
    and design.round_figures == was.round_figures

  words = tokens.of(text)
  easing = parsing.easing_in(words)
  curve = curve_for(easing, style)
  design = Design {
    ..design,
    curve,
    duration: duration_for(easing, words) else design.duration,
    original: easing,
  }
}

fn curve_for(easing: Easing, style: Style) -> Curve {
  claim if succeeds { Motion(result).is_within_or_at(easing.motion(), 0.01) }

  if easing is :lines(lines) and plain_obstacle(spots_of(lines)) is some(refusal) { fail refusal }
  curve = fit.propose(easing, style) else fail ImportRefusal.no_curve
  if not Motion(curve).is_within_or_at(easing.motion(), max_gap) { fail ImportRefusal.no_curve }
  curve
}

// No search could get past these, and she'd rather be told just what's wrong.
fn plain_obstacle(spots: [Spot]) -> ImportRefusal? {
  limit = max_gap + rounding_allowance
  (first, last) = (spots[0].progress, spots[spots.size - 1].progress)
  if first.abs() > limit { return :starts_at(first) }
  if (last - 1.0).abs() > limit { return :ends_at(last) }
  for i in 1..spots.size {
    (from, to) = (spots[i - 1], spots[i])
    is_jump = from.time == to.time and (to.progress - from.progress).abs() > 2.0 * limit
    if is_jump { return :jumps_at(to.time) }
  }

  none
}

fn duration_for(easing: Easing, words: [Token]) -> Milliseconds? {
  if easing is :spring(spring) { return nearest_duration(spring.milliseconds()) }
  nearest_duration(try words.filter_map(word => word.milliseconds()).first())
}
