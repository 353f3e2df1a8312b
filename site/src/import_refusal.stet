// Why an import was refused.
import ./curve { max_points }
import ./duration { max_duration, min_duration }
import ./easing { max_stops }
import ./figures { percent, short }

pub type ImportRefusal =
  | no_easing
  | several
  | separate_words
  | steps
  | keyframes
  | bad_bezier
  | bad_stops
  | bad_spring
  | too_many_stops
  | starts_at(progress: F64)
  | ends_at(progress: F64)
  | jumps_at(time: F64)
  | spring_takes(milliseconds: F64)
  | too_many_turns
  | no_curve

pub fn ImportRefusal.message(self) -> Text {
  match self {
    :no_easing =>
      "There's no easing in that text. Try ease-out, cubic-bezier(…), linear(…) or spring(…)."
    :several => "That text has several easings. Keep just the one that you want."
    :separate_words => "Write that easing with hyphens, as ease-in, ease-out or ease-in-out."
    :steps => "Steps can't be imported, since a curve can't jump."
    :keyframes => "Keyframes can't be imported, but the CSS export can."
    :bad_bezier =>
      "That isn't valid: cubic-bezier(x1, y1, x2, y2) takes four numbers, with each x from 0 to 1."
    :bad_stops => "That isn't valid: linear(…) takes two stops or more, each a number with up to two percentages."
    :bad_spring =>
      "That isn't valid: spring(mass, stiffness, damping) takes three positive numbers."
    :too_many_stops => "linear(…) can have at most {max_stops} stops."
    :starts_at(progress) =>
      "That easing starts at {percent(progress, places: 2)}, and a curve has to start at 0%."
    :ends_at(progress) =>
      "That easing ends at {percent(progress, places: 2)}, and a curve has to end at 100%."
    :jumps_at(time) => "That easing jumps at {percent(time)}, and a curve can't jump."
    :spring_takes(milliseconds) => "That spring takes {length(milliseconds)} to settle, and "
      + "Duration has to be from {length(F64(min_duration))} to {length(F64(max_duration))}."
    :too_many_turns => "That spring turns too often for a curve of {max_points} points."
    :no_curve =>
      "No curve was found within 1% of that easing. It may be too steep, too tall or too busy."
  }
}

fn length(milliseconds: F64) -> Text {
  if milliseconds < 1000.0 { return "{short(milliseconds, 0)} ms" }
  if milliseconds < 1e7 { "{short(milliseconds / 1000.0, 3)} seconds" } else { "too long" }
}
