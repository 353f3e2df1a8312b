// Adds, removes, smooths and nudges the curve's points.
import widgets/toasts
import ./focus
import ./grip { Grip }
import ./selection
import ./split
import ./workshop

pub fn add(time: Int) {
  (next, index) = split.at_time(workshop.curve, time) catch refusal {
    return toasts.show(refusal.message)
  }

  if next.points.size > workshop.curve.points.size + 1 {
    toasts.show("A second point was added to keep the curve's shape.")
  }

  focus.follow_new_point(index)
  workshop.set_curve(next)
  selection.select(index)
}

pub fn add_in_widest_segment() { add(split.middle_of_widest_segment(workshop.curve)) }

pub fn remove_selected() { workshop.reshape(it => it.remove_point(selection.index)) }

pub fn smooth(index: Int) { workshop.reshape(it => it.smooth(index)) }

pub fn nudge(grip: Grip, later: F64, higher: F64) {
  next = grip.pulled(workshop.curve, grip.spot(workshop.curve).moved(later, higher))
  workshop.set_curve(next, run: :nudging(grip))
}
