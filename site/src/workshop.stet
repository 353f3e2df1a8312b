// The design that's being worked on, and what follows from it.
import widgets/dialog
import widgets/toasts
import ./curve { Curve }
import ./design { Design, max_band }
import ./dragging
import ./duration { nearest_duration }
import ./focus
import ./grip { Grip }
import ./history { Run }
import ./importing
import ./joins
import ./knot { Style }
import ./motion { Motion }
import ./presets { Preset }
import ./saving
import ./scale { Scale }
import ./split
import ./spot { from_thousandths }
import ./stop { Tolerance }
import ./stops { Stops }

var chosen_index = 1

pub live design = saving.design
pub live curve = dragging.curve else @design.curve
pub live selected = min(@chosen_index, @curve.points.size - 1)
pub live duration = @design.duration
pub live motion = Motion(@curve)
pub live peak = @motion.overshoot()
pub live settling_time = @motion.settling_time(from_thousandths(@design.band))
pub live stops = Stops.following(@curve, @design.tolerance, round_figures: @design.round_figures)
pub live all_joins = joins.find(@curve, @duration, @design.jolt_limit)
pub live jolts = @all_joins.filter(join => join.is_flagged)

// This is kept apart so that an edit doesn't trace the original again.
live original_easing = @design.original
pub live original = @original_easing?.motion()

// The scale follows the design and not the drag, so the graph holds still under the pointer.
pub live scale = Scale.of_curve(@design.curve, original: @original)

// Every change comes through here.
fn change(next: Design, run: Run? = none) {
  dragging.carry_to(next.curve)
  if next == @design { return }
  history.record(@design, run)
  saving.save(next)
}

pub fn undo_change() {
  if dragging.is_under_way { return dragging.end() }
  restore(history.step_back(@design) else return)
}

pub fn redo_change() { restore(history.step_forward(@design) else return) }

fn restore(version: Design) {
  dragging.end()
  saving.save(version)
}

pub fn drop_dragged() {
  set_curve(@curve)
  dragging.end()
}

// A fraction is rounded down, so that a jump over the limit that was typed is always flagged.
pub fn set_jolt_limit(speed: F64) {
  change(Design { ..@design, jolt_limit: speed.floor().to_int_clamped(0, joins.max_limit) })
}

pub fn set_duration(milliseconds: F64) {
  change(Design { ..@design, duration: nearest_duration(milliseconds) })
}

pub fn set_band(percent: F64) {
  change(Design { ..@design, band: (percent * 10.0).round().to_int_clamped(1, max_band) })
}

pub fn set_tolerance(tolerance: Tolerance) {
  change(Design { ..@design, tolerance }, run: :sliding)
}

pub fn set_round_figures(is_on: Bool) { change(@design.with_round_figures(is_on)) }

fn set_curve(next: Curve) { change(Design { ..@design, curve: next }) }

pub fn reshape(make_change: fn(edit Curve)) {
  var next = copy @design.curve
  make_change(edit next)
  set_curve(next)
}

pub fn open(shared: Design) { change(shared) }

// Fails with an ImportRefusal.
pub fn import_easing(text: Str, style: Style) {
  var next = copy @design
  importing.apply(edit next, text, style)
  change(next)
}

pub fn forget_original() { change(@design.without_original()) }

pub action start_from(preset: Preset) {
  skip if running

  if await may_replace_with(preset) { set_curve(preset.curve()) }
}

fn may_replace_with(preset: Preset) -> Bool {
  if Preset.all.any(other => other.curve() == @design.curve) { return true }
  await dialog.confirm(
    "Start from {preset.label}?",
    detail: "It will replace the curve that you were working on.",
    accept: "Replace it",
    decline: "Keep mine",
  )
}

pub fn select(index: Int) { @chosen_index = index }

pub fn add_point(time: Int) {
  (next, index) = split.at_time(@curve, time) catch refusal { return toasts.show(refusal.message) }
  if next.points.size > @curve.points.size + 1 {
    toasts.show("A second point was added to keep the curve's shape.")
  }

  focus.follow_new_point(index)
  set_curve(next)
  @chosen_index = index
}

pub fn add_point_in_widest_segment() { add_point(split.middle_of_widest_segment(@curve)) }

pub fn remove_point() { reshape(it => it.remove_point(@selected)) }

pub fn smooth(index: Int) { reshape(it => it.smooth(index)) }

// The pointer can select one point while the focus is on another, and the keys go by what's shown.
pub fn nudge(focused: Grip, later: F64, higher: F64) {
  grip = if focused.index == @selected { focused } else { Grip { index: @selected } }
  next = grip.pulled(@curve, grip.spot(@curve).moved(later, higher))
  change(Design { ..@design, curve: next }, run: :nudging(grip))
}
