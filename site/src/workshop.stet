// The design that's being worked on, and what follows from it.
import storage
import extra/undo { History }
import widgets/dialog
import widgets/toasts
import ./curve { Curve }
import ./design { Design, max_band }
import ./drag { Drag, Pointer }
import ./duration { nearest_duration }
import ./focus
import ./grip { Grip }
import ./importing
import ./joins
import ./knot { Style }
import ./motion { Motion }
import ./presets { Preset }
import ./scale { Scale }
import ./split
import ./spot { from_thousandths }
import ./stop { Tolerance }
import ./stops { Stops }

// A run of small changes of the same kind is one step to undo.
type Run = nudging(Grip) | sliding

// Only this area outlasts a crash of the browser.
live saved =
  storage.slot("design", Design.first(), area: :unsent, on.outside_change: forget_history())

// Earlier versions of the page saved here. This stands in until the first change.
live saved_earlier = storage.slot("design", Design.first())

var history = History<Design>.new()
var latest_run: Run? = none

// A drag only changes the design when it ends, so one that's interrupted leaves no trace.
var drag: Drag? = none
var chosen_index = 1

live is_unreadable = @saved.found is none and (@saved.is_unreadable or @saved_earlier.is_unreadable)
live stand_in = if @is_unreadable { Design.first() } else { @saved_earlier.value }

pub live design = @saved.found else @stand_in
pub live can_undo = @history.can_undo()
pub live can_redo = @history.can_redo()
pub live is_dragging = @drag is not none
pub live curve = @drag?.curve else @design.curve
pub live selected = min(@chosen_index, @curve.points.size - 1)
pub live duration = @design.duration
pub live motion = Motion(@curve)
pub live peak = @motion.overshoot()
pub live settling_time = @motion.settling_time(from_thousandths(@design.band))
pub live stops = Stops.following(@curve, @design.tolerance, round_figures: @design.round_figures)
pub live all_joins = joins.find(@curve, @duration, @design.jolt_limit)
pub live jolts = @all_joins.filter(join => join.is_flagged)

// This is kept apart so that an edit doesn't trace the original again.
live original_easing = @design.original
pub live original = @original_easing?.motion()

// The scale follows the design and not the drag, so the graph holds still under the pointer.
pub live scale = Scale.of_curve(@design.curve, original: @original)

task report_unreadable {
  run while @is_unreadable

  message = "Your saved design couldn't be read, so the page has started afresh."
  toasts.show(message, kind: :warning, duration: 0s)
}

// Every change comes through here.
fn change(next: Design, run: Run? = none) {
  @drag = @drag?.carried_to(next.curve)
  if next == @design { return }
  if run is none or run != @latest_run { @history.record(@design) }
  @latest_run = run
  @saved.set(next)
}

pub fn undo_change() {
  if @is_dragging { return cancel_drag() }
  var earlier = copy @design
  if @history.undo(edit earlier) { restore(earlier) }
}

pub fn redo_change() {
  var later = copy @design
  if @history.redo(edit later) { restore(later) }
}

fn restore(version: Design) {
  @drag = none
  @latest_run = none
  @saved.set(version)
}

// Once another tab has changed the design, an undo or a drop here would erase its work.
fn forget_history() {
  @drag = none
  @latest_run = none
  @history.clear()
}

// A fraction is rounded down, so that a jump over the limit that was typed is always flagged.
pub fn set_jolt_limit(speed: F64) {
  change(Design { ..@design, jolt_limit: speed.floor().to_int_clamped(0, joins.max_limit) })
}

pub fn set_duration(milliseconds: F64) {
  change(Design { ..@design, duration: nearest_duration(milliseconds) })
}

pub fn set_band(percent: F64) {
  change(Design { ..@design, band: (percent * 10.0).round().to_int_clamped(1, max_band) })
}

pub fn set_tolerance(tolerance: Tolerance) {
  change(Design { ..@design, tolerance }, run: :sliding)
}

pub fn set_round_figures(is_on: Bool) { change(@design.with_round_figures(is_on)) }

fn set_curve(next: Curve) { change(Design { ..@design, curve: next }) }

pub fn reshape(make_change: fn(edit Curve)) {
  var next = copy @design.curve
  make_change(edit next)
  set_curve(next)
}

pub fn open(shared: Design) { change(shared) }

// Fails with an ImportRefusal.
pub fn import_easing(text: Str, style: Style) {
  var next = copy @design
  importing.apply(edit next, text, style)
  change(next)
}

pub fn forget_original() { change(@design.without_original()) }

pub action start_from(preset: Preset) {
  skip if running

  if await may_replace_with(preset) { set_curve(preset.curve()) }
}

fn may_replace_with(preset: Preset) -> Bool {
  if Preset.all.any(other => other.curve() == @design.curve) { return true }
  await dialog.confirm(
    "Start from {preset.label}?",
    detail: "It will replace the curve that you were working on.",
    accept: "Replace it",
    decline: "Keep mine",
  )
}

pub fn select(index: Int) { @chosen_index = index }

pub fn add_point(time: Int) {
  (next, index) = split.at_time(@curve, time) catch refusal { return toasts.show(refusal.message) }
  if next.points.size > @curve.points.size + 1 {
    toasts.show("A second point was added to keep the curve's shape.")
  }

  focus.follow_new_point(index)
  set_curve(next)
  @chosen_index = index
}

pub fn add_point_in_widest_segment() { add_point(split.middle_of_widest_segment(@curve)) }

pub fn remove_point() { reshape(it => it.remove_point(@selected)) }

pub fn smooth(index: Int) { reshape(it => it.smooth(index)) }

// The pointer can select one point while the focus is on another, and the keys go by what's shown.
pub fn nudge(focused: Grip, later: F64, higher: F64) {
  grip = if focused.index == @selected { focused } else { Grip { index: @selected } }
  next = grip.pulled(@curve, grip.spot(@curve).moved(later, higher))
  change(Design { ..@design, curve: next }, run: :nudging(grip))
}

pub fn begin_drag(grip: Grip, pointer: Pointer) { @drag = Drag(@design.curve, grip, pointer) }

// A press alone doesn't select its point, since a field may still hold an entry for the last one.
pub fn drag_to(pointer: Pointer) {
  shown = @scale
  if edit @drag is some(drag) {
    drag.move_to(pointer, shown)
    if drag.has_moved { @chosen_index = drag.grip.index }
  }
}

pub fn end_drag() {
  set_curve(@curve)
  @drag = none
}

pub fn cancel_drag() { @drag = none }
