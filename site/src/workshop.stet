// The design that's being worked on, and what follows from it.
import ./curve { Curve }
import ./design { Design }
import ./dragging
import ./history { Run }
import ./importing
import ./joins
import ./knot { Style }
import ./motion { Motion }
import ./saving
import ./scale { Scale }
import ./spot { from_thousandths }
import ./stops { Stops }

pub live design = saving.design
pub live curve = dragging.curve else @design.curve
pub live duration = @design.duration
pub live motion = Motion(@curve)
pub live peak = @motion.overshoot()
pub live settling_time = @motion.settling_time(from_thousandths(@design.band))
pub live stops = Stops.following(@curve, @design.tolerance, round_figures: @design.round_figures)
pub live all_joins = joins.find(@curve, @duration, @design.jolt_limit)
pub live jolts = @all_joins.filter(join => join.is_flagged)

// This is kept apart so that an edit doesn't trace the original again.
live original_easing = @design.original
pub live original = @original_easing?.motion()

// The scale follows the design and not the drag, so the graph holds still under the pointer.
pub live scale = Scale.of_curve(@design.curve, original: @original)

// Every change comes through here.
pub fn change(next: Design, run: Run? = none) {
  dragging.carry_to(next.curve)
  if next == @design { return }
  history.record(@design, run)
  saving.save(next)
}

pub fn undo_change() {
  if dragging.is_under_way { return dragging.end() }
  restore(history.step_back(@design) else return)
}

pub fn redo_change() { restore(history.step_forward(@design) else return) }

fn restore(version: Design) {
  dragging.end()
  saving.save(version)
}

pub fn drop_dragged() {
  set_curve(@curve)
  dragging.end()
}

pub fn set_curve(next: Curve, run: Run? = none) {
  change(Design { ..@design, curve: next }, run: run)
}

pub fn reshape(make_change: fn(edit Curve)) {
  var next = copy @design.curve
  make_change(edit next)
  set_curve(next)
}

// Fails with an ImportRefusal.
pub fn import_easing(text: Str, style: Style) {
  var next = copy @design
  importing.apply(edit next, text, style)
  change(next)
}

pub fn forget_original() { change(@design.without_original()) }
