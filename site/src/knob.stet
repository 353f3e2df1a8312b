// A point or a handle on the graph, which the pointer or the arrow keys can move.
import page
import ./drag { Pointer }
import ./dragging
import ./focus
import ./grip { Grip }
import ./points
import ./scale { Scale, percent_from_left }
import ./selection
import ./spot { Spot }
import ./workshop

// The pointer that began the drag. Any other finger is ignored until it ends.
var pointer_id = 0

// A button that's let go in another window may never be reported.
task cancel_on_blur {
  run while dragging.is_under_way

  await Window.wait_for(["blur"])
  dragging.end()
}

pub view Knob(grip: Grip, spot: Spot, scale: Scale) {
  <button
    class="plain knob"
    class.point={grip.side is none}
    class.handle={grip.side is not none}
    class.pinned={grip.side is none and not workshop.curve.is_inner(grip.index)}
    class.selected={grip.index == selection.index}
    aria-label={label(grip)}
    data-knob={focus.knob_mark(grip)}
    style.left="{percent_from_left(spot.time)}%"
    style.top="{scale.percent_from_top(spot.progress)}%"
    on.focus={selection.select(grip.index)}
    on.click={selection.select(grip.index)}
    on.keydown={press_key(focus.grip_for_keys(grip), event)}
    on.pointerdown={take_hold(grip, event)}
    on.pointermove={if is_holding(event) { follow_pointer(event) }}
    on.pointerup={if is_holding(event) { workshop.drop_dragged() }}
    on.pointercancel={if is_holding(event) { dragging.end() }}
  ></button>
}

fn label(grip: Grip) -> Text {
  match grip.side {
    none => "Point {grip.index + 1}"
    some(:arriving) => "Handle before point {grip.index + 1}"
    some(:leaving) => "Handle after point {grip.index + 1}"
  }
}

fn take_hold(grip: Grip, event: PointerEvent) {
  if event.button != 0 or (dragging.is_under_way and event.id != @pointer_id) { return }
  @pointer_id = event.id
  dragging.begin(workshop.design.curve, grip, on_plot(event) else return)
  if event.touch or event.pen { focus.follow_touch(grip) }
}

// A press alone doesn't select its point, since a field may still hold an entry for the last one.
fn follow_pointer(event: PointerEvent) {
  pointer = on_plot(event) else return
  if dragging.move_to(pointer, workshop.scale) is some(moved) { selection.select(moved.index) }
}

fn is_holding(event: PointerEvent) -> Bool { dragging.is_under_way and event.id == @pointer_id }

fn on_plot(event: PointerEvent) -> Pointer? {
  plot = try page.rect("#curve-plot")
  if plot.width == 0.0 or plot.height == 0.0 { return none }
  Pointer {
    x: event.client_x - plot.x,
    y: event.client_y - plot.y,
    width: plot.width,
    height: plot.height,
  }
}

fn press_key(grip: Grip, event: KeyEvent) {
  step = if event.shift { 0.05 } else { 0.005 }
  match event.key {
    "ArrowLeft" => points.nudge(grip, -step, 0.0)
    "ArrowRight" => points.nudge(grip, step, 0.0)
    "ArrowUp" => points.nudge(grip, 0.0, step)
    "ArrowDown" => points.nudge(grip, 0.0, -step)
    "Enter" => focus.go_to_figures()
    else => return
  }

  event.prevent_default()
}
