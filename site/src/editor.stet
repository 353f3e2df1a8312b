// The graph of progress against time.
import ./annotations { Annotations }
import ./curve { Point, Side }
import ./export_panel
import ./figures
import ./focus
import ./graph { Drawing, Grid, Mark, Playhead }
import ./grip { Grip }
import ./inspector { Inspector, PointButtons }
import ./knob { Knob }
import ./original { Comparison, OriginalLine }
import ./paths
import ./playback
import ./points
import ./selection
import ./spot { Spot, to_thousandths }
import ./workshop

pub view Editor() {
  live scale = workshop.scale

  <section class="editor card" aria-label="Curve" tabindex="-1">
    <header>
      <h2>"Progress"</h2>
      <p class="hint">"Drag the points and handles. Double-click to add a point."</p>
      <PointButtons/>
    </header>
    <div
      class="plot"
      id="curve-plot"
      on.mousedown={focus.stay_on_knob(event)}
      on.dblclick={add_point_under(event)}
    >
      <Grid scale={@scale}>
        view unit_label(progress) { {figures.percent(progress)} }
      </Grid>
      <Annotations scale={@scale}/>
      <Drawing scale={@scale} label="Progress against time">
        <path class="curve" d={paths.of_curve(workshop.curve)}/>
        if export_panel.shows_stops {
          <path class="stop-lines" d={paths.through(workshop.stops.spots())}/>
          <path class="stop-dots" d={paths.dots(workshop.stops.spots())}/>
        }
        for index, point in workshop.curve.points key index {
          <path class="arms" class.selected={index == selection.index} d={arms(index, point)}/>
        }
      </Drawing>
      if workshop.original is some(original) { <OriginalLine original={original} scale={@scale}/> }
      <Playhead height={playback.progress} scale={@scale}/>
      for index, point in workshop.curve.points key index {
        spot = Spot.of_point(point)
        if workshop.jolts.any(jolt => jolt.time == point.time) {
          <Mark class="jolt-ring" time={spot.time} height={spot.progress} scale={@scale}/>
        }
        <Knob grip={Grip { index }} spot={spot} scale={@scale}/>
        for side in sides(index) {
          <Knob grip={Grip { index, side }} spot={Spot.of_handle(point, side)} scale={@scale}/>
        }
      }
    </div>
    if workshop.original is some(original) { <Comparison original={original}/> }
    <Inspector/>
  </section>
}

fn add_point_under(event: PointerEvent) {
  if event.target_is_self { points.add(to_thousandths(event.x / event.width)) }
}

fn sides(index: Int) -> List<Side> {
  Side.all.filter(side => workshop.curve.has_handle(index, side))
}

fn arms(index: Int, point: Point) -> Text {
  sides(index)
    .map(side => paths.through([Spot.of_point(point), Spot.of_handle(point, side)]))
    .join(" ")
}
