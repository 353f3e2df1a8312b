// The parts that the two graphs share. Lines are SVG that stretches to fit, while words and marks
// are HTML placed by percent, so they keep their size on any screen.
import ./figures
import ./playback
import ./scale { Scale, percent_from_left }
import ./workshop

pub view Grid(scale: Scale, unit_label: view(F64)) {
  <div class="grid" aria-hidden="true">
    for i, tick in scale.ticks() key i {
      <div class="level" class.zero={tick == 0.0} style.top="{scale.percent_from_top(tick)}%">
        <span>unit_label(tick)</span>
      </div>
    }
    for quarter in 0..=4 {
      <div class="moment" style.left="{quarter * 25}%">
        <span>{figures.milliseconds(F64(quarter) / 4.0, workshop.duration)}</span>
      </div>
    }
  </div>
}

// Holds paths from ./paths.
pub view Drawing(scale: Scale, label: Str, children: view()) {
  <svg
    class="drawing"
    role="img"
    aria-label={label}
    viewBox="0 {scale.high * -1000.0} 1000 {scale.span() * 1000.0}"
    preserveAspectRatio="none"
  >
    children()
  </svg>
}

// Puts its children at a place on the graph.
pub view Mark(time: F64, height: F64, scale: Scale, children: view(), ...div) {
  <div
    class="mark"
    style.left="{percent_from_left(time)}%"
    style.top="{scale.percent_from_top(height)}%"
    ...
  >
    children()
  </div>
}

pub view Playhead(height: F64, scale: Scale) {
  <div class="playhead" style.left="{percent_from_left(playback.time)}%"></div>
  <Mark class="playhead-dot" time={playback.time} height={height} scale={scale}/>
}
