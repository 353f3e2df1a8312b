// Shows on the curve's graph where its overshoot and its settling time were measured.
import ./figures
import ./graph { Drawing, Mark }
import ./paths
import ./scale { Scale }
import ./spot { Spot }
import ./workshop

// The label for the settling time hangs at this height, clear of a curve that has settled.
const label_progress = 0.62

pub view Annotations(scale: Scale) {
  live band = workshop.design.band
  live settled = Spot { time: workshop.settling_time, progress: 1.0 }

  <Drawing scale={scale} label="The band that counts as settled">
    <rect class="band" x="0" y={-1000 - @band} width="1000" height={2 * @band}/>
    <path
      class="settling"
      d={paths.through([@settled, Spot { ..@settled, progress: label_progress }])}
    />
    if workshop.peak is some(peak) {
      <path class="overshoot" d={paths.through([peak, Spot { ..peak, progress: 1.0 }])}/>
    }
  </Drawing>
  <Mark class="settling-mark" time={@settled.time} height={label_progress} scale={scale}>
    <span>"settled"</span>
  </Mark>
  if workshop.peak is some(peak) {
    <Mark class="overshoot-mark" time={peak.time} height={0.98} scale={scale}>
      <span>"{figures.small_percent(peak.progress - 1.0)} over"</span>
    </Mark>
  }
}
