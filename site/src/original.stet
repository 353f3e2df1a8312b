// Shows the easing that she imported, for comparison with her curve.
import ./figures
import ./graph { Drawing, Mark }
import ./motion { Motion }
import ./paths
import ./scale { Scale }
import ./workshop

// Most easings are rising here, so the label has room below and to the right of the line.
const label_time = 0.12

pub view OriginalLine(original: Motion, scale: Scale) {
  <Drawing scale={scale} label="The original easing">
    <path class="original" d={paths.of_motion(original)}/>
  </Drawing>
  <Mark time={label_time} height={original.progress_at(label_time)} scale={scale}>
    <span class="original-label">"original"</span>
  </Mark>
}

pub view Comparison(original: Motion) {
  live gap = workshop.motion.widest_gap(original)

  <div class="comparison">
    <span class="swatch"></span>
    <p class="hint">"Widest gap from the original: " <strong>{figures.percent(@gap)}</strong></p>
    <button class="small" on.click={workshop.forget_original()}>"Forget original"</button>
  </div>
}
