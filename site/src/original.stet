// Shows the easing that she imported, for comparison with her curve.
import ./figures
import ./graph { Drawing, Mark }
import ./motion { Motion }
import ./paths
import ./scale { Scale }
import ./workshop

const label_times = [0.2, 0.3, 0.4, 0.5, 0.6, 0.7, 0.8]

pub view OriginalLine(original: Motion, scale: Scale) {
  live line = paths.of_motion(original)

  // The label goes where the two lines are well apart, on the side that's away from hers.
  live time = label_times.max_by(it => lead(original, it).abs()) else panic("there are times")

  <Drawing scale={scale} label="The original easing">
    <path class="original" d={@line}/>
  </Drawing>
  <Mark time={@time} height={original.progress_at(@time)} scale={scale}>
    <span class="original-label" class.above={lead(original, @time) > 0.0}>"original"</span>
  </Mark>
}

fn lead(original: Motion, time: F64) -> F64 {
  (original.progress_at(time) - workshop.motion.progress_at(time)).round_to(2)
}

pub view Comparison(original: Motion) {
  live gap = workshop.motion.widest_gap(original)

  <div class="comparison">
    <span class="swatch"></span>
    <p class="hint">"Widest gap from the original: " <strong>{figures.percent(@gap)}</strong></p>
    <button class="small" on.click={workshop.forget_original()}>"Forget original"</button>
  </div>
}
