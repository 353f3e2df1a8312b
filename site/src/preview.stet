// Sample boxes that follow the motion, and the controls that play it.
import icons
import ./figures
import ./icon_button { IconButton }
import ./playback
import ./workshop

// The slide leaves a tick at each of this many even moments, so the ticks bunch where it's slow.
const tick_count = 32

pub view Preview() {
  <section class="preview card" aria-label="Preview">
    <header>
      <h2>"Preview"</h2>
      <div class="segmented" role="group" aria-label="What the samples follow">
        <button
          class="small"
          aria-pressed={not playback.plays_stops}
          on.click={playback.follow_stops(false)}
        >
          "Curve"
        </button>
        <button
          class="small"
          aria-pressed={playback.plays_stops}
          on.click={playback.follow_stops(true)}
        >
          "Exported stops"
        </button>
      </div>
    </header>
    <Samples progress={playback.progress.round_to(4)}/>
    <Transport/>
  </section>
}

view Samples(progress: F64) {
  <div
    class="samples"
    role="img"
    aria-label="A panel that opens, and boxes that slide, fade and grow"
  >
    <div class="sample long">
      <span>"Slide"</span>
      <div class="track">
        <Ticks/>
        if workshop.original is some(original) {
          <div
            class="box ghosting"
            style.left="{(original.progress_at(playback.time) * 100.0).round_to(2)}%"
          ></div>
        }
        <div class="box sliding" style.left="{progress * 100.0}%"></div>
      </div>
    </div>
    <div class="sample">
      <span>"Open"</span>
      <div class="phone">
        <div class="sheet" style.height="{max(12.0 + progress * 50.0, 0.0)}%"></div>
      </div>
    </div>
    <div class="sample">
      <span>"Fade"</span>
      <div class="outline">
        <div class="box fading" style.opacity={progress.clamp(0.0, 1.0)}></div>
      </div>
    </div>
    <div class="sample">
      <span>"Grow"</span>
      <div class="outline"><div class="box growing" style.scale={max(progress, 0.0)}></div></div>
    </div>
  </div>
}

view Ticks() {
  for tick in 0..=tick_count {
    progress = workshop.motion.progress_at(F64(tick) / F64(tick_count))
    <div class="tick" style.left="{(progress * 100.0).round_to(2)}%"></div>
  }
}

view Transport() {
  live clock = figures.milliseconds(playback.time, workshop.duration)

  <div class="transport">
    <IconButton
      label={if playback.is_playing { "Pause" } else { "Play" }}
      icon={if playback.is_playing { icons.pause } else { icons.play }}
      on.click={playback.toggle()}
    />
    <input
      type="range"
      aria-label="Playhead"
      aria-valuetext={@clock}
      min="0"
      max="1"
      step="0.005"
      value={playback.time}
      on.pointerdown={playback.scrub_to(playback.time)}
      on.input={playback.scrub_to(value)}
    />
    <span class="clock hint">{@clock}</span>
    <IconButton
      label="Slow motion"
      icon={icons.snail}
      aria-pressed={playback.is_slow}
      on.click={playback.toggle_slow_motion()}
    />
  </div>
}
