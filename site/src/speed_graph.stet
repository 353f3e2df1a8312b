// The graph of speed against time, where a jolt shows as a vertical jump.
import ./figures
import ./graph { Drawing, Grid, Mark, Playhead }
import ./paths
import ./playback
import ./scale { Scale }
import ./spot { from_thousandths }
import ./workshop

// Each is a time, and the speed then in percent per second.
live speeds =
  workshop.motion.speeds().map(it => (it.time, it.speed * workshop.design.steady_speed()))

live scale = Scale.covering(@speeds.map(pair => pair.1), 4.0)

pub view SpeedGraph() {
  live line = paths.through_pairs(@speeds)

  <section class="speed-graph card" aria-label="Speed">
    <header>
      <h2>"Speed"</h2>
      <p class="hint">"In percent of the way per second. A red jump is a jolt."</p>
    </header>
    <div class="plot">
      <Grid scale={@scale}>
        view unit_label(speed) { {figures.short(speed, 1)} }
      </Grid>
      <Drawing scale={@scale} label="Speed against time">
        <path class="area" d="{@line} V0 H0 Z"/>
        <path class="speed" d={@line}/>
        for jolt in workshop.jolts key jolt.time {
          time = from_thousandths(jolt.time)
          <path
            class="jump"
            d={paths.through_pairs([(time, F64(jolt.before)), (time, F64(jolt.after))])}
          />
        }
      </Drawing>
      <Playhead
        height={workshop.motion.speed_at(playback.time) * workshop.design.steady_speed()}
        scale={@scale}
      />
      for jolt in workshop.jolts key jolt.time {
        <Mark
          time={from_thousandths(jolt.time)}
          height={F64(jolt.before + jolt.after) / 2.0}
          scale={@scale}
        >
          <span class="jump-size" class.flipped={jolt.time > 800}>"{jolt.jump} %/s"</span>
        </Mark>
      }
    </div>
  </section>
}
