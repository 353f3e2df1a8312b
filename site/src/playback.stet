// The clock that the samples and the playheads follow.
import ./workshop

const pause_at_start = 350ms
const pause_at_finish = 900ms
const slow_motion_factor = 4.0

// A hidden tab gets no frames, so a longer gap than this isn't counted.
const longest_frame_ms = 100.0

// How much of the animation has played, from 0 to 1.
pub var time = 0.0
pub var is_playing = not Window.matches_media("(prefers-reduced-motion: reduce)")
pub var is_slow = false

// Whether the samples follow the exported stops, in place of the curve.
pub var plays_stops = false

pub live progress = if @plays_stops {
  workshop.stops.progress_at(@time)
} else {
  workshop.motion.progress_at(@time)
}

task repeat {
  run while @is_playing

  loop {
    if @time == 1.0 { @time = 0.0 }
    if @time == 0.0 { await sleep(pause_at_start) }
    await play_to_finish()
    await sleep(pause_at_finish)
  }
}

fn play_to_finish() {
  var last_frame = await Window.next_frame()
  while @time < 1.0 {
    now = await Window.next_frame()
    length = F64(workshop.duration) * (if @is_slow { slow_motion_factor } else { 1.0 })
    @time = min(@time + min(now - last_frame, longest_frame_ms) / length, 1.0)
    last_frame = now
  }
}

pub fn toggle() { @is_playing = not @is_playing }

pub fn toggle_slow_motion() { @is_slow = not @is_slow }

pub fn follow_stops(is_on: Bool) { @plays_stops = is_on }

pub fn scrub_to(moment: F64) {
  @is_playing = false
  @time = moment
}
