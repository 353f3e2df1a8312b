// The movement that a curve describes, and what can be measured about it. Times and progress are
// fractions of the whole, and a speed of 1.0 goes the whole way in the whole time.
import ./cubic { Cubic }
import ./curve { Curve, Point }
import ./spot { Spot }

// A curve that just touches a level mustn't seem to cross it because of a rounding error.
pub const rounding_allowance = 1e-9

pub data Segment { time: Cubic, progress: Cubic }

pub fn Segment.new(from: Point, to: Point) -> Segment {
  (a, b) = (Spot.of_point(from), Spot.of_handle(from, :leaving))
  (c, d) = (Spot.of_handle(to, :arriving), Spot.of_point(to))
  Segment {
    time: Cubic.bezier(a.time, b.time, c.time, d.time),
    progress: Cubic.bezier(a.progress, b.progress, c.progress, d.progress),
  }
}

fn Segment.straight(from: Spot, to: Spot) -> Segment {
  Segment { time: Cubic.line(from.time, to.time), progress: Cubic.line(from.progress, to.progress) }
}

pub fn Segment.spot(self, u: F64) -> Spot { Spot { time: @time.at(u), progress: @progress.at(u) } }

// No handle has zero reach or spans its whole segment, so time's rate is never zero.
pub fn Segment.speed(self, u: F64) -> F64 { @progress.rate(u) / @time.rate(u) }

pub data Reading { time: F64, speed: F64 }

pub type Motion { pub readonly segments: List<Segment> }
  claim @segments.size >= 1

pub fn Motion.new(curve: Curve) -> Motion {
  points = curve.points
  Motion { segments: List.filled_by(points.size - 1, i => Segment(points[i], points[i + 1])) }
}

pub fn Motion.along(segment: Segment) -> Motion { Motion { segments: [segment] } }

// The motion that goes in a straight line from each spot to the next, as a browser plays stops.
pub fn Motion.straight_through(spots: [Spot]) -> Motion {
  require spots.size >= 2

  Motion { segments: List.filled_by(spots.size - 1, i => Segment.straight(spots[i], spots[i + 1])) }
}

// The motion that a smooth formula gives, to well within a millionth.
pub fn Motion.tracing(progress_at: fn(F64) -> F64) -> Motion {
  var segments = List<Segment>(), from = 0.0, width = 1.0
  loop {
    time = Cubic.line(from, min(from + width, 1.0))
    heights = [0.0, 1.0, 2.0, 3.0].map(thirds => progress_at(time.at(thirds / 3.0)))
    progress = Cubic.through(heights[0], heights[1], heights[2], heights[3])
    if [0.125, 0.5, 0.875].any(u => (progress.at(u) - progress_at(time.at(u))).abs() > 1e-7) {
      width /= 2.0
      continue
    }

    segments.push(Segment { time, progress })
    from += width
    width *= 2.0
    if from >= 1.0 { return Motion { segments } }
  }
}

// Returns which segment a time is in, and how far along it.
pub fn Motion.locate(self, time: F64) -> (Int, F64) {
  index = @segments[1..].partition_point(segment => segment.time.at(0.0) <= time)
  (index, @segments[index].time.solve(time))
}

pub fn Motion.progress_at(self, time: F64) -> F64 {
  (index, u) = @locate(time)
  @segments[index].progress.at(u)
}

pub fn Motion.speed_at(self, time: F64) -> F64 {
  (index, u) = @locate(time)
  @segments[index].speed(u)
}

// Returns the highest spot, or none if the motion never goes past its target.
pub fn Motion.overshoot(self) -> Spot? {
  var peak: Spot? = none
  for segment in @segments {
    for u in segment.progress.extremes() {
      spot = segment.spot(u)
      if spot.progress > (peak?.progress else 1.0) + rounding_allowance { peak = spot }
    }
  }

  peak
}

// Returns the time from which the motion stays within `band` of its target.
pub fn Motion.settling_time(self, band: F64) -> F64 {
  for segment in reverse @segments {
    places = segment.progress.extremes()
    for i in reverse 1..places.size {
      miss = segment.progress.at(places[i - 1]) - 1.0
      if miss.abs() <= band + rounding_allowance { continue }
      edge = 1.0 + band.copysign(miss)
      return segment.time.at(segment.progress.solve(edge, from: places[i - 1], to: places[i]))
    }
  }

  0.0
}

// Returns the speed at many times, in order. They include every peak and both sides of every join.
pub fn Motion.speeds(self) -> List<Reading> {
  @segments.flat_map(segment => {
    evenly = List.filled_by(59, i => F64(i + 1) / 60.0)
    places = (evenly + segment.progress.rate_extremes(segment.time)).sorted()
    places.map(u => Reading { time: segment.time.at(u), speed: segment.speed(u) })
  })
}

// Returns the fastest reading in either direction.
pub fn Motion.top_speed(self) -> Reading {
  @speeds().max_by(reading => reading.speed.abs()) else panic("a curve has a segment")
}

// Returns the most that a straight line differs from the motion at any one time. Along a segment
// that difference is itself a cubic, so its peaks are solved for, and none can hide between
// samples.
pub fn Motion.gap_from_line(self, from: Spot, to: Spot) -> F64 {
  slope = from.slope_to(to)
  intercept = from.progress - slope * from.time
  ((first, first_u), (last, last_u)) = (@locate(from.time), @locate(to.time))
  var widest = 0.0
  for index in first..=last {
    height = @segments[index].progress.minus(@segments[index].time, slope)
    start = if index == first { first_u } else { 0.0 }
    end = if index == last { last_u } else { 1.0 }
    for u in height.extremes(from: start, to: end) {
      widest = max(widest, (height.at(u) - intercept).abs())
    }
  }

  widest
}

// Rounding errors can put a gap that's just at a limit on either side of it, and the page needs
// both answers. Adding a point counts it as over, in `is_surely_within`, since the curve mustn't
// move by more and other points can be tried. An import counts it as within, in `is_within_or_at`,
// since an easing such as `linear(0, 0.99)` is exactly 1% from any curve.

// Whether two curves' motions are surely within `limit` of each other from one time to another.
// They can differ by no more than their chords do, plus what each strays from its chord. Where that
// doesn't settle it, each half is tried, so no difference can hide between samples.
pub fn Motion.is_surely_within(self, other: Motion, limit: F64, from: F64, to: F64) -> Bool {
  (start, end) = (@spot_at(from), @spot_at(to))
  (other_start, other_end) = (other.spot_at(from), other.spot_at(to))
  apart =
    max((start.progress - other_start.progress).abs(), (end.progress - other_end.progress).abs())
  if apart > limit { return false }

  bend = @gap_from_line(start, end) + other.gap_from_line(other_start, other_end)
  if apart + bend <= limit { return true }

  // A difference that's too near the limit to tell counts as over it.
  if bend < rounding_allowance { return false }
  middle = (from + to) / 2.0
  @is_surely_within(other, limit, from, middle) and @is_surely_within(other, limit, middle, to)
}

// Whether a curve's motion is within `limit` of another from start to finish, or over it by no more
// than a rounding error. Unlike a curve, the other may jump or stand upright.
pub fn Motion.is_within_or_at(self, other: Motion, limit: F64) -> Bool {
  // A gap that's under the limit doesn't matter, so the search begins there.
  var widest = limit, chords = Deque.of([@whole_chord()])
  while chords.pop_front() is some(chord) {
    gap = @gap_along(chord, other)
    widest = max(widest, gap.at_least)
    if widest > limit + rounding_allowance or widest.is_nan() { return false }
    if gap.at_most > widest + rounding_allowance { @push_halves(edit chords, chord) }
  }

  true
}

// Returns the most that a curve's motion differs from another at any one time, to a millionth. The
// other may jump or stand upright here too.
pub fn Motion.widest_gap(self, other: Motion) -> F64 {
  var widest = 0.0, chords = Deque.of([@whole_chord()])
  while chords.pop_front() is some(chord) {
    gap = @gap_along(chord, other)
    widest = max(widest, gap.at_least)
    if gap.at_most > widest + 1e-6 { @push_halves(edit chords, chord) }
  }

  widest
}

// A straight line between two spots of a motion.
data Chord { from: Spot, to: Spot }

data GapBounds { at_least: F64, at_most: F64 }

// The widest gap there is the other's gap from this one's chord, give or take what this one strays
// from that chord. So halving a chord brings the bounds closer.
fn Motion.gap_along(self, chord: Chord, other: Motion) -> GapBounds {
  (apart, bend) = (other.gap_from_line(chord.from, chord.to), @gap_from_line(chord.from, chord.to))
  GapBounds { at_least: apart - bend, at_most: apart + bend }
}

fn Motion.whole_chord(self) -> Chord {
  (from, to) = (@segments[0].spot(0.0), @segments[@segments.size - 1].spot(1.0))

  // A point's time is in thousandths, and a hair's error could put it across a jump.
  Chord {
    from: Spot { ..from, time: from.time.round_to(3) },
    to: Spot { ..to, time: to.time.round_to(3) },
  }
}

fn Motion.push_halves(self, edit chords: Deque<Chord>, chord: Chord) {
  middle = @spot_at((chord.from.time + chord.to.time) / 2.0)
  chords.push_back(Chord { ..chord, to: middle })
  chords.push_back(Chord { ..chord, from: middle })
}

pub fn Motion.spot_at(self, time: F64) -> Spot { Spot { time, progress: @progress_at(time) } }
