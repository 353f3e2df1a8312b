// The movement that a curve describes, and what can be measured about it. Times and progress are
// fractions of the whole, and a speed of 1.0 goes the whole way in the whole time.
import ./cubic { Cubic }
import ./curve { Curve, Point }
import ./spot { Spot }

// A curve that just touches a level mustn't seem to cross it because of a rounding error.
pub const rounding_allowance = 1e-9

pub data Segment { time: Cubic, progress: Cubic }

pub fn Segment.new(from: Point, to: Point) -> Segment {
  (a, b) = (Spot.of_point(from), Spot.of_handle(from, :leaving))
  (c, d) = (Spot.of_handle(to, :arriving), Spot.of_point(to))
  Segment {
    time: Cubic.bezier(a.time, b.time, c.time, d.time),
    progress: Cubic.bezier(a.progress, b.progress, c.progress, d.progress),
  }
}

fn Segment.straight(from: Spot, to: Spot) -> Segment {
  Segment { time: Cubic.line(from.time, to.time), progress: Cubic.line(from.progress, to.progress) }
}

pub fn Segment.spot(self, u: F64) -> Spot { Spot { time: @time.at(u), progress: @progress.at(u) } }

// No handle has zero reach or spans its whole segment, so time's rate is never zero.
pub fn Segment.speed(self, u: F64) -> F64 { @progress.rate(u) / @time.rate(u) }

pub data Reading { time: F64, speed: F64 }

pub type Motion { pub readonly segments: List<Segment> }
  claim @segments.size >= 1

pub fn Motion.new(curve: Curve) -> Motion {
  points = curve.points
  Motion { segments: List.filled_by(points.size - 1, i => Segment(points[i], points[i + 1])) }
}

pub fn Motion.along(segment: Segment) -> Motion { Motion { segments: [segment] } }

// The motion that goes in a straight line from each spot to the next, as a browser plays stops.
pub fn Motion.straight_through(spots: [Spot]) -> Motion {
  require spots.size >= 2

  Motion { segments: List.filled_by(spots.size - 1, i => Segment.straight(spots[i], spots[i + 1])) }
}

// The motion that a smooth formula gives, to well within a millionth.
pub fn Motion.tracing(progress_at: fn(F64) -> F64) -> Motion {
  var segments = List<Segment>(), from = 0.0, width = 1.0
  loop {
    time = Cubic.line(from, min(from + width, 1.0))
    heights = [0.0, 1.0, 2.0, 3.0].map(thirds => progress_at(time.at(thirds / 3.0)))
    progress = Cubic.through(heights[0], heights[1], heights[2], heights[3])
    if [0.125, 0.5, 0.875].any(u => (progress.at(u) - progress_at(time.at(u))).abs() > 1e-7) {
      width /= 2.0
      continue
    }

    segments.push(Segment { time, progress })
    from += width
    width *= 2.0
    if from >= 1.0 { return Motion { segments } }
  }
}

// Returns which segment a time is in, and how far along it.
pub fn Motion.locate(self, time: F64) -> (Int, F64) {
  index = @segments[1..].partition_point(segment => segment.time.at(0.0) <= time)
  (index, @segments[index].time.solve(time))
}

pub fn Motion.progress_at(self, time: F64) -> F64 {
  (index, u) = @locate(time)
  @segments[index].progress.at(u)
}

pub fn Motion.speed_at(self, time: F64) -> F64 {
  (index, u) = @locate(time)
  @segments[index].speed(u)
}

// Returns the highest spot, or none if the motion never goes past its target.
pub fn Motion.overshoot(self) -> Spot? {
  var peak: Spot? = none
  for segment in @segments {
    for u in segment.progress.extremes() {
      spot = segment.spot(u)
      if spot.progress > (peak?.progress else 1.0) + rounding_allowance { peak = spot }
    }
  }

  peak
}

// Returns the time from which the motion stays within `band` of its target.
pub fn Motion.settling_time(self, band: F64) -> F64 {
  for segment in reverse @segments {
    places = segment.progress.extremes()
    for i in reverse 1..places.size {
      miss = segment.progress.at(places[i - 1]) - 1.0
      if miss.abs() <= band + rounding_allowance { continue }
      edge = 1.0 + band.copysign(miss)
      return segment.time.at(segment.progress.solve(edge, from: places[i - 1], to: places[i]))
    }
  }

  0.0
}

// Returns the speed at many times, in order. They include every peak and both sides of every join.
pub fn Motion.speeds(self) -> List<Reading> {
  @segments.flat_map(segment => {
    evenly = List.filled_by(59, i => F64(i + 1) / 60.0)
    places = (evenly + segment.progress.rate_extremes(segment.time)).sorted()
    places.map(u => Reading { time: segment.time.at(u), speed: segment.speed(u) })
  })
}

// Returns the fastest reading in either direction.
pub fn Motion.top_speed(self) -> Reading {
  @speeds().max_by(reading => reading.speed.abs()) else panic("a curve has a segment")
}

// Returns the most that a straight line differs from the motion at any one time. Along a segment
// that difference is itself a cubic, so its peaks are solved for, and none can hide between
// samples.
pub fn Motion.gap_from_line(self, from: Spot, to: Spot) -> F64 {
  slope = from.slope_to(to)
  intercept = from.progress - slope * from.time
  ((first, first_u), (last, last_u)) = (@locate(from.time), @locate(to.time))
  var widest = 0.0
  for index in first..=last {
    height = @segments[index].progress.minus(@segments[index].time, slope)
    start = if index == first { first_u } else { 0.0 }
    end = if index == last { last_u } else { 1.0 }
    for u in height.extremes(from: start, to: end) {
      widest = max(widest, (height.at(u) - intercept).abs())
    }
  }

  widest
}

// Whether two motions are within `limit` of each other at every moment from one time to another.
// They can differ by no more than their chords do, plus what each strays from its chord. Where that
// doesn't settle it, each half is tried, so no difference can hide between samples.
pub fn Motion.stays_near(self, other: Motion, limit: F64, from: F64, to: F64) -> Bool {
  (start, end) = (@spot_at(from), @spot_at(to))
  (other_start, other_end) = (other.spot_at(from), other.spot_at(to))
  apart =
    max((start.progress - other_start.progress).abs(), (end.progress - other_end.progress).abs())
  if apart > limit { return false }

  bend = @gap_from_line(start, end) + other.gap_from_line(other_start, other_end)
  if apart + bend <= limit { return true }

  // A difference that's too near the limit to tell counts as over it.
  if bend < rounding_allowance { return false }
  middle = (from + to) / 2.0
  @stays_near(other, limit, from, middle) and @stays_near(other, limit, middle, to)
}

// Returns the most that a curve's motion differs from another at any one time, to a millionth.
// Unlike a curve, the other may jump or stand upright.
pub fn Motion.widest_gap(self, other: Motion) -> F64 {
  @gap_within(other, 0.0, F64.infinity(), 1e-6)
}

// Whether that gap is within a limit. A gap of exactly the limit is.
pub fn Motion.follows(self, other: Motion, limit: F64) -> Bool {
  most = limit + rounding_allowance
  @gap_within(other, limit, most, rounding_allowance) <= most
}

// Finds the widest gap, though outside `least` and `most` it only finds on which side that is.
// Over any stretch, the gap is the other's gap from this one's chord, give or take what this one
// strays from that chord. A stretch is halved for as long as it might hide a wider gap.
fn Motion.gap_within(self, other: Motion, least: F64, most: F64, precision: F64) -> F64 {
  // A point's time is in thousandths, and a hair's error could put it across a jump.
  ends = [@segments[0].spot(0.0), @segments[@segments.size - 1].spot(1.0)].map(spot => Spot {
    ..spot,
    time: spot.time.round_to(3),
  })

  var widest = least, stretches = Deque.of([(ends[0], ends[1])])
  while widest <= most and stretches.pop_front() is some((from, to)) {
    (apart, bend) = (other.gap_from_line(from, to), @gap_from_line(from, to))
    widest = max(widest, apart - bend)
    if apart + bend > widest + precision {
      middle = @spot_at((from.time + to.time) / 2.0)
      stretches.push_back((from, middle))
      stretches.push_back((middle, to))
    }
  }

  widest
}

pub fn Motion.spot_at(self, time: F64) -> Spot { Spot { time, progress: @progress_at(time) } }
