// Turns a motion into a short list of stops, with a straight line from each to the next.
import ./curve { Curve, Point, whole }
import ./motion { Motion }
import ./rounding
import ./spot { Spot }
import ./stop { Stop, Tolerance, full_progress, full_time, is_close }

const first_stop = Stop { time: 0, progress: 0 }
const last_stop = Stop { time: full_time, progress: full_progress }

pub type Stops { pub readonly list: List<Stop> }
  // They start at exactly zero and end at exactly one, and their times only go forward.
  claim @list.size >= 2 and @list[0] == first_stop and @list[@list.size - 1] == last_stop
  claim every i in 1..@list.size { @list[i - 1].time < @list[i].time }

// Round figures give way to these claims, on just the stops where the two clash.
pub fn Stops.following(curve: Curve, tolerance: Tolerance, round_figures: Bool = false) -> Stops {
  claim stays_within(Motion(curve), result.list, tolerance)
  claim has_no_spare_stop(curve, Motion(curve), result.list, tolerance)
  claim every point in curve.points { is_kept(point, result.list) }

  motion = Motion(curve)
  var list: List<Stop> = [first_stop]
  for index in 1..curve.points.size {
    invariant list.size >= 1 and list[0] == first_stop
    invariant has_to_be_there(curve, list[list.size - 1])

    point = curve.points[index]
    if may_be_passed(point) { continue }
    usual = stretch(motion, list[list.size - 1], stop_on(point), tolerance)
    more = if round_figures { in_round_figures(motion, usual, tolerance) } else { usual }
    list.extend(more[1..])
  }

  Stops { list }
}

// A line may pass a smooth, moving point. The finish is never one, since rest comes after it.
fn may_be_passed(point: Point) -> Bool {
  point.arriving.slope == point.leaving.slope and point.leaving.slope != 0
}

// Returns the stops from one that has to be there to the next, including both.
fn stretch(motion: Motion, from: Stop, to: Stop, tolerance: Tolerance) -> List<Stop> {
  require from.time < to.time
  claim result.size >= 2 and result[0] == from and result[result.size - 1] == to
  claim every i in 1..result.size { result[i - 1].time < result[i].time }
  claim stays_within(motion, result, tolerance) and needs_every_stop(motion, result, tolerance)

  var list: List<Stop> = [from], latest = from
  while latest.time < to.time {
    invariant list.size >= 1 and list[0] == from and list[list.size - 1] == latest

    latest = next_stop(motion, latest, to, tolerance)

    // The search doesn't try every time, so an earlier stop may turn out to reach this one.
    while list.size >= 2 and is_close(motion, list[list.size - 2], latest, tolerance) {
      invariant stays_within(motion, list, tolerance) and needs_every_stop(motion, list, tolerance)
      invariant list.size >= 1 and is_within(motion, list[list.size - 1], latest, tolerance)

      _ = list.pop()
    }

    list.push(latest)
  }

  list
}

// The search for round stops starts from a stretch's usual ones. It isn't proved, so its list only
// takes their place once it has been seen to keep the same rules.
fn in_round_figures(motion: Motion, usual: [Stop], tolerance: Tolerance) -> List<Stop> {
  proposed = rounding.propose(motion, usual, tolerance)
  has_same_ends = proposed.first() == usual.first() and proposed.last() == usual.last()
  if has_same_ends and keeps_the_rules(motion, proposed, tolerance) { proposed } else { usual }
}

fn keeps_the_rules(motion: Motion, list: [Stop], tolerance: Tolerance) -> Bool {
  claim if result {
    every i in 1..list.size { list[i - 1].time < list[i].time }
  }

  claim if result {
    stays_within(motion, list, tolerance) and needs_every_stop(motion, list, tolerance)
  }

  for i in 1..list.size {
    if list[i - 1].time >= list[i].time { return false }
    if not is_close(motion, list[i - 1], list[i], tolerance) { return false }
    if i >= 2 and is_close(motion, list[i - 2], list[i], tolerance) { return false }
  }

  true
}

spec fn is_kept(point: Point, list: [Stop]) -> Bool {
  not is_corner_or_still(point) or (any stop in list { is_exactly_on(stop, point) })
}

spec fn is_corner_or_still(point: Point) -> Bool {
  (before, after) = (point.arriving.slope, point.leaving.slope)
  before != after or (before == 0 and after == 0)
}

// A point is in thousandths.
spec fn is_exactly_on(stop: Stop, point: Point) -> Bool {
  stop.time * 1000 == point.time * full_time
    and stop.progress * 1000 == point.progress * full_progress
}

spec fn stays_within(motion: Motion, list: [Stop], tolerance: Tolerance) -> Bool {
  every i in 1..list.size { is_within(motion, list[i - 1], list[i], tolerance) }
}

// No line could go straight from the stop before one to the stop after it.
spec fn needs_every_stop(motion: Motion, list: [Stop], tolerance: Tolerance) -> Bool {
  every i in 2..list.size { not is_within(motion, list[i - 2], list[i], tolerance) }
}

// The same, but for the stops that have to be there.
spec fn has_no_spare_stop(
  curve: Curve,
  motion: Motion,
  list: [Stop],
  tolerance: Tolerance,
) -> Bool {
  every i in 2..list.size {
    not is_within(motion, list[i - 2], list[i], tolerance) or has_to_be_there(curve, list[i - 1])
  }
}

spec fn has_to_be_there(curve: Curve, stop: Stop) -> Bool {
  opaque
  any point in curve.points { is_corner_or_still(point) and is_exactly_on(stop, point) }
}

spec fn is_within(motion: Motion, from: Stop, to: Stop, tolerance: Tolerance) -> Bool {
  motion.gap_from_line(from.spot(), to.spot()) <= F64(tolerance) / 1000.0
}

// Finds the farthest stop that one line can reach, up to `end`. It tries whole percents first, and
// only adds a decimal place while that could lengthen the line by a good part.
fn next_stop(motion: Motion, from: Stop, end: Stop, tolerance: Tolerance) -> Stop {
  require from.time < end.time
  claim from.time < result.time and (result.time < end.time or result == end)
  claim is_within(motion, from, result, tolerance)

  if is_close(motion, from, end, tolerance) { return end }
  var best = from, limit = end.time
  for stride in [10_000, 1000, 100, 10, 1] {
    invariant best == from
      or (from.time < best.time < end.time and is_within(motion, from, best, tolerance))

    for count in reverse best.time / stride..=limit / stride {
      stop = stop_at(motion, count * stride, tolerance)
      if best.time < stop.time < end.time and is_close(motion, from, stop, tolerance) {
        best = stop
        break
      }
    }

    if best.time - from.time >= 10 * stride { break }
    limit = min(best.time + stride, end.time)
  }

  // The last line that the search tries lasts one millionth. A curve's limits on slope and reach
  // keep it from bending much in so short a time, which the tests try at their worst.
  if best == from {
    panic("no curve bends past the tolerance in a millionth of the time")
  }

  best
}

fn stop_on(point: Point) -> Stop {
  Stop {
    time: point.time * (full_time / whole),
    progress: point.progress * (full_progress / whole),
  }
}

fn stop_at(motion: Motion, time: Int, tolerance: Tolerance) -> Stop {
  // Three decimal places are enough, unless rounding to them would use up much of the tolerance.
  places = if tolerance < 5 { 4 } else { 3 }
  progress = motion.progress_at(F64(time) / F64(full_time)).round_to(places)
  Stop {
    time,
    progress: (progress * F64(full_progress)).round().to_int() else panic("progress is finite"),
  }
}

// These are what's exported and drawn, so the rule is said again here, in the spec's own figures.
pub fn Stops.spots(self) -> List<Spot> {
  claim result.size == @list.size
  claim result[0].time == 0.0 and result[0].progress == 0.0
  claim result[result.size - 1].time == 1.0 and result[result.size - 1].progress == 1.0

  @list.map(stop => stop.spot())
}

// How many stops aren't round, for each of the two reasons.
pub data NotRound { on_corner_or_still: Int, for_tolerance: Int }

pub fn Stops.count_not_round(self, curve: Curve) -> NotRound {
  claim result.on_corner_or_still >= 0 and result.for_tolerance >= 0
  claim result.on_corner_or_still + result.for_tolerance
    == @list.count(stop => not is_in_round_figures(stop))

  not_round = @list.filter(stop => rounding.extra_digits(stop) > 0)
  on_points = not_round.count(
    stop => curve.points.any(point => not may_be_passed(point) and stop_on(point) == stop)
  )
  NotRound { on_corner_or_still: on_points, for_tolerance: not_round.size - on_points }
}

// Its time is a whole percent, and its progress is whole hundredths.
spec fn is_in_round_figures(stop: Stop) -> Bool {
  (stop.time * 100) % full_time == 0 and (stop.progress * 100) % full_progress == 0
}

// Returns the most that the lines stray from the motion at any time.
pub fn Stops.widest_gap(self, motion: Motion) -> F64 {
  var widest = 0.0
  for i in 1..@list.size {
    widest = max(widest, motion.gap_from_line(@list[i - 1].spot(), @list[i].spot()))
  }

  widest
}

// Returns the progress that a browser would show at a time.
pub fn Stops.progress_at(self, time: F64) -> F64 {
  passed = @list[1..@list.size - 1].count(stop => stop.spot().time <= time)
  (from, to) = (@list[passed].spot(), @list[passed + 1].spot())
  from.progress + (time - from.time) * from.slope_to(to)
}
