// Searches for a curve of few points that follows an easing.
import ./curve { Curve, max_points, max_slope, min_gap, whole }
import ./easing { Bezier, Easing, spots_of }
import ./knot { Knot, Style, are_spaced }
import ./motion { Motion }
import ./polish { Figure, polished }
import ./spot { Spot, from_thousandths, to_thousandths }

// The most that an imported curve may differ from its easing at any moment.
pub const max_gap = 0.01

const start = Knot { time: 0, progress: 0 }
const finish = Knot { time: whole, progress: whole }

// Returns the best curve that was found, which may still be too far away. Only a list of stops can
// have straight segments.
pub fn propose(easing: Easing, style: Style) -> Curve? {
  match easing {
    :bezier(bezier) => {
      ends = ends_of(bezier)
      search = Search(easing, :smooth, pinned: ends)
      Style.smooth.curve(if search.fits(ends) { ends } else { search.through(ends) })
    }
    :spring(spring) => {
      stills = [start] + spring.turns().map(turn => Knot.near(turn)) + [finish]
      Style.smooth.curve(Search(easing, :smooth, pinned: stills).through(stills))
    }
    :lines(lines) => {
      spots = spots_of(lines)
      search = Search(easing, style)
      first_choice = if style == :smooth { on_turns(easing, spots) } else { knots_on(spots) }
      if first_choice is some(knots) and search.fits(knots) and style.curve(knots) is some(curve) {
        return curve
      }

      style.curve(search.through([start, finish]))
    }
  }
}

// Returns the start, a knot at each inner spot, and the finish, unless they can't all be points.
fn knots_on(spots: [Spot]) -> List<Knot>? {
  inner = spots.filter(spot => 0.0 < spot.time < 1.0)
  knots = [start] + inner.map(spot => Knot.near(spot)) + [finish]
  if knots.size <= max_points and are_spaced(knots) { knots } else { none }
}

// Fewer points might do, but a still point on each peak and dip is what she'd want to drag.
fn on_turns(easing: Easing, spots: [Spot]) -> List<Knot>? {
  var turns = List<Spot>(), furthest = spots[0], direction = 0.0
  for spot in spots {
    rise = spot.progress - furthest.progress
    if rise * direction > 0.0 {
      furthest = spot
    } else if rise.abs() > 2.0 * max_gap {
      turns.push(furthest)
      furthest = spot
      direction = rise.sign()
    }
  }

  stills = try knots_on(turns)
  if stills.size == 2 { return none }
  Search(easing, :smooth, pinned: stills[1..stills.size - 1]).through(stills)
}

fn ends_of(bezier: Bezier) -> List<Knot> {
  (first, last) = bezier.end_speeds()
  [
    Knot { ..start, slope: to_thousandths(first), after: reach(bezier.x1, bezier.y1) },
    Knot { ..finish, slope: to_thousandths(last), before: reach(1.0 - bezier.x2, 1.0 - bezier.y2) },
  ]
}

// A handle that's too steep leans over, so that its tip keeps its height.
fn reach(run: F64, rise: F64) -> Int {
  to_thousandths(max(run, rise.abs() / from_thousandths(max_slope)))
}

// A pinned knot keeps its place and its slope. The landmarks include every corner of the original,
// and lie thickest where it's steepest.
type Search { original: Motion, landmarks: List<Spot>, style: Style, pinned: List<Knot> }

fn Search.new(easing: Easing, style: Style, pinned: [Knot] = []) -> Search {
  original = easing.motion()
  steps = if easing is :bezier(_) { 300 } else { 1 }
  landmarks = original.segments.flat_map(
    segment => List.filled_by(steps, i => segment.spot(F64(i) / F64(steps)))
  )
  Search { original, landmarks, style, pinned }
}

// Adds knots between these until the original is followed, and then takes out all that it can.
fn Search.through(self, given: [Knot]) -> List<Knot> {
  aimed = given.map(knot => if @is_pinned(knot) {
    knot
  } else {
    Knot { ..knot, slope: @knot_at(knot.time).slope }
  })

  var knots: List<Knot> = [aimed[0]]
  for knot in aimed[1..] { @extend(edit knots, knot) }

  // Where there was no room for another knot, moving those that are there may do.
  for end in 1..knots.size {
    if not @fits(knots[end - 1..=end]) { _ = @refit(edit knots, end) }
  }

  while @thin(edit knots) {}

  for index in 1..knots.size - 1 { @round_off(edit knots, index) }

  knots
}

// A corner is followed best by handles so short that it's smooth only in name, so this lengthens
// them.
fn Search.round_off(self, edit knots: List<Knot>, index: Int) {
  (from, knot, to) = (knots[index - 1], knots[index], knots[index + 1])
  for reach in 2..=min(knot.time - from.time, to.time - knot.time) / 6 {
    rounder = Knot { ..knot, before: max(knot.before, reach), after: max(knot.after, reach) }
    if rounder != knot and not @fits([from, rounder, to]) { return }
    knots[index] = rounder
  }
}

fn Search.extend(self, edit knots: List<Knot>, to: Knot) {
  var pair: List<Knot> = [knots[knots.size - 1], to]
  even_handles(edit pair, 1)
  samples = @samples(pair)
  pair = polished(pair, @loose([(0, :after), (1, :before)], pair), @style, samples)
  if @fits(pair) or to.time - pair[0].time < 2 * min_gap {
    _ = knots.pop()
    return knots.extend(pair)
  }

  // The place that's furthest from the chord is a corner or a turn, if there is one.
  from = pair[0].spot()
  slope = from.slope_to(to.spot())
  furthest = samples.max_by(
    spot => (spot.progress - from.progress - slope * (spot.time - from.time)).abs()
  ) else panic("a segment has samples")
  @extend(
    edit knots,
    @knot_at(to_thousandths(furthest.time).clamp(pair[0].time + min_gap, to.time - min_gap)),
  )
  @extend(edit knots, to)
}

// Goes once along the knots, and returns whether any could be taken out.
fn Search.thin(self, edit knots: List<Knot>) -> Bool {
  count = knots.size
  var index = 1
  while index < knots.size - 1 {
    if not @is_pinned(knots[index]) {
      var trial = knots[..index] + knots[index + 1..]
      even_handles(edit trial, index)
      if @refit(edit trial, index) { knots = trial }
    }

    index += 1
  }

  knots.size < count
}

// Adjusts the two knots of the segment that ends at `end`, and returns whether it and its neighbors
// fit.
fn Search.refit(self, edit knots: List<Knot>, end: Int) -> Bool {
  (first, last) = (max(end - 2, 0), min(end + 1, knots.size - 1))
  var figures = List<(Int, Figure)>()
  for index in first..=last {
    for figure in Figure.all {
      is_free = match figure {
        :before => index > first
        :after => index < last
        else => end - 1 <= index <= end
      }

      if is_free { figures.push((index - first, figure)) }
    }
  }

  nearby = copy knots[first..=last]
  better = polished(nearby, @loose(figures, nearby), @style, @samples(nearby))
  for i, knot in better { knots[first + i] = knot }

  @fits(better)
}

// Leaves out the figures that mustn't change, or that make no difference.
fn Search.loose(self, figures: [(Int, Figure)], knots: [Knot]) -> List<(Int, Figure)> {
  figures.filter(((index, figure)) => match figure {
    :time | :progress => 0 < knots[index].time < whole and not @is_pinned(knots[index])
    :slope => @style == :smooth and not @is_pinned(knots[index])
    :before | :after => @style == :smooth
  })
}

fn Search.is_pinned(self, knot: Knot) -> Bool { @pinned.any(other => other.time == knot.time) }

fn even_handles(edit knots: List<Knot>, end: Int) {
  third = (knots[end].time - knots[end - 1].time) / 3
  knots[end - 1].after = third
  knots[end].before = third
}

fn Search.fits(self, knots: [Knot]) -> Bool {
  for i in 1..knots.size {
    if not Motion.along(@style.segment(knots[i - 1], knots[i]))
        .is_within_or_at(@original, max_gap) {
      return false
    }
  }

  true
}

fn Search.samples(self, knots: [Knot]) -> List<Spot> {
  (from, to) = (knots[0].spot().time, knots[knots.size - 1].spot().time)
  var spots = @landmarks.filter(spot => from <= spot.time <= to)
  for i in 1..knots.size {
    (begins, ends) = (knots[i - 1].spot().time, knots[i].spot().time)
    for step in 0..16 {
      spots.push(@original.spot_at(begins + (ends - begins) * F64(step) / 16.0))
    }
  }

  spots.sorted_by(spot => spot.time)
}

// Returns a knot on the original. At a corner it has the mean of the two speeds, and at a turn it's
// still.
fn Search.knot_at(self, time: Int) -> Knot {
  spot = @original.spot_at(from_thousandths(time))
  slopes = [time - 1, time + 1]
    .filter(beside => 0 <= beside <= whole)
    .map(beside => spot.slope_to(@original.spot_at(from_thousandths(beside))))
  (before, after) = (slopes[0], slopes[slopes.size - 1])
  Knot {
    ..Knot.near(spot),
    slope: if before * after < 0.0 { 0 } else { to_thousandths((before + after) / 2.0) },
  }
}
