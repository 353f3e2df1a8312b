// A curve of progress against time, made of points that cubic segments join.
//
// Everything here is a whole number, so that the rules hold exactly. A time is in thousandths of
// the animation, and a progress is in thousandths of the way.
import json { Json }

pub const whole = 1000

// The least time between two points, which leaves room to take hold of each.
pub const min_gap = 10
pub const max_points = 24
pub const min_progress = -1000
pub const max_progress = 2000
pub const max_slope = 100_000

pub type Time = Int where 0 <= it <= whole
pub type Progress = Int where min_progress <= it <= max_progress

// A slope of 1000 is the steady speed that goes the whole way in the whole time.
pub type Slope = Int where -max_slope <= it <= max_slope
pub type Reach = Int where 1 <= it < whole

// A handle is kept as a slope and a length of time, and not as the place of its tip. So two handles
// can have exactly the same speed, and one that's shortened keeps its own.
pub data Handle { reach: Reach, slope: Slope }

// Before the animation and after it, nothing moves.
pub const at_rest = Handle { reach: 1, slope: 0 }

pub type Side = arriving | leaving

pub fn Side.opposite(self) -> Side {
  if self == :arriving { :leaving } else { :arriving }
}

// The handles of a linked point turn together.
pub data Point {
  time: Time,
  progress: Progress,
  arriving: Handle = at_rest,
  leaving: Handle = at_rest,
  is_linked: Bool = false,
}

pub fn Point.handle(self, side: Side) -> Handle {
  match side {
    :arriving => @arriving
    :leaving => @leaving
  }
}

// A segment runs forward if its points are in order, and both of its handles end between them.
pub fn runs_forward(from: Point, to: Point) -> Bool {
  width = to.time - from.time
  width >= min_gap and from.leaving.reach < width and to.arriving.reach < width
}

fn is_start(point: Point) -> Bool {
  point.time == 0 and point.progress == 0 and point.arriving.slope == 0 and not point.is_linked
}

fn is_finish(point: Point) -> Bool {
  point.time == whole
    and point.progress == whole
    and point.leaving.slope == 0
    and not point.is_linked
}

fn keeps_link(point: Point) -> Bool {
  not point.is_linked or point.arriving.slope == point.leaving.slope
}

// Other files can't write `points`, so no gesture can break these claims.
pub type Curve { pub readonly points: List<Point> }
  claim 2 <= @points.size <= max_points
  claim is_start(@points[0]) and is_finish(@points[@points.size - 1])
  claim every i in 1..@points.size { runs_forward(@points[i - 1], @points[i]) }
  claim every point in @points { keeps_link(point) }

// Reading a curve tests its claims.
pub Curve is Json

// Returns none if the points break a curve's rules.
pub fn Curve.through(points: [Point]) -> Curve? {
  claim if result is some(curve) { curve.points == points }

  if not 2 <= points.size <= max_points { return none }
  if not is_start(points[0]) or not is_finish(points[points.size - 1]) { return none }
  if not points.all(keeps_link) { return none }
  for i in 1..points.size {
    if not runs_forward(points[i - 1], points[i]) { return none }
  }

  Curve { points }
}

// It refuses nothing else, which adding a point relies on.
pub proof fn every_curve_is_accepted(curve: Curve) { claim Curve.through(curve.points) is not none }

// Whether there's a point at this index, other than the start and the finish.
pub fn Curve.is_inner(self, index: Int) -> Bool { 0 < index < @points.size - 1 }

pub fn Curve.name_of(self, index: Int) -> Text {
  if @is_inner(index) { "Point {index + 1}" } else if index == 0 { "Start" } else { "Finish" }
}

pub fn Curve.has_handle(self, index: Int, side: Side) -> Bool {
  match side {
    :arriving => 0 < index < @points.size
    :leaving => 0 <= index < @points.size - 1
  }
}

// Returns the nearest handle that's allowed in a segment of this width.
pub fn Handle.within(width: Int, reach: Int, slope: Int) -> Handle {
  require min_gap <= width <= whole

  Handle { reach: reach.clamp(1, width - 1), slope: slope.clamp(-max_slope, max_slope) }
}

// Moves a point as near to a place as its neighbors allow. The start and the finish never move.
pub fn Curve.move_point(edit self, index: Int, time: Int, progress: Int) {
  claim @points.size == old @points.size

  // No other point moves, and no join's speeds change.
  claim every i, was in old @points {
    @points[i].arriving.slope == was.arriving.slope
      and @points[i].leaving.slope == was.leaving.slope
      and (i == index or (@points[i].time == was.time and @points[i].progress == was.progress))
  }

  // A place that's allowed is taken as it is.
  claim if @is_inner(index) {
    (@points[index].progress == progress) == (min_progress <= progress <= max_progress)
      and (@points[index].time == time)
        == (@points[index - 1].time + min_gap <= time <= @points[index + 1].time - min_gap)
  }

  if not @is_inner(index) { return }
  var before = @points[index - 1], point = @points[index], after = @points[index + 1]
  point.time = time.clamp(before.time + min_gap, after.time - min_gap)
  point.progress = progress.clamp(min_progress, max_progress)
  fit_handles(edit before, edit point)
  fit_handles(edit point, edit after)
  @points[index - 1] = before
  @points[index] = point
  @points[index + 1] = after
}

fn fit_handles(edit from: Point, edit to: Point) {
  width = to.time - from.time
  from.leaving = Handle.within(width, from.leaving.reach, from.leaving.slope)
  to.arriving = Handle.within(width, to.arriving.reach, to.arriving.slope)
}

// Gives a handle the nearest reach and slope that it may have. At a linked point, the other handle
// turns with it.
pub fn Curve.set_handle(edit self, index: Int, side: Side, reach: Int, slope: Int) {
  claim @points.size == old @points.size
  claim every i, was in old @points {
    @points[i].time == was.time
      and @points[i].progress == was.progress
      and (i == index or @points[i] == was)
  }

  // Figures that are allowed are taken as they are, and a corner's other handle is left alone.
  claim if @has_handle(index, side) {
    (was, now) = (old @points[index], @points[index])
    span = (@points[if side == :arriving { index - 1 } else { index + 1 }].time - now.time).abs()
    (now.handle(side).reach == reach) == (0 < reach < span)
      and (now.handle(side).slope == slope) == (-max_slope <= slope <= max_slope)
      and now.is_linked == was.is_linked
      and (was.is_linked or now.handle(side.opposite()) == was.handle(side.opposite()))
  }

  if not @has_handle(index, side) { return }
  var point = @points[index]
  neighbor = @points[if side == :arriving { index - 1 } else { index + 1 }]
  width = (neighbor.time - point.time).abs()
  handle = Handle.within(width, reach, slope)
  match side {
    :arriving => point.arriving = handle
    :leaving => point.leaving = handle
  }

  if point.is_linked { point.turn_to(handle.slope) }
  @points[index] = point
}

fn Point.turn_to(edit self, slope: Slope) {
  @arriving.slope = slope
  @leaving.slope = slope
}

// Gives a join the same speed on both sides. The start and the finish have to match rest.
pub fn Curve.smooth(edit self, index: Int) {
  require 0 <= index < @points.size
  claim @points.size == old @points.size
  claim @points[index].arriving.slope == @points[index].leaving.slope

  // Mending one jolt moves no point, and makes no other jolt.
  claim every i, was in old @points {
    @points[i].time == was.time
      and @points[i].progress == was.progress
      and (i == index or @points[i] == was)
  }

  // An end's handle covers a fifth of its segment's time, and grows no more than that takes.
  claim every side: Side {
    (was, now) = (old @points[index].handle(side).reach, @points[index].handle(side).reach)
    if @is_inner(index) or not @has_handle(index, side) {
      now == was
    } else {
      span = (@points[if index == 0 { 1 } else { index - 1 }].time - @points[index].time).abs()
      5 * now >= span and now >= was and (now == was or 5 * (now - 1) < span)
    }
  }

  var point = @points[index]
  point.is_linked = @is_inner(index)
  point.turn_to(if point.is_linked { point.slope_between_tips() } else { 0 })
  if index == 0 { point.leaving.lengthen(@points[1].time) }
  if index == @points.size - 1 { point.arriving.lengthen(whole - @points[index - 1].time) }
  @points[index] = point
}

// With less than a fifth of its segment's time, a level handle would hardly ease the motion.
fn Handle.lengthen(edit self, width: Time) { @reach = max(@reach, width.ceil_div(5)) }

fn Point.slope_between_tips(self) -> Slope {
  rise = @arriving.reach * @arriving.slope + @leaving.reach * @leaving.slope
  rise / (@arriving.reach + @leaving.reach)
}

// Lets a point's handles turn separately.
pub fn Curve.unlink(edit self, index: Int) {
  require 0 <= index < @points.size
  claim @points.size == old @points.size
  claim every i, was in old @points {
    @points[i] == Point { ..was, is_linked: was.is_linked and i != index }
  }

  @points[index].is_linked = false
}

// The start and the finish are never removed.
pub fn Curve.remove_point(edit self, index: Int) {
  spec was = old @points
  claim @points == if 0 < index < was.size - 1 { was[..index] + was[index + 1..] } else { was }

  if @is_inner(index) { _ = @points.remove(index) }
}
