// The things that can be taken hold of, and what pulling one does to a curve.
import ./curve { Curve, Side, max_slope, whole }
import ./spot { Spot, from_thousandths, to_thousandths }

// A grip is the point at `index`, or its handle on one side.
pub data Grip { index: Int, side: Side? = none }

pub fn Grip.spot(self, curve: Curve) -> Spot {
  point = curve.points[@index]
  Spot.of_handle(point, @side else return Spot.of_point(point))
}

// Returns the curve with this grip as near to a spot as the rules allow. From within `snap` of
// them, a point is drawn to 0% or 100%, and a handle is drawn level.
pub fn Grip.pulled(self, take curve: Curve, to: Spot, snap: F64 = 0.0) -> Curve {
  if @side is some(side) {
    level = Spot.of_point(curve.points[@index]).progress
    aim_handle(edit curve, @index, side, snapped(to, [level], snap))
  } else {
    place = snapped(to, [0.0, 1.0], snap)
    curve.move_point(@index, to_thousandths(place.time), to_thousandths(place.progress))
  }

  curve
}

fn snapped(spot: Spot, levels: [F64], snap: F64) -> Spot {
  progress = levels.first_where(level => level.is_near(spot.progress, snap)) else return spot
  Spot { ..spot, progress }
}

fn aim_handle(edit curve: Curve, index: Int, side: Side, tip: Spot) {
  point = curve.points[index]
  base = Spot.of_point(point)
  direction = if side == :arriving { -1.0 } else { 1.0 }
  rise = direction * (tip.progress - base.progress)

  // A handle that's pulled behind its point stands as steeply as it may.
  least_reach = (to_thousandths(rise.abs()) * whole).ceil_div(max_slope)
  wanted_reach = max(to_thousandths(direction * (tip.time - base.time)), least_reach)

  // The slope follows from the reach that the curve allows, so that the tip keeps its height.
  curve.set_handle(index, side, wanted_reach, point.handle(side).slope)
  reach = curve.points[index].handle(side).reach
  slope = to_thousandths(rise / from_thousandths(reach)).clamp(-max_slope, max_slope)
  curve.set_handle(index, side, reach, slope)

  // The other handle keeps its length as it turns. If it kept its reach, it would shoot off the
  // graph.
  if point.is_linked {
    other = point.handle(side.opposite())
    length = from_thousandths(other.reach) * from_thousandths(other.slope).hypot(1.0)
    other_reach = to_thousandths(length / from_thousandths(slope).hypot(1.0))
    curve.set_handle(index, side.opposite(), other_reach, slope)
  }
}
