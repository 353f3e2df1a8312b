import ./curve { Point, Side }

// A place on the graph of progress against time, where 1.0 is the whole of either.
pub data Spot { time: F64, progress: F64 }

pub fn from_thousandths(count: Int) -> F64 { F64(count) / 1000.0 }

// The limits are far beyond anything that a curve accepts, and only keep later sums from
// overflowing.
pub fn to_thousandths(fraction: F64) -> Int {
  (fraction * 1000.0).round().to_int_clamped(-1_000_000_000, 1_000_000_000)
}

pub fn Spot.of_point(point: Point) -> Spot {
  Spot { time: from_thousandths(point.time), progress: from_thousandths(point.progress) }
}

// Where the tip of one of a point's handles is.
pub fn Spot.of_handle(point: Point, side: Side) -> Spot {
  handle = point.handle(side)
  run = from_thousandths(if side == :arriving { -handle.reach } else { handle.reach })
  Spot.of_point(point).moved(run, run * from_thousandths(handle.slope))
}

pub fn Spot.moved(self, later: F64, higher: F64) -> Spot {
  Spot { time: @time + later, progress: @progress + higher }
}

pub fn Spot.slope_to(self, other: Spot) -> F64 {
  (other.progress - @progress) / (other.time - @time)
}
