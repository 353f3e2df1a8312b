import random
import ./samples { Sample }

test "a pulled handle is as high as was asked, and as near in time as its limits allow" (
  sample: Sample,
  side: Side,
  seed: u32,
) {
  shape = sample.curve()
  var rng = random.new(seed)
  for index, point in shape.points {
    if not shape.has_handle(index, side) { continue }
    direction = if side == :arriving { -1 } else { 1 }
    room = F64((shape.points[index + direction].time - point.time).abs() - 1) / 1000.0

    // A third of these are behind the point, and a third are past its neighbor.
    (run, rise) = ((3.0 * rng.float() - 1.0) * room, rng.normal())
    (grip, base) = (Grip { index, side }, Spot.of_point(point))
    tip = grip.spot(grip.pulled(shape, base.moved(F64(direction) * run, rise)))

    // A handle may be 100 times as steep as a steady motion.
    allowed_rise = rise.clamp(-100.0 * room, 100.0 * room)
    allowed_run = max(min(run, room), allowed_rise.abs() / 100.0)
    expect tip.progress.is_near(base.progress + allowed_rise, 0.001)
    expect tip.time.is_near(base.time + F64(direction) * allowed_run, 0.001)
  }
}
