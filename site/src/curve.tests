import ./samples { Sample, controls, traced }

fn three_points(is_linked: Bool = false) -> Curve {
  handle = Handle { reach: 200, slope: 500 }
  Curve.through([
    Point { time: 0, progress: 0, leaving: handle },
    Point { time: 400, progress: 1100, arriving: handle, leaving: handle, is_linked },
    Point { time: 1000, progress: 1000, arriving: handle },
  ]) else panic("these points make a curve")
}

test "points that break a rule make no curve" {
  [start, middle, finish] = three_points().points else panic("there are three")
  expect Curve.through([start, finish]) is not none
  expect Curve.through([]) is none
  expect Curve.through([start, middle]) is none
  expect Curve.through([Point { ..start, progress: 1 }, finish]) is none
  expect Curve.through([start, middle, middle, finish]) is none
  expect Curve.through([start, Point { ..middle, time: 200 }, finish]) is none
}

test "a point goes where it's put" {
  var curve = three_points()
  curve.move_point(1, 650, -120)
  expect curve.points[1] == Point { ..three_points().points[1], time: 650, progress: -120 }
}

test "a point stops short of its neighbor, and the handles between them shorten" {
  var curve = three_points()
  curve.move_point(1, -50, 9000)
  expect (curve.points[1].time, curve.points[1].progress) == (10, 2000)
  expect curve.points[0].leaving == Handle { reach: 9, slope: 500 }
  expect (curve.points[1].arriving.reach, curve.points[1].leaving.reach) == (9, 200)
}

test "the start and the finish stay put" {
  var curve = three_points()
  curve.move_point(each(-1, 0, 2, 3), 500, 500)
  expect curve == three_points()
}

test "a handle stays inside its own segment" {
  var curve = three_points()
  curve.set_handle(1, :arriving, 5000, 0)
  curve.set_handle(1, :leaving, -30, 999_999)
  expect curve.points[1].arriving == Handle { reach: 399, slope: 0 }
  expect curve.points[1].leaving == Handle { reach: 1, slope: 100_000 }
}

test "linked handles turn together" {
  var curve = three_points(is_linked: true)
  curve.set_handle(1, :leaving, 50, -750)
  expect curve.points[1].arriving == Handle { reach: 200, slope: -750 }
}

test "smoothing lines a corner up with its handles' tips, and brings an end to rest" {
  var curve = three_points()
  curve.set_handle(1, :leaving, 100, -400)
  curve.smooth(1)
  curve.smooth(2)
  expect curve.points[1].is_linked and curve.points[1].leaving == Handle { reach: 100, slope: 200 }
  expect curve.points[2].arriving == Handle { reach: 200, slope: 0 }
}

// A steady motion would go a hundredth of the way in that time.
test "near a smoothed end, a hundredth of the segment's time goes under a thousandth of its way" (
  sample: Sample,
  is_start: Bool,
) {
  var curve = sample.curve()
  last = curve.points.size - 1
  (index, neighbor) = if is_start { (0, 1) } else { (last, last - 1) }
  curve.smooth(index)
  (times, heights) =
    controls(curve.points[min(index, neighbor)], curve.points[max(index, neighbor)])
  (end, width) = (if is_start { 0.0 } else { 1.0 }, F64(times[3] - times[0]) / 1e3)
  way = heights.map(height => (F64(height) / 1e6 - end).abs()).max() else panic("there are four")
  nearby = traced(curve, 200).filter(spot => (spot.0 - end).abs() <= width / 100.0)
  expect nearby.size >= 1 and nearby.all(spot => (spot.1 - end).abs() <= way / 1000.0 + 1e-12)
}

test "only an inner point can be removed" {
  var curve = three_points()
  for index in [2, 0, 1, 1] { curve.remove_point(index) }

  expect curve.points.map(point => point.time) == [0, 1000]
}
