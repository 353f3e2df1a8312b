fn three_points(is_linked: Bool = false) -> Curve {
  handle = Handle { reach: 200, slope: 500 }
  Curve.through([
    Point { time: 0, progress: 0, leaving: handle },
    Point { time: 400, progress: 1100, arriving: handle, leaving: handle, is_linked },
    Point { time: 1000, progress: 1000, arriving: handle },
  ]) else panic("these points make a curve")
}

test "points that break a rule make no curve" {
  [start, middle, finish] = three_points().points else panic("there are three")
  expect Curve.through([start, finish]) is not none
  expect Curve.through([]) is none
  expect Curve.through([start, middle]) is none
  expect Curve.through([Point { ..start, progress: 1 }, finish]) is none
  expect Curve.through([start, middle, middle, finish]) is none
  expect Curve.through([start, Point { ..middle, time: 200 }, finish]) is none
}

test "a point goes where it's put" {
  var curve = three_points()
  curve.move_point(1, 650, -120)
  expect curve.points[1] == Point { ..three_points().points[1], time: 650, progress: -120 }
}

test "a point stops short of its neighbor, and the handles between them shorten" {
  var curve = three_points()
  curve.move_point(1, -50, 9000)
  expect (curve.points[1].time, curve.points[1].progress) == (10, 2000)
  expect curve.points[0].leaving == Handle { reach: 9, slope: 500 }
  expect (curve.points[1].arriving.reach, curve.points[1].leaving.reach) == (9, 200)
}

test "the start and the finish stay put" {
  var curve = three_points()
  curve.move_point(each(-1, 0, 2, 3), 500, 500)
  expect curve == three_points()
}

test "a handle stays inside its own segment" {
  var curve = three_points()
  curve.set_handle(1, :arriving, 5000, 0)
  curve.set_handle(1, :leaving, -30, 999_999)
  expect curve.points[1].arriving == Handle { reach: 399, slope: 0 }
  expect curve.points[1].leaving == Handle { reach: 1, slope: 100_000 }
}

test "linked handles turn together" {
  var curve = three_points(is_linked: true)
  curve.set_handle(1, :leaving, 50, -750)
  expect curve.points[1].arriving == Handle { reach: 200, slope: -750 }
}

test "smoothing lines a corner up with its handles' tips, and brings an end to rest" {
  var curve = three_points()
  curve.set_handle(1, :leaving, 100, -400)
  curve.smooth(1)
  curve.smooth(2)
  expect curve.points[1].is_linked and curve.points[1].leaving == Handle { reach: 100, slope: 200 }
  expect curve.points[2].arriving == Handle { reach: 200, slope: 0 }
}

test "only an inner point can be removed" {
  var curve = three_points()
  for index in [2, 0, 1, 1] { curve.remove_point(index) }

  expect curve.points.map(point => point.time) == [0, 1000]
}
