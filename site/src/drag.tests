import ./curve { Handle, Side }
import ./presets { Preset }
import ./samples { Sample }

// The panel's graph spans 150%, so on this one a pixel is a thousandth each way.
fn pointer(right: F64, up: F64) -> Pointer {
  Pointer { x: right, y: -up, width: 1000.0, height: 1500.0 }
}

fn dragged(grip: Grip, moves: [(F64, F64)]) -> Curve {
  var drag = Drag(Preset.panel.curve(), grip, pointer(0.0, 0.0))
  for (right, up) in moves {
    drag.move_to(pointer(right, up), Scale.of_curve(drag.original))
  }

  drag.curve
}

test "a shaky click changes nothing" {
  expect dragged(Grip { index: 1 }, [(2.0, 1.0)]) == Preset.panel.curve()
}

test "handles that are squeezed on the way spring back" {
  expect dragged(Grip { index: 1 }, [(900.0, 0.0), (0.0, 0.0)]) == Preset.panel.curve()
}

test "a point snaps to the target, and stays on the graph" {
  expect dragged(Grip { index: 2 }, [(0.0, 58.0)]).points[2].progress == 1000
  expect dragged(Grip { index: 2 }, [(0.0, 55.0)]).points[2].progress == 995
  expect dragged(Grip { index: 2 }, [(0.0, 5000.0)]).points[2].progress == 1250
}

test "a handle snaps level, and leaves a corner's other handle alone" {
  point = dragged(Grip { index: 2, side: :leaving }, [(20.0, -46.0)]).points[2]
  expect point.leaving == Handle { reach: 100, slope: 0 }
  expect point.arriving == Handle { reach: 90, slope: -1100 }
}

test "a linked handle keeps its length as it turns" {
  point = dragged(Grip { index: 1, side: :leaving }, [(0.0, -120.0)]).points[1]
  expect point.leaving == Handle { reach: 90, slope: -1333 }
  expect point.arriving == Handle { reach: 132, slope: -1333 }
}

test "a handle that's pulled behind its point stays ahead of it" {
  point = dragged(Grip { index: 2, side: :leaving }, [(-400.0, -548.0)]).points[2]
  expect point.leaving == Handle { reach: 5, slope: -100_000 }
}

test "a handle that's pulled straight up from its point is as high as the pointer" {
  grip = Grip { index: 0, side: :leaving }
  expect grip.spot(dragged(grip, [(-140.0, 149.0)])).progress.is_near(0.149, 0.001)
}

test "wherever a knob is dragged, every handle is shown between its own two points" (
  sample: Sample,
  side: Side?,
  right: i16,
  up: i16,
) {
  shape = sample.curve()
  for index in 0..shape.points.size {
    var drag = Drag(shape, Grip { index, side }, pointer(0.0, 0.0))
    drag.move_to(pointer(F64(right), F64(up)), Scale.of_curve(drag.original))
    for i in 1..shape.points.size {
      (from, to) = (Grip { index: i - 1 }.spot(drag.curve), Grip { index: i }.spot(drag.curve))
      for handle in [Grip { index: i - 1, side: :leaving }, Grip { index: i, side: :arriving }] {
        expect from.time < handle.spot(drag.curve).time < to.time
      }
    }
  }
}
