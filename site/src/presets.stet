// Curves to start from.
import ./curve { Curve, Handle, Point, Progress, Reach, Slope, Time, whole }

pub table Preset | label: Str {
  panel          | "Panel"
  ease           | "Ease"
  spring         | "Spring"
  wind_up        | "Wind-up"
  bounce         | "Bounce"
  two_step       | "Two-step"
  steady         | "Steady"
}

pub fn Preset.curve(self) -> Curve {
  Curve.through(@points()) else panic("every preset keeps a curve's rules")
}

fn Preset.points(self) -> List<Point> {
  match self {
    // The page opens with this one, so it has a jolt for a newcomer to mend.
    :panel => [
      start(140, 0),
      turn(400, 1180, 220, 90),
      corner(680, 940, Handle { reach: 90, slope: -1100 }, Handle { reach: 80, slope: 600 }),
      finish(160, 0),
    ]
    :ease => [start(420, 0), finish(420, 0)]
    :spring => [
      start(70, 0),
      turn(220, 1300, 110, 70),
      turn(430, 890, 90, 70),
      turn(630, 1040, 85, 70),
      turn(820, 985, 80, 60),
      finish(80, 0),
    ]
    :wind_up => [start(110, 0), turn(260, -140, 110, 200), finish(450, 0)]
    // A falling ball follows parabolas, whose handles reach a third of the way along them.
    :bounce => [
      start(130, 0),
      corner(390, 1000, Handle { reach: 130, slope: 5128 }, Handle { reach: 120, slope: -2367 }),
      corner(750, 1000, Handle { reach: 120, slope: 2367 }, Handle { reach: 83, slope: -1644 }),
      finish(83, 1644),
    ]
    :two_step => [start(160, 0), turn(400, 500, 200, 60), turn(600, 500, 60, 160), finish(200, 0)]
    :steady => [start(333, 1000), finish(333, 1000)]
  }
}

fn start(reach: Reach, slope: Slope) -> Point {
  Point { time: 0, progress: 0, leaving: Handle { reach, slope } }
}

fn finish(reach: Reach, slope: Slope) -> Point {
  Point { time: whole, progress: whole, arriving: Handle { reach, slope } }
}

// A smooth point where the motion is still for an instant.
fn turn(time: Time, progress: Progress, reach_before: Reach, reach_after: Reach) -> Point {
  arriving = Handle { reach: reach_before, slope: 0 }
  leaving = Handle { reach: reach_after, slope: 0 }
  Point { time, progress, arriving, leaving, is_linked: true }
}

fn corner(time: Time, progress: Progress, arriving: Handle, leaving: Handle) -> Point {
  Point { time, progress, arriving, leaving }
}

expect Preset.all.map(preset => preset.curve().points.size) == [4, 2, 6, 3, 4, 4, 2]
