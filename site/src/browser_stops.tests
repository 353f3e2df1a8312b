// Lists of stops for other tests, and a slow model of how a browser plays them. It follows CSS's
// steps one by one, and shares no code with the page.

pub data Stop { progress: F64, percents: List<Int> }

// With so few times, stops often share one or come out of order.
const timings: List<List<Int>> = [
  [],
  [-20],
  [0],
  [30],
  [60],
  [100],
  [120],
  [30, 30],
  [30, 60],
  [60, 30],
  [60, 100],
]

// Every way to give these timings to the stops that have these heights.
pub fn every_list(heights: [F64]) -> List<List<Stop>> {
  progress = heights.last() else return [[]]
  every_list(heights[..heights.size - 1])
    .flat_map(list => timings.map(percents => list + [Stop { progress, percents }]))
}

// Every fifth percent, and a moment to each side of it.
fn moments() -> List<F64> {
  List
    .filled_by(21, step => F64(step) / 20.0)
    .flat_map(time => [time - 1e-7, time, time + 1e-7])
    .filter(time => 0.0 <= time <= 1.0)
}

pub fn css_of(list: [Stop]) -> Text {
  written = list.map(stop => "{stop.progress}{stop.percents.map(at => " {at}%").join("")}")
  "linear({written.join(", ")})"
}

// Returns the progress at each of these times.
fn browser_plays(list: [Stop], times: [F64]) -> List<F64> {
  points = control_points(list)
  times.map(time => {
    passed = points.find_last_where(point => point.0 <= time) else 0
    index = min(passed, points.size - 2)
    ((early, from), (late, to)) = (points[index], points[index + 1])
    if early == late { to } else { from + (to - from) * (time - early) / (late - early) }
  })
}

// Describes the first of those moments at which a motion is too far from what a browser plays.
pub fn first_miss(list: [Stop], margin: F64, progress_at: fn(F64) -> F64) -> Text? {
  times = moments()
  for i, played in browser_plays(list, times) {
    progress = progress_at(times[i])
    if not progress.is_near(played, margin) {
      return "{css_of(list)} is at {played} at time {times[i]}, and not at {progress}"
    }
  }

  none
}

fn control_points(list: [Stop]) -> List<(F64, F64)> {
  var percents = List<Int?>(), heights = List<F64>()
  for stop in list {
    for place in 0..max(stop.percents.size, 1) {
      percents.push(stop.percents.get(place))
      heights.push(stop.progress)
    }
  }

  last = percents.size - 1
  percents[0] = percents[0] else 0
  percents[last] = percents[last] else 100
  latest = List.filled_by(percents.size, i => percents[..=i].filter_map(it => it).max() else 0)
  List.filled_by(percents.size, i => {
    before = percents[..=i].find_last_where(it => it is not none) else panic("the first has one")
    after = i + (percents[i..].find_where(it => it is not none) else panic("the last has one"))
    delay = F64((latest[after] - latest[before]) * (i - before)) / F64(max(after - before, 1))
    ((F64(latest[before]) + delay) / 100.0, heights[i])
  })
}

fn played_at_five_times(heights: [F64], percents: [List<Int>]) -> List<F64> {
  list = List.filled_by(heights.size, i => Stop { progress: heights[i], percents: percents[i] })
  browser_plays(list, [0.0, 0.1, 0.2, 0.5, 1.0]).map(progress => progress.round_to(6))
}

test "the model gives the answers that Chromium gave" {
  expect played_at_five_times([0.0, 1.0], [[50, 50], [50, 100]]) == [0.0, 0.0, 0.0, 1.0, 1.0]
  expect played_at_five_times([0.0, 0.2, 0.4, 1.0], [[20], [], [20], []])
    == [0.2, 0.2, 0.4, 0.625, 1.0]
  expect played_at_five_times([0.0, 1.0, 0.5, 0.7], [[], [100], [], []])
    == [0.0, 0.1, 0.2, 0.5, 0.7]
  expect played_at_five_times([0.0, 0.5, 0.7, 1.0], [[], [50], [50], [50]])
    == [0.0, 0.1, 0.2, 1.0, 1.0]
}
