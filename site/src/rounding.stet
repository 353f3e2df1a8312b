// Searches for stops in round figures. It only proposes them, and stops.stet decides.
import ./motion { Motion }
import ./stop { Stop, Tolerance, full_progress, full_time, is_close }

const percent = full_time / 100
const hundredth = full_progress / 100
const thousandth = full_progress / 1000

// Each part matters more than the next. So a stop only leaves the nearest hundredth to keep the
// figures round, and never just to shorten the list, which could give it a false overshoot.
data Cost { extra_digits: Int = 0, hundredths_off: Int = 0, stop_count: Int = 0 }
Cost is Ordered

// A stop that could be used, with the curve's own progress at that time, in the stop's units.
data Choice { stop: Stop, level: F64, cost: Cost }

// The cheapest way to a choice, and the choice that it comes from.
data Route { cost: Cost, previous: Int }

// Returns stops with the same two ends as `usual`, and as few extra digits as its choices allow.
// Every round stop is a choice, so it finds a list that's all round if there is one. The usual
// stops are choices too, so it always finds some list.
pub fn propose(motion: Motion, usual: [Stop], tolerance: Tolerance) -> List<Stop> {
  if usual.size == 2 { return usual }
  choices = choices_along(motion, usual, tolerance)

  // The nearest choices usually do, and there are far fewer of them to search.
  list = cheapest(choices.filter(choice => choice.cost.hundredths_off == 0), motion, tolerance)
  if list[1..list.size - 1].all(stop => extra_digits(stop) == 0) { return list }
  cheapest(choices, motion, tolerance)
}

// Returns the cheapest way from the first choice to the last.
fn cheapest(choices: [Choice], motion: Motion, tolerance: Tolerance) -> List<Stop> {
  var routes = List<Route?>.filled(choices.size, none)
  routes[0] = Route { cost: Cost {}, previous: 0 }
  for index in 0..choices.size {
    extend_routes(edit routes, index, choices, motion, tolerance)
  }

  var list = List<Stop>(), index = choices.size - 1
  loop {
    list.push(choices[index].stop)
    if index == 0 { return list.reversed() }
    index = routes[index]?.previous else panic("the usual stops lead to the end")
  }
}

// Tries a line from one choice to each later one.
fn extend_routes(
  edit routes: List<Route?>,
  index: Int,
  choices: [Choice],
  motion: Motion,
  tolerance: Tolerance,
) {
  so_far = routes[index]?.cost else return
  from = choices[index].stop

  // A line can only pass near enough to the curve at every time so far if its slope is between
  // these, which spares most lines from being measured.
  var least = -F64.infinity(), most = F64.infinity()
  for later in index + 1..choices.size {
    Choice { stop, level, cost } = choices[later]
    if stop.time == from.time { continue }
    (run, rise) = (F64(stop.time - from.time), level - F64(from.progress))
    least = max(least, (rise - room(tolerance)) / run)
    most = min(most, (rise + room(tolerance)) / run)
    if least > most { break }
    if not least <= F64(stop.progress - from.progress) / run <= most { continue }
    total = so_far.plus(cost)
    if routes[later] is some(known) and known.cost <= total { continue }
    if is_close(motion, from, stop, tolerance) {
      routes[later] = Route { cost: total, previous: index }
    }
  }
}

// This is a hair over the tolerance, so that a rounding error can't rule out a line that fits.
fn room(tolerance: Tolerance) -> F64 { F64(tolerance * thousandth) + 0.01 }

// Returns the choices in order of time. They're at each whole percent, and at the usual stops.
fn choices_along(motion: Motion, usual: [Stop], tolerance: Tolerance) -> List<Choice> {
  var choices: List<Choice> = [end_choice(usual[0])]
  for i in 1..usual.size {
    for count in usual[i - 1].time / percent + 1..usual[i].time.ceil_div(percent) {
      choices.append(choices_at(motion, count * percent, tolerance))
    }

    if i < usual.size - 1 {
      choices.append(choices_at(motion, usual[i].time, tolerance, also: usual[i].progress))
    }
  }

  choices.push(end_choice(usual[usual.size - 1]))
  choices
}

fn end_choice(stop: Stop) -> Choice { Choice { stop, level: F64(stop.progress), cost: Cost {} } }

// Offers every hundredth that's within the tolerance, and the nearest thousandth, which always is.
fn choices_at(motion: Motion, time: Int, tolerance: Tolerance, also: Int? = none) -> List<Choice> {
  level = motion.progress_at(F64(time) / F64(full_time)) * F64(full_progress)
  var heights = Set.of([nearest(level, thousandth)])
  if also is some(progress) { heights.add(progress) }
  (lowest, highest) = (level - room(tolerance), level + room(tolerance))
  for progress in nearest(lowest, hundredth)..=nearest(highest, hundredth) by hundredth {
    if lowest <= F64(progress) <= highest { heights.add(progress) }
  }

  var choices = List<Choice>()
  for progress in heights {
    stop = Stop { time, progress }
    hundredths_off = (progress - nearest(level, hundredth)).abs() / hundredth
    cost = Cost { extra_digits: extra_digits(stop), hundredths_off, stop_count: 1 }
    choices.push(Choice { stop, level, cost })
  }

  choices
}

fn nearest(level: F64, step: Int) -> Int {
  ((level / F64(step)).round().to_int() else panic("progress is finite")) * step
}

// Counts the decimal places that a round stop wouldn't have.
pub fn extra_digits(stop: Stop) -> Int {
  [percent, percent / 10, percent / 100, percent / 1000].count(step => stop.time % step != 0)
    + [hundredth, thousandth].count(step => stop.progress % step != 0)
}

fn Cost.plus(self, other: Cost) -> Cost {
  Cost {
    extra_digits: @extra_digits + other.extra_digits,
    hundredths_off: @hundredths_off + other.hundredths_off,
    stop_count: @stop_count + other.stop_count,
  }
}
