// Times the stops of a `linear(…)` as a browser does.
import ./spot { Spot }

// A stop as it's written, with up to two percentages.
pub data WrittenStop { progress: F64, percents: List<F64> }

// Returns the spots that a browser plays through, from the start to the finish.
pub fn as_played(written: [WrittenStop]) -> List<Spot> {
  require written.size >= 2

  spots = timed(written)
  inner = reached(spots).filter(spot => 0.0 < spot.time <= 1.0)
  [spot_at(spots, 0.0)] + inner + [spot_at(spots, 1.0)]
}

// Gives each stop its time, by CSS's rules. One with two percentages is two stops, one that would
// go back in time waits, and those with none are spread evenly.
fn timed(written: [WrittenStop]) -> List<Spot> {
  var spots = List<Spot>(), untimed = List<F64>(), latest = -F64.infinity()
  for index, stop in written {
    var times = stop.percents.map(percent => percent / 100.0)
    if times.is_empty() {
      if index == 0 {
        times = [0.0]
      } else if index == written.size - 1 {
        times = [1.0]
      } else {
        untimed.push(stop.progress)
      }
    }

    for wanted in times {
      time = max(wanted, latest)
      for i, height in untimed {
        share = F64(i + 1) / F64(untimed.size + 1)
        spots.push(Spot { time: latest + (time - latest) * share, progress: height })
      }

      untimed.clear()
      spots.push(Spot { time, progress: stop.progress })
      latest = time
    }
  }

  spots
}

// Of the stops that share a time, a browser arrives at the first and leaves from the last, and
// never shows the others.
fn reached(spots: [Spot]) -> List<Spot> {
  // If the first two share a time, it waits at the second until then, so the list begins there.
  list = if spots[0].time == spots[1].time { spots[1..] } else { spots }
  var kept = List<Spot>()
  for i, spot in list {
    is_hidden = 0 < i < list.size - 1 and list[i - 1].time == list[i + 1].time
    if not is_hidden { kept.push(spot) }
  }

  kept
}

// CSS carries the first line and the last on beyond their stops.
fn spot_at(spots: [Spot], time: F64) -> Spot {
  passed = spots[1..spots.size - 1].count(spot => spot.time <= time)
  (from, to) = (spots[passed], spots[passed + 1])
  if from.time == to.time { return Spot { ..to, time } }
  base = if time < to.time { from } else { to }
  if base.time == time { return Spot { ..base, time } }
  Spot { time, progress: base.progress + (time - base.time) * from.slope_to(to) }
}
