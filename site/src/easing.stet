// An easing that was made elsewhere. It's saved and shared, so its rules are tested as it's read.
import json { Json }
import ./cubic { Cubic }
import ./curve { max_points }
import ./duration { max_duration, min_duration }
import ./motion { Motion, Segment }
import ./spot { Spot }
import ./spring { Spring }

pub const max_stops = 500

pub type Fraction = F64 where 0.0 <= it <= 1.0

// No curve comes anywhere near an easing that has a figure beyond these.
pub type Height = F64 where -1000.0 <= it <= 1000.0

pub data Bezier is Json { x1: Fraction, y1: Height, x2: Fraction, y2: Height }

// The spots that straight lines go through. Two at the same time make a jump, and a stop can give
// two. They're saved as pairs, which only the three functions below know about.
pub type Lines = List<(Fraction, Height)> where it.size <= 2 * max_stops + 2 and spans_time(it)

fn spans_time(pairs: [(Fraction, Height)]) -> Bool {
  times = pairs.map(((time, _)) => time)
  times.size >= 2 and times[0] == 0.0 and times[times.size - 1] == 1.0 and times == times.sorted()
}

// Returns none if a spot is out of range. One that repeats the last is left out.
pub fn lines_through(spots: [Spot]) -> Lines? {
  var pairs = List<(Fraction, Height)>()
  for spot in spots {
    pair = (try Fraction.of(spot.time), try Height.of(spot.progress))
    if pairs.last() != pair { pairs.push(pair) }
  }

  Lines.of(pairs)
}

pub fn spots_of(lines: Lines) -> List<Spot> {
  lines.map(((time, progress)) => Spot { time, progress })
}

pub type ShortSpring = Spring
  where F64(min_duration) <= it.milliseconds() <= F64(max_duration)
    and it.turn_count() <= F64(max_points - 2)

pub type Easing = bezier(Bezier) | lines(Lines) | spring(ShortSpring)

pub Easing is Json

pub fn Easing.motion(self) -> Motion {
  match self {
    :bezier(Bezier { x1, y1, x2, y2 }) => Motion.along(Segment {
      time: Cubic.bezier(0.0, x1, x2, 1.0),
      progress: Cubic.bezier(0.0, y1, y2, 1.0),
    })
    :lines(lines) => {
      // The last comes twice, so that a jump at the very end is over by then.
      spots = spots_of(lines)
      Motion.straight_through(spots + spots[spots.size - 1..])
    }
    :spring(spring) => spring.motion()
  }
}

// Its speeds at the start and the finish, which are infinite where it's upright.
pub fn Bezier.end_speeds(self) -> (F64, F64) {
  (
    first_slope([(@x1, @y1), (@x2, @y2)]),
    first_slope([(1.0 - @x2, 1.0 - @y2), (1.0 - @x1, 1.0 - @y1)]),
  )
}

// Where a handle has no length, the curve heads for the other handle, or else for the other end.
fn first_slope(offsets: [(F64, F64)]) -> F64 {
  (run, rise) = offsets.first_where(offset => offset.0 != 0.0 or offset.1 != 0.0) else return 1.0

  // A run may have been written as -0.
  rise / run.abs()
}
