// A cubic polynomial in `u`, which runs from 0 to 1 along a segment.
pub data Cubic { constant: F64, linear: F64, square: F64, cube: F64 }

pub fn Cubic.bezier(first: F64, second: F64, third: F64, last: F64) -> Cubic {
  Cubic {
    constant: first,
    linear: 3.0 * (second - first),
    square: 3.0 * (third - 2.0 * second + first),
    cube: last - first + 3.0 * (second - third),
  }
}

// The cubic that has these values at even steps.
pub fn Cubic.through(first: F64, second: F64, third: F64, last: F64) -> Cubic {
  leaving = (-5.0 * first + 18.0 * second - 9.0 * third + 2.0 * last) / 6.0
  arriving = (-5.0 * last + 18.0 * third - 9.0 * second + 2.0 * first) / 6.0
  Cubic.bezier(first, leaving, arriving, last)
}

pub fn Cubic.line(first: F64, last: F64) -> Cubic {
  Cubic { constant: first, linear: last - first, square: 0.0, cube: 0.0 }
}

pub fn Cubic.at(self, u: F64) -> F64 { @constant + u * (@linear + u * (@square + u * @cube)) }

pub fn Cubic.rate(self, u: F64) -> F64 { @linear + u * (2.0 * @square + u * 3.0 * @cube) }

pub fn Cubic.minus(self, other: Cubic, times: F64) -> Cubic {
  Cubic {
    constant: @constant - times * other.constant,
    linear: @linear - times * other.linear,
    square: @square - times * other.square,
    cube: @cube - times * other.cube,
  }
}

// Returns both ends of a range, and each place between them where the cubic turns, in order. From
// one to the next it only rises or only falls, so its highest and lowest values are among them.
pub fn Cubic.extremes(self, from: F64 = 0.0, to: F64 = 1.0) -> List<F64> {
  ends_and_roots(3.0 * @cube, 2.0 * @square, @linear, from, to)
}

// The same for this cubic's rate divided by another's, over the whole segment.
pub fn Cubic.rate_extremes(self, per: Cubic) -> List<F64> {
  a = 3.0 * (@cube * per.square - @square * per.cube)
  b = 3.0 * (@cube * per.linear - @linear * per.cube)
  c = @square * per.linear - @linear * per.square
  ends_and_roots(a, b, c, 0.0, 1.0)
}

// Finds where the cubic has a value, in a range where it only rises or only falls.
pub fn Cubic.solve(self, value: F64, from: F64 = 0.0, to: F64 = 1.0) -> F64 {
  is_rising = @at(from) <= @at(to)
  var low = from, high = to
  for _ in 0..44 {
    middle = (low + high) / 2.0
    if (@at(middle) < value) == is_rising { low = middle } else { high = middle }
  }

  (low + high) / 2.0
}

// The same for a cubic that rises from `from` to 1, by Newton's method. It's less exact, and much
// quicker when the answer is near.
pub fn Cubic.solve_onward(self, value: F64, from: F64) -> F64 {
  var u = from, low = from, high = 1.0
  for _ in 0..44 {
    excess = @at(u) - value
    if excess.abs() < 1e-7 { break }
    if excess < 0.0 { low = u } else { high = u }
    u -= excess / @rate(u)
    if not low < u < high { u = (low + high) / 2.0 }
  }

  u
}

// Solves a·u² + b·u + c = 0 in the form that stays accurate when `a` is tiny. A root that doesn't
// exist comes out as NaN or infinity, which is outside every range.
fn ends_and_roots(a: F64, b: F64, c: F64, from: F64, to: F64) -> List<F64> {
  q = -(b + (b * b - 4.0 * a * c).sqrt().copysign(b)) / 2.0
  (one, other) = (q / a, c / q)
  roots = if other < one { [other, one] } else { [one, other] }
  var places: List<F64> = [from]
  for root in roots {
    if from < root < to { places.push(root) }
  }

  places.push(to)
  places
}

expect Cubic.bezier(0.0, 1.0, 2.0, 3.0).extremes() == [0.0, 1.0]
expect Cubic.bezier(1.0, 1.0, 1.0, 1.0).extremes() == [0.0, 1.0]
expect Cubic.bezier(0.0, 1.0, 1.0, 0.0).extremes() == [0.0, 0.5, 1.0]
expect Cubic.bezier(0.0, 3.0, -2.0, 1.0).extremes() == [0.0, 0.25, 0.75, 1.0]
