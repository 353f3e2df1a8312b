import ./samples { Sample, controls }

test "the drawn path has every control point of any curve" (sample: Sample) {
  points = sample.curve().points
  path = of_curve(sample.curve())
  commands = path.split_text(" C").list()
  expect commands[0] == "M0,0" and commands.size == points.size
  for i in 1..points.size {
    (times, millionths) = controls(points[i - 1], points[i])
    pairs = commands[i].split(' ').list()
    expect pairs.size == 3
    for at, text in pairs {
      (x, some(y)) = text.cut(',') else panic("a pair has a comma")
      height = y.to_float() else panic("{y} isn't a number")
      expect x.to_int() == times[at + 1]

      // A height is drawn in thousandths, to two decimal places.
      expect height.is_near(F64(-millionths[at + 1]) / 1000.0, 0.005 + 1e-9)
    }
  }
}
