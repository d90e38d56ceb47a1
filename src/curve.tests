test "two points make a straight line" {
  line = Curve.through([(0.0, 60.0), (200.0, 20.0)])
  expect line.at(0.0) == 60.0 and line.at(50.0) == 50.0 and line.at(200.0) == 20.0
}

test "five points of a parabola give the rest of it closely" (step: u8) {
  parabola = Curve.through([0.0, 64.0, 128.0, 192.0, 256.0].map(x => (x, 60.0 - x * x / 2000.0)))
  flow = F64(step)
  expect (parabola.at(flow) - (60.0 - flow * flow / 2000.0)).abs() < 0.2
}

// The model of the station reads curves with this same code, so these figures come from working the
// published method by hand. The slopes at the three points are -0.2, -27/70 and -0.8.
test "unevenly spaced points get the slopes of a monotone cubic" {
  curve = Curve.through([(10.0, 59.0), (20.0, 56.0), (40.0, 44.0)])
  expect (curve.at(15.0) - 57.732143).abs() < 1e-6 and (curve.at(30.0) - 51.035714).abs() < 1e-6
}

test "a position counts the gaps between points, however wide they are" {
  curve = Curve.through([(10.0, 59.0), (20.0, 56.0), (40.0, 44.0)])
  expect [10.0, 15.0, 20.0, 25.0, 40.0].map(flow => curve.position(flow))
    == [0.0, 0.5, 1.0, 1.25, 2.0]
}

type Steps = List<(u8, u8)> where it.size >= 2

test "a curve meets its points and never overshoots between them" (steps: Steps, part: u8) {
  var points = List<Point>(), flow = 0.0
  for (width, value) in steps {
    flow += F64(width) + 1.0
    points.push((flow, F64(value)))
  }

  curve = Curve.through(points)
  for (listed, value) in points { expect curve.at(listed) == value }
  for i in 1..points.size {
    (left, right) = (points[i - 1], points[i])
    value = curve.at(left.0 + (right.0 - left.0) * F64(part) / 255.0)
    expect min(left.1, right.1) - 1e-9 <= value <= max(left.1, right.1) + 1e-9
  }
}
