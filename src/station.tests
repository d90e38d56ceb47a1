import ./samples { is_near }

test "one friction point gives the square law, on top of the lift" {
  station = Station { pumps: [], standby: 0, lift: 20.0, friction: [(100.0, 8.0)] }
  expect [0.0, 50.0, 100.0, 200.0].map(flow => station.outlet_head(flow))
    == [20.0, 22.0, 28.0, 52.0]
}

test "friction passes through every listed point" {
  points = [(0.0, 0.0), (100.0, 3.0), (300.0, 19.0)]
  for (flow, loss) in points { expect friction_at(points, flow) == loss }
  expect is_near(friction_at(points, 200.0), 9.0)
  expect is_near(friction_at(points, 600.0), 76.0)
}
