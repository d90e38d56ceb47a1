import ./curve { Curve }
import ./planner { Planner }
import ./samples {
  DrawnStation, adjustable_pump, fixed_pump, is_near, level_station, steep_station, tight_station,
}

test "pumps settle where their curves meet the main's" {
  station = steep_station([fixed_pump("A"), fixed_pump("B")])
  expect is_near(flows(station, [0], [100.0], 70.0)[0], 100.0)
  expect flows(station, [0, 1], [100.0, 100.0], 200.0).all(flow => is_near(flow, 130.277564 / 2.0))
}

test "a pump that can't make the head delivers nothing" {
  station = level_station([fixed_pump("A"), adjustable_pump("B")])
  expect flows(station, [0, 1], [100.0, each(0.0, 80.0)], 100.0)[1] == 0.0
}

test "a pump that's pushed off its curves has a flow beyond them" {
  pump = Pump { ..adjustable_pump("A"), efficiency: Curve.through([(50.0, 70.0), (90.0, 75.0)]) }
  expect flows(level_station([pump]), [0], [100.0], 90.0)[0] > 90.0
  expect flows(level_station([pump]), [0], [88.0], 50.0)[0] < 50.0 * 0.88
}

test "rounding both speeds up can push one pump under its minimum flow" {
  expect is_near(flows(tight_station(), [0, 1], [50.87, 47.49], 250.9)[0], 136.093, 1e-5)
}

test "a plan's own speeds settle at its own flows" (drawn: DrawnStation, part: u8) {
  set_time_limit(120s)
  planner = Planner(drawn.station())
  plan = planner.best(planner.capacity() * (F64(part) / 255.0)) else panic("it's within capacity")
  speeds = plan.duties.map(duty => duty.speed)
  for i, flow in flows(planner.station, plan.running, speeds, plan.flow * 1.1) {
    expect is_near(flow, plan.duties[i].flow, 1e-5)
  }
}
