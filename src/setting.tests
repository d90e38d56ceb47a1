import ./curve { Curve }
import ./model
import ./planner { Planner }
import ./pump { Pump }
import ./samples { adjustable_pump, fixed_pump, is_near, level_station, tight_station }

// The speeds to set for these pumps, once the model has agreed that they're safe and enough.
fn speeds_for(station: Station, running: [Int], demand: F64) -> List<F64> {
  plan = plans.for_flow(station, running, demand) else panic("there should be a plan")
  speeds = rounded(station, demand, plan).duties.map(duty => duty.speed)
  pairs = List.filled_by(running.size, i => (running[i], speeds[i]))
  (flow, power) = model.run(station, pairs, 1e-8) else panic("{speeds} break a limit")
  expect flow >= demand * (1.0 - 1e-8)
  expect is_near(flow, plan.flow, 0.005) and is_near(power, plan.power, 0.005)
  speeds
}

test "a speed is rounded up where that's safe, and stays in the pump's range" {
  pump = Pump { ..adjustable_pump("A"), min_speed: 62.5, max_speed: 97.336 }
  station = Station { ..level_station([pump]), lift: 18.0 }

  // At the fraction s of full speed, the pump delivers 300 s - 90 / s.
  speeds = [62.5, 80.00000001, 80.001, 97.336]
  expect speeds.map(speed => speeds_for(station, [0], 3.0 * speed - 9000.0 / speed)[0])
    == [62.5, 80.0, 80.01, 97.336]
}

test "a pump at its minimum flow isn't pushed under it by another's rounding" {
  expect speeds_for(tight_station(), [0, 1], 250.9) == [50.88, 47.49]
  _ = speeds_for(tight_station(), [0, 1], F64(each(2500..2520)) / 10.0)
}

test "nor is a pump pushed off the start of its curves" {
  var station = tight_station()
  station.pumps[0].min_flow = 10.0
  station.pumps[0].efficiency = Curve.through([(267.55, 75.0), (370.0, 30.0)])
  expect speeds_for(station, [0, 1], 250.9) == [50.88, 47.49]
  for speed in speeds_for(station, [0, 1], F64(each(2500..2520)) / 10.0) {
    expect speed.to_fixed(2).to_float() == speed
  }
}

// Against 40 m, this pump reaches the end of its curves at 85.1257%, with 20.43 m³/h.
fn short_pump(name: Str) -> Pump {
  efficiency = Curve.through([(0.0, 0.0), (24.0, 95.0)])
  Pump { ..adjustable_pump(name), efficiency, min_flow: 5.0 }
}

test "a pump at the end of its curves is rounded down, and another makes up for it" {
  station = level_station([short_pump("A"), adjustable_pump("B")])
  expect speeds_for(station, [0, 1], 70.0) == [85.12, 90.34]  // The plan has 85.126 and 90.328.
}

test "a speed gets more places when no hundredth is both safe and enough" {
  expect speeds_for(level_station([short_pump("A")]), [0], 20.42) == [85.124]
}

test "a speed gets more places when a hundredth would move the flow by over half a percent" {
  flat = Pump { ..adjustable_pump("A"), head: Curve.through([(0.0, 41.0), (250.0, 40.0)]) }
  expect speeds_for(level_station([flat]), [0], 30.2) == [98.921]
}

test "two pumps on opposite limits are rounded at a slightly higher flow" {
  pumps = [short_pump("A"), Pump { ..adjustable_pump("B"), min_flow: 60.0 }]
  station = Station { pumps, standby: 0, lift: 0.0, friction: [(80.0, 40.0)] }
  plan = Planner(station).candidates[3].cheapest(station, 1.0) else panic("they can run together")
  for duty in rounded(station, 1.0, plan).duties {
    expect duty.speed.to_fixed(3).to_float() == duty.speed
  }
}

test "round figures that sit exactly on a limit stay round" {
  station = level_station([Pump { ..fixed_pump("A"), min_flow: 100.0 }, adjustable_pump("B")])
  expect speeds_for(station, [0, 1], 200.0) == [100.0, 100.0]
}

test "where even the eighth place matters, a plan keeps all its digits" {
  head = Curve.through([(0.0, 41.0), (250.0, 40.9999999)])
  station = level_station([Pump { ..adjustable_pump("A"), head }])
  plan = plans.for_flow(station, [0], 30.0) else panic("there should be a plan")
  expect rounded(station, 30.0, plan) == plan
}
