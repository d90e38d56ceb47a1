import ./controller_model { Run }
import ./model
import ./pump { Pump }
import ./samples { DrawnStation, curved_pump, fixed_pump, level_station }
import ./staging

fn Rung.run(self) -> Run {
  Run { from: @first_step, up_to: @band.last_step, running: @band.last.running }
}

// The steps are whole m³/h.
fn ends(pumps: [Pump], standby: Size, deadband: Int) -> List<(Int, Int)> {
  planner = Planner(level_station(pumps, standby))
  scale = Scale(100.0, 3)
  rungs(planner, scale, staging.stages(planner, scale), deadband)
    .map(rung => (rung.first_step, rung.band.last_step))
}

test "an Up to rises by half the deadband, rounded down, but the last one stays" {
  // The large pump takes over well before the small one reaches its limit.
  pumps = [curved_pump("small", 100.0, 60.0), curved_pump("large", 200.0, 95.0)]
  [(1, switchover), (_, 200)] = ends(pumps, 1, 1) else panic("each pump has a stage")
  expect ends(pumps, 1, 1) == [(1, switchover), (switchover - 1, 200)]
  expect ends(pumps, 1, 10) == [(1, switchover + 5), (switchover - 5, 200)]
  expect ends(pumps, 1, 11) == [(1, switchover + 5), (switchover - 6, 200)]
}

test "a stage that ends at its pumps' limit overlaps only downward" {
  pumps = [fixed_pump("A"), fixed_pump("B"), fixed_pump("C")]
  expect ends(pumps, 0, 30) == [(1, 100), (70, 200), (170, 300)]
  expect ends(pumps, 0, 99) == [(1, 100), (1, 200), (101, 300)]
  expect ends(pumps, 0, 100) == [(1, 200), (100, 300)]
  expect ends(pumps, 0, each(200, 1_000_000_000_000_000_000)) == [(1, 300)]
}

test "the sequence is the model's" (drawn: DrawnStation, part: u8) {
  set_time_limit(120s)
  planner = Planner(drawn.station())
  scale = Scale(planner.capacity(), 2)
  stages = staging.stages(planner, scale)
  deadband = 1 + Int(part) % 16
  expect rungs(planner, scale, stages, deadband).map(rung => rung.run())
    == controller_model.sequence(planner, scale, stages, deadband)
}

test "every step of a stage is delivered, within the limits" (drawn: DrawnStation, part: u8) {
  set_time_limit(120s)
  station = drawn.station()
  planner = Planner(station)
  scale = Scale(planner.capacity(), 2)
  stages = staging.stages(planner, scale)
  in_service = station.pumps.count(pump => not pump.is_out_of_service)
  var top = 0
  for rung in rungs(planner, scale, stages, 1 + Int(part) % 16) {
    expect 1 <= rung.first_step <= top + 1 <= rung.band.last_step
    top = rung.band.last_step
    for step in rung.first_step..=top {
      plan = rung.band.plan_for(planner, scale.flow(step))
      expect plan.running == rung.band.last.running
      expect in_service - plan.running.size >= station.standby

      speeds = List.filled_by(plan.running.size, i => (plan.running[i], plan.duties[i].speed))
      (flow, _) = model.run(station, speeds, 1e-6) else panic("the speeds break a rule")
      expect flow >= scale.flow(step) * (1.0 - 1e-5)
    }
  }

  expect top == (stages.last()?.last_step else 0)
}
