import ./controller_model { ModelStage }
import ./model
import ./pump { Pump }
import ./samples { DrawnStation, Staged, curved_pump, fixed_pump, level_station }

fn ControllerStage.as_model(self) -> ModelStage {
  ModelStage { from: @first_step, up_to: @top.step, running: @top.plan.running }
}

// The steps are whole m³/h.
fn ends(pumps: [Pump], standby: Size, deadband: Int) -> List<(Int, Int)> {
  Staged { planner, scale, table } = Staged(level_station(pumps, standby), 3)
  stages(planner, scale, table, deadband).map(stage => (stage.first_step, stage.top.step))
}

test "an Up to rises by half the deadband, rounded down, but the last one stays" {
  // The large pump takes over well before the small one reaches its limit.
  pumps = [curved_pump("small", 100.0, 60.0), curved_pump("large", 200.0, 95.0)]
  [(1, switchover), (_, 200)] = ends(pumps, 1, 1) else panic("each pump has a stage")
  expect ends(pumps, 1, 1) == [(1, switchover), (switchover - 1, 200)]
  expect ends(pumps, 1, 10) == [(1, switchover + 5), (switchover - 5, 200)]
  expect ends(pumps, 1, 11) == [(1, switchover + 5), (switchover - 6, 200)]
}

test "a stage that ends at its pumps' limit overlaps only downward" {
  pumps = [fixed_pump("A"), fixed_pump("B"), fixed_pump("C")]
  expect ends(pumps, 0, 30) == [(1, 100), (70, 200), (170, 300)]
  expect ends(pumps, 0, 99) == [(1, 100), (1, 200), (101, 300)]
  expect ends(pumps, 0, 100) == [(1, 200), (100, 300)]
  expect ends(pumps, 0, each(200, 1_000_000_000_000_000_000)) == [(1, 300)]
}

test "the sequence is the model's" (drawn: DrawnStation, part: u8) {
  set_time_limit(120s)
  Staged { planner, scale, table } = Staged(drawn.station(), 2)
  deadband = 1 + Int(part) % 16
  expect stages(planner, scale, table, deadband).map(stage => stage.as_model())
    == controller_model.sequence(planner, scale, table, deadband)
}

test "every step of a stage is delivered, within the limits" (drawn: DrawnStation, part: u8) {
  set_time_limit(120s)
  station = drawn.station()
  Staged { planner, scale, table } = Staged(station, 2)
  in_service = station.pumps.count(pump => not pump.is_out_of_service)
  var reached = 0
  for stage in stages(planner, scale, table, 1 + Int(part) % 16) {
    expect 1 <= stage.first_step <= reached + 1 <= stage.top.step
    reached = stage.top.step
    for step in stage.first_step..=reached {
      plan = stage.top.plan_for(planner, scale.flow(step))
      expect plan.running == stage.top.plan.running
      expect in_service - plan.running.size >= station.standby

      speeds = List.filled_by(plan.running.size, i => (plan.running[i], plan.duties[i].speed))
      (flow, _) = model.run(station, speeds, 1e-6) else panic("the speeds break a rule")
      expect flow >= scale.flow(step) * (1.0 - 1e-5)
    }
  }

  expect reached == (table.last()?.last_step else 0)
}
