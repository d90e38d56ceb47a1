import ./controller_model
import ./curve { Curve }
import ./pump { Pump }
import ./samples { DrawnStation, Staged, adjustable_pump, fixed_pump, level_station }

// A stage's last step, and its pumps.
type Outline = List<(Int, List<Int>)>

// Drops from a made-up table, whose steps are whole m³/h.
fn after_dropping(pumps: [Pump], stages: Outline, deadband: Int) -> Outline {
  planner = Planner(level_station(pumps))
  scale = Scale(100.0, 3)
  var made = List<Stage>()
  for (last_step, running) in stages {
    candidate = planner.candidates.first_where(each => each.running == running)
    last = candidate?.cheapest(planner.station, scale.flow(last_step)) else panic("it can be met")
    made.push(Stage {
      first_step: (made.last()?.last_step else 0) + 1,
      last_step,
      first: last,
      last,
    })
  }

  without_narrow(planner, scale, made, deadband).map(top => (top.step, top.plan.running))
}

// These tie at every flow from 20 to 100 m³/h.
fn triplets() -> List<Pump> {
  [adjustable_pump("A"), adjustable_pump("B"), adjustable_pump("C")]
}

test "an only stage stays, and no stages stay none" {
  expect after_dropping(triplets(), [(5, [0])], 50) == [(5, [0])]
  expect after_dropping(triplets(), [], 50).is_empty()
}

test "the first stage goes to the one above, unless it's as wide as the deadband" {
  expect after_dropping(triplets(), [(11, [0]), (90, [1])], 11) == [(90, [1])]
  expect after_dropping(triplets(), [(11, [0]), (90, [1])], 10) == [(11, [0]), (90, [1])]
}

test "the last stage is dropped only if the pumps below meet all its flows" {
  expect after_dropping(triplets(), [(95, [0]), (100, [1, 2])], 10) == [(100, [0])]
  expect after_dropping(triplets(), [(95, [0]), (101, [1, 2])], 10) == [(95, [0]), (101, [1, 2])]
}

test "a last stage that had to stay is dropped once the pumps below it change" {
  expect after_dropping(triplets(), [(90, [0, 1]), (100, [2]), (102, [1, 2])], 20)
    == [(102, [0, 1])]
}

test "neighbors with the same pumps become one" {
  expect after_dropping(triplets(), [(40, [1]), (45, [0]), (90, [1])], 10) == [(90, [1])]
}

test "a tie for a dropped step goes to fewer pumps, and then to the earlier last pump" {
  pumps = triplets()
  expect after_dropping(pumps, [(50, [2]), (55, [1]), (90, [0, 1])], 10)
    == [(55, [2]), (90, [0, 1])]
  expect after_dropping(pumps, [(50, [0, 1]), (55, [1]), (90, [2])], 10)
    == [(50, [0, 1]), (90, [2])]
  expect after_dropping(pumps, [(50, [0]), (55, [1]), (90, [2])], 10) == [(55, [0]), (90, [2])]
  expect after_dropping(pumps, [(50, [2]), (55, [1]), (90, [0])], 10) == [(50, [2]), (90, [0])]
}

test "the stage below stops at the first step that it can't meet" {
  expect after_dropping(triplets(), [(97, [0]), (103, [1, 2]), (150, [0, 1])], 10)
    == [(100, [0]), (150, [0, 1])]
}

test "the stage below stops at the first step that it loses, though it would win later ones" {
  // The fixed pump takes the same power at any flow, so it's the cheaper only above 87.5 m³/h.
  pumps = [fixed_pump("A"), Pump { ..adjustable_pump("B"), efficiency: level_efficiency(70.0) }]
  expect after_dropping(pumps + [adjustable_pump("C")], [(80, [0]), (88, [2]), (100, [1])], 10)
    == [(80, [0]), (100, [1])]
}

fn level_efficiency(percent: F64) -> Curve { Curve.through([(0.0, percent), (250.0, percent)]) }

test "the narrowest goes first, and the lowest among equals" {
  // Whichever of the two narrow stages goes first joins the stages on either side of it.
  pumps = triplets()
  expect after_dropping(pumps, [(40, [0]), (46, [1]), (51, [0]), (90, [1])], 10)
    == [(40, [0]), (90, [1])]
  expect after_dropping(pumps, [(40, [0]), (45, [1]), (50, [0]), (90, [1])], 10)
    == [(50, [0]), (90, [1])]
}

test "the stages that are left are the model's" (drawn: DrawnStation, part: u8) {
  set_time_limit(120s)
  Staged { planner, scale, table } = Staged(drawn.station(), 2)
  deadband = 1 + Int(part) % 16
  expect without_narrow(planner, scale, table, deadband).map(top => (top.step, top.plan.running))
    == controller_model.without_narrow(planner, scale, table, deadband)
      .map(it => (it.up_to, it.running))
}
