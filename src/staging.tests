import ./samples { DrawnStation, adjustable_pump, fixed_pump, level_station }

test "a scale has the digits asked for, at any size" {
  expect Scale(512.36, 4).flow(1433) == 143.3 and Scale(512.36, 4).places() == 1
  expect Scale(2.5, 4).flow(7) == 0.007 and Scale(2.5, 4).places() == 3
  expect Scale(54321.0, 4).flow(7) == 70.0 and Scale(54321.0, 4).places() == 0
}

test "the first step is within any capacity, even beside a power of ten" {
  capacity = (10.0).powi(each(-6..=19)) * each(1.0 - F64.epsilon(), 1.0, 3.0)
  expect 0.0 < Scale(capacity, 4).flow(1) <= capacity
}

test "a flow is rounded up to a whole number of steps, at any size" {
  expect Scale(512.36, 4).steps_to_reach(16.02) == 161
  expect Scale(512.36, 4).steps_to_reach(24.7) == 247
  expect Scale(54321.0, 4).steps_to_reach(15.0) == 2
  expect Scale(1e10, 4).steps_to_reach(1e-6) == 1
  expect Scale(1e-6, 4).flow(Scale(1e-6, 4).steps_to_reach(1e9)) == 1e9
}

test "a flow that's written on a step stays there, and the least bit more goes up" {
  scale = Scale(each(0.005, 5.0, 50.0, 500.0, 50000.0), 4)
  for step in 1..=10_000 {
    written = scale.flow(step).to_fixed(scale.places()).to_float() else panic("it's a number")
    expect scale.steps_to_reach(written) == step
    expect scale.steps_to_reach(F64.from_bits(written.bits() + 1)) == step + 1
  }
}

fn outline(station: Station) -> List<(Int, Int, List<Int>)> {
  planner = Planner(station)
  stages(planner, Scale(planner.capacity(), 3))
    .map(it => (it.first_step, it.last_step, it.last.running))
}

test "the fixed pump takes over only where it ties, and then both run" {
  expect outline(level_station([fixed_pump("A"), adjustable_pump("B")]))
    == [(1, 99, [1]), (100, 100, [0]), (101, 200, [0, 1])]
}

test "a station that can deliver nothing has no stages" {
  expect outline(level_station([fixed_pump("A")], 1)).is_empty()
  expect outline(Station { ..level_station([fixed_pump("A")]), lift: 70.0 }).is_empty()
}

test "each step's stage is what trying every combination gives" (drawn: DrawnStation) {
  set_time_limit(120s)
  planner = Planner(drawn.station())
  scale = Scale(planner.capacity(), 2)
  var step = 1
  for stage in stages(planner, scale) {
    while step <= stage.last_step {
      expect planner.best(scale.flow(step))?.running == stage.first.running
      step += 1
    }
  }

  expect planner.best(scale.flow(step)) is none
}
