import random
import ./controller_model { Row }
import ./samples { DrawnStation, Staged, curved_pump, fixed_pump, level_station }
import ./sequence
import ./station { Station }

// The steps, and so the deadband, are whole m³/h.
fn follow_at(station: Station, deadband: Int, demands: [F64], delay: Size) -> List<Response> {
  Staged { planner, scale, table } = Staged(station, 3)
  follow(planner, scale, sequence.stages(planner, scale, table, deadband), demands, delay)
}

// The stages are 1 to 100, 70 to 200 and 170 to 300 m³/h, with one, two and three pumps.
fn responses_to(demands: [F64], delay: Size = 0) -> List<Response> {
  station = level_station([fixed_pump("A"), fixed_pump("B"), fixed_pump("C")])
  follow_at(station, 30, demands, delay)
}

fn stages_for(demands: [F64]) -> List<Int> { responses_to(demands).map(each => each.at + 1) }

test "the controller stays in its stage at both ends, and moves just past them" {
  expect stages_for([100.0, 100.01, 100.0, 70.0, 69.99, 70.0, 100.0]) == [1, 2, 2, 2, 1, 1, 1]
}

test "it passes through as many stages as it has to, and stops in the first that fits" {
  expect stages_for([300.0, 80.0, 300.0, 10.0, 180.0]) == [3, 2, 3, 1, 2]
}

test "below the first step it's in stage 1, and only a demand of 0 runs no pumps" {
  expect responses_to([250.0, 0.0, 80.0, 250.0, 0.5])
      .map(each => (each.at + 1, each.advice.plan.running))
    == [(3, [0, 1, 2]), (1, []), (1, [0]), (3, [0, 1, 2]), (1, [0])]
}

test "each pump that comes on is a start, and one that stays on isn't" {
  plans = responses_to([150.0, 80.0, 250.0, 10.0, 0.0, 10.0]).map(each => each.advice.plan)
  expect starts(plans) == 2 + 0 + 1 + 0 + 0 + 1
  expect starts([]) == 0
}

test "a stopped station counts toward the average power" {
  plans = responses_to([100.0, 0.0]).map(each => each.advice.plan)
  expect average_power(plans) == plans[0].power / 2.0
}

// Each row's stage, with a "w" if it waited.
fn trail(responses: [Response]) -> Text {
  responses.map(each => "{each.at + 1}{if each.wait is none { "" } else { "w" }}").join(" ")
}

test "it waits for as many rows as the delay, and then moves as far as that row takes it" {
  expect trail(responses_to([250.0, 150.0, 150.0, 10.0], 2)) == "3 3w 3w 1"
  expect trail(responses_to([250.0, 10.0, 10.0, 150.0], 2)) == "3 3w 3w 2"
}

test "a row that isn't outside clears the count, and so does a move" {
  expect trail(responses_to([250.0, 10.0, 170.0, 10.0, 10.0], 1)) == "3 3w 3 3w 1"
  expect trail(responses_to([250.0, 150.0, 150.0, 10.0, 10.0], 1)) == "3 3w 2 2w 1"
}

test "the first row never waits, and nor does a demand of 0" {
  expect trail(responses_to([250.0, 10.0, 0.0, 0.5], 9)) == "3 3w 1 1"
}

test "it moves at once if its pumps can't meet the demand, and that clears the count" {
  expect trail(responses_to([10.0, 100.01, 10.0, 250.0, 10.0, 10.0], 1)) == "1 2 2w 3 3w 1"
}

// The stages are 1 to 46, 42 to 88 and 84 to 240 m³/h, and their pumps reach 60, 120 and 240.
fn with_headroom(demands: [F64], delay: Size) -> List<Response> {
  pumps = [
    curved_pump("S", 60.0, 45.0),
    curved_pump("M", 120.0, 65.0),
    curved_pump("L", 240.0, 95.0),
  ]
  follow_at(level_station(pumps, 2), 4, demands, delay)
}

test "above its stage, it waits for just the demands that its pumps can meet" {
  responses = with_headroom([10.0, 55.0, 59.99, 60.01], 9)
  expect trail(responses) == "1 1w 1w 2"
  expect responses[1..].map(each => (each.advice.plan.running, each.advice.plan.flow))
    == [([0], 55.0), ([0], 59.99), ([1], 60.01)]
}

test "a row that's outside on the other side is the first of a new count" {
  expect trail(with_headroom([60.0, 10.0, 10.0, 110.0, 110.0, 110.0], 2)) == "2 2w 2w 2w 2w 3"
  expect trail(with_headroom([60.0, 110.0, 10.0, 110.0, 10.0, 10.0], 1)) == "2 2w 2w 2w 2w 1"
}

test "it follows the demands as the model does" (drawn: DrawnStation, part: u8, seed: u16) {
  set_time_limit(120s)
  Staged { planner, scale, table } = Staged(drawn.station(), 2)
  top = table.last()?.last_step else return
  deadband = 1 + Int(part) % 8
  stages = sequence.stages(planner, scale, table, deadband)
  modeled = controller_model.sequence(planner, scale, table, deadband)

  // The demand often stays as it was, and is sometimes 0.
  var rng = random.new(u64(seed)), demands = List<F64>(), step = rng.below(top + 1)
  for _ in 0..60 {
    if rng.below(2) == 0 { step = rng.below(top + 1) }
    demands.push(if rng.below(20) == 0 { 0.0 } else { scale.flow(step) })
  }

  for delay in 0..4 {
    responses = follow(planner, scale, stages, demands, delay)
    expect responses.map(each => Row { at: each.at, has_waited: each.wait is not none })
      == controller_model.follow(planner, scale, modeled, demands, delay)
  }
}

test "it turns back only after more than the deadband" (drawn: DrawnStation, part: u8, seed: u16) {
  set_time_limit(120s)
  Staged { planner, scale, table } = Staged(drawn.station(), 2)
  top = table.last()?.last_step else return
  deadband = 1 + Int(part) % 16

  // The demand wanders in half steps, with an occasional leap.
  var rng = random.new(u64(seed)), halves = List<Int>(), half = 0
  for _ in 0..100 {
    stride = if rng.below(8) == 0 { 2 * top } else { 2 * deadband + 1 }
    half = (half + rng.below(2 * stride + 1) - stride).clamp(0, 2 * top)
    halves.push(half)
  }

  demands = halves.map(each => (scale.flow(each / 2) + scale.flow((each + 1) / 2)) / 2.0)
  stages = sequence.stages(planner, scale, table, deadband)
  for delay in [0, 1 + rng.below(3)] {
    var at = 0, direction = 0, changed_at = 0
    for i, response in follow(planner, scale, stages, demands, delay) {
      expect response.advice.plan.flow >= demands[i]
      move = (response.at - at).sign()
      if move == 0 { continue }
      if move == -direction { expect (halves[i] - changed_at) * move > 2 * deadband }
      at = response.at
      direction = move
      changed_at = halves[i]
    }
  }
}
