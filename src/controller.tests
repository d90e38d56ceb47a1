import random
import ./samples { DrawnStation, fixed_pump, level_station }
import ./sequence
import ./staging

// The stages are 1 to 100, 70 to 200 and 170 to 300 m³/h, with one, two and three pumps.
fn responses_to(demands: [F64]) -> List<Response> {
  planner = Planner(level_station([fixed_pump("A"), fixed_pump("B"), fixed_pump("C")]))
  scale = Scale(100.0, 3)
  follow(
    planner,
    scale,
    sequence.rungs(planner, scale, staging.stages(planner, scale), 30),
    demands,
  )
}

fn stages_for(demands: [F64]) -> List<Int> { responses_to(demands).map(each => each.at + 1) }

test "the controller stays in its stage at both ends, and moves just past them" {
  expect stages_for([100.0, 100.01, 100.0, 70.0, 69.99, 70.0, 100.0]) == [1, 2, 2, 2, 1, 1, 1]
}

test "it passes through as many stages as it has to, and stops in the first that fits" {
  expect stages_for([300.0, 80.0, 300.0, 10.0, 180.0]) == [3, 2, 3, 1, 2]
}

test "below the first step it's in stage 1, and only a demand of 0 runs no pumps" {
  expect responses_to([250.0, 0.0, 80.0, 250.0, 0.5]).map(each => (each.at + 1, each.plan.running))
    == [(3, [0, 1, 2]), (1, []), (1, [0]), (3, [0, 1, 2]), (1, [0])]
}

test "each pump that comes on is a start, and one that stays on isn't" {
  plans = responses_to([150.0, 80.0, 250.0, 10.0, 0.0, 10.0]).map(each => each.plan)
  expect starts(plans) == 2 + 0 + 1 + 0 + 0 + 1
  expect starts([]) == 0
}

test "a stopped station counts toward the average power" {
  plans = responses_to([100.0, 0.0]).map(each => each.plan)
  expect average_power(plans) == plans[0].power / 2.0
}

test "it turns back only after more than the deadband" (drawn: DrawnStation, part: u8, seed: u16) {
  set_time_limit(120s)
  planner = Planner(drawn.station())
  scale = Scale(planner.capacity(), 2)
  stages = staging.stages(planner, scale)
  top = stages.last()?.last_tick else return
  deadband = 1 + Int(part) % 16

  // The demand wanders in half ticks, with an occasional leap.
  var rng = random.new(u64(seed)), halves = List<Int>(), half = 0
  for _ in 0..100 {
    stride = if rng.below(8) == 0 { 2 * top } else { 2 * deadband + 1 }
    half = (half + rng.below(2 * stride + 1) - stride).clamp(0, 2 * top)
    halves.push(half)
  }

  demands = halves.map(each => (scale.flow(each / 2) + scale.flow((each + 1) / 2)) / 2.0)
  responses = follow(planner, scale, sequence.rungs(planner, scale, stages, deadband), demands)
  var at = 0, direction = 0, changed_at = 0
  for i, response in responses {
    expect response.plan.flow >= demands[i]
    move = (response.at - at).sign()
    if move == 0 { continue }
    if move == -direction { expect (halves[i] - changed_at) * move > 2 * deadband }
    at = response.at
    direction = move
    changed_at = halves[i]
  }
}
