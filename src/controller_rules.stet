// The controller's rules, and what's proved from them. Nothing here runs.
part of controller

// The stage that the controller is in as it takes demand `i`.
spec fn stage_before(responses: [Response], i: Int) -> Int { responses.get(i - 1)?.at else 0 }

// It went up through only stages that the demand is above, or down through only those it's below.
spec fn had_to_move(
  scale: Scale,
  stages: [ControllerStage],
  from: Int,
  to: Int,
  demand: F64,
) -> Bool {
  0 <= from < stages.size
    and 0 <= to < stages.size
    and (every at in from..to { demand > scale.flow(stages[at].top.step) })
    and every at in to + 1..=from { demand < scale.flow(stages[at].first_step) }
}

// The side of stage `at` that the demand is outside on, if any. Nothing is below the first stage.
spec fn side_of(scale: Scale, stages: [ControllerStage], at: Int, demand: F64) -> Side? {
  stage = try stages.get(at)
  if demand > scale.flow(stage.top.step) { return :above }
  if at > 0 and demand < scale.flow(stage.first_step) { :below } else { none }
}

// The stages overlap in steps, so this holds of their flows too. But the prover can't follow the
// power of ten between the two, so the claims that need it say so.
spec fn has_no_gaps(scale: Scale, stages: [ControllerStage]) -> Bool {
  every i in 1..stages.size {
    scale.flow(stages[i].first_step) <= scale.flow(stages[i - 1].top.step)
  }
}

// How many rows the controller has just waited for on this side.
spec fn rows_waited(before: Response?, side: Side) -> Int {
  if before?.wait is some(wait) and wait.side == side { wait.rows } else { 0 }
}

// A demand that's outside waits, and is counted, until the delay is used up. But the first doesn't,
// nor one of 0, nor one that the pumps can't meet. Any other ends in a stage that it isn't outside.
spec fn keeps_time(
  planner: Planner,
  scale: Scale,
  stages: [ControllerStage],
  delay: Int,
  before: Response?,
  demand: F64,
  response: Response,
) -> Bool {
  if before is some(last)
      and side_of(scale, stages, last.at, demand) is some(side)
      and rows_waited(before, side) < delay
      and demand != 0.0
      and stages[last.at].top.can_meet(planner, demand) {
    response.at == last.at
      and response.wait is some(wait)
      and wait.side == side
      and wait.rows == rows_waited(before, side) + 1
  } else {
    response.wait is none and side_of(scale, stages, response.at, demand) is none
  }
}

// The advice runs all the stage's pumps, or none for a demand of 0, and meets the demand safely.
spec fn delivers(planner: Planner, stage: ControllerStage, demand: F64, advice: Advice) -> Bool {
  safety.is_sound(planner.station, demand, advice.plan)
    and advice.is_safe(planner.station, demand)
    and if demand == 0.0 {
      advice.plan.running.is_empty()
    } else {
      advice.plan.running == stage.top.plan.running
    }
}

// There's a memo of `advice_at` for each stage.
spec fn are_memos_for(memos: [Memo<Advice?>], planner: Planner, stages: [ControllerStage]) -> Bool {
  memos.size == stages.size and every at, memo in memos {
    memo.all((demand, advice) => {
      advice_at(planner, stages[at], demand) returns _
        and identical(advice, advice_at(planner, stages[at], demand))
    })
  }
}

// Two steps that are a whole deadband apart lie strictly between the demands.
spec fn is_past_deadband(scale: Scale, deadband: Int, low: F64, high: F64) -> Bool {
  any step in deadband..=Int.max_value() {
    low < scale.flow(step - deadband) and scale.flow(step) < high
  }
}

// If one demand moves the controller into a stage and another moves it back out the way it came,
// they differ by more than the deadband.
pub proof fn never_hunts(
  planner: Planner,
  scale: Scale,
  stages: [ControllerStage],
  deadband: Int,
  demands: [F64],
  delay: Size,
  i: Int,
  j: Int,
) {
  require sequence.overlap_by(stages, deadband), deadband > 0
  require every stage in stages { stage.first_step >= 1 and stage.top.is_met(planner, scale) }
  require 0 <= i < j < demands.size

  spec responses = follow(planner, scale, stages, demands, delay)
  spec at = responses[i].at
  claim if stage_before(responses, i) < at
      and at == stage_before(responses, j)
      and responses[j].at < at {
    is_past_deadband(scale, deadband, demands[j], demands[i])
  }

  claim if stage_before(responses, i) > at
      and at == stage_before(responses, j)
      and responses[j].at > at {
    is_past_deadband(scale, deadband, demands[i], demands[j])
  }
}

// Each of these responses leaves the controller with the demand on that side of its stage.
spec fn is_left_outside(
  scale: Scale,
  stages: [ControllerStage],
  demands: [F64],
  responses: [Response],
  side: Side,
  first: Int,
  count: Int,
) -> Bool {
  0 <= first
    and first + count <= min(responses.size, demands.size)
    and every i in first..first + count {
      side_of(scale, stages, responses[i].at, demands[i]) == side
    }
}

// The controller is never left outside its stage, on one side, for more rows than the delay. So
// with no delay, it's never left outside at all.
pub proof fn never_sticks(
  planner: Planner,
  scale: Scale,
  stages: [ControllerStage],
  demands: [F64],
  delay: Size,
  side: Side,
  first: Int,
  count: Int,
) {
  require every stage in stages { stage.top.is_met(planner, scale) }
  require has_no_gaps(scale, stages), count > 0

  spec responses = follow(planner, scale, stages, demands, delay)
  claim if is_left_outside(scale, stages, demands, responses, side, first, count) {
    count <= rows_waited(responses[first + count - 1], side) <= delay
  }

  if count > 1 {
    never_sticks(planner, scale, stages, demands, delay, side, first, count - 1)
  }
}
