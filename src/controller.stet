// What a controller does with the sequence, as the demand changes. The spec functions that its
// claims name are in controller_rules.stet.
part controller_rules

import ./advice { Advice }
import ./plan { Plan }
import ./planner { Planner }
import ./repeats { Memo }
import ./safety
import ./sequence { ControllerStage }
import ./staging { Scale }

// Where a demand is, if it's outside the controller's stage.
pub type Side = below | above

// The controller has kept its stage for this many demands in a row, all on one side of it.
pub data Wait { side: Side, rows: Size }

// The stage that the controller is in for a demand, and how it runs the pumps there.
pub data Response { at: Int, advice: Advice, wait: Wait? }

// Takes the demands in order, starting from the first stage. None may be above the top of the last.
pub fn follow(
  planner: Planner,
  scale: Scale,
  stages: [ControllerStage],
  demands: [F64],
  delay: Size = 0,
) -> List<Response> {
  proved require every stage in stages { stage.top.is_met(planner, scale) }
  claim result.size == demands.size
  claim every i, response in result {
    had_to_move(scale, stages, stage_before(result, i), response.at, demands[i])
  }

  claim if has_no_gaps(scale, stages) {
    every i, response in result {
      keeps_time(planner, scale, stages, delay, result.get(i - 1), demands[i], response)
    }
  }

  // Even a response that waits delivers its demand.
  claim every i, response in result {
    delivers(planner, stages[response.at], demands[i], response.advice)
  }

  // A stage always has the same advice for a demand.
  claim every i, response in result {
    identical(advice_at(planner, stages[response.at], demands[i]), some(response.advice))
  }

  var responses = List<Response>(), memos = List.filled(stages.size, Memo<Advice?>())
  for at, demand in demands {
    invariant are_memos_for(memos, planner, stages)
    invariant responses.size == at
      and if has_no_gaps(scale, stages) {
        every i, response in responses {
          keeps_time(planner, scale, stages, delay, responses.get(i - 1), demands[i], response)
        }
      }

    responses.push(respond(edit memos, planner, scale, stages, delay, responses.last(), demand))
  }

  responses
}

fn respond(
  edit memos: List<Memo<Advice?>>,
  planner: Planner,
  scale: Scale,
  stages: [ControllerStage],
  delay: Size,
  before: Response?,
  demand: F64,
) -> Response {
  proved require are_memos_for(memos, planner, stages)
  claim are_memos_for(memos, planner, stages)
  claim if has_no_gaps(scale, stages) {
    keeps_time(planner, scale, stages, delay, before, demand, result)
  }

  from = before?.at else 0
  to = settle(scale, stages, from, demand)
  prove if to == from and has_no_gaps(scale, stages) {
    side_of(scale, stages, from, demand) is none
  }

  if before is some(last) and to != from and demand != 0.0 {
    side: Side = if to > from { :above } else { :below }
    prove if has_no_gaps(scale, stages) { side_of(scale, stages, from, demand) == side }
    waited = if last.wait is some(wait) and wait.side == side { wait.rows } else { 0 }

    // It never waits with pumps that can't deliver the demand.
    if waited < delay and recall(edit memos, planner, stages, from, demand) is some(advice) {
      return Response { at: from, advice, wait: Wait { side, rows: waited + 1 } }
    }
  }

  advice = recall(edit memos, planner, stages, to, demand)
    else panic("a stage's pumps meet any demand up to its top")
  Response { at: to, advice, wait: none }
}

// The nearest stage to `start` that the demand isn't outside.
fn settle(scale: Scale, stages: [ControllerStage], start: Int, demand: F64) -> Int {
  require 0 <= start < stages.size
  claim had_to_move(scale, stages, start, result, demand)
  claim if has_no_gaps(scale, stages) { side_of(scale, stages, result, demand) is none }

  var at = start
  while demand > scale.flow(stages[at].top.step) { at += 1 }
  while at > 0 and demand < scale.flow(stages[at].first_step) { at -= 1 }
  at
}

// The same as `advice_at`, but it's worked out only once for a stage and a demand.
fn recall(
  edit memos: List<Memo<Advice?>>,
  planner: Planner,
  stages: [ControllerStage],
  at: Int,
  demand: F64,
) -> Advice? {
  require 0 <= at < stages.size
  proved require are_memos_for(memos, planner, stages)
  claim are_memos_for(memos, planner, stages)
  claim advice_at(planner, stages[at], demand) returns _
    and identical(result, advice_at(planner, stages[at], demand))
  claim if demand != 0.0 {
    (result is not none) == stages[at].top.can_meet(planner, demand)
  }

  memos[at].get(demand, () => advice_at(planner, stages[at], demand))
}

// It's none if the stage's pumps can't meet the demand.
fn advice_at(planner: Planner, stage: ControllerStage, demand: F64) -> Advice? {
  claim every scale: Scale {
    if stage.top.is_met(planner, scale) and result is some(advice) {
      delivers(planner, stage, demand, advice)
    }
  }

  station = planner.station
  if demand != 0.0 {
    return Advice(station, demand, try stage.top.try_plan_for(planner, demand))
  }

  idle = Plan { flow: 0.0, head: station.outlet_head(0.0), running: [], duties: [], power: 0.0 }
  if not safety.is_sound(station, demand, idle) { panic("running no pumps failed its check") }
  Advice(station, demand, idle)
}

// How many times a pump runs in a plan and didn't in the one before. Every pump is off at first.
pub fn starts(plans: [Frozen<Plan>]) -> Int {
  var count = 0
  for i, plan in plans {
    count += plan.running.count(at => i == 0 or not plans[i - 1].running.has(at))
  }

  count
}

pub fn average_power(plans: [Frozen<Plan>]) -> F64 {
  require not plans.is_empty()

  plans.sum(plan => F64(plan.power)) / F64(plans.size)
}
