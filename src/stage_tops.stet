// Drops the staging table's narrow stages, and gives their flows to their neighbors.
import ./choice
import ./plan { Plan }
import ./planner { Planner }
import ./safety
import ./staging { Scale, Stage }

// A stage's pumps, its last step and their plan for that step. The stage starts after the one
// below, so a list of tops has no gaps, and the flows of one that's removed go to the stage above.
pub data StageTop {
  candidate: Int,  // A position in the planner's candidates.
  step: Int,
  plan: Plan,
}

// The plan is for the stage's own pumps, and has passed the check for its last step.
pub spec fn StageTop.is_met(self, planner: Planner, scale: Scale) -> Bool {
  0 <= @candidate < planner.candidates.size
    and planner.candidates[@candidate].running == @plan.running
    and safety.is_sound(planner.station, scale.flow(@step), @plan)
}

// The pumps' cheapest plan for at least `flow`. If the search finds none, the plan for the top of
// the stage delivers enough.
pub fn StageTop.plan_for(self, planner: Planner, flow: F64) -> Plan {
  require flow <= @plan.flow
  claim result.flow >= flow
  claim every scale: Scale {
    if @is_met(planner, scale) {
      result.running == @plan.running and safety.is_sound(planner.station, flow, result)
    }
  }

  planner.candidates[@candidate].cheapest(planner.station, flow) else @plan
}

// The plan for the top of the stage delivers enough, or the search finds one that does.
pub spec fn StageTop.can_meet(self, planner: Planner, flow: F64) -> Bool {
  flow <= @plan.flow or planner.candidates[@candidate].cheapest(planner.station, flow) is not none
}

// Like `plan_for`, for a flow that may be above the stage, or none if the pumps can't meet it.
pub fn StageTop.try_plan_for(self, planner: Planner, flow: F64) -> Plan? {
  claim (result is not none) == @can_meet(planner, flow)
  claim every scale: Scale {
    if @is_met(planner, scale) and result is some(plan) {
      plan.running == @plan.running and safety.is_sound(planner.station, flow, plan)
    }
  }

  if flow <= @plan.flow { return @plan_for(planner, flow) }
  planner.candidates[@candidate].cheapest(planner.station, flow)
}

// The same pumps up to `step`, or none if they can't meet it.
pub fn StageTop.up_to(self, planner: Planner, scale: Scale, step: Int) -> StageTop? {
  claim (result is none)
    == (planner.candidates[@candidate].cheapest(planner.station, scale.flow(step)) is none)
  claim if result is some(top) {
    top.candidate == @candidate and top.step == step and top.is_met(planner, scale)
  }

  plan = try planner.candidates[@candidate].cheapest(planner.station, scale.flow(step))
  StageTop { candidate: @candidate, step, plan }
}

// The stages follow one another from the first step, and each has a checked plan for its last.
pub spec fn is_table(stages: [Stage], planner: Planner, scale: Scale) -> Bool {
  (every stage in stages {
    1 <= stage.last_step
      and safety.is_sound(planner.station, scale.flow(stage.last_step), stage.last)
  }) and every i in 1..stages.size { stages[i - 1].last_step < stages[i].last_step }
}

spec fn is_narrow(tops: [StageTop], at: Int, deadband: Int) -> Bool {
  from = (tops.get(at - 1)?.step else 0) + 1
  tops.get(at) is some(top) and top.step < from + deadband
}

// What's left of the stages once no narrow one can be dropped. The deadband is in steps.
pub fn without_narrow(
  planner: Planner,
  scale: Scale,
  stages: [Stage],
  deadband: Int,
) -> List<StageTop> {
  proved require is_table(stages, planner, scale)
  claim result.last()?.step == stages.last()?.last_step
  claim every top in result { top.step >= 1 and top.is_met(planner, scale) }
  claim every i in 1..result.size { result[i - 1].step < result[i].step }

  // Only the last can be narrow, and only if it's alone or the pumps below can't meet its top.
  claim every i in 0..result.size - 1 { not is_narrow(result, i, deadband) }
  claim if result.size > 1 and is_narrow(result, result.size - 1, deadband) {
    result[result.size - 2].up_to(planner, scale, result[result.size - 1].step) is none
  }

  var tops = stages.map(stage => top_of(planner, stage))
  while tops.size > 1 {
    invariant tops.last()?.step == stages.last()?.last_step
    invariant every top in tops { top.step >= 1 and top.is_met(planner, scale) }
    invariant every i in 1..tops.size { tops[i - 1].step < tops[i].step }

    last = tops.size - 1

    // Pumps that meet the top flow meet all those below it.
    takeover = tops[last - 1].up_to(planner, scale, tops[last].step)
    at = narrowest(tops, if takeover is none { last } else { tops.size })
    if width(tops, at) >= deadband { break }

    if at == 0 {
      tops.remove(at)
    } else if at == last {
      tops[at - 1] = takeover else panic("the last stage is only chosen if it can be taken over")
      tops.remove(at)
    } else if tops[at - 1].candidate == tops[at + 1].candidate {
      tops.remove_range(at - 1, at + 1)
    } else {
      tops[at - 1] = grown(planner, scale, tops[at - 1], tops[at].step, tops[at + 1])
      tops.remove(at)
    }
  }

  tops
}

fn top_of(planner: Planner, stage: Stage) -> StageTop {
  candidate = planner.candidates.find_where(each => each.running == stage.last.running)
    else panic("a stage's pumps are a candidate")
  StageTop { candidate, step: stage.last_step, plan: stage.last }
}

// How many steps a stage's "Up to" is above its "From".
fn width(tops: [StageTop], at: Int) -> Int {
  tops[at].step - if at == 0 { 1 } else { tops[at - 1].step + 1 }
}

// The narrowest of the first `count` stages, and the lowest among equals.
fn narrowest(tops: [StageTop], count: Int) -> Int {
  require 1 <= count <= tops.size
  claim 0 <= result < count
  claim every at in 0..count { width(tops, result) <= width(tops, at) }
  claim every at in 0..result { width(tops, result) < width(tops, at) }

  var found = 0
  for at in 1..count {
    if width(tops, at) < width(tops, found) { found = at }
  }

  found
}

// The stage below takes steps as far as `most`, for as long as it wins them against the stage
// above.
fn grown(planner: Planner, scale: Scale, below: StageTop, most: Int, above: StageTop) -> StageTop {
  proved require below.is_met(planner, scale), below.step <= most
  claim result.is_met(planner, scale) and below.step <= result.step <= most

  var top = below
  while top.step < most {
    next = top.up_to(planner, scale, top.step + 1) else break
    if not wins_its_step(planner, scale, next, above) { break }
    top = next
  }

  top
}

fn wins_its_step(planner: Planner, scale: Scale, top: StageTop, rival: StageTop) -> Bool {
  flow = scale.flow(top.step)
  other = rival.plan_for(planner, flow)

  // A tie between as many pumps goes by the order of the candidates.
  plans = if top.candidate < rival.candidate { [top.plan, other] } else { [other, top.plan] }
  choice.decide(planner.station, flow, plans)?.running == top.plan.running
}
