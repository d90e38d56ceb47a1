// What the operator is told to run. Every speed that's printed comes from an Advice.
import ./plan { Plan }
import ./safety
import ./setting
import ./staging { Scale, Stage }
import ./station { Station }

// A plan, and how the station runs at its speeds as they're printed. Rows that repeat share them.
pub data Advice { plan: Frozen<Plan>, set: Frozen<Plan> }

pub fn Advice.new(station: Station, demand: F64, take plan: Plan) -> Advice {
  claim identical(result.plan, plan)
  claim if safety.is_sound(station, demand, plan) { result.is_safe(station, demand) }

  set = setting.rounded(station, demand, plan)
  Advice { plan: Frozen.of(plan), set: Frozen.of(set) }
}

// The printed speeds pass the check, deliver the demand, and do what the plan says.
pub spec fn Advice.is_safe(self, station: Station, demand: F64) -> Bool {
  safety.is_sound(station, demand, @set)
    and safety.keeps_limits(station, @set)
    and @set.flow >= demand
    and setting.stands_for(@set, @plan)
}

// A stage, with the advice for its two ends.
pub data StageAdvice { first_step: Int, last_step: Int, first: Advice, last: Advice }

pub fn StageAdvice.new(station: Station, scale: Scale, stage: Stage) -> StageAdvice {
  StageAdvice {
    first_step: stage.first_step,
    last_step: stage.last_step,
    first: Advice(station, scale.flow(stage.first_step), stage.first),
    last: Advice(station, scale.flow(stage.last_step), stage.last),
  }
}

pub spec fn StageAdvice.is_for(self, stage: Stage) -> Bool {
  @first_step == stage.first_step
    and @last_step == stage.last_step
    and identical(@first.plan, stage.first)
    and identical(@last.plan, stage.last)
}

pub spec fn StageAdvice.is_safe(self, station: Station, scale: Scale) -> Bool {
  @first.is_safe(station, scale.flow(@first_step))
    and @last.is_safe(station, scale.flow(@last_step))
}
