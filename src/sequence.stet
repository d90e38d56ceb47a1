// The controller's stages. They overlap by the deadband, so that a demand that wavers around a
// switchover doesn't start and stop pumps.
import ./plan { Plan }
import ./planner { Planner }
import ./safety
import ./stage_tops { StageTop }
import ./staging { Scale, Stage }

// A stage of the sequence. It reaches down into the one below, so it has its own first step.
pub data ControllerStage { first_step: Int, top: StageTop }

// Each stage starts a whole deadband under the top of the one below.
pub spec fn overlap_by(stages: [ControllerStage], deadband: Int) -> Bool {
  every i in 1..stages.size { stages[i].first_step == stages[i - 1].top.step - deadband }
}

// The stages that are left of the table, made to overlap. The deadband is in steps.
pub fn stages(
  planner: Planner,
  scale: Scale,
  table: [Stage],
  deadband: Int,
) -> List<ControllerStage> {
  require deadband > 0
  proved require stage_tops.is_table(table, planner, scale)

  // They cover the table from its first step to its last, with no gap, and each goes higher.
  claim if result.size > 0 { result[0].first_step == 1 }
  claim result.last()?.top.step == table.last()?.last_step
  claim overlap_by(result, deadband)
  claim every i in 1..result.size { result[i - 1].top.step < result[i].top.step }
  claim every stage in result {
    1 <= stage.first_step <= stage.top.step and stage.top.is_met(planner, scale)
  }

  // There's one for each stage that's left, with its pumps, and at most half the deadband higher.
  spec kept = stage_tops.without_narrow(planner, scale, table, deadband)
  claim result.size == kept.size and every i, stage in result {
    stage.top.candidate == kept[i].candidate and 0 <= stage.top.step - kept[i].step <= deadband / 2
  }

  wide = stage_tops.without_narrow(planner, scale, table, deadband)
  var found = List<ControllerStage>()
  for at, top in wide {
    invariant found.size == at and every i, stage in found {
      stage.top.candidate == wide[i].candidate
        and 0 <= stage.top.step - wide[i].step <= deadband / 2
        and if i == wide.size - 1 {
          stage.top.step == wide[i].step
        } else {
          stage.top.step < wide[i + 1].step
        }
    }

    rise = if at == wide.size - 1 { 0 } else { deadband / 2 }
    found.push(ControllerStage {
      first_step: if found.last() is some(below) { below.top.step - deadband } else { 1 },
      top: raised(planner, scale, top, top.step + rise),
    })
  }

  found
}

// The stage goes on as far as `most`, or the last step that its pumps can meet.
fn raised(planner: Planner, scale: Scale, start: StageTop, most: Int) -> StageTop {
  proved require start.is_met(planner, scale), start.step <= most
  claim result.candidate == start.candidate
  claim result.is_met(planner, scale) and start.step <= result.step <= most
  claim every step in start.step + 1..=result.step { start.up_to(planner, scale, step) is not none }
  claim result.step == most or start.up_to(planner, scale, result.step + 1) is none

  var top = start
  while top.step < most { top = top.up_to(planner, scale, top.step + 1) else break }

  top
}

// A stage's pumps can deliver any flow up to its top, within their limits and with the standby off.
pub proof fn every_flow_is_delivered(
  planner: Planner,
  scale: Scale,
  stage: ControllerStage,
  flow: F64,
) {
  require stage.top.is_met(planner, scale), flow <= scale.flow(stage.top.step)
  claim any plan: Plan {
    plan.running == stage.top.plan.running
      and plan.flow >= flow
      and safety.is_sound(planner.station, plan.flow, plan)
      and safety.keeps_limits(planner.station, plan)
  }
}

// The stage as a table shows it, with the plans for its two ends.
pub fn ControllerStage.with_plans(self, planner: Planner, scale: Scale) -> Stage {
  claim result.first_step == @first_step and result.last_step == @top.step
  claim if @top.is_met(planner, scale) {
    result.first.running == @top.plan.running
      and result.last.running == @top.plan.running
      and safety.is_sound(planner.station, scale.flow(@first_step), result.first)
      and safety.is_sound(planner.station, scale.flow(@top.step), result.last)
  }

  Stage {
    first_step: @first_step,
    last_step: @top.step,
    first: @top.plan_for(planner, scale.flow(@first_step)),
    last: @top.plan_for(planner, scale.flow(@top.step)),
  }
}
