// The controller's stages. They overlap by the deadband, so that a demand that wavers around a
// switchover doesn't start and stop pumps.
import ./bands { Band }
import ./planner { Planner }
import ./plan { Plan }
import ./safety
import ./staging { Scale, Stage }

// A band, and the lowest step at which the controller stays in it.
pub data Rung { first_step: Int, band: Band }

// Each rung starts a whole deadband under the top of the one below.
pub spec fn overlap_by(rungs: [Rung], deadband: Int) -> Bool {
  every i in 1..rungs.size {
    rungs[i].first_step == rungs[i - 1].band.last_step - deadband
  }
}

// The stages that are left of the table, made to overlap. The deadband is in steps.
pub fn rungs(planner: Planner, scale: Scale, stages: [Stage], deadband: Int) -> List<Rung> {
  require deadband > 0
  proved require bands.is_table(stages, planner, scale)

  // They cover the table from its first step to its last, with no gap, and each goes higher.
  claim if result.size > 0 { result[0].first_step == 1 }
  claim result.last()?.band.last_step == stages.last()?.last_step
  claim overlap_by(result, deadband)
  claim every i in 1..result.size { result[i - 1].band.last_step < result[i].band.last_step }
  claim every rung in result {
    1 <= rung.first_step <= rung.band.last_step and rung.band.is_met(planner, scale)
  }

  // There's one for each stage that's left, with its pumps, and at most half the deadband higher.
  spec kept = bands.without_narrow(planner, scale, stages, deadband)
  claim result.size == kept.size and every i, rung in result {
    rung.band.candidate == kept[i].candidate
      and 0 <= rung.band.last_step - kept[i].last_step <= deadband / 2
  }

  wide = bands.without_narrow(planner, scale, stages, deadband)
  var found = List<Rung>()
  for at, band in wide {
    invariant found.size == at and every i, rung in found {
      rung.band.candidate == wide[i].candidate
        and 0 <= rung.band.last_step - wide[i].last_step <= deadband / 2
        and if i == wide.size - 1 {
          rung.band.last_step == wide[i].last_step
        } else {
          rung.band.last_step < wide[i + 1].last_step
        }
    }

    rise = if at == wide.size - 1 { 0 } else { deadband / 2 }
    found.push(Rung {
      first_step: if found.last() is some(below) { below.band.last_step - deadband } else { 1 },
      band: raised(planner, scale, band, band.last_step + rise),
    })
  }

  found
}

// The band goes on as far as `most`, or the last step that its pumps can meet.
fn raised(planner: Planner, scale: Scale, start: Band, most: Int) -> Band {
  proved require start.is_met(planner, scale), start.last_step <= most
  claim result.candidate == start.candidate
  claim result.is_met(planner, scale) and start.last_step <= result.last_step <= most
  claim every step in start.last_step + 1..=result.last_step {
    start.up_to(planner, scale, step) is not none
  }

  claim result.last_step == most or start.up_to(planner, scale, result.last_step + 1) is none

  var band = start
  while band.last_step < most {
    band = band.up_to(planner, scale, band.last_step + 1) else break
  }

  band
}

// A rung's pumps can deliver any flow up to its top, within their limits and with the standby off.
pub proof fn every_flow_is_delivered(planner: Planner, scale: Scale, rung: Rung, flow: F64) {
  require rung.band.is_met(planner, scale), flow <= scale.flow(rung.band.last_step)
  claim any plan: Plan {
    plan.running == rung.band.last.running
      and plan.flow >= flow
      and safety.is_sound(planner.station, plan.flow, plan)
      and safety.keeps_limits(planner.station, plan)
  }
}

// The rung with the plans for its two ends.
pub fn Rung.stage(self, planner: Planner, scale: Scale) -> Stage {
  claim result.first_step == @first_step and result.last_step == @band.last_step
  claim if @band.is_met(planner, scale) {
    result.first.running == @band.last.running
      and result.last.running == @band.last.running
      and safety.is_sound(planner.station, scale.flow(@first_step), result.first)
      and safety.is_sound(planner.station, scale.flow(@band.last_step), result.last)
  }

  Stage {
    first_step: @first_step,
    last_step: @band.last_step,
    first: @band.plan_for(planner, scale.flow(@first_step)),
    last: @band.plan_for(planner, scale.flow(@band.last_step)),
  }
}
