// The controller's stages. They overlap by the deadband, so that a demand that wavers around a
// switchover doesn't start and stop pumps.
import ./bands { Band }
import ./planner { Planner }
import ./plan { Plan }
import ./safety
import ./staging { Scale, Stage }

// A band, and the lowest tick at which the controller stays in it.
pub data Rung { first_tick: Int, band: Band }

// Each rung starts a whole deadband under the top of the one below.
pub spec fn overlap_by(rungs: [Rung], deadband: Int) -> Bool {
  every i in 1..rungs.size {
    rungs[i].first_tick == rungs[i - 1].band.last_tick - deadband
  }
}

// The stages that are left of the table, made to overlap. The deadband is in ticks.
pub fn rungs(planner: Planner, scale: Scale, stages: [Stage], deadband: Int) -> List<Rung> {
  require deadband > 0
  proved require bands.is_table(stages, planner, scale)

  // They cover the table from its first tick to its last, with no gap, and each goes higher.
  claim if result.size > 0 { result[0].first_tick == 1 }
  claim result.last()?.band.last_tick == stages.last()?.last_tick
  claim overlap_by(result, deadband)
  claim every i in 1..result.size { result[i - 1].band.last_tick < result[i].band.last_tick }
  claim every rung in result {
    1 <= rung.first_tick <= rung.band.last_tick and rung.band.is_met(planner, scale)
  }

  // There's one for each stage that's left, with its pumps, and at most half the deadband higher.
  spec kept = bands.without_narrow(planner, scale, stages, deadband)
  claim result.size == kept.size and every i, rung in result {
    rung.band.candidate == kept[i].candidate
      and 0 <= rung.band.last_tick - kept[i].last_tick <= deadband / 2
  }

  wide = bands.without_narrow(planner, scale, stages, deadband)
  var found = List<Rung>()
  for at, band in wide {
    invariant found.size == at and every i, rung in found {
      rung.band.candidate == wide[i].candidate
        and 0 <= rung.band.last_tick - wide[i].last_tick <= deadband / 2
        and if i == wide.size - 1 {
          rung.band.last_tick == wide[i].last_tick
        } else {
          rung.band.last_tick < wide[i + 1].last_tick
        }
    }

    rise = if at == wide.size - 1 { 0 } else { deadband / 2 }
    found.push(Rung {
      first_tick: if found.last() is some(below) { below.band.last_tick - deadband } else { 1 },
      band: raised(planner, scale, band, band.last_tick + rise),
    })
  }

  found
}

// The band goes on as far as `most`, or the last tick that its pumps can meet.
fn raised(planner: Planner, scale: Scale, start: Band, most: Int) -> Band {
  proved require start.is_met(planner, scale), start.last_tick <= most
  claim result.candidate == start.candidate
  claim result.is_met(planner, scale) and start.last_tick <= result.last_tick <= most
  claim every tick in start.last_tick + 1..=result.last_tick {
    start.up_to(planner, scale, tick) is not none
  }

  claim result.last_tick == most or start.up_to(planner, scale, result.last_tick + 1) is none

  var band = start
  while band.last_tick < most {
    band = band.up_to(planner, scale, band.last_tick + 1) else break
  }

  band
}

// A rung's pumps can deliver any flow up to its top, within their limits and with the standby off.
pub proof fn every_flow_is_delivered(planner: Planner, scale: Scale, rung: Rung, flow: F64) {
  require rung.band.is_met(planner, scale), flow <= scale.flow(rung.band.last_tick)
  claim any plan: Plan {
    plan.running == rung.band.last.running
      and plan.flow >= flow
      and safety.is_sound(planner.station, plan.flow, plan)
      and safety.keeps_limits(planner.station, plan)
  }
}

// The rung with the plans for its two ends.
pub fn Rung.stage(self, planner: Planner, scale: Scale) -> Stage {
  claim result.first_tick == @first_tick and result.last_tick == @band.last_tick
  claim if @band.is_met(planner, scale) {
    result.first.running == @band.last.running
      and result.last.running == @band.last.running
      and safety.is_sound(planner.station, scale.flow(@first_tick), result.first)
      and safety.is_sound(planner.station, scale.flow(@band.last_tick), result.last)
  }

  Stage {
    first_tick: @first_tick,
    last_tick: @band.last_tick,
    first: @band.plan_for(planner, scale.flow(@first_tick)),
    last: @band.plan_for(planner, scale.flow(@band.last_tick)),
  }
}
