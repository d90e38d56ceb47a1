// Drops the staging table's narrow stages, and gives their flows to their neighbors.
import ./choice
import ./plan { Plan }
import ./planner { Planner }
import ./safety
import ./staging { Scale, Stage }

// A stage without its first step. It starts after the band below, so a list of them has no gaps,
// and the flows of one that's removed go to the band above.
pub data Band {
  candidate: Int,  // A position in the planner's candidates.
  last_step: Int,
  last: Plan,
}

// The band's plan is for its own pumps, and has passed the check for its last step.
pub spec fn Band.is_met(self, planner: Planner, scale: Scale) -> Bool {
  0 <= @candidate < planner.candidates.size
    and planner.candidates[@candidate].running == @last.running
    and safety.is_sound(planner.station, scale.flow(@last_step), @last)
}

// The pumps' cheapest plan for at least `flow`. If the search finds none, the plan for the top of
// the band delivers enough.
pub fn Band.plan_for(self, planner: Planner, flow: F64) -> Plan {
  require flow <= @last.flow
  claim result.flow >= flow
  claim every scale: Scale {
    if @is_met(planner, scale) {
      result.running == @last.running and safety.is_sound(planner.station, flow, result)
    }
  }

  planner.candidates[@candidate].cheapest(planner.station, flow) else @last
}

// The plan for the top of the band delivers enough, or the search finds one that does.
pub spec fn Band.can_meet(self, planner: Planner, flow: F64) -> Bool {
  flow <= @last.flow or planner.candidates[@candidate].cheapest(planner.station, flow) is not none
}

// Like `plan_for`, for a flow that may be above the band, or none if the pumps can't meet it.
pub fn Band.try_plan_for(self, planner: Planner, flow: F64) -> Plan? {
  claim (result is not none) == @can_meet(planner, flow)
  claim every scale: Scale {
    if @is_met(planner, scale) and result is some(plan) {
      plan.running == @last.running and safety.is_sound(planner.station, flow, plan)
    }
  }

  if flow <= @last.flow { return @plan_for(planner, flow) }
  planner.candidates[@candidate].cheapest(planner.station, flow)
}

// The same pumps up to `step`, or none if they can't meet it.
pub fn Band.up_to(self, planner: Planner, scale: Scale, step: Int) -> Band? {
  claim (result is none)
    == (planner.candidates[@candidate].cheapest(planner.station, scale.flow(step)) is none)
  claim if result is some(band) {
    band.candidate == @candidate and band.last_step == step and band.is_met(planner, scale)
  }

  last = try planner.candidates[@candidate].cheapest(planner.station, scale.flow(step))
  Band { candidate: @candidate, last_step: step, last }
}

// The stages follow one another from the first step, and each has a checked plan for its last.
pub spec fn is_table(stages: [Stage], planner: Planner, scale: Scale) -> Bool {
  (every stage in stages {
    1 <= stage.last_step
      and safety.is_sound(planner.station, scale.flow(stage.last_step), stage.last)
  }) and every i in 1..stages.size { stages[i - 1].last_step < stages[i].last_step }
}

spec fn is_narrow(bands: [Band], at: Int, deadband: Int) -> Bool {
  from = (bands.get(at - 1)?.last_step else 0) + 1
  bands.get(at) is some(band) and band.last_step < from + deadband
}

// What's left of the stages once no narrow one can be dropped. The deadband is in steps.
pub fn without_narrow(
  planner: Planner,
  scale: Scale,
  stages: [Stage],
  deadband: Int,
) -> List<Band> {
  proved require is_table(stages, planner, scale)
  claim result.last()?.last_step == stages.last()?.last_step
  claim every band in result { band.last_step >= 1 and band.is_met(planner, scale) }
  claim every i in 1..result.size { result[i - 1].last_step < result[i].last_step }

  // Only the last can be narrow, and only if it's alone or the pumps below can't meet its top.
  claim every i in 0..result.size - 1 { not is_narrow(result, i, deadband) }
  claim if result.size > 1 and is_narrow(result, result.size - 1, deadband) {
    result[result.size - 2].up_to(planner, scale, result[result.size - 1].last_step) is none
  }

  var bands = stages.map(stage => band_for(planner, stage))
  while bands.size > 1 {
    invariant bands.last()?.last_step == stages.last()?.last_step
    invariant every band in bands { band.last_step >= 1 and band.is_met(planner, scale) }
    invariant every i in 1..bands.size { bands[i - 1].last_step < bands[i].last_step }

    top = bands.size - 1

    // Pumps that meet the top flow meet all those below it.
    takeover = bands[top - 1].up_to(planner, scale, bands[top].last_step)
    at = narrowest(bands, if takeover is none { top } else { bands.size })
    if width(bands, at) >= deadband { break }

    if at == 0 {
      bands.remove(at)
    } else if at == top {
      bands[at - 1] = takeover else panic("the last band is only chosen if it can be taken over")
      bands.remove(at)
    } else if bands[at - 1].candidate == bands[at + 1].candidate {
      bands.remove_range(at - 1, at + 1)
    } else {
      bands[at - 1] = grown(planner, scale, bands[at - 1], bands[at].last_step, bands[at + 1])
      bands.remove(at)
    }
  }

  bands
}

fn band_for(planner: Planner, stage: Stage) -> Band {
  candidate = planner.candidates.find_where(each => each.running == stage.last.running)
    else panic("a stage's pumps are a candidate")
  Band { candidate, last_step: stage.last_step, last: stage.last }
}

// How many steps a band's "Up to" is above its "From".
fn width(bands: [Band], at: Int) -> Int {
  bands[at].last_step - if at == 0 { 1 } else { bands[at - 1].last_step + 1 }
}

// The narrowest of the first `count` bands, and the lowest among equals.
fn narrowest(bands: [Band], count: Int) -> Int {
  require 1 <= count <= bands.size
  claim 0 <= result < count
  claim every at in 0..count { width(bands, result) <= width(bands, at) }
  claim every at in 0..result { width(bands, result) < width(bands, at) }

  var found = 0
  for at in 1..count {
    if width(bands, at) < width(bands, found) { found = at }
  }

  found
}

// The band below takes steps as far as `most`, for as long as it wins them against the band above.
fn grown(planner: Planner, scale: Scale, below: Band, most: Int, above: Band) -> Band {
  proved require below.is_met(planner, scale), below.last_step <= most
  claim result.is_met(planner, scale) and below.last_step <= result.last_step <= most

  var band = below
  while band.last_step < most {
    next = band.up_to(planner, scale, band.last_step + 1) else break
    if not wins_last_step(planner, scale, next, above) { break }
    band = next
  }

  band
}

fn wins_last_step(planner: Planner, scale: Scale, band: Band, rival: Band) -> Bool {
  flow = scale.flow(band.last_step)
  other = rival.plan_for(planner, flow)

  // A tie between as many pumps goes by the order of the candidates.
  plans = if band.candidate < rival.candidate { [band.last, other] } else { [other, band.last] }
  choice.decide(planner.station, flow, plans)?.running == band.last.running
}
