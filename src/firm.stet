// Which flows are *firm*, so that they can still be met after any loss of pumps.
//
// A loss leaves just as many pumps as may run with the standby pumps off. So any combination of
// them is already one of the planner's candidates, and none has to be searched again.
import ./losses
import ./plan { Plan }
import ./planner { Outage, Planner, is_met_without }
import ./repeats
import ./safety
import ./staging { Scale }

pub data Verdict { demand: F64, is_firm: Bool }

// How far the standby covers.
pub data Cover {
  last_step: Int,         // The table's highest that's firm, or 0.
  worst_loss: List<Int>,  // The first of those that leave the fewest steps.
  verdicts: List<Verdict>,
}

pub spec fn is_firm(planner: Planner, flow: F64) -> Bool {
  every lost: List<Int> {
    if losses.is_loss(planner.station, lost) { is_met_without(lost, planner, flow) }
  }
}

// Whichever pumps are lost, up to the standby count, the rest can deliver a firm flow safely.
pub proof fn a_firm_flow_is_delivered(planner: Planner, flow: F64, lost: [Int]) {
  require is_firm(planner, flow), losses.is_within_standby(planner.station, lost)
  claim any plan: Plan {
    plan.flow >= flow
      and (every at in plan.running { not lost.has(at) })
      and safety.is_sound(planner.station, plan.flow, plan)
      and safety.keeps_limits(planner.station, plan)
  }

  losses.part_of_a_loss(planner.station, lost)
}

// The table ends at `top_step`.
pub fn cover(planner: Planner, scale: Scale, top_step: Int, demands: [F64]) -> Cover {
  require top_step >= 0

  // Every step is firm up to the last. The worst loss can't meet the next, if the table has one.
  claim 0 <= result.last_step <= top_step
  claim every step in 1..=result.last_step { is_firm(planner, scale.flow(step)) }
  claim losses.is_loss(planner.station, result.worst_loss)
  claim if result.last_step < top_step {
    not is_met_without(result.worst_loss, planner, scale.flow(result.last_step + 1))
  }

  claim result.verdicts.size == demands.size and every i, verdict in result.verdicts {
    identical(verdict.demand, demands[i]) and verdict.is_firm == is_firm(planner, demands[i])
  }

  outages = losses.all(planner.station).map(lost => Outage(planner, lost))
  var last_step = top_step, worst = 0
  for at, outage in outages {
    invariant every done in outages[..at] {
      every step in 1..=last_step { is_met_without(done.lost, planner, scale.flow(step)) }
    }

    steps = steps_left(outage, planner, scale, last_step)
    if steps < last_step {
      last_step = steps
      worst = at
    }
  }

  verdicts =
    repeats.map(demands, demand => Verdict { demand, is_firm: all_meet(outages, planner, demand) })
  Cover { last_step, worst_loss: outages[worst].lost, verdicts }
}

// There's an outage for every loss, and for nothing else.
spec fn are_complete(outages: [Outage], planner: Planner) -> Bool {
  (every outage in outages {
    losses.is_loss(planner.station, outage.lost) and outage.is_for(planner)
  })
    and every lost: List<Int> {
      if losses.is_loss(planner.station, lost) {
        any outage in outages { outage.lost == lost }
      }
    }
}

fn all_meet(outages: [Outage], planner: Planner, flow: F64) -> Bool {
  claim if are_complete(outages, planner) { result == is_firm(planner, flow) }

  outages.all(outage => outage.meets(planner, flow))
}

// How many of the table's steps are still met, counting no further than `most`.
fn steps_left(outage: Outage, planner: Planner, scale: Scale, most: Int) -> Int {
  proved require most >= 0, outage.is_for(planner)
  claim 0 <= result <= most
  claim every step in 1..=result { is_met_without(outage.lost, planner, scale.flow(step)) }
  claim if result < most {
    not is_met_without(outage.lost, planner, scale.flow(result + 1))
  }

  var steps = 0
  while steps < most and outage.meets(planner, scale.flow(steps + 1)) { steps += 1 }
  steps
}
