// What a controller does with the sequence, as the demand changes.
import ./plan { Plan }
import ./planner { Planner }
import ./safety
import ./sequence { Rung }
import ./staging { Scale }

// The rung where the controller settles for a demand, and how it runs the pumps there.
pub data Response { at: Int, plan: Plan }

// Takes the demands in order, starting from the first rung. None may be above the top of the last.
pub fn follow(planner: Planner, scale: Scale, rungs: [Rung], demands: [F64]) -> List<Response> {
  var responses = List<Response>()
  for demand in demands {
    at = settle(scale, rungs, responses.last()?.at else 0, demand)
    responses.push(Response { at, plan: plan_at(planner, rungs[at], demand) })
  }

  responses
}

fn settle(scale: Scale, rungs: [Rung], start: Int, demand: F64) -> Int {
  var at = start
  while demand > scale.flow(rungs[at].band.last_tick) { at += 1 }
  while at > 0 and demand < scale.flow(rungs[at].first_tick) { at -= 1 }
  at
}

fn plan_at(planner: Planner, rung: Rung, demand: F64) -> Plan {
  if demand != 0.0 { return rung.band.plan_for(planner, demand) }

  station = planner.station
  idle = Plan { flow: 0.0, head: station.outlet_head(0.0), running: [], duties: [], power: 0.0 }
  if not safety.is_sound(station, demand, idle) { panic("running no pumps failed its check") }
  idle
}

// How many times a pump runs in a plan and didn't in the one before. Every pump is off at first.
pub fn starts(plans: [Plan]) -> Int {
  var count = 0
  for i, plan in plans {
    count += plan.running.count(at => i == 0 or not plans[i - 1].running.has(at))
  }

  count
}

pub fn average_power(plans: [Plan]) -> F64 {
  require not plans.is_empty()

  plans.sum(plan => F64(plan.power)) / F64(plans.size)
}
