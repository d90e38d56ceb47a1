// The last check of a plan before anyone sees it. It works from the station's curves and the
// plan's own figures, and trusts nothing that the search did.
import ./combinations
import ./plan { Plan }
import ./pump { Duty, Pump }
import ./station { Station }

// The fraction by which solved flows and heads may be off. The operator's limits get no such room.
const tolerance = 1e-6

// The operator's rules for a plan.
pub spec fn keeps_limits(station: Station, plan: Plan) -> Bool {
  combinations.is_allowed(station, plan.running)
    and plan.duties.size == plan.running.size
    and every i, at in plan.running {
      plan.duties[i].flow >= station.pumps[at].min_flow
        and station.pumps[at].min_speed <= plan.duties[i].speed <= station.pumps[at].max_speed
    }
}

pub fn is_sound(station: Station, demand: F64, plan: Plan) -> Bool {
  claim if result { keeps_limits(station, plan) and plan.flow >= demand }

  if plan.duties.size != plan.running.size { return false }
  if plan.running.size > combinations.most_running(station) { return false }
  for i, at in plan.running {
    pump = station.pumps.get(at) else return false
    if pump.is_out_of_service or (i > 0 and plan.running[i - 1] >= at) { return false }
    duty = plan.duties[i]
    if not (duty.flow >= pump.min_flow and pump.min_speed <= duty.speed <= pump.max_speed) {
      return false
    }
  }

  plan.flow >= demand and is_balanced(station, plan)
}

// The pumps' flows add up, and each pump makes the head that the main needs for that flow.
fn is_balanced(station: Station, plan: Plan) -> Bool {
  (plan.duties.sum(duty => duty.flow) - plan.flow).abs() <= tolerance * plan.flow
    and plan.head == station.outlet_head(plan.flow)
    and every i, at in plan.running { is_on_curve(station.pumps[at], plan.duties[i], plan.head) }
}

// The curve has to pass close by in flow or in head, since it may be very steep or very flat.
fn is_on_curve(pump: Pump, duty: Duty, head: F64) -> Bool {
  ratio = duty.speed / 100.0
  charted = pump.charted_flows()
  low = max(duty.flow / ratio * (1.0 - tolerance), charted.low)
  high = min(duty.flow / ratio * (1.0 + tolerance), charted.high)
  low <= high
    and ratio * ratio * pump.head.at(low) >= head * (1.0 - tolerance)
    and ratio * ratio * pump.head.at(high) <= head * (1.0 + tolerance)
}
