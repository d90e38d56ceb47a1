// The check of a plan before it's compared or shown. It works from the station's curves and the
// plan's own figures, and trusts nothing that the search did.
import ./combinations
import ./plan { Plan }
import ./pump { Duty, Pump, Range }
import ./station { Station }

// The fraction by which solved figures may be off. The operator's limits get no such room.
const tolerance = 1e-6

// The operator's rules for a plan.
pub spec fn keeps_limits(station: Station, plan: Plan) -> Bool {
  combinations.is_allowed(station, plan.running)
    and plan.duties.size == plan.running.size
    and every i, at in plan.running {
      plan.duties[i].flow >= station.pumps[at].min_flow
        and station.pumps[at].min_speed <= plan.duties[i].speed <= station.pumps[at].max_speed
    }
}

pub fn is_sound(station: Station, demand: F64, plan: Plan) -> Bool {
  claim if result { keeps_limits(station, plan) and plan.flow >= demand }
  claim if result {
    is_balanced(station, plan) and is_rightly_costed(station, plan)
  }

  plan.flow >= demand and can_run(station, plan)
}

// This takes no demand, so a plan that's sound for one is sound for any other that it reaches.
fn can_run(station: Station, plan: Plan) -> Bool {
  claim if result {
    keeps_limits(station, plan) and is_balanced(station, plan) and is_rightly_costed(station, plan)
  }

  if plan.duties.size != plan.running.size { return false }
  if plan.running.size > combinations.most_running(station) { return false }
  for i, at in plan.running {
    pump = station.pumps.get(at) else return false
    if pump.is_out_of_service or (i > 0 and plan.running[i - 1] >= at) { return false }
    duty = plan.duties[i]
    if not (duty.flow >= pump.min_flow and pump.min_speed <= duty.speed <= pump.max_speed) {
      return false
    }
  }

  is_balanced(station, plan) and is_rightly_costed(station, plan)
}

// The pumps' flows add up, and each pump makes the head that the main needs for that flow.
fn is_balanced(station: Station, plan: Plan) -> Bool {
  is_close(plan.duties.sum(duty => duty.flow), plan.flow)
    and plan.head == station.outlet_head(plan.flow)
    and every i, at in plan.running { is_on_curve(station.pumps[at], plan.duties[i], plan.head) }
}

// The choice among plans rests on these figures, so one that's too high is as bad as one too low.
fn is_rightly_costed(station: Station, plan: Plan) -> Bool {
  is_close(plan.duties.sum(duty => duty.power), plan.power) and every i, at in plan.running {
    has_charted_efficiency(station.pumps[at], plan.duties[i])
      and has_right_power(plan.duties[i], plan.head)
  }
}

fn is_close(actual: F64, expected: F64) -> Bool {
  (actual - expected).abs() <= tolerance * expected
}

// The flows on the datasheet that a duty may come from. A curve has to pass close by in flow or in
// value, since it may be very steep or very flat.
fn rated_flows_near(pump: Pump, duty: Duty) -> Range {
  rated_flow = duty.flow / (duty.speed / 100.0)
  charted = pump.charted_flows()
  Range {
    low: max(rated_flow * (1.0 - tolerance), charted.low),
    high: min(rated_flow * (1.0 + tolerance), charted.high),
  }
}

fn is_on_curve(pump: Pump, duty: Duty, head: F64) -> Bool {
  ratio = duty.speed / 100.0
  near = rated_flows_near(pump, duty)
  near.low <= near.high
    and ratio * ratio * pump.head.at(near.low) >= head * (1.0 - tolerance)
    and ratio * ratio * pump.head.at(near.high) <= head * (1.0 + tolerance)
}

// Within a range of flows, a curve is highest and lowest at the ends or at a listed point.
fn has_charted_efficiency(pump: Pump, duty: Duty) -> Bool {
  near = rated_flows_near(pump, duty)
  flows = pump.efficiency.listed_flows().map(flow => min(max(flow, near.low), near.high))
  flows.any(flow => pump.efficiency.at(flow) >= duty.efficiency * (1.0 - tolerance))
    and flows.any(flow => pump.efficiency.at(flow) <= duty.efficiency * (1.0 + tolerance))
}

// The water gains its weight times the head. This is worked out afresh, in SI units, so that a slip
// in the search's own formula shows.
fn has_right_power(duty: Duty, head: F64) -> Bool {
  newtons_each_second = duty.flow / 3600.0 * 1000.0 * 9.80665
  useful_watts = duty.power * 1000.0 * (duty.efficiency / 100.0)
  0.0 < duty.efficiency <= 100.0 * (1.0 + tolerance)
    and is_close(useful_watts, newtons_each_second * head)
}
