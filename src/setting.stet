// Rounds a plan's speeds to ones that an operator can set.
//
// The cheapest plan often sits on a limit, and the pumps share one head, so no fixed way to round
// is safe. A pump that's rounded up may run off the end of its curve, or push another under its
// minimum flow. So rounded speeds are tried on the station, and checked like any other plan.
import ./plan as plans { Plan, Power }
import ./pump { Duty, rounding }
import ./safety
import ./settling
import ./station { Station }

// Speeds are tried with this many decimal places, and then with more.
pub const fewest_places = 2
const most_places = 8

// The report gives the plan's own flow and power, so rounding may move each by only this fraction.
const drift = 0.005

// Two pumps that are both on a limit may have room to round only at a slightly different flow, so
// the plans for these fractions more or less are tried too.
const shifts = [0.0, 0.001, -0.001]

// The same pumps, doing within half a percent of the same work for the same power.
pub spec fn stands_for(set: Plan, plan: Plan) -> Bool {
  set.running == plan.running
    and (identical(set, plan)
      or (set.flow - plan.flow).abs() <= 0.005 * plan.flow
        and (set.power - plan.power).abs() <= 0.005 * plan.power)
}

// How the station runs at the speeds to print. If no rounding will do, that's the plan itself, with
// all its digits.
pub fn rounded(station: Station, demand: F64, plan: Plan) -> Plan {
  claim if safety.is_sound(station, demand, plan) { safety.is_sound(station, demand, result) }
  claim stands_for(result, plan)

  for places in fewest_places..=most_places {
    for shift in shifts {
      start = shifted(station, plan, shift) else continue
      found = within_limits(station, demand, start, places) else continue
      set = as_plan(station, demand, plan.running, found) else continue
      if safety.is_sound(station, demand, set) and is_close(set, plan) { return set }
    }
  }

  plan
}

fn shifted(station: Station, plan: Plan, shift: F64) -> Plan? {
  if shift == 0.0 { return plan }
  plans.for_flow(station, plan.running, plan.flow * (1.0 + shift))
}

fn is_close(set: Plan, plan: Plan) -> Bool {
  set.running == plan.running
    and (set.flow - plan.flow).abs() <= drift * plan.flow
    and (set.power - plan.power).abs() <= drift * plan.power
}

data Attempt {
  counts: List<F64>,  // The speeds, as whole numbers of the last decimal place.
  speeds: List<F64>,
  flows: List<F64>,

  // How far the pumps are past their limits, and how far short of the demand. The limits come
  // first, since backing one pump off may lose flow that only a later move makes up.
  miss: (F64, F64),
}

const no_miss = (0.0, 0.0)

// Rounds each speed up, which meets the demand and is usually safe. If it isn't, this moves one
// speed at a time by one in the last place, whichever helps most.
fn within_limits(station: Station, demand: F64, plan: Plan, places: Int) -> Attempt? {
  scale = (10.0).powi(places)

  // The solver's last digits aren't worth rounding up for.
  counts = plan.duties.map(duty => (duty.speed * scale - 1e-4).ceil())
  var best = attempt(station, demand, plan, counts, scale)
  for _ in 0..4 * counts.size {
    if best.miss == no_miss { break }
    closest = neighbors(best.counts)
        .map(moved => attempt(station, demand, plan, moved, scale))
        .min_by(each => each.miss)
      else break
    if not (closest.miss < best.miss) { break }
    best = closest
  }

  if best.miss == no_miss { best } else { none }
}

fn neighbors(counts: [F64]) -> List<List<F64>> {
  var found = List<List<F64>>()
  for i in 0..counts.size {
    for change in [1.0, -1.0] {
      var moved = copy counts
      moved[i] += change
      found.push(moved)
    }
  }

  found
}

fn attempt(station: Station, demand: F64, plan: Plan, counts: [F64], scale: F64) -> Attempt {
  speeds = List.filled_by(counts.size, i => {
    pump = station.pumps[plan.running[i]]
    (counts[i] / scale).clamp(pump.min_speed, pump.max_speed)
  })

  flows = settling.flows(station, plan.running, speeds, plan.flow)
  var overstep = 0.0
  for i, flow in flows {
    pump = station.pumps[plan.running[i]]
    charted = pump.charted_flows()
    overstep += shortfall(flow, max(pump.min_flow, charted.low * speeds[i] / 100.0))
      + shortfall(charted.high * speeds[i] / 100.0, flow)
  }

  Attempt { counts, speeds, flows, miss: (overstep, shortfall(flows.sum(), demand)) }
}

fn shortfall(flow: F64, needed: F64) -> F64 { max(needed * (1.0 - rounding) - flow, 0.0) }

// The attempt has to have no miss, so the limits here only take up `rounding`.
fn as_plan(station: Station, demand: F64, running: [Int], found: Attempt) -> Plan? {
  flow = max(found.flows.sum(), demand)
  head = station.outlet_head(flow)
  duties = List.filled_by(running.size, i => {
    pump = station.pumps[running[i]]
    rated_flow = found.flows[i] * 100.0 / found.speeds[i]
    duty = pump.duty_with_flow(head, rated_flow, max(found.flows[i], pump.min_flow))
    Duty { ..duty, speed: found.speeds[i] }
  })

  Plan { flow, head, running, duties, power: try Power.of(duties.sum(duty => duty.power)) }
}
