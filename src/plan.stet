// How to run one combination of pumps so that it delivers exactly a given flow.
import ./pump { Duty, Pump, Range }
import ./search
import ./sharing { Sample }
import ./station { Station }

// How many steps an adjustable pump's range is cut into, in each pass.
const passes = [32, 20, 20]

pub type Power = F64 where 0.0 <= it <= F64.max_value()

pub data Plan {
  flow: F64,
  head: F64,
  running: List<Int>,  // Positions in the station's pumps.
  duties: List<Duty>,  // One for each of those.
  power: Power,
}

// For comparing, having no plan is worse than any plan.
pub fn power_of(found: Plan?) -> F64 {
  claim if found is some(plan) { result == plan.power } else { result > F64.max_value() }

  found?.power else F64.infinity()
}

// The speeds that deliver `flow` with the least power, or none if no speeds deliver it.
//
// The flow fixes the outlet head, and the head fixes what each pump can do. What's left is to share
// the flow, which is done over the pumps' whole ranges, and then more finely around that answer.
pub fn for_flow(station: Station, running: [Int], flow: F64) -> Plan? {
  claim if result is some(plan) { plan.running == running and identical(plan.flow, flow) }

  head = station.outlet_head(flow)
  var ranges = List<Range>()
  for at in running { ranges.push(try station.pumps[at].rated_flows(head)) }

  var duties = List<Duty>()
  for steps in passes {
    curves =
      List.filled_by(running.size, i => samples(station.pumps[running[i]], head, ranges[i], steps))
    shares = try sharing.cheapest(curves, flow)
    duties.clear()
    for i, share in shares {
      pump = station.pumps[running[i]]
      rated_flow = pump.rated_flow_for(head, ranges[i], share)
      duties.push(pump.duty_with_flow(head, rated_flow, share))
      ranges[i] = a_step_around(rated_flow, ranges[i], steps)
    }
  }

  Plan { flow, head, running, duties, power: duties.sum(duty => duty.power) }
}

fn a_step_around(rated_flow: F64, range: Range, steps: Size) -> Range {
  step = (range.high - range.low) / F64(steps)
  Range { low: max(rated_flow - step, range.low), high: min(rated_flow + step, range.high) }
}

// A pump's power across its range. The listed points are included, so that no peak of efficiency
// falls between two steps.
fn samples(pump: Pump, head: F64, range: Range, steps: Size) -> List<Sample> {
  is_fixed = pump.min_speed == pump.max_speed
  var rated_flows = search.evenly_spaced(range.low, range.high, if is_fixed { 1 } else { steps })
  rated_flows.append(pump.efficiency.listed_flows().filter(flow => range.low < flow < range.high))
  rated_flows.sort_by(flow => flow)

  var found = List<Sample>()
  for rated_flow in rated_flows {
    duty = pump.duty(head, rated_flow)
    if found.last() is some(last) and duty.flow <= last.flow { continue }
    found.push(Sample { flow: duty.flow, power: duty.power })
  }

  found
}
