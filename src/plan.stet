// How to run one combination of pumps so that it delivers exactly a given flow.
import ./pump { Duty, Pump, Range }
import ./search
import ./sharing { Sample }
import ./station { Station }

// How many intervals an adjustable pump's range is cut into, in each pass.
const passes = [32, 20, 20]

// An interval is cut up if a straight line across it misses the power by more than this fraction.
const most_bend = 4e-4

// Against one head, only a change in efficiency bends the power. One under this fraction is let be.
const nearly_level = 2e-3

// No piece of an interval is narrower than this fraction of its flow.
const finest_cut = 1e-4

pub type Power = F64 where 0.0 <= it <= F64.max_value()

pub data Plan {
  flow: F64,
  head: F64,
  running: List<Int>,  // Positions in the station's pumps.
  duties: List<Duty>,  // One for each of those.
  power: Power,
}

// For comparing, having no plan is worse than any plan.
pub fn power_of(found: Plan?) -> F64 {
  claim if found is some(plan) { result == plan.power } else { result > F64.max_value() }

  found?.power else F64.infinity()
}

// The speeds that deliver `flow` with the least power, or none if no speeds deliver it.
//
// The flow fixes the outlet head, and the head fixes what each pump can do. What's left is to share
// the flow, which is done over the pumps' whole ranges, and then more finely around that answer.
pub fn for_flow(station: Station, running: [Int], flow: F64) -> Plan? {
  claim if result is some(plan) { plan.running == running and identical(plan.flow, flow) }

  head = station.outlet_head(flow)
  var ranges = List<Range>()
  for at in running { ranges.push(try station.pumps[at].rated_flows(head)) }

  var duties = List<Duty>()
  for intervals in passes {
    curves = List.filled_by(
      running.size,
      i => samples(station.pumps[running[i]], head, ranges[i], intervals),
    )
    shares = try sharing.cheapest(curves, flow)
    duties.clear()
    for i, share in shares {
      pump = station.pumps[running[i]]
      rated_flow = pump.rated_flow_for(head, ranges[i], share)
      duties.push(pump.duty_with_flow(head, rated_flow, share))
      ranges[i] = an_interval_around(rated_flow, ranges[i], intervals)
    }
  }

  Plan { flow, head, running, duties, power: duties.sum(duty => duty.power) }
}

fn an_interval_around(rated_flow: F64, range: Range, intervals: Size) -> Range {
  width = (range.high - range.low) / F64(intervals)
  Range { low: max(rated_flow - width, range.low), high: min(rated_flow + width, range.high) }
}

// A pump's power across its range. The listed points are included, so that no peak of efficiency
// falls between two samples.
fn samples(pump: Pump, head: F64, range: Range, intervals: Size) -> List<Sample> {
  is_fixed = pump.min_speed == pump.max_speed
  var rated_flows =
    search.evenly_spaced(range.low, range.high, if is_fixed { 1 } else { intervals })
  rated_flows.append(pump.efficiency.listed_flows().filter(flow => range.low < flow < range.high))
  rated_flows.sort_by(flow => flow)

  probes = rated_flows.map(rated_flow => probe(pump, head, rated_flow))
  var found: List<Sample> = [probes[0].sample]
  for i in 1..probes.size {
    add_interval(edit found, pump, head, probes[i - 1], probes[i])
  }

  found
}

// A sample, and the point of the datasheet that it comes from.
data Probe { rated_flow: F64, efficiency: F64, sample: Sample }

fn probe(pump: Pump, head: F64, rated_flow: F64) -> Probe {
  Duty { flow, efficiency, power, .. } = pump.duty(head, rated_flow)
  Probe { rated_flow, efficiency, sample: Sample { flow, power } }
}

// Adds the samples after `from`, as far as `to`. The sharing takes power to be straight between
// samples, so an interval that bends is cut up. That's in thirds, since the middle of an S is on
// the straight line.
fn add_interval(edit found: List<Sample>, pump: Pump, head: F64, from: Probe, to: Probe) {
  third = (to.rated_flow - from.rated_flow) / 3.0
  may_bend = (to.efficiency - from.efficiency).abs() > nearly_level * to.efficiency
  if may_bend and third > finest_cut * to.rated_flow {
    early = probe(pump, head, from.rated_flow + third)
    late = probe(pump, head, to.rated_flow - third)
    if is_off_line(early.sample, from, to) or is_off_line(late.sample, from, to) {
      add_interval(edit found, pump, head, from, early)
      add_interval(edit found, pump, head, early, late)
      add_interval(edit found, pump, head, late, to)
      return
    }
  }

  if to.sample.flow > found[found.size - 1].flow { found.push(to.sample) }
}

fn is_off_line(sample: Sample, from: Probe, to: Probe) -> Bool {
  straight = sharing.power_between(from.sample, to.sample, sample.flow)
  (straight - sample.power).abs() > most_bend * sample.power
}
