// A combination of pumps, and its cheapest way to deliver *at least* a demand.
//
// That's usually to deliver the demand exactly. But the pumps may be unable to go so low, and a
// pump that's far from its best efficiency may even use less power at a higher flow. So the flows
// that are worth running up to are found once, and kept for every demand.
import ./plan { Plan, power_of }
import ./pump { Range, rounding }
import ./safety
import ./search
import ./station { Station }

// How many intervals a range of flows is scanned in, for its limits and then for dips in power.
const scan_intervals = 32

// The most that a scan for dips spans, as a factor. A wider one would stride over its low flows.
const widest_scan = 8.0

// How far a pump may move in an interval of that scan, in gaps between the points of its
// efficiency.
const longest_move = 0.2

// An interval that's this fraction of the flow is fine enough, even if the best share jumps within
// it.
const finest_interval = 1e-3

pub type Candidate {
  pub readonly running: List<Int>,
  stops: List<Plan>,  // The plans at the combination's limits, and wherever its power dips.
}
  claim every stop in @stops { stop.running == @running }

// The plans that it keeps have passed the check, for this station.
pub spec fn Candidate.is_checked(self, station: Station) -> Bool {
  every stop in @stops { safety.is_sound(station, stop.flow, stop) }
}

pub fn Candidate.new(station: Station, running: [Int]) -> Candidate {
  claim result.running == running
  claim result.is_checked(station)

  limits = limit_flows(station, running)
  var flows = copy limits
  for i in 1..limits.size {
    var high = limits[i]
    loop {
      low = max(high / widest_scan, limits[i - 1])
      flows.append(dips(station, running, low, high))
      if low == limits[i - 1] { break }
      high = low
    }
  }

  Candidate { running, stops: flows.filter_map(flow => checked_plan(station, running, flow)) }
}

// The same, but it also keeps any plan that it has for just one of these flows.
pub fn Candidate.with_stops_at(self, station: Station, flows: [F64]) -> Candidate {
  claim result.running == @running
  claim if @is_checked(station) {
    result.is_checked(station)
      and (every stop in @stops { stop.flow <= result.capacity() })
      and every flow in flows {
        if result.cheapest(station, flow) is not none { flow <= result.capacity() }
      }
  }

  added = flows.filter_map(flow => checked_plan(station, @running, flow))
  Candidate { running: @running, stops: @stops + added }
}

// The most that these pumps deliver together, or 0 if they can't run together at all.
pub fn Candidate.capacity(self) -> F64 {
  claim every stop in @stops { not (stop.flow > result) }
  claim every station: Station {
    if @is_checked(station) { not result.is_nan() }
  }

  claim if result > 0.0 {
    any stop in @stops { stop.flow == result }
  }

  @stops.map(stop => stop.flow).max() else 0.0
}

pub fn Candidate.cheapest(self, station: Station, demand: F64) -> Plan? {
  claim if result is some(found) { found.running == @running and found.flow >= demand }
  claim if @is_checked(station) and result is some(found) {
    safety.is_sound(station, found.flow, found)
  }

  claim if @capacity() > 0.0 and demand <= @capacity() { result is not none }
  claim if (any stop in @stops { stop.flow >= demand }) { result is not none }
  claim if result is not none and checked_plan(station, @running, demand) is none {
    any stop in @stops { stop.flow >= demand }
  }

  // Neither delivering the demand exactly, nor any stop that delivers enough, takes less power.
  claim power_of(result) <= power_of(checked_plan(station, @running, demand))
  claim every stop in @stops {
    if stop.flow >= demand { power_of(result) <= stop.power }
  }

  var best = checked_plan(station, @running, demand)
  for stop in @stops {
    if stop.flow >= demand and stop.power < power_of(best) { best = stop }
  }

  best
}

// A plan that's kept delivers enough, or one is found for the demand.
pub spec fn Candidate.has_plan(self, station: Station, demand: F64) -> Bool {
  (any stop in @stops { stop.flow >= demand }) or @cheapest(station, demand) is not none
}

// Plans that lose are checked too, or one whose power was overstated would lose unnoticed.
fn checked_plan(station: Station, running: [Int], flow: F64) -> Plan? {
  claim identical(result, plan.for_flow(station, running, flow))
  claim if result is some(found) { safety.is_sound(station, flow, found) }

  found = try plan.for_flow(station, running, flow)
  if not safety.is_sound(station, flow, found) { panic("a plan failed its check") }
  found
}

// The flows, in order, at which the combination may start or stop being able to run. With only
// fixed speeds, two of them close in on the one point where the pumps and the main agree.
fn limit_flows(station: Station, running: [Int]) -> List<F64> {
  span = flows_with_a_shared_head(station, running) else return []
  grid = search.evenly_spaced(span.low, span.high, scan_intervals)
  probes = (bends(station, running, span) + [span.low, span.high]).sorted_by(flow => flow)

  // On a main that steepens, a pump at an end of its curves takes a growing share of the flow as
  // the others fall back. So the pumps may be able to run between two probes, and at neither.
  low_probes = search.refined(probes, flow => {
    reaches(station, running, flow).map(ranges => ranges.map(range => range.low / flow))
  })

  high_probes = search.refined(probes, flow => {
    reaches(station, running, flow).map(ranges => ranges.map(range => range.high / flow))
  })

  slow_enough = search.changes((grid + low_probes).sorted(), flow => {
    reaches(station, running, flow) is some(ranges) and ranges.sum(range => range.low) <= flow
  })

  fast_enough = search.changes((grid + high_probes).sorted(), flow => {
    reaches(station, running, flow) is some(ranges) and ranges.sum(range => range.high) >= flow
  })

  (slow_enough + fast_enough + [span.low, span.high]).sorted_by(flow => flow)
}

// The flows within `span` at which friction or a pump's limit changes its pace. Between two of
// them, a pump's least or most flow, as a share of the station's, only rises or only falls.
fn bends(station: Station, running: [Int], span: Range) -> List<F64> {
  var flows = station.friction.map(((flow, _)) => flow)
  for at in running {
    for head in station.pumps[at].corner_heads() {
      if station.outlet_head(span.low) < head {
        flows.push(search.farthest(span.low, span.high, flow => station.outlet_head(flow) <= head))
      }
    }
  }

  flows.filter(flow => span.low < flow < span.high)
}

// The flows at which the main needs a head that every one of the pumps can run against.
fn flows_with_a_shared_head(station: Station, running: [Int]) -> Range? {
  var least = 0.0, most = 0.0, low_head = 0.0, high_head = F64.infinity()
  for at in running {
    pump = station.pumps[at]
    least += pump.min_flow
    most += pump.charted_flows().high * pump.max_speed / 100.0
    low_head = max(low_head, pump.heads().low * (1.0 - rounding))
    high_head = min(high_head, pump.heads().high * (1.0 + rounding))
  }

  if station.outlet_head(most) < low_head or station.outlet_head(least) > high_head { return none }
  low = search.farthest(most, least, flow => station.outlet_head(flow) >= low_head)
  high = search.farthest(least, most, flow => station.outlet_head(flow) <= high_head)
  if low <= high { Range { low, high } } else { none }
}

// The least and the most that each pump delivers against the head that `flow` needs.
fn reaches(station: Station, running: [Int], flow: F64) -> List<Range>? {
  head = station.outlet_head(flow)
  var found = List<Range>()
  for at in running {
    pump = station.pumps[at]
    range = try pump.rated_flows(head)
    found.push(Range {
      low: pump.duty(head, range.low).flow,
      high: pump.duty(head, range.high).flow,
    })
  }

  found
}

// The flows from `low` to `high` that take less power than those on either side.
fn dips(station: Station, running: [Int], low: F64, high: F64) -> List<F64> {
  intervals = intervals_for_dips(station, running, low, high)
  coarse = search.evenly_spaced(low, high, intervals).map(flow => trial(station, running, flow))
  var trials: List<Trial> = [coarse[0]]
  for i in 1..coarse.size {
    add_interval(edit trials, station, running, coarse[i - 1], coarse[i])
  }

  var found = List<F64>()
  for i, here in trials {
    before = trials[max(i - 1, 0)]
    after = trials[min(i + 1, trials.size - 1)]
    if here.power < F64.infinity() and here.power <= before.power and here.power <= after.power {
      found.push(search.lowest(before.flow, here.flow, after.flow, flow => {
        power_of(plan.for_flow(station, running, flow))
      }))
    }
  }

  found
}

// A share that puts the pumps on narrow peaks of efficiency is the best only briefly, and leaves no
// sign in the plans on either side. So there are enough intervals for two in any climb to such a
// peak.
fn intervals_for_dips(station: Station, running: [Int], low: F64, high: F64) -> Size {
  climb = running.map(at => station.pumps[at].narrowest_climb()).min() else return scan_intervals
  intervals = (high - low) / max(climb / 2.0, finest_interval * high)
  max(intervals.ceil().to_int() else panic("running pumps have a flow"), scan_intervals)
}

// The power for a flow, and each pump's position on its efficiency curve, if there's a plan.
data Trial { flow: F64, power: F64, positions: List<F64>? }

fn trial(station: Station, running: [Int], flow: F64) -> Trial {
  found = plan.for_flow(station, running, flow)
    else return Trial { flow, power: F64.infinity(), positions: none }
  positions = List.filled_by(running.size, i => {
    duty = found.duties[i]
    station.pumps[running[i]].efficiency.position(100.0 * duty.flow / duty.speed)
  })

  Trial { flow, power: found.power, positions }
}

// Adds the trials after `from`, as far as `to`. Any point of an efficiency curve may make a dip, so
// an interval is halved until no pump strides along its curve.
fn add_interval(
  edit trials: List<Trial>,
  station: Station,
  running: [Int],
  from: Trial,
  take to: Trial,
) {
  if is_stride(from, to) and to.flow - from.flow > finest_interval * to.flow {
    middle = trial(station, running, (from.flow + to.flow) / 2.0)
    add_interval(edit trials, station, running, from, middle)
    add_interval(edit trials, station, running, middle, to)
  } else {
    trials.push(to)
  }
}

fn is_stride(from: Trial, to: Trial) -> Bool {
  from.positions is some(starts)
    and to.positions is some(ends)
    and any i, start in starts { (ends[i] - start).abs() > longest_move }
}
