// One pump, and how it behaves at other speeds. Flows are in m³/h, heads in metres, power in kW,
// and speeds and efficiencies in percent.
//
// By the affinity laws, a point of the datasheet moves with the speed: its flow in proportion, its
// head with the square, and its efficiency not at all. So against a given head, each way to run the
// pump comes from one point of the datasheet. We call that point's flow the *rated flow*. Speed and
// real flow both rise with it, and follow from it with no equation to solve.
import ./curve { Curve }
import ./search

// How far past a limit, as a fraction, still counts as on it. Without this, rounding would decide
// whether a pump can run exactly at a limit, which a fixed-speed pump always does.
pub const rounding = 1e-9

// The kilowatts that lift 1 m³/h of water by 1 m, at 1,000 kg/m³ and standard gravity.
const water_power = 9.80665 / 3600.0

pub data Pump {
  name: Text,
  head: Curve,  // This falls all the way, and is above zero.
  efficiency: Curve,
  min_flow: F64,
  min_speed: F64,
  max_speed: F64,
  is_out_of_service: Bool,
}

// How a running pump is doing.
pub data Duty { speed: F64, flow: F64, efficiency: F64, power: F64 }

pub data Range { low: F64, high: F64 }

// The rated flows that both curves cover. A pump is never run beyond its data.
pub fn Pump.charted_flows(self) -> Range {
  Range {
    low: max(@head.first_flow(), @efficiency.first_flow()),
    high: min(@head.last_flow(), @efficiency.last_flow()),
  }
}

// The heads that the pump can run against: from its slowest at the end of its curves, to its
// fastest at its least flow.
pub fn Pump.heads(self) -> Range {
  charted = @charted_flows()
  slowest = max(@min_speed / 100.0, @min_flow / charted.high)
  fastest = @max_speed / 100.0
  Range {
    low: slowest * slowest * @head.at(charted.high),
    high: fastest * fastest * @head.at(max(charted.low, @min_flow / fastest)),
  }
}

// The heads at which one of the pump's limits may take over from another. At the least flow, the
// limits are the minimum speed, the minimum flow and the start of the curves. At the most, they're
// the top speed and the end of the curves.
pub fn Pump.corner_heads(self) -> List<F64> {
  charted = @charted_flows()
  corners = [
    (@min_speed / 100.0, charted.low),
    (@min_speed / 100.0, @min_flow * 100.0 / @min_speed),
    (@min_flow / charted.low, charted.low),
    (@max_speed / 100.0, charted.high),
  ]
  corners
    .filter(((_, rated_flow)) => rated_flow > 0.0 and charted.low <= rated_flow <= charted.high)
    .map(((ratio, rated_flow)) => ratio * ratio * @head.at(rated_flow))
}

// The narrowest gap between two listed points across which efficiency rises faster than flow, so
// that more flow may take less power. It's infinite for a usual curve, which has none.
pub fn Pump.narrowest_climb(self) -> F64 {
  flows = @efficiency.listed_flows()
  var narrowest = F64.infinity()
  for i in 1..flows.size {
    (low, high) = (flows[i - 1], flows[i])
    if @efficiency.at(high) * low > @efficiency.at(low) * high {
      narrowest = min(narrowest, high - low)
    }
  }

  narrowest
}

// The speed that makes `head` from this point of the datasheet, whether or not it's allowed.
fn Pump.speed_for(self, head: F64, rated_flow: F64) -> F64 {
  100.0 * (head / @head.at(rated_flow)).sqrt()
}

fn Pump.flow_for(self, head: F64, rated_flow: F64) -> F64 {
  rated_flow * @speed_for(head, rated_flow) / 100.0
}

fn Pump.is_too_fast(self, head: F64, rated_flow: F64) -> Bool {
  @speed_for(head, rated_flow) > @max_speed * (1.0 + rounding)
}

fn Pump.is_too_slow(self, head: F64, rated_flow: F64) -> Bool {
  speed = @speed_for(head, rated_flow)
  speed < @min_speed * (1.0 - rounding) or rated_flow * speed / 100.0 < @min_flow * (1.0 - rounding)
}

// The rated flows at which the pump may run against `head`, or none if it can't run at all.
pub fn Pump.rated_flows(self, head: F64) -> Range? {
  charted = @charted_flows()
  if @is_too_fast(head, charted.low) { return none }
  high = search.farthest(charted.low, charted.high, flow => not @is_too_fast(head, flow))
  if @is_too_slow(head, high) { return none }
  low = search.farthest(high, charted.low, flow => not @is_too_slow(head, flow))
  Range { low, high }
}

// The rated flow within `range` that really delivers `flow` against `head`.
pub fn Pump.rated_flow_for(self, head: F64, range: Range, flow: F64) -> F64 {
  search.farthest(range.low, range.high, rated_flow => @flow_for(head, rated_flow) <= flow)
}

// The rated flow has to be within `rated_flows(head)`, so the limit here only takes up `rounding`.
pub fn Pump.duty(self, head: F64, rated_flow: F64) -> Duty {
  @duty_with_flow(head, rated_flow, max(@flow_for(head, rated_flow), @min_flow))
}

// The same, for a caller that already has the real flow, and needs it kept to the last digit.
pub fn Pump.duty_with_flow(self, head: F64, rated_flow: F64, flow: F64) -> Duty {
  efficiency = @efficiency.at(rated_flow)
  Duty {
    speed: (100.0 * flow / rated_flow).clamp(@min_speed, @max_speed),
    flow,
    efficiency,
    power: water_power * flow * head / (efficiency / 100.0),
  }
}
