// A model that works forward, as the station itself does: given the speeds, it finds where the flow
// settles. It shares only the reading of a pump's curve with the program, and has to stay apart
// from the program's own code, or one slip would change both.
import ./pump { Pump }
import ./station { Station }

// Past its ends, the head is taken to keep falling, so that running off the curve shows.
fn pump_head(pump: Pump, rated_flow: F64) -> F64 {
  nearest = rated_flow.clamp(pump.head.first_flow(), pump.head.last_flow())
  pump.head.at(nearest) - (rated_flow - nearest)
}

fn pump_flow(pump: Pump, ratio: F64, head: F64) -> F64 {
  var low = 0.0, high = pump.head.last_flow() * 1.001
  for _ in 0..56 {
    middle = (low + high) / 2.0
    if pump_head(pump, middle) * ratio * ratio > head { low = middle } else { high = middle }
  }

  low * ratio
}

// Plotted against the square of the flow, friction is a straight line from each point to the next.
fn needed_head(station: Station, flow: F64) -> F64 {
  points = station.friction
  (from_flow, from_loss) = points.last_where(point => point.0 <= flow) else (0.0, 0.0)
  (to_flow, to_loss) = points.first_where(point => point.0 > flow) else (0.0, 0.0)
  slope = (to_loss - from_loss) / (to_flow.powi(2) - from_flow.powi(2))
  station.lift + from_loss + slope * (flow.powi(2) - from_flow.powi(2))
}

// The flow and the power with these pumps at these speeds, or none if a pump is past its minimum
// flow or the end of a curve by more than the fraction `room`.
pub fn run(station: Station, speeds: [(Int, F64)], room: F64) -> (F64, F64)? {
  var low = 0.0, head = 100.0
  for _ in 0..56 {
    middle = (low + head) / 2.0
    flow = speeds.sum(((at, speed)) => pump_flow(station.pumps[at], speed / 100.0, middle))
    if needed_head(station, flow) > middle { low = middle } else { head = middle }
  }

  var total = 0.0, watts = 0.0
  for (at, speed) in speeds {
    pump = station.pumps[at]
    flow = pump_flow(pump, speed / 100.0, head)
    rated_flow = flow * 100.0 / speed
    if flow < pump.min_flow * (1.0 - room) { return none }
    for curve in [pump.head, pump.efficiency] {
      if rated_flow < curve.first_flow() * (1.0 - room) { return none }
      if rated_flow > curve.last_flow() * (1.0 + room) { return none }
    }

    total += flow
    watts += 1000.0 * 9.80665 * (flow / 3600.0) * head / (pump.efficiency.at(rated_flow) / 100.0)
  }

  (total, watts / 1000.0)
}
