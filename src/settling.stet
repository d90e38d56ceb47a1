// Where the station settles once its speeds are set. The search works the other way, from a flow to
// the speeds.
import ./pump { Pump }
import ./search
import ./station { Station }

// Each running pump's flow at these speeds, whether or not it's allowed. Their total has to be
// within a factor of two of `guess`.
pub fn flows(station: Station, running: [Int], speeds: [F64], guess: F64) -> List<F64> {
  total = search.farthest(guess / 2.0, guess * 2.0, flow => {
    flows_against(station, running, speeds, station.outlet_head(flow)).sum() >= flow
  })

  flows_against(station, running, speeds, station.outlet_head(total))
}

fn flows_against(station: Station, running: [Int], speeds: [F64], head: F64) -> List<F64> {
  List.filled_by(running.size, i => {
    ratio = speeds[i] / 100.0
    ratio * rated_flow_at(station.pumps[running[i]], head / (ratio * ratio))
  })
}

// Past the ends of the curves, the flow is made up. It only shows how far off them the pump is.
fn rated_flow_at(pump: Pump, rated_head: F64) -> F64 {
  charted = pump.charted_flows()
  highest = pump.head.at(charted.low)
  lowest = pump.head.at(charted.high)
  if rated_head >= highest { return charted.low * highest / rated_head }
  if rated_head <= lowest { return charted.high * lowest / rated_head }
  search.farthest(charted.low, charted.high, flow => pump.head.at(flow) >= rated_head)
}
