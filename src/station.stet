// A pumping station: pumps side by side, feeding one main.
import ./curve { Point }
import ./pump { Pump }

pub data Station {
  pumps: List<Pump>,
  standby: Size,  // How many of the pumps in service have to stay off. There are that many.
  lift: F64,
  friction: List<Point>,  // Head lost in the main. The flows rise, and the last is above zero.
}

// The head that the pumps have to make at their shared outlet to send `flow` up the main.
pub fn Station.outlet_head(self, flow: F64) -> F64 { @lift + friction_at(@friction, flow) }

// Friction grows about as the square of the flow, so that's how it's read between the listed
// points and beyond them. One point is then enough to describe a main.
fn friction_at(points: [Point], flow: F64) -> F64 {
  var known_flow = 0.0, known_loss = 0.0
  for (next_flow, next_loss) in points {
    if flow < next_flow {
      part = (flow - known_flow) / (next_flow - known_flow) * (flow + known_flow)
        / (next_flow + known_flow)
      return known_loss + (next_loss - known_loss) * part
    }

    known_flow = next_flow
    known_loss = next_loss
  }

  known_loss * (flow / known_flow).powi(2)
}
