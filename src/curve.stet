// A smooth curve through the points of a datasheet.
//
// It's a monotone cubic (PCHIP), so between two points it stays between their values. Straight
// lines would sag under an efficiency curve, and the search would then "save" power by pushing
// each pump to a listed point.

// A flow, and the curve's value at that flow.
pub type Point = (F64, F64)

type Knot { flow: F64, value: F64, slope: F64 }

pub type Curve { knots: List<Knot> } where knots.size >= 2

pub fn flows_rise<Flow: Ordered, Value>(points: [(Flow, Value)]) -> Bool {
  every i in 1..points.size { points[i - 1].0 < points[i].0 }
}

pub fn Curve.through(points: [Point]) -> Curve {
  require points.size >= 2, flows_rise(points)

  Curve {
    knots: List.filled_by(points.size, i => Knot {
      flow: points[i].0,
      value: points[i].1,
      slope: slope_at(points, i),
    }),
  }
}

pub fn Curve.first_flow(self) -> F64 { @knots[0].flow }
pub fn Curve.last_flow(self) -> F64 { @knots[@knots.size - 1].flow }
pub fn Curve.listed_flows(self) -> List<F64> { @knots.map(knot => knot.flow) }

// The flow should be between the first and the last, give or take rounding.
pub fn Curve.at(self, flow: F64) -> F64 {
  after = @knot_after(flow)
  left = @knots[after - 1]
  right = @knots[after]
  width = right.flow - left.flow
  done = (flow - left.flow) / width
  rest = 1.0 - done

  rest * rest * (left.value * (1.0 + 2.0 * done) + left.slope * width * done)
    + done * done * (right.value * (1.0 + 2.0 * rest) - right.slope * width * rest)
}

// Where a flow is among the listed points. Halfway from the first to the second is 0.5.
pub fn Curve.position(self, flow: F64) -> F64 {
  after = @knot_after(flow)
  F64(after) - (@knots[after].flow - flow) / (@knots[after].flow - @knots[after - 1].flow)
}

fn Curve.knot_after(self, flow: F64) -> Int {
  claim 1 <= result < @knots.size

  1 + @knots[1..@knots.size - 1].partition_point(knot => knot.flow <= flow)
}

// The straight line between two neighboring points.
type Chord { width: F64, slope: F64 }

fn chord_after(points: [Point], i: Int) -> Chord {
  width = points[i + 1].0 - points[i].0
  Chord { width, slope: (points[i + 1].1 - points[i].1) / width }
}

fn slope_at(points: [Point], i: Int) -> F64 {
  if points.size == 2 { return chord_after(points, 0).slope }
  if i == 0 {
    return end_slope(chord_after(points, 0), chord_after(points, 1))
  }

  if i == points.size - 1 {
    return end_slope(chord_after(points, i - 1), chord_after(points, i - 2))
  }

  inner_slope(chord_after(points, i - 1), chord_after(points, i))
}

// A weighted harmonic mean of the two chords, or level at a peak or a trough.
fn inner_slope(before: Chord, after: Chord) -> F64 {
  if before.slope * after.slope <= 0.0 { return 0.0 }
  before_weight = before.width + 2.0 * after.width
  after_weight = after.width + 2.0 * before.width
  (before_weight + after_weight) / (before_weight / before.slope + after_weight / after.slope)
}

// The slope of the parabola through the three end points, limited so that it can't overshoot.
fn end_slope(near: Chord, far: Chord) -> F64 {
  slope = near.slope + (near.slope - far.slope) * near.width / (near.width + far.width)
  if slope * near.slope <= 0.0 { return 0.0 }
  if slope.abs() > 3.0 * near.slope.abs() { 3.0 * near.slope } else { slope }
}
