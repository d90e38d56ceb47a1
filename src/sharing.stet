// Shares a flow among pumps for the least power, given each pump's power at a list of flows.
//
// Power isn't always convex in flow, so going downhill from an even share can stop at the wrong
// answer. This is a branch and bound instead. It pretends that each curve is its lower convex hull,
// which a greedy fill solves exactly. If that puts a pump where its hull is below its curve, the
// curve is cut there, and both halves are tried.
import ./pump { rounding }

// A branch is dropped unless it could save this fraction of the power. It's well under a tie.
const worth_trying = 1e-5

pub data Sample { flow: F64, power: F64 }

// The samples that one pump may use in a branch, including both ends.
data Window { first: Int, last: Int }

// A side of a pump's hull, between two of its samples.
data Side { pump: Int, from: Int, to: Int, slope: F64 }

// The best share along the hulls. Every pump is at a sample, but for one partway along a side.
data Fill { flows: List<F64>, power: F64, partway: Side? }

// Returns each pump's flow, or none if they can't add up to `total`. A curve has at least one
// sample, its flows rise, and it's straight between them.
pub fn cheapest(curves: [List<Sample>], total: F64) -> List<F64>? {
  var best: List<F64>? = none, best_power = F64.infinity()
  var branches = List<List<Window>>()
  branches.push(curves.map(curve => Window { first: 0, last: curve.size - 1 }))

  while branches.pop() is some(windows) {
    fill = fill_hulls(curves, windows, total) else continue
    if fill.power >= best_power * (1.0 - worth_trying) { continue }

    var power = fill.power
    if fill.partway is some(side) and side.to - side.from > 1 {
      curve = curves[side.pump]
      flow = fill.flows[side.pump]
      below = side.from + curve[side.from + 1..side.to].partition_point(each => each.flow <= flow)
      power += power_between(curve[below], curve[below + 1], flow)
        - power_between(curve[side.from], curve[side.to], flow)

      cut = max(below, side.from + 1)
      var lower = copy windows, upper = copy windows
      lower[side.pump].last = cut
      upper[side.pump].first = cut
      branches.push(lower)
      branches.push(upper)
    }

    if power < best_power {
      best = fill.flows
      best_power = power
    }
  }

  best
}

fn slope(from: Sample, to: Sample) -> F64 { (to.power - from.power) / (to.flow - from.flow) }

pub fn power_between(from: Sample, to: Sample, flow: F64) -> F64 {
  from.power + slope(from, to) * (flow - from.flow)
}

// Starts each pump at its least flow, and adds the rest wherever it's cheapest.
fn fill_hulls(curves: [List<Sample>], windows: [Window], total: F64) -> Fill? {
  var fill = Fill { flows: [], power: 0.0, partway: none }, sides = List<Side>(), wanted = total
  for pump, window in windows {
    start = curves[pump][window.first]
    fill.flows.push(start.flow)
    fill.power += start.power
    wanted -= start.flow
    sides.append(lower_hull(curves[pump], pump, window))
  }

  if wanted < -rounding * total { return none }
  sides.sort_by(side => side.slope)
  for side in sides {
    if wanted <= 0.0 { break }
    end = curves[side.pump][side.to].flow
    room = end - fill.flows[side.pump]
    fill.power += side.slope * min(wanted, room)
    if wanted < room {
      fill.flows[side.pump] += wanted
      fill.partway = side
      return fill
    }

    fill.flows[side.pump] = end
    wanted -= room
  }

  if wanted > rounding * total { none } else { fill }
}

// The sides come in order of both flow and slope.
fn lower_hull(curve: [Sample], pump: Int, window: Window) -> List<Side> {
  var sides = List<Side>()
  for to in window.first + 1..=window.last {
    var side = Side { pump, from: to - 1, to, slope: slope(curve[to - 1], curve[to]) }
    while sides.last() is some(last) and last.slope > side.slope {
      side.from = last.from
      side.slope = slope(curve[side.from], curve[to])
      _ = sides.pop()
    }

    sides.push(side)
  }

  sides
}
