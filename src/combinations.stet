// Which pumps may run together. A combination lists positions in the station's pumps, in order.
import ./station { Station }

pub fn most_running(station: Station) -> Int {
  station.pumps.count(pump => not pump.is_out_of_service) - station.standby
}

// The operator's rules for a combination.
pub spec fn is_allowed(station: Station, running: [Int]) -> Bool {
  (every at in running {
    0 <= at < station.pumps.size and not station.pumps[at].is_out_of_service
  })
    and (every i in 1..running.size { running[i - 1] < running[i] })
    and station.pumps.count(pump => not pump.is_out_of_service) - running.size >= station.standby
}

// Every combination that the operator allows, starting with no pumps at all. Of two with as many
// pumps, the one whose last pump is earlier in the file comes first.
pub fn all(station: Station) -> List<List<Int>> {
  claim every running in result { is_allowed(station, running) }
  claim every running: List<Int> {
    if is_allowed(station, running) { result.has(running) }
  }

  most = most_running(station)
  var found = List<List<Int>>()
  if most >= 0 { found.push([]) }
  for at, pump in station.pumps {
    invariant every running in found {
      is_allowed(station, running) and every member in running { member < at }
    }

    invariant every running: List<Int> {
      if is_allowed(station, running) and (every member in running { member < at }) {
        found.has(running)
      }
    }

    if pump.is_out_of_service { continue }
    extended = found.filter(running => running.size < most).map(running => running + [at])

    // A combination that ends with this pump extends one that was already found.
    prove every running: List<Int> {
      if is_allowed(station, running) and (every member in running { member <= at }) {
        found.has(running) or extended.has(running)
      }
    } by {
      if running.size > 0 {
        last_is_highest(running)
        if running[running.size - 1] == at {
          rest = running[..running.size - 1]
          prove is_allowed(station, rest)
          prove every member in rest { member < at }
          prove found.has(rest)
          prove found.filter(each => each.size < most).has(rest)
          prove running == rest + [at]
        }
      }
    }

    found.append(extended)
  }

  found
}

proof fn last_is_highest(running: [Int]) {
  require running.size > 0, every i in 1..running.size { running[i - 1] < running[i] }
  claim every i in 0..running.size - 1 { running[i] < running[running.size - 1] }

  if running.size > 1 { last_is_highest(running[..running.size - 1]) }
}
