// Which pumps may run together. A combination lists positions in the station's pumps, in order.
import ./station { Station }

pub fn most_running(station: Station) -> Int {
  station.pumps.count(pump => not pump.is_out_of_service) - station.standby
}

// The operator's rules for a combination.
pub spec fn is_allowed(station: Station, running: [Int]) -> Bool {
  (every at in running {
    0 <= at < station.pumps.size and not station.pumps[at].is_out_of_service
  })
    and (every i in 1..running.size { running[i - 1] < running[i] })
    and station.pumps.count(pump => not pump.is_out_of_service) - running.size >= station.standby
}

// Every combination that the operator allows, starting with no pumps at all. Of two with as many
// pumps, the one whose last pump is earlier in the file comes first.
pub fn all(station: Station) -> List<List<Int>> {
  claim every running in result { is_allowed(station, running) }

  most = most_running(station)
  var found = List<List<Int>>()
  if most >= 0 { found.push([]) }
  for at, pump in station.pumps {
    invariant every running in found {
      is_allowed(station, running) and every member in running { member < at }
    }

    if pump.is_out_of_service { continue }
    extended = found.filter(running => running.size < most).map(running => running + [at])
    found.append(extended)
  }

  found
}
