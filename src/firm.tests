import ./pump { Pump }
import ./samples { DrawnStation, Staged, adjustable_pump, curved_pump, fixed_pump, level_station }
import ./station { Station }

fn outline(station: Station, demands: [F64]) -> (Int, List<Int>, List<Bool>) {
  Staged { planner, scale, table } = Staged(station, 3)
  found = cover(planner, scale, table.last()?.last_step else 0, demands)
  (found.last_step, found.worst_loss, found.verdicts.map(verdict => verdict.is_firm))
}

// Each pump delivers up to its size.
fn station_of(sizes: [F64], standby: Size) -> Station {
  level_station(sizes.map(size => curved_pump("P", size)), standby)
}

test "the worst loss is of the largest pumps, wherever they are in the file" {
  expect outline(station_of([100.2, 300.2, 50.2, 200.2], 2), [0.0, 150.3, 150.5])
    == (150, [1, 3], [true, true, false])
}

test "losses are compared by the steps that they leave, and a tie goes to the earlier" {
  expect outline(station_of([100.2, 100.7], 1), [100.1, 100.5]) == (100, [0], [true, false])
}

test "a pump that's out of service neither helps nor is lost" {
  var station = station_of([500.5, 100.5, 200.5], 1)
  station.pumps[0].is_out_of_service = true
  expect outline(station, [100.0, 150.0]) == (100, [2], [true, false])
}

test "only a demand of 0 is firm if the pump that's left can't make the head" {
  weak = Pump { ..adjustable_pump("A"), max_speed: 60.0 }
  expect outline(level_station([weak, fixed_pump("B")], 1), [0.0, 1e-6]) == (0, [1], [true, false])
}

test "a demand that's met just past the capacity found is firm, if a twin can meet it too" {
  station = level_station([fixed_pump("A"), fixed_pump("B")], 1)
  demand = Planner(station).capacity() * (1.0 + 1e-10)
  expect Planner(station).best(demand) is not none
  expect outline(station, [demand]) == (100, [0], [true])
}

// The slow way: for each loss, plan a new station without those pumps, and with no standby.
fn replanned(station: Station) -> List<(List<Int>, Planner)> {
  var found = List<(List<Int>, Planner)>()
  for bits in 0..(1 << station.pumps.size) {
    lost = List.filled_by(station.pumps.size, at => at).filter(at => ((bits >> at) & 1) == 1)
    if lost.size != station.standby or lost.any(at => station.pumps[at].is_out_of_service) {
      continue
    }

    var left = Station { ..station, standby: 0 }
    for at in lost { left.pumps[at].is_out_of_service = true }
    found.push((lost, Planner(left)))
  }

  found
}

test "agrees with planning the station again after each loss" (drawn: DrawnStation, part: u8) {
  set_time_limit(120s)
  station = drawn.station()
  Staged { planner, scale, table } = Staged(station, 2)
  steps = List.filled_by(table.last()?.last_step else 0, i => i + 1)
  cases = replanned(station)

  var demands: List<F64> = [0.0, planner.capacity() * (F64(part) / 255.0)]
  for (_, left) in cases {
    demands += [1.0, 1.0 + 1e-10, 1.0 + 1e-6].map(factor => left.capacity() * factor)
  }

  found = cover(planner, scale, steps.size, demands)
  expect found.verdicts == demands.map(demand => Verdict {
    demand,
    is_firm: cases.all(((_, left)) => left.best(demand) is not none),
  })

  met = cases.map(
    ((lost, left)) => (lost, steps.filter(step => left.best(scale.flow(step)) is not none))
  )
  expect found.last_step
    == (steps.last_where(step => met.all(((_, kept)) => kept.has(step))) else 0)
  expect met.map(((lost, kept)) => (kept.size, lost)).sorted()[0].1 == found.worst_loss
}
