import random
import ./model
import ./pump { Pump }
import ./samples { DrawnStation, curved_pump, fixed_pump, is_near, level_station }

fn chosen(station: Station, demand: F64) -> List<Int>? { Planner(station).best(demand)?.running }

test "the pump that suits the demand is chosen" {
  station = level_station([curved_pump("large", 200.0), curved_pump("small", 100.0)])
  expect chosen(station, 0.0) == []
  expect chosen(station, 90.0) == [1]
  expect chosen(station, 190.0) == [0]
  expect chosen(station, 290.0) == [0, 1]
  expect chosen(station, 301.0) is none
}

test "one pump wins a tie with two halves, and a real saving wins over both" {
  halves = [curved_pump("A", 100.0), curved_pump("B", 100.0)]
  expect chosen(level_station(halves + [curved_pump("C", 200.0)]), 180.0) == [2]
  expect chosen(level_station(halves + [curved_pump("C", 200.0, 79.9)]), 180.0) == [0, 1]
}

test "standby and broken pumps stay off, even if a demand then goes unmet" {
  broken = Pump { ..fixed_pump("A"), is_out_of_service: true }
  station = level_station([broken, fixed_pump("B"), fixed_pump("C"), fixed_pump("D")], 1)
  expect chosen(station, 100.0) == [1]
  expect chosen(station, 200.0) == [1, 2]
  expect chosen(station, 201.0) is none
  expect is_near(Planner(station).capacity(), 200.0)
}

test "no setting of the pumps delivers as much for less" (drawn: DrawnStation, seed: u16) {
  set_time_limit(120s)
  station = drawn.station()
  planner = Planner(station)
  in_service = station.pumps.count(pump => not pump.is_out_of_service)
  var rng = random.new(u64(seed))
  for _ in 0..12 {
    var speeds = List<(Int, F64)>()
    for at, pump in station.pumps {
      if pump.is_out_of_service or rng.below(3) == 0 { continue }
      part = rng.choice([0.0, 1.0, rng.float(), rng.float()]) else panic("there are four")
      speeds.push((at, pump.min_speed + (pump.max_speed - pump.min_speed) * part))
    }

    if in_service - speeds.size < station.standby { continue }
    (flow, power) = model.run(station, speeds, 0.0) else continue
    demand = flow * if rng.below(2) == 0 { 0.999999 } else { rng.float() }
    plan = planner.best(demand) else panic("{speeds} meets the demand of {demand}")
    expect plan.power <= power * 1.0005
  }
}

test "the chosen speeds really give the stated flow and power" (drawn: DrawnStation, part: u8) {
  set_time_limit(120s)
  station = drawn.station()
  planner = Planner(station)
  demand = planner.capacity() * (F64(part) / 255.0)
  plan = planner.best(demand) else panic("it's within the capacity")

  // A plan may sit exactly on a limit, where the model's own rounding could put it outside.
  speeds = List.filled_by(plan.running.size, i => (plan.running[i], plan.duties[i].speed))
  (flow, power) = model.run(station, speeds, 1e-6) else panic("the speeds break a rule")
  expect is_near(flow, plan.flow, 1e-5) and is_near(power, plan.power, 1e-5)
}
