import ./pump { Pump }
import ./samples { curved_pump, fixed_pump, is_near, level_station }

fn chosen(station: Station, demand: F64) -> List<Int>? { Planner(station).best(demand)?.running }

test "the pump that suits the demand is chosen" {
  station = level_station([curved_pump("large", 200.0), curved_pump("small", 100.0)])
  expect chosen(station, 0.0) == []
  expect chosen(station, 90.0) == [1]
  expect chosen(station, 190.0) == [0]
  expect chosen(station, 290.0) == [0, 1]
  expect chosen(station, 301.0) is none
}

test "one pump wins a tie with two halves, and a real saving wins over both" {
  halves = [curved_pump("A", 100.0), curved_pump("B", 100.0)]
  expect chosen(level_station(halves + [curved_pump("C", 200.0)]), 180.0) == [2]
  expect chosen(level_station(halves + [curved_pump("C", 200.0, 79.9)]), 180.0) == [0, 1]
}

test "standby and broken pumps stay off, even if a demand then goes unmet" {
  broken = Pump { ..fixed_pump("A"), is_out_of_service: true }
  station = level_station([broken, fixed_pump("B"), fixed_pump("C"), fixed_pump("D")], 1)
  expect chosen(station, 100.0) == [1]
  expect chosen(station, 200.0) == [1, 2]
  expect chosen(station, 201.0) is none
  expect is_near(Planner(station).capacity(), 200.0)
}
