import ./curve { Curve }
import ./pump { Pump }
import ./samples {
  DrawnGraze, adjustable_pump, fixed_pump, is_near, level_station, measured_station, steep_station,
}

fn delivered(station: Station, running: [Int], demand: F64) -> F64 {
  (Candidate(station, running).cheapest(station, demand) else panic("it should be met")).flow
}

test "fixed-speed pumps settle where their curves meet the main's" {
  station = steep_station([fixed_pump("A"), fixed_pump("B")])
  expect is_near(delivered(station, [0], each(1.0, 100.0)), 100.0)
  expect is_near(delivered(station, [0, 1], 1.0), 130.277564)  // 60 - q / 10 = 30 + q² / 1000
  expect Candidate(station, [0]).cheapest(station, 100.001) is none
}

test "an adjustable pump follows the demand down to its minimum flow" {
  station = steep_station([adjustable_pump("A")])
  expect delivered(station, [0], 70.0) == 70.0
  expect delivered(station, [0], 5.0) == 20.0
  expect is_near(Candidate(station, [0]).capacity(), 100.0)
}

test "a weak pump can't run beside one that holds it shut" {
  weak = Pump { ..fixed_pump("B"), head: Curve.through([(0.0, 38.0), (100.0, 28.0)]) }
  station = steep_station([fixed_pump("A"), weak])
  expect Candidate(station, [1]).capacity() > 0.0
  expect Candidate(station, [0, 1]).capacity() == 0.0
}

test "a pump can't run where the main would let it off the end of its curve" {
  station = Station { ..level_station([fixed_pump("A")]), lift: 5.0 }
  expect Candidate(station, [0]).cheapest(station, 50.0) is none
}

test "a pump delivers more than the demand when that takes less power" {
  efficiency = Curve.through([(0.0, 0.0), (40.0, 10.0), (70.0, 80.0), (250.0, 80.0)])
  station = level_station([Pump { ..adjustable_pump("A"), efficiency }])
  found = Candidate(station, [0]).cheapest(station, 30.0) else panic("it should be met")
  expect found.flow > 55.0
  for flow in 30..=100 {
    expect found.power <= power_of(plan.for_flow(station, [0], F64(flow)))
  }
}

// A fuzzer found this. The pump can run only within the first interval of the scan, and not at its
// start.
test "a window that the friction curve opens is found, however wide the pump's curve" {
  pump = Pump {
    ..adjustable_pump("A"),
    head: Curve.through([(26.8, 1e9), (42.2, 0.048), (42.7, 0.029), (8e8, 0.011)]),
    efficiency: Curve.through([(26.8, 5.0), (8e8, 80.0)]),
    min_flow: 1e-6,
    min_speed: 0.0,
    max_speed: 73.0,
  }

  friction = [(17.0, 0.0), (92.0, 0.0089), (187.0, 0.0116)]
  station = Station { pumps: [pump], standby: 0, lift: 0.0, friction }
  expect plan.for_flow(station, [0], 164.0) is not none
  expect Candidate(station, [0]).capacity() >= 164.0
  expect Candidate(station, [0]).cheapest(station, 1.0) is not none
}

// A fuzzer found this. Below the window the pump can't go slowly enough, and above it the pump is
// pushed off the start of its curve. The window is narrower than an interval of the scan.
test "a window at the corner between two of a pump's limits is found" {
  pump = Pump {
    ..adjustable_pump("A"),
    head: Curve.through([(29.8, 100.0), (187.0, 20.0)]),
    min_flow: 0.2,
    min_speed: 30.0,
    max_speed: 200.0,
  }

  friction = [(10.3, 3.6), (22.2, 164.0), (39.1, 200.0)]
  station = Station { pumps: [pump], standby: 0, lift: 0.0, friction }
  expect plan.for_flow(station, [0], 11.0) is not none
  expect Candidate(station, [0]).capacity() >= 11.0
  expect Candidate(station, [0]).cheapest(station, 6.0) is not none
}

test "pumps that can only just run, anywhere on a steep main, are found to" (drawn: DrawnGraze) {
  set_time_limit(120s)
  (station, flow) = drawn.station()
  expect plan.for_flow(station, [0, 1], flow) is not none
  expect Candidate(station, [0, 1]).capacity() >= flow
}

// A fuzzer found this. The table then disagreed with the answer for a demand of 20.
test "a dip in power is found at the low end of a very wide range" {
  pump = Pump {
    ..adjustable_pump("A"),
    head: Curve.through([(1.0, 620.0), (13.3, 74.6), (80.0, 60.0), (2570.0, 2.2)]),
    efficiency: Curve.through([
      (0.0, 0.0),
      (30.0, 98.0),
      (74.6, 1e-6),
      (168.0, 66.5),
      (3000.0, 54.4),
    ]),
    min_flow: 1.7,
    min_speed: 0.0,
    max_speed: 73.0,
  }

  friction = [(0.563, 1.0), (779.0, 22.4), (1170.0, 49.3)]
  station = Station { pumps: [pump], standby: 0, lift: 0.0, friction }
  found = Candidate(station, [0]).cheapest(station, 10.0)
  for flow in 10..=60 {
    expect power_of(found) <= power_of(plan.for_flow(station, [0], F64(flow)))
  }
}

// One reading is a little high, and the dip that it makes is narrower than an interval of the scan.
test "a dip in power between close readings is found" {
  efficiency = Curve.through([
    (20.0, 60.0),
    (78.0, 70.0),
    (79.0, 70.0),
    (80.0, 72.0),
    (81.0, 70.0),
    (250.0, 70.0),
  ])
  station = level_station([Pump { ..adjustable_pump("A"), efficiency, max_speed: 120.0 }])
  found = Candidate(station, [0]).cheapest(station, 75.2)
  expect power_of(found) <= power_of(plan.for_flow(station, [0], 76.2))
}

fn expect_more_is_never_cheaper(station: Station, running: [Int]) {
  candidate = Candidate(station, running)
  var least = F64.infinity()
  for part in reverse 1..=400 {
    power = power_of(candidate.cheapest(station, candidate.capacity() * (F64(part) / 400.0)))
    expect power <= least * 1.0005
    least = min(least, power)
  }
}

// The table skips a combination that was behind at a lower flow, so it rests on this.
test "with measured curves, no higher flow takes less power than a demand's plan" (seed: u16) {
  set_time_limit(120s)
  running: List<Int> = each([0], [0, 1])
  expect_more_is_never_cheaper(measured_station(seed), running)
}

// From 335.6 to 337.1 m³/h, and nowhere else nearby, both pumps can sit on a peak.
test "a dip is found where the best share jumps away and back" {
  expect_more_is_never_cheaper(measured_station(294), [0, 1])
}
