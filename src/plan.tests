import ./curve { Curve }
import ./model
import ./samples {
  adjustable_pump, curved_pump, fixed_pump, is_near, level_station, measured_station, steep_station,
}

fn solved(station: Station, running: [Int], flow: F64) -> Plan {
  for_flow(station, running, flow) else panic("there should be a plan")
}

test "one adjustable pump slows down to the demand" {
  plan = solved(steep_station([adjustable_pump("A")]), [0], 50.0)
  expect plan.head == 32.5
  expect is_near(plan.duties[0].speed, 82.401612)  // The root of 60 s² - 10 s = 32.5.
  expect is_near(plan.power, 5.533266)
}

test "an adjustable pump makes up what a fixed one leaves" {
  plan = solved(level_station([fixed_pump("A"), adjustable_pump("B")]), [0, 1], 150.0)
  expect is_near(plan.duties[0].flow, 100.0) and plan.duties[0].speed == 100.0
  expect is_near(plan.duties[1].flow, 50.0) and is_near(plan.duties[1].speed, 90.407148)
}

test "pumps of one design share in proportion to their size" {
  plan = solved(level_station([curved_pump("A", 100.0), curved_pump("B", 200.0)]), [0, 1], 240.0)
  expect is_near(plan.duties[0].flow, 80.0, 0.002) and is_near(plan.duties[1].flow, 160.0, 0.002)
}

test "equal pumps get the same speed, within a hundredth of a percent" {
  station = level_station([curved_pump("A", 100.0), curved_pump("B", 100.0)])
  duties = solved(station, [0, 1], F64(each(120..140))).duties
  expect (duties[0].speed - duties[1].speed).abs() < 0.01
}

test "a wasteful pump is held at its minimum flow" {
  station = level_station([curved_pump("A", 100.0), curved_pump("B", 100.0, 30.0)])
  expect solved(station, [0, 1], 120.0).duties[1].flow == 25.0
}

test "a flow that's too large or too small has no plan" {
  station = level_station([fixed_pump("A"), adjustable_pump("B")])
  expect for_flow(station, [0, 1], each(120.0, 200.0)) is not none
  expect for_flow(station, [0, 1], each(119.99, 200.01)) is none
  expect for_flow(station, [0], each(99.99, 100.01)) is none
}

// A fuzzer found this. The best share has B just short of a trough in its efficiency.
test "the cheapest share is found where a pump's power bends sharply" {
  a = Pump {
    ..adjustable_pump("A"),
    head: Curve.through([(2.93, 546.0), (30.3, 32.6), (308.0, 7.12), (482.0, 1.17)]),
    efficiency: Curve.through([(1.54, 4.813), (1160.0, 17.31)]),
    min_flow: 3.03,
    min_speed: 0.0,
  }

  b = Pump {
    ..adjustable_pump("B"),
    head: Curve.through([
      (15.7, 478.0),
      (22.3, 287.0),
      (51.4, 120.0),
      (268.0, 9.22),
      (801.0, 8.17),
    ]),
    efficiency: Curve.through([
      (9.07, 70.32),
      (25.4, 47.33),
      (329.0, 4.711),
      (363.0, 0.124),
      (928.0, 26.31),
    ]),
    min_speed: 70.0,
  }

  station = Station { pumps: [a, b], standby: 0, lift: 0.25, friction: [(230.0, 1.1)] }
  (flow, power) = model.run(station, [(0, 100.0), (1, 94.79)], 0.0) else panic("they can run")
  expect solved(station, [0, 1], flow).power <= power * 1.0005
}

test "with measured curves, no other share of the flow takes less power" (seed: u16) {
  set_time_limit(120s)
  station = measured_station(seed)
  [a, b] = station.pumps else panic("there are two")
  for flow in search.evenly_spaced(50.0, 600.0, 20) {
    head = station.outlet_head(flow)
    (some(a_range), some(b_range)) = (a.rated_flows(head), b.rated_flows(head)) else continue
    least = power_of(for_flow(station, [0, 1], flow))
    for rated_flow in search.evenly_spaced(b_range.low, b_range.high, 300) {
      b_duty = b.duty(head, rated_flow)
      a_duty = a.duty(head, a.rated_flow_for(head, a_range, flow - b_duty.flow))
      if is_near(a_duty.flow + b_duty.flow, flow, 1e-9) {
        expect least <= (a_duty.power + b_duty.power) * 1.0005
      }
    }
  }
}
