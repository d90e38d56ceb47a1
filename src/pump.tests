import ./samples { adjustable_pump, fixed_pump, is_near }

fn duties_at_limits(pump: Pump, head: F64) -> (Duty, Duty) {
  range = pump.rated_flows(head) else panic("the pump should run")
  (pump.duty(head, range.low), pump.duty(head, range.high))
}

test "a fixed-speed pump has one flow for each head" {
  (least, most) = duties_at_limits(fixed_pump("A"), 40.0)
  expect is_near(least.flow, 100.0) and is_near(most.flow, 100.0)
  expect least.speed == 100.0 and most.speed == 100.0
  expect is_near(most.power, 13.620347)  // 9806.65 N/m³ × 100/3600 m³/s × 40 m / 0.8
}

test "half the speed gives half the flow, a quarter of the head and an eighth of the power" {
  duty = adjustable_pump("A").duty(10.0, 100.0)
  expect is_near(duty.speed, 50.0) and is_near(duty.flow, 50.0)
  expect is_near(duty.power, 13.620347 / 8.0)
}

test "the minimum flow or the minimum speed limits a pump, whichever comes first" {
  (by_flow, _) = duties_at_limits(adjustable_pump("A"), 35.2)  // 60 × 0.8² - 20 × 0.8 / 5
  expect by_flow.flow == 20.0 and is_near(by_flow.speed, 80.0)

  (by_speed, _) = duties_at_limits(adjustable_pump("A"), 10.0)
  expect by_speed.speed == 50.0 and is_near(by_speed.flow, 50.0)
}

test "a pump runs exactly at its minimum flow or its curve's end, but not past them" {
  pump = fixed_pump("A")
  expect is_near(pump.heads().low, 10.0) and is_near(pump.heads().high, 56.0)
  expect pump.rated_flows(each(56.0, 10.0)) is not none
  expect pump.rated_flows(each(0.0, 9.999, 56.001, 61.0)) is none
}

test "a pump stays where its efficiency is known" {
  pump = Pump { ..adjustable_pump("A"), efficiency: Curve.through([(80.0, 70.0), (120.0, 75.0)]) }
  expect pump.rated_flows(30.0) == Range { low: 80.0, high: 120.0 }
}

test "a pump has a corner wherever two of its limits meet on its curves" {
  efficiency = Curve.through([(20.0, 70.0), (250.0, 75.0)])
  pump = Pump { ..adjustable_pump("A"), efficiency, min_flow: 18.0 }

  // These are 0.5² × 56, 0.5² × 52.8, 0.9² × 56 and 1² × 10.
  expect pump.corner_heads().map(head => head.to_fixed(2)) == ["14.00", "13.20", "45.36", "10.00"]
  expect Pump { ..adjustable_pump("A"), min_speed: 0.0 }.corner_heads() == [10.0]
}

test "only a rise in efficiency that outruns the flow is a climb" {
  points = [(0.0, 0.0), (50.0, 40.0), (60.0, 50.0), (61.0, 50.5), (65.0, 60.0), (66.0, 30.0)]
  expect Pump { ..fixed_pump("A"), efficiency: Curve.through(points) }.narrowest_climb() == 4.0
  expect fixed_pump("A").narrowest_climb() == F64.infinity()
}
