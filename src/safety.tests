import ./curve { Curve }
import ./plan as plans
import ./samples { adjustable_pump, fixed_pump, level_station }

type Fault =
  | under_min_flow
  | under_min_speed
  | over_max_speed
  | out_of_service
  | no_standby
  | same_pump_twice
  | wrong_speed
  | wrong_total
  | wrong_head
  | too_little
  | wrong_total_power
  | wrong_pump_power
  | wrong_efficiency
  | missing_duty
  | unknown_pump

test "a plan with any one fault is refused" {
  var station = level_station([fixed_pump("A"), adjustable_pump("B"), adjustable_pump("C")], 1)
  var plan = plans.for_flow(station, [0, 1], 150.0) else panic("there should be a plan")
  var demand = 150.0
  expect is_sound(station, demand, plan)

  match each(Fault.all) {
    :under_min_flow => station.pumps[1].min_flow = 50.001
    :under_min_speed => station.pumps[1].min_speed = 90.5
    :over_max_speed => station.pumps[1].max_speed = 90.4
    :out_of_service => {
      station.standby = 0
      station.pumps[0].is_out_of_service = true
    }
    :no_standby => station.standby = 2
    :same_pump_twice => plan.running = [1, 1]
    :wrong_speed => plan.duties[1].speed += each(-0.01, 0.01)
    :wrong_total => plan.flow += 0.01
    :wrong_head => station.lift += 0.01
    :too_little => demand += 0.001
    :wrong_total_power => plan.power += each(-0.001, 0.001)
    :wrong_pump_power => {  // The total still adds up.
      shift = each(-0.001, 0.001)
      plan.duties[0].power += shift
      plan.duties[1].power -= shift
    }
    :wrong_efficiency => {  // The powers still follow from it.
      factor = each(0.9999, 1.0001)
      plan.duties[1].efficiency *= factor
      plan.duties[1].power /= factor
      plan.power = plan.duties.sum(duty => duty.power)
    }
    :missing_duty => plan.running = [0]
    :unknown_pump => plan.running = each([0, 3], [-1, 1])
  }

  expect not is_sound(station, demand, plan)
}

test "efficiency is read where the affinity laws put the pump, not at its real flow" {
  pump = Pump { ..adjustable_pump("A"), efficiency: Curve.through([(0.0, 0.0), (250.0, 100.0)]) }
  duty = Duty { speed: 50.0, flow: 50.0, efficiency: 40.0, power: 0.0 }
  expect has_charted_efficiency(pump, duty)
  expect not has_charted_efficiency(pump, Duty { ..duty, efficiency: 20.0 })
}

test "a peak of efficiency is accepted, however narrow" {
  points = [(0.0, 10.0), (99.99999, 10.0), (100.0, 80.0), (100.00001, 10.0), (250.0, 10.0)]
  pump = Pump { ..fixed_pump("A"), efficiency: Curve.through(points) }
  duty = Duty { speed: 100.0, flow: 100.0, efficiency: 80.0, power: 0.0 }
  expect has_charted_efficiency(pump, duty)
  expect not has_charted_efficiency(pump, Duty { ..duty, efficiency: each(9.0, 81.0) })
}

test "a plan that runs a pump past the end of its efficiency curve is refused" {
  var station = level_station([fixed_pump("A")])
  plan = plans.for_flow(station, [0], 100.0) else panic("there should be a plan")
  (from, to) = each((0.0, 99.99), (100.01, 250.0))
  station.pumps[0].efficiency = Curve.through([(from, 80.0), (to, 80.0)])
  expect not is_sound(station, 100.0, plan)
}
