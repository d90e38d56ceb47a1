import ./plan as plans
import ./samples { adjustable_pump, fixed_pump, level_station }

type Fault =
  | under_min_flow
  | under_min_speed
  | over_max_speed
  | out_of_service
  | no_standby
  | same_pump_twice
  | wrong_speed
  | wrong_total
  | wrong_head
  | too_little

test "a plan with any one fault is refused" {
  var station = level_station([fixed_pump("A"), adjustable_pump("B"), adjustable_pump("C")], 1)
  var plan = plans.for_flow(station, [0, 1], 150.0) else panic("there should be a plan")
  var demand = 150.0
  expect is_sound(station, demand, plan)

  match each(Fault.all) {
    :under_min_flow => station.pumps[1].min_flow = 50.001
    :under_min_speed => station.pumps[1].min_speed = 90.5
    :over_max_speed => station.pumps[1].max_speed = 90.4
    :out_of_service => {
      station.standby = 0
      station.pumps[0].is_out_of_service = true
    }
    :no_standby => station.standby = 2
    :same_pump_twice => plan.running = [1, 1]
    :wrong_speed => plan.duties[1].speed += each(-0.01, 0.01)
    :wrong_total => plan.flow += 0.01
    :wrong_head => station.lift += 0.01
    :too_little => demand += 0.001
  }

  expect not is_sound(station, demand, plan)
}
