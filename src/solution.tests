import ./samples { adjustable_pump, level_station }

test "a demand within the table that the search missed is compared with the controller's plan" {
  planner = Planner(level_station([adjustable_pump("A")]))
  scale = Scale(100.0, 3)
  missed = Answer { demand: 50.5, advice: none }
  control = control_for(planner, scale, staging.stages(planner, scale), [missed], 5.0, 0)
    else panic("there are stages")
  [row] = control.rows else panic("it's under the top flow")
  expect row.response.advice.plan.flow == 50.5 and row.cheapest == row.response.advice.plan
}
