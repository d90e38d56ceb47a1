import ./curve { Curve }
import ./model
import ./plan { for_flow }
import ./planner { Planner }
import ./printout { Instruction, PrintedStage, Printout, number }
import ./pump { Pump }
import ./samples {
  DrawnStation, adjustable_pump, curved_pump, fixed_pump, is_near, level_station, tight_station,
}
import ./search
import ./station { Station }

test speed_text {
  62.5        => "62.50"
  80.01       => "80.01"
  97.336      => "97.336"
  80.00000001 => "80.00000001"
}

test "a figure gets the fewest extra places that show three digits once it's rounded" {
  amounts = [36.0, 2.0, 0.2434, 9.96, 9.94, 0.9996, 0.0999, 1e-6, 1234.56, 0.0]
  expect amounts.map(amount => figure(amount, 1)).join(" ")
    == "36.0 2.00 0.243 10.0 9.94 1.00 0.100 0.00000100 1234.6 0.0"
  expect figure(0.5, 4) == "0.5000" and figure(0.0, 2) == "0.00"
}

// The tests below read the printed text as an operator would, and set the model to what it says.

fn printout_of(solution: Solution) -> Printout {
  Printout.read(solution.station, text_for(solution))
}

fn expect_safe_and_enough(station: Station, told: Instruction) {
  in_service = station.pumps.count(pump => not pump.is_out_of_service)
  expect in_service - told.speeds.size >= station.standby
  for (at, speed) in told.speeds {
    pump = station.pumps[at]
    expect not pump.is_out_of_service and pump.min_speed <= speed <= pump.max_speed
  }

  (flow, power) = model.run(station, told.speeds, 1e-7) else panic("{told} breaks a limit")
  expect flow >= told.flow * (1.0 - 1e-7)
  expect number(told.delivered) >= told.flow
  expect_as_stated(flow, told.delivered)
  expect_as_stated(power, told.power)
}

fn expect_as_stated(actual: F64, stated: Str) {
  half_a_digit = 0.5 / (10.0).powi((stated.cut('.').1 else "").size)
  expect (actual - number(stated)).abs() <= 0.005 * actual + min(half_a_digit, 0.0051 * actual)
}

fn expect_safe_at_both_ends(station: Station, stages: [PrintedStage]) {
  for stage in stages {
    expect_safe_and_enough(station, stage.first)
    expect_safe_and_enough(station, stage.last)
  }
}

fn expect_a_true_report(station: Station, demands: [F64], solution: Solution) {
  printout = printout_of(solution)
  stages = printout.table.rows
  expect_safe_at_both_ends(station, stages)
  var top = 0.0
  for stage in stages {
    expect is_near(stage.first.flow - top, stages[0].first.flow)
    top = stage.last.flow
  }

  for row in printout.met.rows {
    expect_safe_and_enough(station, row.told)
    for stage in stages {
      if stage.first.flow <= row.told.flow <= stage.last.flow {
        expect row.told.pumps() == stage.first.pumps()
      }
    }
  }

  expect printout.met.rows.map(row => row.told.flow) == demands.filter(demand => demand <= top)
  expect printout.unmet.rows.map(row => row.demand) == demands.filter(demand => demand > top)
  expect solution.has_unmet_demand() == not printout.unmet.rows.is_empty()
}

test "the speeds printed for a pump at its minimum flow keep it there" {
  set_time_limit(120s)
  demands = [250.9, 700.0]
  expect_a_true_report(tight_station(), demands, Solution(tight_station(), demands))
}

test "every printed speed is safe, and does what's said" (drawn: DrawnStation, parts: [u8; 6]) {
  set_time_limit(120s)
  station = drawn.station()

  // The demands are flows that the table can print, and some are beyond its end.
  capacity = Planner(station).capacity()
  scale = Scale(capacity, 2)
  demands = parts.map(part => scale.flow(Int(part) % 100))
  expect_a_true_report(station, demands, Solution(station, demands, 2))
}

// The pump delivers from 20.04 to 99.95 m³/h, and the table goes up to 99.9.
fn printout_between_steps(demands: [F64]) -> Printout {
  pump = Pump { ..adjustable_pump("A"), min_flow: 20.04 }
  printout_of(Solution(Station { ..level_station([pump]), lift: 40.01 }, demands, 3))
}

fn Printout.met_lines(self) -> List<Text> { @met.rows.flat_map(row => row.lines) }

test "a flow isn't rounded to below its demand or its pump's minimum" {
  expect printout_between_steps([80.04]).met_lines()
    == ["80.04 80.04 40.01 10.90 A 96.09 80.0 80.0 10.90"]
  expect printout_between_steps([5.0]).met_lines() == ["5 20.0 40.01 2.73 A 85.07 20.04 80.0 2.73"]
}

test "the station isn't said to stop short of a demand that it meets" {
  expect printout_between_steps([99.94, 100.0]).unmet.notes
    == "100 m³/h: the allowed combinations reach only 99.94 m³/h\n"
}

test "no printed flow is under what it has to reach" (drawn: DrawnStation, parts: [u8; 4]) {
  set_time_limit(120s)
  var station = drawn.station()
  for edit pump in station.pumps { pump.min_flow += F64(parts[0]) / 1000.0 }
  capacity = Planner(station).capacity()
  demands = parts.map(part => capacity * (F64(part) / 255.0)) + [capacity, capacity + 1.0]

  printout = printout_of(Solution(station, demands, 1))
  expect not printout.met.rows.is_empty()
  for row in printout.met.rows {
    expect number(row.told.delivered) >= row.told.flow
    for pump in row.pumps { expect number(pump.flow) >= station.pumps[pump.at].min_flow }
  }

  for reach in printout.unmet.rows.filter_map(row => row.reach) { expect reach >= capacity }
}

test "each end of a stage delivers what a demand of that flow does" (drawn: DrawnStation) {
  set_time_limit(120s)
  station = drawn.station()
  var ends = List<Instruction>()
  for stage in printout_of(Solution(station, [], 2)).table.rows {
    ends += [stage.first, stage.last]
  }

  met = printout_of(Solution(station, ends.map(told => told.flow), 2)).met.rows
  expect met.map(row => row.told.delivered) == ends.map(told => told.delivered)
}

fn firm_lines_for(station: Station, demands: [F64], table_digits: Int) -> List<Text> {
  printout_of(Solution(station, demands, table_digits)).table.notes.lines().map(line => "{line}")
}

test "the largest firm demand stands in for the step, and only met demands are listed" {
  station = level_station([curved_pump("A", 100.5), curved_pump("B", 200.5)], 1)
  expect firm_lines_for(station, [], 3) == ["Firm capacity: 100 m³/h, without B"]
  expect firm_lines_for(station, [150.0, 100.4, 300.0, 100.6, 0.0, 100.2, 150.0], 3) == [
    "Firm capacity: 100.4 m³/h, without B",
    "Demands that are met but not firm: 150, 100.6, 150 m³/h",
  ]
}

test "a firm demand that's on the step is written as the table writes it" {
  station = level_station([fixed_pump("A"), fixed_pump("B")], 1)
  expect firm_lines_for(station, [100.0], 4) == ["Firm capacity: 100.0 m³/h, without A"]
}

// Each of the controller's rows is safe and enough, and runs the pumps of the stage that it shows.
fn expect_true_controller_rows(station: Station, printout: Printout) {
  for row in printout.followed.rows {
    expect_safe_and_enough(station, row.told)
    stage = printout.sequence.rows[row.at]
    expect row.told.pumps() == if row.told.flow == 0.0 { [] } else { stage.first.pumps() }
  }
}

fn Printout.rows_outside_their_stage(self) -> Int {
  @followed.rows.count(row => {
    stage = @sequence.rows[row.at]
    (row.at > 0 and row.told.flow < stage.first.flow) or row.told.flow > stage.last.flow
  })
}

fn Printout.followed_demands(self) -> List<F64> { @followed.rows.map(row => row.told.flow) }

test "the controller's sections only add to the report, and are safe" (
  drawn: DrawnStation,
  parts: [u8; 6],
) {
  set_time_limit(120s)
  station = drawn.station()
  capacity = Planner(station).capacity()
  demands = parts.map(part => capacity * (F64(part) / 250.0))
  deadband = 0.01 + capacity * F64(parts[0] % 16) / 50.0
  usual = printout_of(Solution(station, demands, 2))
  printout = printout_of(Solution(station, demands, 2, deadband))
  expect (printout.table, printout.met, printout.unmet) == (usual.table, usual.met, usual.unmet)

  top = usual.top()
  expect printout.sequence.text.is_empty() == (top == 0.0)
  expect printout.followed.text.is_empty() == (top == 0.0)
  if top == 0.0 { return }

  expect printout.sequence.rows.last()?.last.flow == top
  expect_safe_at_both_ends(station, printout.sequence.rows)
  expect printout.followed_demands() == demands.filter(demand => demand <= top)
  expect_true_controller_rows(station, printout)
  expect printout.rows_outside_their_stage() == 0
}

test "a delay changes only the last section, and its rows are safe and enough" (
  drawn: DrawnStation,
  parts: [u8; 10],
) {
  set_time_limit(120s)
  station = drawn.station()
  capacity = Planner(station).capacity()
  demands = parts.map(part => capacity * (F64(part) / 250.0))
  deadband = 0.01 + capacity * F64(parts[0] % 8) / 100.0
  delay = 1 + Int(parts[1]) % 3
  usual = printout_of(Solution(station, demands, 2, deadband))
  delayed = printout_of(Solution(station, demands, 2, deadband, delay))
  expect Printout { ..delayed, followed: usual.followed } == usual
  expect delayed.followed_demands() == usual.followed_demands()
  expect_true_controller_rows(station, delayed)

  // A row is outside the stage that it shows only if it waited.
  if delayed.followed.rows.is_empty() {
    expect delayed == usual
  } else {
    line = "Rows that waited: {delayed.rows_outside_their_stage()}, with a delay of {delay}\n"
    expect delayed.followed.notes.ends_with("cheapest plans\n{line}")
  }
}

test "with a deadband and stages, each demand has a row or is counted" (
  drawn: DrawnStation,
  picks: [u8; 6],
  delay: u8,
) {
  set_time_limit(120s)
  station = drawn.station()
  capacity = Planner(station).capacity()
  demands = picks.map(pick => capacity * [2.0, 1.0, 0.5, 0.0][pick % 4])
  printout = printout_of(Solution(station, demands, 2, 5.0, delay % 2))
  top = printout.table.rows.last()?.up_to else return

  followed = printout.followed_demands()
  expect followed == demands.filter(demand => demand <= number(top))
  line = "Demands passed over: {demands.size - followed.size}, above {top} m³/h\n"
  if followed.is_empty() {
    expect printout.followed.text == "\nThe controller, following the demands\n\n{line}"
  } else {
    expect printout.followed.notes.starts_with(
      "{if followed.size < demands.size { line } else { "" }}Pump starts"
    )
  }
}

test "the controller passes over a demand above the table, even one that's met" {
  station = Station { ..level_station([adjustable_pump("A")]), lift: 40.01 }
  printout = printout_of(Solution(station, [50.0, 99.94, 99.9], 3, 5.0))
  without = printout_of(Solution(station, [50.0, 99.9], 3, 5.0))
  line = "Demands passed over: 1, above 99.9 m³/h\n"
  expect printout.met.rows.map(row => row.told.flow) == [50.0, 99.94, 99.9]
  expect printout.sequence == without.sequence
  expect printout.followed.text
    == without.followed.text.replace("Pump starts", line + "Pump starts")

  alone = printout_of(Solution(station, [99.94], 3, 5.0)).followed
  expect alone.text == "\nThe controller, following the demands\n\n{line}"
  expect printout_of(Solution(station, [], 3, 5.0)).followed.text.is_empty()
}

test "with no demands to follow, a delay adds no line" {
  station = level_station([adjustable_pump("A")])
  demands: List<F64> = each([], [500.0])
  expect text_for(Solution(station, demands, 3, 5.0, 2))
    == text_for(Solution(station, demands, 3, 5.0))
}

// The pumps can run only near 150 m³/h. With less friction, that range narrows to nothing.
fn narrow_station(friction: F64) -> Station {
  a = Pump {
    ..adjustable_pump("A"),
    head: Curve.through([(0.0, 150.0), (200.0, 100.0)]),
    min_speed: 30.0,
  }

  b = Pump { ..fixed_pump("B"), head: Curve.through([(0.0, 187.1), (30.0, 8.4)]), min_flow: 5.0 }
  points = [(100.0, 10.0 * friction), (200.0, 80.0 * friction)]
  Station { pumps: [a, b], standby: 0, lift: 0.0, friction: points }
}

fn least_friction_for(flow: F64) -> F64 {
  search.farthest(
    1.1,
    0.9,
    friction => for_flow(narrow_station(friction), [0, 1], flow) is not none,
  )
}

test "a demand that's met in a range too narrow to find has a stage, and serves smaller ones" {
  flow = search.lowest(149.3, 150.0, 151.2, each => least_friction_for(each))
  station = narrow_station(least_friction_for(flow))
  expect Planner(station).capacity() == 0.0

  demands = [140.0, flow, 0.0, 1e-6]
  printout = printout_of(Solution(station, demands))
  expect printout.met.rows.map(row => row.told.flow) == demands
  expect printout.table.rows.size == 1
  for row in printout.met.rows { expect_safe_and_enough(station, row.told) }
}

test "a repeated flow gets the rows that it would alone" (drawn: DrawnStation, picks: [u8; 12]) {
  set_time_limit(120s)
  station = drawn.station()
  capacity = Planner(station).capacity()
  flows = [0.0, capacity / 3.0, capacity / 3.0 + 1e-9, capacity, capacity + 1.0]
  alone = flows.map(flow => printout_of(Solution(station, [flow], 1)).met_lines())
  log = picks.map(pick => flows[pick % 5])
  expect printout_of(Solution(station, log, 1)).met_lines()
    == picks.flat_map(pick => alone[pick % 5])
}

fn resized(pump: Pump, factor: F64) -> Pump {
  [head, efficiency] = [pump.head, pump.efficiency].map(curve => {
    Curve.through(curve.listed_flows().map(flow => (flow * factor, curve.at(flow))))
  }) else panic("there are two")

  Pump { ..pump, head, efficiency, min_flow: pump.min_flow * factor }
}

fn expect_within_half_a_percent(printed: Str, actual: F64) {
  expect (number(printed) - actual).abs() <= 0.0051 * actual
}

fn expect_figures_of(plan: Plan, told: Instruction) {
  expect_within_half_a_percent(told.delivered, plan.flow)
  expect_within_half_a_percent(told.power, plan.power)
}

test "no power or flow is printed more than about 0.5% off, whatever the pumps' sizes" (
  drawn: DrawnStation,
  sizes: [u8; 4],
  parts: [u8; 4],
) {
  set_time_limit(120s)
  var station = drawn.station()
  for at, edit pump in station.pumps { pump = resized(pump, (0.1).powi(sizes[at] % 5)) }
  capacity = Planner(station).capacity()
  demands = parts.map(part => capacity * (0.96).powi(part))
  solution = Solution(station, demands, 2, capacity / 20.0 + 1e-6)
  control = solution.control else return
  printout = printout_of(solution)

  stages = solution.stages + control.stages
  for i, printed in printout.table.rows + printout.sequence.rows {
    expect_figures_of(stages[i].first.plan, printed.first)
    expect_figures_of(stages[i].last.plan, printed.last)
  }

  for i, plan in solution.answers.filter_map(answer => answer.advice?.plan) {
    row = printout.met.rows[i]
    expect_figures_of(plan, row.told)
    for k, duty in plan.duties {
      expect_within_half_a_percent(row.pumps[k].flow, duty.flow)
      expect_within_half_a_percent(row.pumps[k].power, duty.power)
    }
  }

  for i, row in printout.followed.rows {
    expect_figures_of(control.rows[i].response.advice.plan, row.told)
  }

  (average, least) = printout.averages() else return
  count = F64(control.rows.size)
  expect_within_half_a_percent(
    average,
    control.rows.sum(row => F64(row.response.advice.plan.power)) / count,
  )
  expect_within_half_a_percent(least, control.rows.sum(row => F64(row.cheapest.power)) / count)
}
