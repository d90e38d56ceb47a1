import ./curve { Curve }
import ./model
import ./plan { for_flow }
import ./planner { Planner }
import ./pump { Pump }
import ./samples {
  DrawnStation, adjustable_pump, curved_pump, fixed_pump, is_near, level_station, tight_station,
}
import ./search
import ./station { Station }

test speed_text {
  62.5        => "62.50"
  80.01       => "80.01"
  97.336      => "97.336"
  80.00000001 => "80.00000001"
}

test "a figure gets the fewest extra places that show three digits once it's rounded" {
  amounts = [36.0, 2.0, 0.2434, 9.96, 9.94, 0.9996, 0.0999, 1e-6, 1234.56, 0.0]
  expect amounts.map(amount => figure(amount, 1)).join(" ")
    == "36.0 2.00 0.243 10.0 9.94 1.00 0.100 0.00000100 1234.6 0.0"
  expect figure(0.5, 4) == "0.5000" and figure(0.0, 2) == "0.00"
}

// The tests below read the printed text as an operator would, and set the model to what it says.

// A flow that's promised, the pumps and speeds for it, and the delivery and power that are stated.
data Instruction { flow: F64, speeds: List<(Int, F64)>, delivered: Text, power: Text }

data Printout { stages: List<(Instruction, Instruction)>, met: List<Instruction>, unmet: List<F64> }

fn number(word: Str) -> F64 {
  word.trim_suffix(",").to_float() else panic("{word} isn't a number")
}

// Reads "1 to 2", or "1" for both ends, and moves past it.
fn read_span(words: [Str], edit at: Int) -> (Text, Text) {
  size = if words.get(at + 1) == "to" { 3 } else { 1 }
  at += size
  (words[at - size], words[at - 1])
}

fn position_of(station: Station, name: Str) -> Int {
  station.pumps.find_where(pump => pump.name == name) else panic("there's no pump {name}")
}

fn read_stage(station: Station, words: [Str]) -> (Instruction, Instruction) {
  var at = 3
  flows = read_span(words, edit at)
  powers = read_span(words, edit at)
  var first = Instruction {
    flow: number(words[1]),
    speeds: [],
    delivered: flows.0,
    power: powers.0,
  }

  var last = Instruction { flow: number(words[2]), speeds: [], delivered: flows.1, power: powers.1 }
  while at < words.size {
    pump = position_of(station, words[at])
    at += 1
    speeds = read_span(words, edit at)
    first.speeds.push((pump, number(speeds.0)))
    last.speeds.push((pump, number(speeds.1)))
  }

  (first, last)
}

fn read_printout(station: Station, text: Str) -> Printout {
  var printout = Printout { stages: [], met: [], unmet: [] }, is_past_stages = false
  for line in text.lines() {
    words = line.words().list()
    if words.first() == "Demands" { is_past_stages = true }
    if not is_past_stages {
      if words.first()?.to_int() is not none { printout.stages.push(read_stage(station, words)) }
    } else if words.get(1) == "m³/h:" {
      printout.unmet.push(number(words[0]))
    } else {
      if words.first()?.to_float() is some(flow) {
        printout.met.push(Instruction { flow, speeds: [], delivered: words[1], power: words[3] })
      }

      at = words.find_where(word => station.pumps.any(pump => pump.name == word)) else continue
      edit latest = printout.met.last() else panic("a pump's row comes after its demand")
      latest.speeds.push((position_of(station, words[at]), number(words[at + 1])))
    }
  }

  printout
}

fn expect_safe_and_enough(station: Station, told: Instruction) {
  in_service = station.pumps.count(pump => not pump.is_out_of_service)
  expect in_service - told.speeds.size >= station.standby
  for (at, speed) in told.speeds {
    pump = station.pumps[at]
    expect not pump.is_out_of_service and pump.min_speed <= speed <= pump.max_speed
  }

  (flow, power) = model.run(station, told.speeds, 1e-7) else panic("{told} breaks a limit")
  expect flow >= told.flow * (1.0 - 1e-7)
  expect number(told.delivered) >= told.flow
  expect_as_stated(flow, told.delivered)
  expect_as_stated(power, told.power)
}

fn expect_as_stated(actual: F64, stated: Str) {
  half_a_digit = 0.5 / (10.0).powi((stated.cut('.').1 else "").size)
  expect (actual - number(stated)).abs() <= 0.005 * actual + min(half_a_digit, 0.0051 * actual)
}

fn expect_a_true_report(station: Station, demands: [F64], solution: Solution) {
  printout = read_printout(station, text_for(solution))
  var top = 0.0
  for (first, last) in printout.stages {
    expect is_near(first.flow - top, printout.stages[0].0.flow)
    expect_safe_and_enough(station, first)
    expect_safe_and_enough(station, last)
    top = last.flow
  }

  for told in printout.met {
    expect_safe_and_enough(station, told)
    for (first, last) in printout.stages {
      if first.flow <= told.flow <= last.flow {
        expect told.speeds.map(each => each.0) == first.speeds.map(each => each.0)
      }
    }
  }

  expect printout.met.map(told => told.flow) == demands.filter(demand => demand <= top)
  expect printout.unmet == demands.filter(demand => demand > top)
  expect solution.has_unmet_demand() == not printout.unmet.is_empty()
}

test "the speeds printed for a pump at its minimum flow keep it there" {
  set_time_limit(120s)
  demands = [250.9, 700.0]
  expect_a_true_report(tight_station(), demands, Solution(tight_station(), demands))
}

test "every printed speed is safe, and does what's said" (drawn: DrawnStation, parts: [u8; 6]) {
  set_time_limit(120s)
  station = drawn.station()

  // The demands are flows that the table can print, and some are beyond its end.
  capacity = Planner(station).capacity()
  scale = Scale(capacity, 2)
  demands = parts.map(part => scale.flow(Int(part) % 100))
  expect_a_true_report(station, demands, Solution(station, demands, 2))
}

// The pump delivers from 20.04 to 99.95 m³/h, and the table goes up to 99.9.
fn lines_for(demands: [F64]) -> List<Text> {
  pump = Pump { ..adjustable_pump("A"), min_flow: 20.04 }
  text = text_for(Solution(Station { ..level_station([pump]), lift: 40.01 }, demands, 3))
  text.lines().map(line => line.words().list().join(" "))
}

test "a flow isn't rounded to below its demand or its pump's minimum" {
  expect lines_for([80.04]).last() == "80.04 80.04 40.01 10.90 A 96.09 80.0 80.0 10.90"
  expect lines_for([5.0]).last() == "5 20.0 40.01 2.73 A 85.07 20.04 80.0 2.73"
}

test "the station isn't said to stop short of a demand that it meets" {
  expect lines_for([99.94, 100.0]).last()
    == "100 m³/h: the allowed combinations reach only 99.94 m³/h"
}

test "no printed flow is under what it has to reach" (drawn: DrawnStation, parts: [u8; 4]) {
  set_time_limit(120s)
  var station = drawn.station()
  for edit pump in station.pumps { pump.min_flow += F64(parts[0]) / 1000.0 }
  capacity = Planner(station).capacity()
  demands = parts.map(part => capacity * (F64(part) / 255.0)) + [capacity, capacity + 1.0]

  text = text_for(Solution(station, demands, 1))
  answers = text.cut_text("\nDemands\n").1 else panic("the capacity is met")
  for line in answers.lines() {
    words = line.words().list()
    if line.contains("reach only") { expect number(words[words.size - 2]) >= capacity }
    at = words.find_where(word => station.pumps.any(pump => pump.name == word)) else continue
    expect number(words[at + 2]) >= station.pumps[position_of(station, words[at])].min_flow
    if at > 0 { expect number(words[1]) >= number(words[0]) }
  }
}

test "each end of a stage delivers what a demand of that flow does" (drawn: DrawnStation) {
  set_time_limit(120s)
  station = drawn.station()
  var ends = List<Instruction>()
  for (first, last) in read_printout(station, text_for(Solution(station, [], 2))).stages {
    ends += [first, last]
  }

  met = read_printout(station, text_for(Solution(station, ends.map(told => told.flow), 2))).met
  expect met.map(told => told.delivered) == ends.map(told => told.delivered)
}

fn firm_lines_for(station: Station, demands: [F64], table_digits: Int) -> List<Text> {
  text = text_for(Solution(station, demands, table_digits))
  text.lines().filter(line => line.lower_ascii().contains("firm")).map(line => "{line}")
}

test "the largest firm demand stands in for the step, and only met demands are listed" {
  station = level_station([curved_pump("A", 100.5), curved_pump("B", 200.5)], 1)
  expect firm_lines_for(station, [], 3) == ["Firm capacity: 100 m³/h, without B"]
  expect firm_lines_for(station, [150.0, 100.4, 300.0, 100.6, 0.0, 100.2, 150.0], 3) == [
    "Firm capacity: 100.4 m³/h, without B",
    "Demands that are met but not firm: 150, 100.6, 150 m³/h",
  ]
}

test "a firm demand that's on the step is written as the table writes it" {
  station = level_station([fixed_pump("A"), fixed_pump("B")], 1)
  expect firm_lines_for(station, [100.0], 4) == ["Firm capacity: 100.0 m³/h, without A"]
}

// The words of each line that starts with a number.
fn rows_of(section: Str) -> List<List<Text>> {
  section.lines()
    .map(line => line.words().list().map(word => "{word}"))
    .filter(words => words.first()?.to_float() is not none)
}

fn read_control_row(station: Station, words: [Text]) -> Instruction {
  var told = Instruction {
    flow: number(words[0]),
    speeds: [],
    delivered: words[2],
    power: words[3],
  }

  for at in 5..words.size by 2 {
    told.speeds.push((position_of(station, words[at - 1]), number(words[at])))
  }

  told
}

test "the controller's sections only add to the report, and are safe" (
  drawn: DrawnStation,
  parts: [u8; 6],
) {
  set_time_limit(120s)
  station = drawn.station()
  capacity = Planner(station).capacity()
  demands = parts.map(part => capacity * (F64(part) / 250.0))
  usual = text_for(Solution(station, demands, 2))
  text = text_for(Solution(station, demands, 2, 0.01 + capacity * F64(parts[0] % 16) / 50.0))
  added = text.strip_prefix(usual) else panic("the rest of the report changed")
  top = read_printout(station, usual).stages.last()?.1.flow else 0.0
  expect added.is_empty() == (top == 0.0)
  if added.is_empty() { return }

  (listed, followed) = added.cut_text("The controller, following the demands")
  stages = read_printout(station, listed).stages
  expect stages.last()?.1.flow == top
  for (first, last) in stages {
    expect_safe_and_enough(station, first)
    expect_safe_and_enough(station, last)
  }

  rows = rows_of(followed else "")
  expect rows.map(words => number(words[0])) == demands.filter(demand => demand <= top)
  expect followed is not none
  for words in rows {
    told = read_control_row(station, words)
    expect_safe_and_enough(station, told)
    at = (words[1].to_int() else panic("it's a stage's number")) - 1
    (first, last) = stages[at]
    expect (at == 0 or first.flow <= told.flow) and told.flow <= last.flow
    expect told.speeds.map(each => each.0)
      == if told.flow == 0.0 { [] } else { first.speeds.map(each => each.0) }
  }
}

test "a delay changes only the last section, and its rows are safe and enough" (
  drawn: DrawnStation,
  parts: [u8; 10],
) {
  set_time_limit(120s)
  station = drawn.station()
  capacity = Planner(station).capacity()
  demands = parts.map(part => capacity * (F64(part) / 250.0))
  deadband = 0.01 + capacity * F64(parts[0] % 8) / 100.0
  delay = 1 + Int(parts[1]) % 3
  heading = "The controller, following the demands"
  usual = text_for(Solution(station, demands, 2, deadband))
  text = text_for(Solution(station, demands, 2, deadband, delay))
  (listed, followed) = text.cut_text(heading)
  expect listed == usual.cut_text(heading).0 and (followed is none) == not usual.contains(heading)

  // A row is outside the stage that it shows only if it waited.
  stages = read_printout(station, listed.cut_text("Controller sequence").1 else return).stages
  rows = rows_of(followed else return)
  expect rows.map(words => words[0])
    == rows_of(usual.cut_text(heading).1 else "").map(words => words[0])
  var waited = 0
  for words in rows {
    told = read_control_row(station, words)
    expect_safe_and_enough(station, told)
    at = (words[1].to_int() else panic("it's a stage's number")) - 1
    (first, last) = stages[at]
    if (at > 0 and told.flow < first.flow) or told.flow > last.flow { waited += 1 }
    expect told.speeds.map(each => each.0)
      == if told.flow == 0.0 { [] } else { first.speeds.map(each => each.0) }
  }

  if rows.is_empty() {
    expect text == usual
  } else {
    expect text.ends_with("cheapest plans\nRows that waited: {waited}, with a delay of {delay}\n")
  }
}

test "with a deadband and stages, each demand has a row or is counted" (
  drawn: DrawnStation,
  picks: [u8; 6],
  delay: u8,
) {
  set_time_limit(120s)
  station = drawn.station()
  capacity = Planner(station).capacity()
  demands = picks.map(pick => capacity * [2.0, 1.0, 0.5, 0.0][pick % 4])
  text = text_for(Solution(station, demands, 2, 5.0, delay % 2))
  last_stage = rows_of(text.cut_text("\nDemands").0).last() else return
  top = last_stage[2]

  followed = text.cut_text("following the demands\n\n").1 else panic("there are demands")
  rows = rows_of(followed)
  expect rows.map(words => number(words[0])) == demands.filter(demand => demand <= number(top))
  line = "Demands passed over: {demands.size - rows.size}, above {top} m³/h\n"
  if rows.is_empty() {
    expect followed == line
  } else {
    expect followed.contains("\n\n{if rows.size < demands.size { line } else { "" }}Pump starts")
  }
}

test "the controller passes over a demand above the table, even one that's met" {
  station = Station { ..level_station([adjustable_pump("A")]), lift: 40.01 }
  text = text_for(Solution(station, [50.0, 99.94, 99.9], 3, 5.0))
  without = text_for(Solution(station, [50.0, 99.9], 3, 5.0))
  expect rows_of(text).count(words => words[0] == "99.94") == 1
  line = "Demands passed over: 1, above 99.9 m³/h\n"
  expect text.cut_text("Controller sequence").1
    == without.replace("Pump starts", line + "Pump starts").cut_text("Controller sequence").1
  expect text_for(Solution(station, [99.94], 3, 5.0)).ends_with("following the demands\n\n{line}")
  expect not text_for(Solution(station, [], 3, 5.0)).contains("following")
}

test "with no demands to follow, a delay adds no line" {
  station = level_station([adjustable_pump("A")])
  demands: List<F64> = each([], [500.0])
  expect text_for(Solution(station, demands, 3, 5.0, 2))
    == text_for(Solution(station, demands, 3, 5.0))
}

// The pumps can run only near 150 m³/h. With less friction, that range narrows to nothing.
fn narrow_station(friction: F64) -> Station {
  a = Pump {
    ..adjustable_pump("A"),
    head: Curve.through([(0.0, 150.0), (200.0, 100.0)]),
    min_speed: 30.0,
  }

  b = Pump { ..fixed_pump("B"), head: Curve.through([(0.0, 187.1), (30.0, 8.4)]), min_flow: 5.0 }
  points = [(100.0, 10.0 * friction), (200.0, 80.0 * friction)]
  Station { pumps: [a, b], standby: 0, lift: 0.0, friction: points }
}

fn least_friction_for(flow: F64) -> F64 {
  search.farthest(
    1.1,
    0.9,
    friction => for_flow(narrow_station(friction), [0, 1], flow) is not none,
  )
}

test "a demand that's met in a range too narrow to find has a stage, and serves smaller ones" {
  flow = search.lowest(149.3, 150.0, 151.2, each => least_friction_for(each))
  station = narrow_station(least_friction_for(flow))
  expect Planner(station).capacity() == 0.0

  demands = [140.0, flow, 0.0, 1e-6]
  printout = read_printout(station, text_for(Solution(station, demands)))
  expect printout.met.map(told => told.flow) == demands
  expect printout.stages.size == 1
  for told in printout.met { expect_safe_and_enough(station, told) }
}

// The lines of the Demands table, without its heading.
fn demand_lines(text: Str) -> List<Text> {
  table = text.cut_text("\nDemands\n\n").1 else return []
  table.cut_text("\n\n").0.lines()[2..].map(line => line.words().list().join(" "))
}

test "a repeated flow gets the rows that it would alone" (drawn: DrawnStation, picks: [u8; 12]) {
  set_time_limit(120s)
  station = drawn.station()
  capacity = Planner(station).capacity()
  flows = [0.0, capacity / 3.0, capacity / 3.0 + 1e-9, capacity, capacity + 1.0]
  alone = flows.map(flow => demand_lines(text_for(Solution(station, [flow], 1))))
  log = picks.map(pick => flows[pick % 5])
  expect demand_lines(text_for(Solution(station, log, 1)))
    == picks.flat_map(pick => alone[pick % 5])
}

fn resized(pump: Pump, factor: F64) -> Pump {
  [head, efficiency] = [pump.head, pump.efficiency].map(curve => {
    Curve.through(curve.listed_flows().map(flow => (flow * factor, curve.at(flow))))
  }) else panic("there are two")

  Pump { ..pump, head, efficiency, min_flow: pump.min_flow * factor }
}

// Each power and flow in the report's text, with the figure that it stands for.
fn printed_figures(solution: Solution) -> List<(Text, F64)> {
  control = solution.control else return []
  (cheapest, some(controlled)) =
    text_for(solution).cut_text("Controller sequence") else panic("it has one")
  var found = List<(Text, F64)>()
  for (section, rows) in [
    (cheapest, solution.stages),
    (controlled.cut_text("following").0, control.stages),
  ] {
    for i, (first, last) in read_printout(solution.station, section).stages {
      for (told, plan) in [(first, rows[i].first.plan), (last, rows[i].last.plan)] {
        found += [(told.delivered, plan.flow), (told.power, plan.power)]
      }
    }
  }

  var lines = demand_lines(cheapest).reversed()
  for plan in solution.answers.filter_map(answer => answer.advice?.plan) {
    for i, duty in plan.duties {
      line = lines.pop() else panic("each running pump has a row")
      words = line.words().list()
      if i == 0 { found += [(words[1], plan.flow), (words[3], plan.power)] }
      found += [(words[words.size - 3], duty.flow), (words[words.size - 1], duty.power)]
    }
  }

  for i, words in rows_of(controlled.cut_text("following").1 else "") {
    plan = control.rows[i].response.advice.plan
    found += [(words[2], plan.flow), (words[3], plan.power)]
  }

  words = (controlled.cut_text("Average power:").1 else return found).words().list()
  count = F64(control.rows.size)
  found + [
    (words[0], control.rows.sum(row => F64(row.response.advice.plan.power)) / count),
    (words[3], control.rows.sum(row => F64(row.cheapest.power)) / count),
  ]
}

test "no power or flow is printed more than about 0.5% off, whatever the pumps' sizes" (
  drawn: DrawnStation,
  sizes: [u8; 4],
  parts: [u8; 4],
) {
  set_time_limit(120s)
  var station = drawn.station()
  for at, edit pump in station.pumps { pump = resized(pump, (0.1).powi(sizes[at] % 5)) }
  capacity = Planner(station).capacity()
  demands = parts.map(part => capacity * (0.96).powi(part))
  for (printed, actual) in printed_figures(Solution(station, demands, 2, capacity / 20.0 + 1e-6)) {
    expect (number(printed) - actual).abs() <= 0.0051 * actual
  }
}
