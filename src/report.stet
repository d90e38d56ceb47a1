// Lays out a solution as text for the operator.
import unicode { Align }
import ./advice { Advice, StageAdvice }
import ./controller
import ./plan { Plan }
import ./repeats { Distinct }
import ./setting
import ./solution { Control, ControlRow, Solution, met_demands }
import ./staging { Scale }

// No power or flow above 0 is shown with fewer digits, which keeps it within about 0.5%.
const fewest_digits = 3

pub fn text_for(solution: Solution) -> Text {
  var text =
    "Staging table, with {solution.station.standby.with_noun("pump", "pumps")} on standby\n\n"
  text += staging_table(solution)
  if solution.station.standby > 0 and not solution.stages.is_empty() {
    text += "\n{firm_lines(solution)}"
  }

  if solution.answers.any(answer => answer.advice is not none) {
    text += "\nDemands\n\n{demand_table(solution)}"
  }

  if solution.has_unmet_demand() {
    text += "\nDemands that can't be met\n\n{unmet_lines(solution)}"
  }

  if solution.control is some(control) { text += control_sections(solution, control) }
  text
}

fn staging_table(solution: Solution) -> Text {
  if solution.stages.is_empty() {
    return "No allowed combination of pumps can run on this main.\n"
  }

  stage_table(solution, solution.stages)
}

fn stage_table(solution: Solution, stages: [StageAdvice]) -> Text {
  var rows: List<List<Text>> = [
    ["Stage", "From", "Up to", "Delivered", "Power", "Pumps and their speeds"],
    ["", "m³/h", "m³/h", "m³/h", "kW", "%"],
  ]
  for at, stage in stages {
    (first, last) = (stage.first.plan, stage.last.plan)
    rows.push([
      "{at + 1}",
      step_text(solution, stage.first_step),
      step_text(solution, stage.last_step),
      span(
        flow_text(solution, first.flow, solution.scale.flow(stage.first_step)),
        flow_text(solution, last.flow, solution.scale.flow(stage.last_step)),
      ),
      span(power_text(solution, first.power), power_text(solution, last.power)),
      speed_spans(solution, stage.first.set, stage.last.set),
    ])
  }

  unicode.format_table(rows, [:right, :right, :right, :right, :right, :left])
}

fn speed_spans(solution: Solution, first: Plan, last: Plan) -> Text {
  var parts = List<Text>()
  for i, at in first.running {
    pump = solution.station.pumps[at]
    speeds = span(speed_text(first.duties[i].speed), speed_text(last.duties[i].speed))
    parts.push("{pump.name} {speeds}")
  }

  parts.join(", ")
}

fn firm_lines(solution: Solution) -> Text {
  firm_demands = solution.cover.verdicts.filter(each => each.is_firm).map(each => each.demand)
  capacity =
    no_less_than(step_text(solution, solution.cover.last_step), firm_demands.max() else 0.0)
  names = solution.cover.worst_loss.map(at => solution.station.pumps[at].name)
  var text = "Firm capacity: {capacity} m³/h, without {names.join(", ")}\n"

  at_risk = solution.cover.verdicts.filter(each => not each.is_firm).map(each => "{each.demand}")
  if not at_risk.is_empty() {
    text += "Demands that are met but not firm: {at_risk.join(", ")} m³/h\n"
  }

  text
}

fn demand_table(solution: Solution) -> Text {
  heading: List<List<Text>> = [
    ["Demand", "Delivered", "Head", "Power", "Pump", "Speed", "Flow", "Efficiency", "Power"],
    ["m³/h", "m³/h", "m", "kW", "", "%", "m³/h", "%", "kW"],
  ]
  alignments: List<Align> = [:right, :right, :right, :right, :left, :right, :right, :right, :right]
  log_table(
    heading,
    alignments,
    solution.answers,
    answer => repeats.key(answer.demand),
    answer => {
      if answer.advice is some(advice) { plan_rows(solution, answer.demand, advice) } else { [] }
    },
  )
}

// A row for each running pump. The first also has the figures for the whole station.
fn plan_rows(solution: Solution, demand: F64, advice: Advice) -> List<List<Text>> {
  plan = advice.plan
  totals: List<Text> = [
    "{demand}",
    flow_text(solution, plan.flow, demand),
    plan.head.to_fixed(2),
    power_text(solution, plan.power),
  ]
  if plan.running.is_empty() { return [totals + ["(none)"]] }

  List.filled_by(plan.running.size, i => {
    pump = solution.station.pumps[plan.running[i]]
    duty = plan.duties[i]
    start: List<Text> = if i == 0 { totals } else { List.filled(totals.size, "") }
    start + [
      pump.name,
      speed_text(advice.set.duties[i].speed),
      flow_text(solution, duty.flow, pump.min_flow),
      duty.efficiency.to_fixed(1),
      power_text(solution, duty.power),
    ]
  })
}

fn unmet_lines(solution: Solution) -> Text {
  reason = if solution.stages.last() is some(top) {
    reach =
      no_less_than(step_text(solution, top.last_step), met_demands(solution.answers).max() else 0.0)
    "the allowed combinations reach only {reach} m³/h"
  } else {
    "no allowed combination can run"
  }

  var text = ""
  for answer in solution.answers {
    if answer.advice is none { text += "{answer.demand} m³/h: {reason}\n" }
  }

  text
}

fn control_sections(solution: Solution, control: Control) -> Text {
  deadband = step_text(solution, control.deadband_steps)
  var text = "\nController sequence, with a deadband of {deadband} m³/h\n\n"
  text += stage_table(solution, control.stages)
  if solution.answers.is_empty() { return text }

  text += "\nThe controller, following the demands\n\n"
  if control.rows.is_empty() { return text + passed_over_line(solution, control) }
  text += "{control_table(solution, control.rows)}\n"
  if control.passed_over > 0 { text += passed_over_line(solution, control) }
  text += comparison_lines(solution, control.rows)
  if control.delay > 0 {
    waited = control.rows.count(row => row.response.wait is not none)
    text += "Rows that waited: {waited}, with a delay of {control.delay}\n"
  }

  text
}

fn passed_over_line(solution: Solution, control: Control) -> Text {
  top = solution.stages.last() else panic("a controller needs stages")
  "Demands passed over: {control.passed_over}, above {step_text(solution, top.last_step)} m³/h\n"
}

fn control_table(solution: Solution, followed: [ControlRow]) -> Text {
  heading: List<List<Text>> = [
    ["Demand", "Stage", "Delivered", "Power", "Pumps and their speeds"],
    ["m³/h", "", "m³/h", "kW", "%"],
  ]
  alignments: List<Align> = [:right, :right, :right, :right, :left]
  log_table(
    heading,
    alignments,
    followed,
    row => (row.response.at, repeats.key(row.demand)),
    row => {
      Advice { plan, set } = row.response.advice
      [
        [
          "{row.demand}",
          "{row.response.at + 1}",
          flow_text(solution, plan.flow, row.demand),
          power_text(solution, plan.power),
          if plan.running.is_empty() { "(none)" } else { speed_spans(solution, set, set) },
        ],
      ]
    },
  )
}

fn comparison_lines(solution: Solution, rows: [ControlRow]) -> Text {
  followed = rows.map(row => row.response.advice.plan)
  cheapest = rows.map(row => row.cheapest)
  starts = "{controller.starts(followed)}, against {controller.starts(cheapest)}"
  power = power_text(solution, controller.average_power(followed))
  least_power = power_text(solution, controller.average_power(cheapest))
  "Pump starts: {starts} with the cheapest plans\n"
    + "Average power: {power} kW, against {least_power} kW with the cheapest plans\n"
}

// A table with rows for each entry of a log. Entries with the same key have the same rows, which
// are laid out once, since repeats don't change how wide a column is.
fn log_table<T: Copy + Owned, K: Key + Copy>(
  heading: [List<Text>],
  alignments: [Align],
  entries: [T],
  key: fn(T) -> K,
  rows_for: fn(T) -> List<List<Text>>,
) -> Text {
  Distinct { firsts, places } = repeats.distinct(entries, key)
  var rows = copy heading, starts: List<Int> = [heading.size]
  for entry in firsts {
    rows.append(rows_for(entry))
    starts.push(rows.size)
  }

  lines = unicode.format_table(rows, alignments).lines().map(line => "{line}\n")
  var text = lines[..heading.size].join("")
  for place in places {
    for line in lines[starts[place]..starts[place + 1]] { text += line }
  }

  text
}

fn span(from: Str, to: Str) -> Text {
  if from == to { from } else { "{from} to {to}" }
}

fn step_text(solution: Solution, step: Int) -> Text {
  solution.scale.flow(step).to_fixed(solution.scale.places())
}

fn flow_text(solution: Solution, flow: F64, least: F64) -> Text {
  no_less_than(figure(flow, max(solution.scale.places(), 1)), least)
}

// A figure that reaches `least` mustn't seem to fall short of it once it's rounded.
fn no_less_than(rounded: Str, least: F64) -> Text {
  shown = rounded.to_float() else panic("it's a number")
  if shown < least { "{least}" } else { rounded }
}

fn power_text(solution: Solution, power: F64) -> Text {
  peak = solution.stages.last()?.last.plan.power else 0.0
  figure(power, max(Scale(peak, staging.usual_digits).places(), 1))
}

// A power or a flow with the usual places, or as few more as show enough of its digits.
fn figure(amount: F64, usual_places: Int) -> Text {
  var places = usual_places
  loop {
    text = amount.to_fixed(places)
    if amount == 0.0 or significant_digits(text) >= fewest_digits { return text }
    places += 1
  }
}

fn significant_digits(number: Str) -> Int {
  number.bytes[number.skip(0, ascii_set("0."))..].count(byte => byte.is_digit())
}

// An operator sets what's printed, so this has to read back as the very speed that was checked.
fn speed_text(speed: F64) -> Text {
  tested claim if 0.0 < speed <= 200.0 { result.to_float() == speed }

  text = speed.to_fixed(setting.fewest_places)
  if text.to_float() == speed { text } else { "{speed}" }
}
