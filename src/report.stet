// Lays out the answers for the operator.
import unicode { Align }
import ./bands
import ./controller { Response }
import ./firm { Cover }
import ./plan { Plan }
import ./planner { Planner }
import ./repeats { Distinct }
import ./safety
import ./sequence
import ./setting
import ./staging { Scale, Stage }
import ./station { Station }

// The station's largest flow and power are shown with this many digits.
const digits = 4

// No power or flow above 0 is shown with fewer, which keeps it within about 0.5%.
const fewest_digits = 3

// A plan, and how the station runs at its speeds as they're printed. Rows that repeat share them.
data Advice { plan: Frozen<Plan>, set: Frozen<Plan> }

// A stage, and the same for its two ends.
data StageRow { stage: Stage, first_set: Plan, last_set: Plan }

data Answer { demand: F64, advice: Advice? }

// What the controller does for a demand, and the plan that it's compared with.
data ControlRow {
  demand: F64,
  stage_at: Int,
  has_waited: Bool,
  advice: Advice,
  cheapest: Frozen<Plan>,
}

// What a deadband adds to the report.
data Control {
  deadband_ticks: Int,
  delay: Size,
  stages: List<StageRow>,
  rows: List<ControlRow>,
  passed_over: Int,  // How many demands are above the table, and have no row.
}

pub type Report {
  station: Station,
  scale: Scale,
  stages: List<StageRow>,
  answers: List<Answer>,
  cover: Cover,
  control: Control?,
}
  // Every speed that's printed comes from one of these.
  claim every row in @stages {
    is_safe_to_set(@station, @scale.flow(row.stage.first_tick), row.first_set, row.stage.first)
      and is_safe_to_set(@station, @scale.flow(row.stage.last_tick), row.last_set, row.stage.last)
  }
  claim every answer in @answers {
    if answer.advice is some(advice) {
      is_safe_to_set(@station, answer.demand, advice.set, advice.plan)
    }
  }
  claim if @control is some(control) { is_safe_to_follow(@station, @scale, control) }

spec fn is_safe_to_follow(station: Station, scale: Scale, control: Control) -> Bool {
  (every row in control.stages {
    is_safe_to_set(station, scale.flow(row.stage.first_tick), row.first_set, row.stage.first)
      and is_safe_to_set(station, scale.flow(row.stage.last_tick), row.last_set, row.stage.last)
  })
    and every row in control.rows {
      is_safe_to_set(station, row.demand, row.advice.set, row.advice.plan)
    }
}

spec fn is_safe_to_set(station: Station, demand: F64, set: Plan, plan: Plan) -> Bool {
  safety.is_sound(station, demand, set)
    and safety.keeps_limits(station, set)
    and set.flow >= demand
    and setting.stands_for(set, plan)
}

// Tests ask for fewer digits, which makes for fewer flows to try.
pub fn Report.new(
  station: Station,
  demands: [F64],
  table_digits: Int = digits,
  deadband: F64? = none,
  delay: Size = 0,
) -> Report {
  claim identical(result.station, station)

  // It has the planner's stages, and its answer for each demand, in order.
  claim identical(
    result.stages.map(row => row.stage),
    staging.stages(Planner(station).knowing(demands), result.scale),
  )
  claim result.answers.size == demands.size and every i, answer in result.answers {
    identical(answer.demand, demands[i])
      and identical(answer.advice?.plan, Planner(station).knowing(demands).best(demands[i]))
  }

  // If it meets a flow, it meets every smaller demand, and has a capacity. It then has stages, so
  // long as the first step is within that capacity, which the prover can't work out from a
  // logarithm.
  spec capacity = Planner(station).knowing(demands).capacity()
  claim every met in result.answers {
    if met.advice is not none and met.demand > 0.0 {
      met.demand <= capacity and every other in result.answers {
        if other.demand <= met.demand { other.advice is not none }
      }
    }
  }

  claim if 0.0 < result.scale.flow(1) <= capacity { not result.stages.is_empty() }

  // Its cover is for that table, and for the demands that are met.
  claim identical(
    result.cover,
    firm.cover(
      Planner(station).knowing(demands),
      result.scale,
      result.stages.last()?.stage.last_tick else 0,
      result.answers.filter(answer => answer.advice is not none).map(answer => answer.demand),
    ),
  )

  // Its controller is for that table and those answers.
  claim identical(
    result.control,
    control_for(
      Planner(station).knowing(demands),
      result.scale,
      staging.stages(Planner(station).knowing(demands), result.scale),
      result.answers,
      deadband,
      delay,
    ),
  )

  planner = Planner(station).knowing(demands)
  scale = Scale(planner.capacity(), table_digits)
  cheapest = staging.stages(planner, scale)
  stages = cheapest.map(stage => row_for(station, scale, stage))
  answers = answers_for(planner, demands)
  cover = firm.cover(planner, scale, stages.last()?.stage.last_tick else 0, met_demands(answers))
  control = control_for(planner, scale, cheapest, answers, deadband, delay)
  Report { station, scale, stages, answers, cover, control }
}

fn control_for(
  planner: Planner,
  scale: Scale,
  stages: [Stage],
  answers: [Answer],
  deadband: F64?,
  delay: Size,
) -> Control? {
  proved require bands.is_table(stages, planner, scale)
  claim (result is none) == (stages.is_empty() or deadband is none)
  claim if result is some(control) { is_safe_to_follow(planner.station, scale, control) }
  claim if result is some(control) { control.rows.size + control.passed_over == answers.size }

  // It has the sequence for no less than the deadband, and a row for each demand within the table.
  claim if result is some(control) and deadband is some(least) {
    sequenced = sequence.rungs(planner, scale, stages, control.deadband_ticks)
    flows = answers
      .filter(answer => answer.demand <= scale.flow(stages[stages.size - 1].last_tick))
      .map(answer => answer.demand)
    settled = controller.follow(planner, scale, sequenced, flows, delay)
    not (scale.flow(control.deadband_ticks) < least)
      and control.delay == delay
      and control.stages.size == sequenced.size
      and (every i, row in control.stages {
        identical(row.stage, sequenced[i].stage(planner, scale))
      })
      and control.rows.size == flows.size
      and every i, row in control.rows {
        identical(row.demand, flows[i])
          and row.stage_at == settled[i].at
          and row.has_waited == (settled[i].wait is not none)
          and identical(row.advice.plan, settled[i].plan)
      }
  }

  top = try stages.last()
  deadband_ticks = scale.ticks_to_reach(try deadband)
  rungs = sequence.rungs(planner, scale, stages, deadband_ticks)
  followed = answers.filter(answer => answer.demand <= scale.flow(top.last_tick))
  responses = controller.follow(planner, scale, rungs, followed.map(answer => answer.demand), delay)
  advice = repeats.map(
    List.filled_by(followed.size, i => i),
    i => (responses[i].at, followed[i].demand.bits()),
    i => advice_for(planner.station, followed[i].demand, responses[i].plan),
  )

  Control {
    deadband_ticks,
    delay,
    stages: rungs.map(rung => row_for(planner.station, scale, rung.stage(planner, scale))),
    rows: List.filled_by(followed.size, i => control_row(followed[i], responses[i], advice[i])),
    passed_over: answers.size - followed.size,
  }
}

fn control_row(answer: Answer, response: Response, advice: Advice) -> ControlRow {
  ControlRow {
    demand: answer.demand,
    stage_at: response.at,
    has_waited: response.wait is not none,
    advice,

    // If the search missed a flow between two steps, the controller's is the only plan for it.
    cheapest: answer.advice?.plan else response.plan,
  }
}

fn row_for(station: Station, scale: Scale, stage: Stage) -> StageRow {
  StageRow {
    stage,
    first_set: setting.rounded(station, scale.flow(stage.first_tick), stage.first),
    last_set: setting.rounded(station, scale.flow(stage.last_tick), stage.last),
  }
}

// The planner has already tried the demands that are above its capacity, so those are skipped.
fn answers_for(planner: Planner, demands: [F64]) -> List<Answer> {
  proved require every demand in demands {
    if demand > 0.0 and planner.best(demand) is not none { demand <= planner.capacity() }
  }

  claim result.size == demands.size and every i, answer in result {
    identical(answer.demand, demands[i])
      and identical(answer.advice?.plan, planner.best(demands[i]))
  }

  claim every answer in result {
    if answer.advice is some(advice) {
      is_safe_to_set(planner.station, answer.demand, advice.set, advice.plan)
    }
  }

  repeats.map(demands, demand => demand.bits(), demand => answer_for(planner, demand))
}

fn answer_for(planner: Planner, demand: F64) -> Answer {
  if demand > 0.0 and demand > planner.capacity() { return Answer { demand, advice: none } }
  plan = planner.best(demand) else return Answer { demand, advice: none }
  Answer { demand, advice: advice_for(planner.station, demand, Frozen.of(plan)) }
}

fn advice_for(station: Station, demand: F64, plan: Frozen<Plan>) -> Advice {
  Advice { plan, set: Frozen.of(setting.rounded(station, demand, plan)) }
}

fn met_demands(answers: [Answer]) -> List<F64> {
  answers.filter(answer => answer.advice is not none).map(answer => answer.demand)
}

pub fn Report.has_unmet_demand(self) -> Bool { @answers.any(answer => answer.advice is none) }

pub fn Report.text(self) -> Text {
  var text = "Staging table, with {@station.standby.with_noun("pump", "pumps")} on standby\n\n"
  text += @staging_table()
  if @station.standby > 0 and not @stages.is_empty() { text += "\n{@firm_lines()}" }
  if @answers.any(answer => answer.advice is not none) { text += "\nDemands\n\n{@demand_table()}" }
  if @has_unmet_demand() { text += "\nDemands that can't be met\n\n{@unmet_lines()}" }
  if @control is some(control) { text += @control_sections(control) }
  text
}

fn Report.staging_table(self) -> Text {
  if @stages.is_empty() {
    return "No allowed combination of pumps can run on this main.\n"
  }

  @stage_table(@stages)
}

fn Report.stage_table(self, stages: [StageRow]) -> Text {
  var rows: List<List<Text>> = [
    ["Stage", "From", "Up to", "Delivered", "Power", "Pumps and their speeds"],
    ["", "m³/h", "m³/h", "m³/h", "kW", "%"],
  ]
  for at, row in stages {
    stage = row.stage
    rows.push([
      "{at + 1}",
      @tick_text(stage.first_tick),
      @tick_text(stage.last_tick),
      span(
        @flow_text(stage.first.flow, @scale.flow(stage.first_tick)),
        @flow_text(stage.last.flow, @scale.flow(stage.last_tick)),
      ),
      span(@power_text(stage.first.power), @power_text(stage.last.power)),
      @speed_spans(row.first_set, row.last_set),
    ])
  }

  unicode.format_table(rows, [:right, :right, :right, :right, :right, :left])
}

fn Report.speed_spans(self, first: Plan, last: Plan) -> Text {
  var parts = List<Text>()
  for i, at in first.running {
    pump = @station.pumps[at]
    speeds = span(speed_text(first.duties[i].speed), speed_text(last.duties[i].speed))
    parts.push("{pump.name} {speeds}")
  }

  parts.join(", ")
}

fn Report.firm_lines(self) -> Text {
  firm_demands = @cover.verdicts.filter(each => each.is_firm).map(each => each.demand)
  capacity = no_less_than(@tick_text(@cover.last_tick), firm_demands.max() else 0.0)
  names = @cover.worst_loss.map(at => @station.pumps[at].name)
  var text = "Firm capacity: {capacity} m³/h, without {names.join(", ")}\n"

  at_risk = @cover.verdicts.filter(each => not each.is_firm).map(each => "{each.demand}")
  if not at_risk.is_empty() {
    text += "Demands that are met but not firm: {at_risk.join(", ")} m³/h\n"
  }

  text
}

fn Report.demand_table(self) -> Text {
  heading: List<List<Text>> = [
    ["Demand", "Delivered", "Head", "Power", "Pump", "Speed", "Flow", "Efficiency", "Power"],
    ["m³/h", "m³/h", "m", "kW", "", "%", "m³/h", "%", "kW"],
  ]
  alignments: List<Align> = [:right, :right, :right, :right, :left, :right, :right, :right, :right]
  log_table(
    heading,
    alignments,
    @answers,
    answer => answer.demand.bits(),
    answer => {
      if answer.advice is some(advice) { @plan_rows(answer.demand, advice) } else { [] }
    },
  )
}

// A row for each running pump. The first also has the figures for the whole station.
fn Report.plan_rows(self, demand: F64, advice: Advice) -> List<List<Text>> {
  plan = advice.plan
  totals: List<Text> = [
    "{demand}",
    @flow_text(plan.flow, demand),
    plan.head.to_fixed(2),
    @power_text(plan.power),
  ]
  if plan.running.is_empty() { return [totals + ["(none)"]] }

  List.filled_by(plan.running.size, i => {
    pump = @station.pumps[plan.running[i]]
    duty = plan.duties[i]
    start: List<Text> = if i == 0 { totals } else { List.filled(totals.size, "") }
    start + [
      pump.name,
      speed_text(advice.set.duties[i].speed),
      @flow_text(duty.flow, pump.min_flow),
      duty.efficiency.to_fixed(1),
      @power_text(duty.power),
    ]
  })
}

fn Report.unmet_lines(self) -> Text {
  reason = if @stages.last() is some(top) {
    reach = no_less_than(@tick_text(top.stage.last_tick), met_demands(@answers).max() else 0.0)
    "the allowed combinations reach only {reach} m³/h"
  } else {
    "no allowed combination can run"
  }

  var text = ""
  for answer in @answers {
    if answer.advice is none { text += "{answer.demand} m³/h: {reason}\n" }
  }

  text
}

fn Report.control_sections(self, control: Control) -> Text {
  deadband = @tick_text(control.deadband_ticks)
  var text = "\nController sequence, with a deadband of {deadband} m³/h\n\n"
  text += @stage_table(control.stages)
  if @answers.is_empty() { return text }

  text += "\nThe controller, following the demands\n\n"
  if control.rows.is_empty() { return text + @passed_over_line(control) }
  text += "{@control_table(control.rows)}\n"
  if control.passed_over > 0 { text += @passed_over_line(control) }
  text += @comparison_lines(control.rows)
  if control.delay > 0 {
    waited = control.rows.count(row => row.has_waited)
    text += "Rows that waited: {waited}, with a delay of {control.delay}\n"
  }

  text
}

fn Report.passed_over_line(self, control: Control) -> Text {
  top = @stages.last() else panic("a controller needs stages")
  "Demands passed over: {control.passed_over}, above {@tick_text(top.stage.last_tick)} m³/h\n"
}

fn Report.control_table(self, followed: [ControlRow]) -> Text {
  heading: List<List<Text>> = [
    ["Demand", "Stage", "Delivered", "Power", "Pumps and their speeds"],
    ["m³/h", "", "m³/h", "kW", "%"],
  ]
  alignments: List<Align> = [:right, :right, :right, :right, :left]
  log_table(
    heading,
    alignments,
    followed,
    row => (row.stage_at, row.demand.bits()),
    row => {
      Advice { plan, set } = row.advice
      [
        [
          "{row.demand}",
          "{row.stage_at + 1}",
          @flow_text(plan.flow, row.demand),
          @power_text(plan.power),
          if plan.running.is_empty() { "(none)" } else { @speed_spans(set, set) },
        ],
      ]
    },
  )
}

fn Report.comparison_lines(self, rows: [ControlRow]) -> Text {
  followed = rows.map(row => row.advice.plan)
  cheapest = rows.map(row => row.cheapest)
  starts = "{controller.starts(followed)}, against {controller.starts(cheapest)}"
  power = @power_text(controller.average_power(followed))
  least_power = @power_text(controller.average_power(cheapest))
  "Pump starts: {starts} with the cheapest plans\n"
    + "Average power: {power} kW, against {least_power} kW with the cheapest plans\n"
}

// A table with rows for each entry of a log. Entries with the same key have the same rows, which
// are laid out once, since repeats don't change how wide a column is.
fn log_table<T: Copy + Owned, K: Key + Copy>(
  heading: [List<Text>],
  alignments: [Align],
  entries: [T],
  key: fn(T) -> K,
  rows_for: fn(T) -> List<List<Text>>,
) -> Text {
  Distinct { firsts, places } = repeats.distinct(entries, key)
  var rows = copy heading, starts: List<Int> = [heading.size]
  for entry in firsts {
    rows.append(rows_for(entry))
    starts.push(rows.size)
  }

  lines = unicode.format_table(rows, alignments).lines().map(line => "{line}\n")
  var text = lines[..heading.size].join("")
  for place in places {
    for line in lines[starts[place]..starts[place + 1]] { text += line }
  }

  text
}

fn span(from: Str, to: Str) -> Text {
  if from == to { from } else { "{from} to {to}" }
}

fn Report.tick_text(self, tick: Int) -> Text { @scale.flow(tick).to_fixed(@scale.places()) }

fn Report.flow_text(self, flow: F64, least: F64) -> Text {
  no_less_than(figure(flow, max(@scale.places(), 1)), least)
}

// A figure that reaches `least` mustn't seem to fall short of it once it's rounded.
fn no_less_than(rounded: Str, least: F64) -> Text {
  shown = rounded.to_float() else panic("it's a number")
  if shown < least { "{least}" } else { rounded }
}

fn Report.power_text(self, power: F64) -> Text {
  peak = @stages.last()?.stage.last.power else 0.0
  figure(power, max(Scale(peak, digits).places(), 1))
}

// A power or a flow with the usual places, or as few more as show enough of its digits.
fn figure(amount: F64, usual_places: Int) -> Text {
  var places = usual_places
  loop {
    text = amount.to_fixed(places)
    if amount == 0.0 or significant_digits(text) >= fewest_digits { return text }
    places += 1
  }
}

fn significant_digits(number: Str) -> Int {
  number.bytes[number.skip(0, ascii_set("0."))..].count(byte => byte.is_digit())
}

// An operator sets what's printed, so this has to read back as the very speed that was checked.
fn speed_text(speed: F64) -> Text {
  tested claim if 0.0 < speed <= 200.0 { result.to_float() == speed }

  text = speed.to_fixed(setting.fewest_places)
  if text.to_float() == speed { text } else { "{speed}" }
}
