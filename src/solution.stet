// Works out everything that the report says about a station and its demands.
import ./advice { Advice, StageAdvice }
import ./controller { Response }
import ./firm { Cover }
import ./plan { Plan }
import ./planner { Planner }
import ./repeats
import ./sequence
import ./stage_tops
import ./staging { Scale, Stage }
import ./station { Station }

pub data Answer { demand: F64, advice: Advice? }

spec fn Answer.is_safe(self, station: Station) -> Bool {
  if @advice is some(advice) { advice.is_safe(station, @demand) }
}

// What the controller does for a demand, and the plan that it's compared with.
pub data ControlRow { demand: F64, response: Response, cheapest: Frozen<Plan> }

// What a deadband adds to the report.
pub data Control {
  deadband_steps: Int,
  delay: Size,
  stages: List<StageAdvice>,
  rows: List<ControlRow>,
  passed_over: Int,  // How many demands are above the table, and have no row.
}

spec fn Control.is_safe(self, station: Station, scale: Scale) -> Bool {
  (every stage in @stages { stage.is_safe(station, scale) })
    and every row in @rows { row.response.advice.is_safe(station, row.demand) }
}

pub type Solution {
  pub readonly station: Station,
  pub readonly scale: Scale,
  pub readonly stages: List<StageAdvice>,
  pub readonly answers: List<Answer>,
  pub readonly cover: Cover,
  pub readonly control: Control?,
}
  // Every speed that's printed comes from one of these.
  claim every stage in @stages { stage.is_safe(@station, @scale) }
  claim every answer in @answers { answer.is_safe(@station) }
  claim if @control is some(control) { control.is_safe(@station, @scale) }

// Tests ask for fewer digits, which makes for fewer flows to try.
pub fn Solution.new(
  station: Station,
  demands: [F64],
  table_digits: Int = staging.usual_digits,
  deadband: F64? = none,
  delay: Size = 0,
) -> Solution {
  spec fresh_planner = Planner(station).raised_to_meet(demands)
  claim identical(result.station, station)

  // It has the planner's stages, and its answer for each demand, in order.
  spec table = staging.stages(fresh_planner, result.scale)
  claim result.stages.size == table.size
    and every i, stage in result.stages { stage.is_for(table[i]) }
  claim result.answers.size == demands.size and every i, answer in result.answers {
    identical(answer.demand, demands[i])
      and identical(answer.advice?.plan, fresh_planner.best(demands[i]))
  }

  // If it meets a flow, it meets every smaller demand, and has a capacity. It then has stages, so
  // long as the first step is within that capacity, which the prover can't work out from a
  // logarithm.
  claim every met in result.answers {
    if met.advice is not none and met.demand > 0.0 {
      met.demand <= fresh_planner.capacity() and every other in result.answers {
        if other.demand <= met.demand { other.advice is not none }
      }
    }
  }

  claim if 0.0 < result.scale.flow(1) <= fresh_planner.capacity() { not result.stages.is_empty() }

  // Its cover is for that table, and for the demands that are met.
  claim identical(
    result.cover,
    firm.cover(
      fresh_planner,
      result.scale,
      result.stages.last()?.last_step else 0,
      result.answers.filter(answer => answer.advice is not none).map(answer => answer.demand),
    ),
  )

  // Its controller is for that table and those answers.
  claim identical(
    result.control,
    control_for(fresh_planner, result.scale, table, result.answers, deadband, delay),
  )

  planner = Planner(station).raised_to_meet(demands)
  scale = Scale(planner.capacity(), table_digits)
  cheapest = staging.stages(planner, scale)
  stages = cheapest.map(stage => StageAdvice(station, scale, stage))
  answers = answers_for(planner, demands)
  cover = firm.cover(planner, scale, stages.last()?.last_step else 0, met_demands(answers))
  control = control_for(planner, scale, cheapest, answers, deadband, delay)
  Solution { station, scale, stages, answers, cover, control }
}

fn control_for(
  planner: Planner,
  scale: Scale,
  table: [Stage],
  answers: [Answer],
  deadband: F64?,
  delay: Size,
) -> Control? {
  proved require stage_tops.is_table(table, planner, scale)
  claim (result is none) == (table.is_empty() or deadband is none)
  claim if result is some(control) { control.is_safe(planner.station, scale) }
  claim if result is some(control) { control.rows.size + control.passed_over == answers.size }

  // It has the sequence for no less than the deadband, and a row for each demand within the table.
  claim if result is some(control) and deadband is some(least) {
    sequenced = sequence.stages(planner, scale, table, control.deadband_steps)
    flows = answers
      .filter(answer => answer.demand <= scale.flow(table[table.size - 1].last_step))
      .map(answer => answer.demand)
    settled = controller.follow(planner, scale, sequenced, flows, delay)
    not (scale.flow(control.deadband_steps) < least)
      and control.delay == delay
      and control.stages.size == sequenced.size
      and (every i, stage in control.stages {
        stage.is_for(sequenced[i].with_plans(planner, scale))
      })
      and control.rows.size == flows.size
      and every i, row in control.rows {
        identical(row.demand, flows[i]) and identical(row.response, settled[i])
      }
  }

  top = try table.last()
  deadband_steps = scale.steps_to_reach(try deadband)
  stages = sequence.stages(planner, scale, table, deadband_steps)
  followed = answers.filter(answer => answer.demand <= scale.flow(top.last_step))
  responses =
    controller.follow(planner, scale, stages, followed.map(answer => answer.demand), delay)
  Control {
    deadband_steps,
    delay,
    stages: stages.map(
      stage => StageAdvice(planner.station, scale, stage.with_plans(planner, scale))
    ),
    rows: List.filled_by(followed.size, i => control_row(followed[i], responses[i])),
    passed_over: answers.size - followed.size,
  }
}

fn control_row(answer: Answer, response: Response) -> ControlRow {
  // If the search missed a flow between two steps, the controller's is the only plan for it.
  cheapest = answer.advice?.plan else response.advice.plan
  ControlRow { demand: answer.demand, response, cheapest }
}

fn answers_for(planner: Planner, demands: [F64]) -> List<Answer> {
  proved require every demand in demands { planner.is_raised_for(demand) }
  claim result.size == demands.size and every i, answer in result {
    identical(answer.demand, demands[i])
      and identical(answer.advice?.plan, planner.best(demands[i]))
  }

  claim every answer in result { answer.is_safe(planner.station) }

  repeats.map(demands, demand => answer_for(planner, demand))
}

fn answer_for(planner: Planner, demand: F64) -> Answer {
  plan = planner.best_once_raised(demand) else return Answer { demand, advice: none }
  Answer { demand, advice: Advice(planner.station, demand, plan) }
}

pub fn met_demands(answers: [Answer]) -> List<F64> {
  answers.filter(answer => answer.advice is not none).map(answer => answer.demand)
}

pub fn Solution.has_unmet_demand(self) -> Bool { @answers.any(answer => answer.advice is none) }
