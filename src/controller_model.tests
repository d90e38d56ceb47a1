// The controller's rules, written the slow and obvious way, a step at a time. It shares the search
// for a combination's plan with the program, and has to stay apart from the rest of its code.
import ./plan { Plan }
import ./planner { Planner }
import ./staging { Scale, Stage }

// A stage, in steps.
pub data ModelStage { from: Int, up_to: Int, running: List<Int> }

fn plan_for(planner: Planner, running: [Int], flow: F64) -> Plan? {
  planner.candidates.first_where(each => each.running == running)?.cheapest(planner.station, flow)
}

fn wins(planner: Planner, running: [Int], rival: [Int], flow: F64) -> Bool {
  ours = plan_for(planner, running, flow) else return false
  theirs = plan_for(planner, rival, flow) else return true
  if ours.power * 0.9999 > theirs.power { return false }
  if theirs.power * 0.9999 > ours.power { return true }
  (running.size, running.reversed()) < (rival.size, rival.reversed())
}

// `owners` has the pumps for each step, starting with the first.
fn stages_of(owners: [List<Int>]) -> List<ModelStage> {
  var stages = List<ModelStage>()
  for i, running in owners {
    if edit stages.last() is some(stage) and stage.running == running {
      stage.up_to = i + 1
    } else {
      stages.push(ModelStage { from: i + 1, up_to: i + 1, running })
    }
  }

  stages
}

fn can_drop(planner: Planner, scale: Scale, stages: [ModelStage], at: Int) -> Bool {
  if stages.size == 1 { return false }
  at < stages.size - 1 or every step in stages[at].from..=stages[at].up_to {
    plan_for(planner, stages[at - 1].running, scale.flow(step)) is not none
  }
}

pub fn without_narrow(
  planner: Planner,
  scale: Scale,
  table: [Stage],
  deadband: Int,
) -> List<ModelStage> {
  var owners = List<List<Int>>()
  for stage in table { owners.grow_to(stage.last_step, stage.first.running) }

  loop {
    stages = stages_of(owners)
    at = List
        .filled_by(stages.size, i => i)
        .filter(
          i => stages[i].up_to - stages[i].from < deadband and can_drop(planner, scale, stages, i)
        )
        .min_by(i => (stages[i].up_to - stages[i].from, i))
      else return stages

    var goes_below = at > 0
    for step in stages[at].from..=stages[at].up_to {
      if goes_below and at < stages.size - 1 and stages[at - 1].running != stages[at + 1].running {
        goes_below = wins(planner, stages[at - 1].running, stages[at + 1].running, scale.flow(step))
      }

      owners[step - 1] = stages[if goes_below { at - 1 } else { at + 1 }].running
    }
  }
}

pub fn sequence(planner: Planner, scale: Scale, table: [Stage], deadband: Int) -> List<ModelStage> {
  var stages = without_narrow(planner, scale, table, deadband)
  for at in 1..stages.size {
    var up_to = stages[at - 1].up_to + deadband / 2
    while plan_for(planner, stages[at - 1].running, scale.flow(up_to)) is none { up_to -= 1 }
    stages[at - 1].up_to = up_to
    stages[at].from = up_to - deadband
  }

  stages
}

// The stage that the controller is in for a demand, and whether it waited there.
pub data Row { at: Int, has_waited: Bool }

// 1 if the demand is above the stage, -1 if it's below and there's a lower one, and otherwise 0.
fn side_of(scale: Scale, stages: [ModelStage], at: Int, demand: F64) -> Int {
  if demand > scale.flow(stages[at].up_to) { return 1 }
  if at > 0 and demand < scale.flow(stages[at].from) { -1 } else { 0 }
}

// It keeps no count, and looks back over the rows instead.
pub fn follow(
  planner: Planner,
  scale: Scale,
  stages: [ModelStage],
  demands: [F64],
  delay: Int,
) -> List<Row> {
  var rows = List<Row>(), at = 0, moved_at = 0
  for i, demand in demands {
    side = side_of(scale, stages, at, demand)
    is_due = i - delay > moved_at
      and every k in i - delay..i { side_of(scale, stages, at, demands[k]) == side }
    has_waited = side != 0
      and not is_due
      and i > 0
      and demand != 0.0
      and (side < 0 or plan_for(planner, stages[at].running, demand) is not none)

    while not has_waited and side_of(scale, stages, at, demand) != 0 {
      at += side
      moved_at = i
    }

    rows.push(Row { at, has_waited })
  }

  rows
}
