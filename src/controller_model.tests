// The controller's rules, written the slow and obvious way, a step at a time. It shares the search
// for a combination's plan with the program, and has to stay apart from the rest of its code.
import ./plan { Plan }
import ./planner { Planner }
import ./staging { Scale, Stage }

// A stage, in steps.
pub data Run { from: Int, up_to: Int, running: List<Int> }

fn plan_for(planner: Planner, running: [Int], flow: F64) -> Plan? {
  planner.candidates.first_where(each => each.running == running)?.cheapest(planner.station, flow)
}

fn wins(planner: Planner, running: [Int], rival: [Int], flow: F64) -> Bool {
  ours = plan_for(planner, running, flow) else return false
  theirs = plan_for(planner, rival, flow) else return true
  if ours.power * 0.9999 > theirs.power { return false }
  if theirs.power * 0.9999 > ours.power { return true }
  (running.size, running.reversed()) < (rival.size, rival.reversed())
}

// `owners` has the pumps for each step, starting with the first.
fn runs_of(owners: [List<Int>]) -> List<Run> {
  var runs = List<Run>()
  for i, running in owners {
    if edit runs.last() is some(run) and run.running == running {
      run.up_to = i + 1
    } else {
      runs.push(Run { from: i + 1, up_to: i + 1, running })
    }
  }

  runs
}

fn can_drop(planner: Planner, scale: Scale, runs: [Run], at: Int) -> Bool {
  if runs.size == 1 { return false }
  at < runs.size - 1 or every step in runs[at].from..=runs[at].up_to {
    plan_for(planner, runs[at - 1].running, scale.flow(step)) is not none
  }
}

pub fn without_narrow(planner: Planner, scale: Scale, stages: [Stage], deadband: Int) -> List<Run> {
  var owners = List<List<Int>>()
  for stage in stages { owners.grow_to(stage.last_step, stage.first.running) }

  loop {
    runs = runs_of(owners)
    at = List
        .filled_by(runs.size, i => i)
        .filter(i => runs[i].up_to - runs[i].from < deadband and can_drop(planner, scale, runs, i))
        .min_by(i => (runs[i].up_to - runs[i].from, i))
      else return runs

    var goes_below = at > 0
    for step in runs[at].from..=runs[at].up_to {
      if goes_below and at < runs.size - 1 and runs[at - 1].running != runs[at + 1].running {
        goes_below = wins(planner, runs[at - 1].running, runs[at + 1].running, scale.flow(step))
      }

      owners[step - 1] = runs[if goes_below { at - 1 } else { at + 1 }].running
    }
  }
}

pub fn sequence(planner: Planner, scale: Scale, stages: [Stage], deadband: Int) -> List<Run> {
  var runs = without_narrow(planner, scale, stages, deadband)
  for at in 1..runs.size {
    var up_to = runs[at - 1].up_to + deadband / 2
    while plan_for(planner, runs[at - 1].running, scale.flow(up_to)) is none { up_to -= 1 }
    runs[at - 1].up_to = up_to
    runs[at].from = up_to - deadband
  }

  runs
}

// The run that the controller is in for a demand, and whether it waited there.
pub data Row { at: Int, has_waited: Bool }

// 1 if the demand is above the run, -1 if it's below and there's a lower one, and otherwise 0.
fn side_of(scale: Scale, runs: [Run], at: Int, demand: F64) -> Int {
  if demand > scale.flow(runs[at].up_to) { return 1 }
  if at > 0 and demand < scale.flow(runs[at].from) { -1 } else { 0 }
}

// It keeps no count, and looks back over the rows instead.
pub fn follow(
  planner: Planner,
  scale: Scale,
  runs: [Run],
  demands: [F64],
  delay: Int,
) -> List<Row> {
  var rows = List<Row>(), at = 0, moved_at = 0
  for i, demand in demands {
    side = side_of(scale, runs, at, demand)
    is_due = i - delay > moved_at
      and every k in i - delay..i { side_of(scale, runs, at, demands[k]) == side }
    has_waited = side != 0
      and not is_due
      and i > 0
      and demand != 0.0
      and (side < 0 or plan_for(planner, runs[at].running, demand) is not none)

    while not has_waited and side_of(scale, runs, at, demand) != 0 {
      at += side
      moved_at = i
    }

    rows.push(Row { at, has_waited })
  }

  rows
}
