// The controller's rules, written the slow and obvious way, a step at a time. It shares the search
// for a combination's plan with the program, and has to stay apart from the rest of its code.
import ./plan { Plan }
import ./planner { Planner }
import ./staging { Scale, Stage }

// A stage, in ticks.
pub data Run { from: Int, up_to: Int, running: List<Int> }

fn plan_for(planner: Planner, running: [Int], flow: F64) -> Plan? {
  planner.candidates.first_where(each => each.running == running)?.cheapest(planner.station, flow)
}

fn wins(planner: Planner, running: [Int], rival: [Int], flow: F64) -> Bool {
  ours = plan_for(planner, running, flow) else return false
  theirs = plan_for(planner, rival, flow) else return true
  if ours.power * 0.9999 > theirs.power { return false }
  if theirs.power * 0.9999 > ours.power { return true }
  (running.size, running.reversed()) < (rival.size, rival.reversed())
}

// `owners` has the pumps for each tick, starting with the first.
fn runs_of(owners: [List<Int>]) -> List<Run> {
  var runs = List<Run>()
  for i, running in owners {
    if edit runs.last() is some(run) and run.running == running {
      run.up_to = i + 1
    } else {
      runs.push(Run { from: i + 1, up_to: i + 1, running })
    }
  }

  runs
}

fn can_drop(planner: Planner, scale: Scale, runs: [Run], at: Int) -> Bool {
  if runs.size == 1 { return false }
  at < runs.size - 1 or every tick in runs[at].from..=runs[at].up_to {
    plan_for(planner, runs[at - 1].running, scale.flow(tick)) is not none
  }
}

pub fn without_narrow(planner: Planner, scale: Scale, stages: [Stage], deadband: Int) -> List<Run> {
  var owners = List<List<Int>>()
  for stage in stages { owners.grow_to(stage.last_tick, stage.first.running) }

  loop {
    runs = runs_of(owners)
    at = List
        .filled_by(runs.size, i => i)
        .filter(i => runs[i].up_to - runs[i].from < deadband and can_drop(planner, scale, runs, i))
        .min_by(i => (runs[i].up_to - runs[i].from, i))
      else return runs

    var goes_below = at > 0
    for tick in runs[at].from..=runs[at].up_to {
      if goes_below and at < runs.size - 1 and runs[at - 1].running != runs[at + 1].running {
        goes_below = wins(planner, runs[at - 1].running, runs[at + 1].running, scale.flow(tick))
      }

      owners[tick - 1] = runs[if goes_below { at - 1 } else { at + 1 }].running
    }
  }
}

pub fn sequence(planner: Planner, scale: Scale, stages: [Stage], deadband: Int) -> List<Run> {
  var runs = without_narrow(planner, scale, stages, deadband)
  for at in 1..runs.size {
    var up_to = runs[at - 1].up_to + deadband / 2
    while plan_for(planner, runs[at - 1].running, scale.flow(up_to)) is none { up_to -= 1 }
    runs[at - 1].up_to = up_to
    runs[at].from = up_to - deadband
  }

  runs
}
