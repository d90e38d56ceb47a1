// The staging table: which combination is best over each range of flows.
//
// Every flow that the table can print is tried, so even a narrow stage isn't missed.
import ./candidate { Candidate }
import ./choice
import ./plan { Plan, Power, power_of }
import ./planner { Planner }
import ./safety
import ./station { Station }

// The station's largest flow and power are shown with this many digits.
pub const usual_digits = 4

// A combination is solved again once this fraction of its last known power would be the best. That
// leaves room for a tie, and for the solver's own error.
const contending = 0.998

// The flows that the table can print, which are whole numbers of a power of ten. Each is a *step*.
pub type Scale { exponent: Int }

// The scale on which `capacity` has this many digits.
pub fn Scale.new(capacity: F64, digits: Int) -> Scale {
  if capacity == 0.0 { return Scale { exponent: 0 } }
  magnitude = capacity.log10().floor().to_int() else panic("a capacity is finite")
  Scale { exponent: magnitude + 1 - digits }
}

pub fn Scale.places(self) -> Int { max(-@exponent, 0) }

// Dividing gives the very same float as reading the printed flow would.
pub fn Scale.flow(self, step: Int) -> F64 {
  if @exponent < 0 {
    F64(step) / (10.0).powi(-@exponent)
  } else {
    F64(step) * (10.0).powi(@exponent)
  }
}

// The fewest steps that come to at least `flow`.
pub fn Scale.steps_to_reach(self, flow: F64) -> Int {
  claim not (@flow(result) < flow) and not (@flow(result - 1) >= flow)

  // The quotient is only a guess, since it may land on the wrong side of a whole number.
  var steps = (flow / @flow(1)).ceil().to_int() else panic("a flow is at most 10^18 steps")
  while @flow(steps - 1) >= flow { steps -= 1 }
  while @flow(steps) < flow { steps += 1 }
  steps
}

// A run of steps that share a combination, with the plans at its two ends.
pub data Stage { first_step: Int, last_step: Int, first: Plan, last: Plan }

// A candidate's cheapest plan for some demand.
data Solved { demand: F64, plan: Plan? }

// Each candidate has been solved, for `demand` or for less. Less makes it no easier to beat, so
// long as the search never finds that more flow is cheaper.
spec fn are_solved(rivals: [Solved], planner: Planner, demand: F64) -> Bool {
  rivals.size == planner.candidates.size and every at, rival in rivals {
    rival.demand <= demand
      and identical(rival.plan, planner.candidates[at].cheapest(planner.station, rival.demand))
      and (rival.plan is not none or not can_reach(planner.candidates[at], rival.demand))
  }
}

spec fn can_reach(candidate: Candidate, demand: F64) -> Bool {
  candidate.capacity() > 0.0 and demand <= candidate.capacity()
}

spec fn is_unbeaten(plan: Plan, rivals: [Solved]) -> Bool {
  every rival in rivals {
    if rival.plan is some(other) { plan.power * 0.9999 <= other.power }
  }
}

// It's one of the rivals' plans. None saves more than a tie, and none that ties has fewer pumps.
spec fn wins(plan: Plan, rivals: [Solved]) -> Bool {
  (any rival in rivals { rival.plan is some(other) and identical(other, plan) })
    and is_unbeaten(plan, rivals)
    and every rival in rivals {
      if rival.plan is some(other) and is_unbeaten(other, rivals) {
        plan.running.size <= other.running.size
      }
    }
}

// The plan meets the demand, and wins against every combination.
pub spec fn is_winner(plan: Plan, planner: Planner, demand: F64) -> Bool {
  opaque
  safety.is_sound(planner.station, demand, plan)
    and any rivals: List<Solved> { are_solved(rivals, planner, demand) and wins(plan, rivals) }
}

// The stage's pumps win at every one of its steps, and its two plans are the winners at its ends.
pub spec fn is_right(stage: Stage, planner: Planner, scale: Scale) -> Bool {
  is_winner(stage.first, planner, scale.flow(stage.first_step))
    and is_winner(stage.last, planner, scale.flow(stage.last_step))
    and every step in stage.first_step..=stage.last_step {
      any plan: Plan {
        plan.running == stage.first.running and is_winner(plan, planner, scale.flow(step))
      }
    }
}

// The stages in order, from the first step up to the last that can be met.
pub fn stages(planner: Planner, scale: Scale) -> List<Stage> {
  claim if result.size > 0 { result[0].first_step == 1 }
  claim every i in 1..result.size { result[i].first_step == result[i - 1].last_step + 1 }
  claim every stage in result {
    stage.first_step <= stage.last_step
      and stage.first.running == stage.last.running
      and safety.keeps_limits(planner.station, stage.first)
      and safety.keeps_limits(planner.station, stage.last)
  }

  claim every stage in result { is_right(stage, planner, scale) }

  // The table doesn't stop short of the station's capacity.
  claim not (0.0 < scale.flow((result.last()?.last_step else 0) + 1) <= planner.capacity())

  var sweep = Sweep(planner), found = List<Stage>(), step = 0
  loop {
    invariant step == (found.last()?.last_step else 0)

    step += 1
    plan = sweep.best(planner, scale.flow(step)) else return found
    if edit found.last() is some(stage) and stage.first.running == plan.running {
      stage.last_step = step
      stage.last = plan
    } else {
      found.push(Stage { first_step: step, last_step: step, first: plan, last: plan })
    }
  }
}

// Saves most of the solving as the demand rises. A combination can't meet a higher demand for less
// power, so one that was far behind at a lower demand is still behind.
type Sweep {
  demand: F64,           // The last that was asked for.
  latest: List<Solved>,  // One for each candidate.
  leader: Int,           // The candidate that took the least power for the last demand.
}

fn Sweep.new(planner: Planner) -> Sweep {
  claim are_solved(result.latest, planner, result.demand)

  latest = planner.candidates.map(each => Solved {
    demand: 0.0,
    plan: each.cheapest(planner.station, 0.0),
  })

  Sweep { demand: 0.0, latest, leader: 0 }
}

fn Sweep.best(edit self, planner: Planner, demand: F64) -> Plan? {
  require demand >= @demand
  proved require are_solved(@latest, planner, @demand)
  claim are_solved(@latest, planner, @demand)
  claim if 0.0 < demand <= planner.capacity() { result is not none }
  claim if result is some(plan) {
    is_winner(plan, planner, demand) and safety.keeps_limits(planner.station, plan)
  }

  @demand = demand
  @catch_up(planner, @leader)
  var least = power_of(@latest[@leader].plan)
  for at in 0..@latest.size {
    invariant are_solved(@latest, planner, demand) and identical(@demand, demand)

    if is_far_behind(@latest[at], least) { continue }
    @catch_up(planner, at)
    if power_of(@latest[at].plan) < least {
      least = power_of(@latest[at].plan)
      @leader = at
    }
  }

  best_among(planner.station, demand, @latest, @leader)
}

fn Sweep.catch_up(edit self, planner: Planner, at: Int) {
  proved require are_solved(@latest, planner, @demand)
  claim are_solved(@latest, planner, @demand)

  if @latest[at].plan is some(plan) and plan.flow < @demand {
    @latest[at] = Solved {
      demand: @demand,
      plan: planner.candidates[at].cheapest(planner.station, @demand),
    }
  }
}

fn is_far_behind(rival: Solved, least: F64) -> Bool { power_of(rival.plan) * contending > least }

// Chooses as if from all the rivals, but passes on only those that are close to the leader.
fn best_among(station: Station, demand: F64, rivals: [Solved], leader: Int) -> Plan? {
  claim (result is none) == every rival in rivals { rival.plan is none }
  claim if result is some(plan) {
    wins(plan, rivals) and safety.is_sound(station, demand, plan)
  }

  least = power_of(rivals[leader].plan)
  contenders = rivals.filter_map(rival => {
    if is_far_behind(rival, least) { none } else { rival.plan }
  })

  prove every rival in rivals {
    if rival.plan is some(plan) { plan.power * contending <= plan.power * 0.9999 <= plan.power }
  } by {
    if rival.plan is some(plan) { a_tie_contends(plan.power) }
  }

  choice.decide(station, demand, contenders)
}

proof fn a_tie_contends(power: Power) {
  claim power * contending <= power * 0.9999
  claim power * 0.9999 <= power
}
