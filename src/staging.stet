// The staging table: which combination is best over each range of flows.
//
// Every flow that the table can print is tried, so even a narrow stage isn't missed.
import ./choice
import ./plan { Plan, power_of }
import ./planner { Planner }
import ./safety

// A combination is solved again once its last known power is within this factor of the best. That
// leaves room for a tie, and for the solver's own error.
const contending = 1.002

// The flows that the table can print, which are whole numbers of a power of ten. Each is a *tick*.
pub type Scale { exponent: Int }

// The scale on which `capacity` has this many digits.
pub fn Scale.new(capacity: F64, digits: Int) -> Scale {
  if capacity == 0.0 { return Scale { exponent: 0 } }
  magnitude = capacity.log10().floor().to_int() else panic("a capacity is finite")
  Scale { exponent: magnitude + 1 - digits }
}

pub fn Scale.places(self) -> Int { max(-@exponent, 0) }

// Dividing gives the very same float as reading the printed flow would.
pub fn Scale.flow(self, tick: Int) -> F64 {
  if @exponent < 0 {
    F64(tick) / (10.0).powi(-@exponent)
  } else {
    F64(tick) * (10.0).powi(@exponent)
  }
}

// A run of ticks that share a combination, with the plans at its two ends.
pub data Stage { first_tick: Int, last_tick: Int, first: Plan, last: Plan }

// The stages in order, from the first tick up to the last that can be met.
pub fn stages(planner: Planner, scale: Scale) -> List<Stage> {
  claim if result.size > 0 { result[0].first_tick == 1 }
  claim every i in 1..result.size { result[i].first_tick == result[i - 1].last_tick + 1 }
  claim every stage in result {
    stage.first_tick <= stage.last_tick
      and stage.first.running == stage.last.running
      and safety.keeps_limits(planner.station, stage.first)
      and safety.keeps_limits(planner.station, stage.last)
  }

  var sweep = Sweep(planner), found = List<Stage>(), tick = 0
  loop {
    tick += 1
    demand = scale.flow(tick)
    plan =
      choice.decide(planner.station, demand, sweep.contenders(planner, demand)) else return found
    if edit found.last() is some(stage) and stage.first.running == plan.running {
      stage.last_tick = tick
      stage.last = plan
    } else {
      found.push(Stage { first_tick: tick, last_tick: tick, first: plan, last: plan })
    }
  }
}

// Saves most of the solving as the demand rises. A combination can't meet a higher demand for less
// power, so one that was far behind at a lower demand is still behind.
type Sweep {
  latest: List<Plan?>,  // Each candidate's cheapest plan, for the last demand it was solved for.
  leader: Int,          // The candidate that took the least power for the last demand.
}

fn Sweep.new(planner: Planner) -> Sweep {
  Sweep { latest: planner.candidates.map(each => each.cheapest(planner.station, 0.0)), leader: 0 }
}

// The plans for `demand` that could win or tie, in the candidates' order. Demands have to rise.
fn Sweep.contenders(edit self, planner: Planner, demand: F64) -> List<Plan> {
  @catch_up(planner, @leader, demand)
  var plans = List<Plan>(), least = power_of(@latest[@leader])

  for at in 0..@latest.size {
    if power_of(@latest[at]) > least * contending { continue }
    @catch_up(planner, at, demand)
    plan = @latest[at] else continue
    plans.push(plan)
    if plan.power < least {
      least = plan.power
      @leader = at
    }
  }

  plans
}

fn Sweep.catch_up(edit self, planner: Planner, at: Int, demand: F64) {
  if @latest[at] is some(plan) and plan.flow < demand {
    @latest[at] = planner.candidates[at].cheapest(planner.station, demand)
  }
}
