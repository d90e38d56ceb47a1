// Answers a demand, by trying every combination that the operator allows.
import ./candidate { Candidate }
import ./choice
import ./combinations
import ./plan { Plan, power_of }
import ./repeats
import ./safety
import ./station { Station }

pub type Planner { pub readonly station: Station, pub readonly candidates: List<Candidate> }
  claim every each in @candidates { each.is_checked(@station) }

  // Every combination that the operator allows is tried, and no other.
  claim every each in @candidates { combinations.is_allowed(@station, each.running) }
  claim every running: List<Int> {
    if combinations.is_allowed(@station, running) {
      any each in @candidates { each.running == running }
    }
  }

pub fn Planner.new(station: Station) -> Planner {
  claim identical(result.station, station)

  Planner {
    station,
    candidates: combinations.all(station).map(running => Candidate(station, running)),
  }
}

// A demand may land in a range of flows that's too narrow for the search. This keeps its plans, so
// that they serve the smaller flows too.
pub fn Planner.knowing(self, demands: [F64]) -> Planner {
  claim identical(result.station, @station)
  claim every demand in demands {
    if demand > 0.0 and result.best(demand) is not none { demand <= result.capacity() }
  }

  reach = @capacity()
  beyond = repeats.distinct(demands.filter(demand => demand > reach), repeats.key).firsts
  planner = Planner {
    station: @station,
    candidates: @candidates.map(each => each.with_stops_at(@station, beyond)),
  }

  prove if reach > 0.0 {
    any each in planner.candidates { reach <= each.capacity() }
  }

  prove every demand in demands {
    if demand > reach { beyond.has(demand) }
  }

  prove every demand in beyond {
    every each in planner.candidates {
      if each.cheapest(@station, demand) is not none { demand <= each.capacity() }
    }
  }

  planner
}

// The most that the station delivers with its standby pumps off.
pub fn Planner.capacity(self) -> F64 {
  claim every each in @candidates { each.capacity() <= result }
  claim result == 0.0 or any each in @candidates { each.capacity() == result }

  @candidates.map(each => each.capacity()).max() else 0.0
}

// The plan that delivers at least `demand` with the least power, or none if it can't be met.
pub fn Planner.best(self, demand: F64) -> Plan? {
  claim if result is some(plan) { safety.keeps_limits(@station, plan) and plan.flow >= demand }
  claim if result is some(plan) { safety.is_sound(@station, demand, plan) }

  // A demand goes unmet only if no combination has a plan for it, and never within the capacity.
  claim (result is none) == every each in @candidates { each.cheapest(@station, demand) is none }
  claim if @capacity() > 0.0 and demand <= @capacity() { result is not none }

  // It's the best of the combinations' plans, so none of them would save more than a tie.
  claim if result is some(plan) {
    choice.is_best(plan, @candidates.filter_map(each => each.cheapest(@station, demand)))
  }

  claim if result is some(plan) {
    every each in @candidates {
      plan.power * 0.9999 <= power_of(each.cheapest(@station, demand))
    }
  }

  choice.decide(@station, demand, @candidates.filter_map(each => each.cheapest(@station, demand)))
}
