// Answers a demand, by trying every combination that the operator allows.
part capacity

import ./candidate { Candidate }
import ./choice
import ./combinations
import ./plan { Plan }
import ./safety
import ./station { Station }

pub type Planner { pub readonly station: Station, pub readonly candidates: List<Candidate> }
  claim every each in @candidates { each.is_checked(@station) }

  // Every combination that the operator allows is tried, and no other.
  claim every each in @candidates { combinations.is_allowed(@station, each.running) }
  claim every running: List<Int> {
    if combinations.is_allowed(@station, running) {
      any each in @candidates { each.running == running }
    }
  }

pub fn Planner.new(station: Station) -> Planner {
  claim identical(result.station, station)

  Planner {
    station,
    candidates: combinations.all(station).map(running => Candidate(station, running)),
  }
}

// The plan that delivers at least `demand` with the least power, or none if it can't be met.
pub fn Planner.best(self, demand: F64) -> Plan? {
  claim if result is some(plan) { safety.keeps_limits(@station, plan) and plan.flow >= demand }
  claim if result is some(plan) { safety.is_sound(@station, demand, plan) }

  // A demand goes unmet only if no combination has a plan for it, and never within the capacity.
  claim (result is none) == every each in @candidates { each.cheapest(@station, demand) is none }
  claim if @capacity() > 0.0 and demand <= @capacity() { result is not none }

  // It's the best of the combinations' plans, so none of them would save more than a tie.
  claim if result is some(plan) {
    choice.is_best(plan, @candidates.filter_map(each => each.cheapest(@station, demand)))
  }

  choice.decide(@station, demand, @candidates.filter_map(each => each.cheapest(@station, demand)))
}
