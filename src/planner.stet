// Answers a demand, by trying every combination that the operator allows.
import ./candidate { Candidate }
import ./choice
import ./combinations
import ./plan { Plan }
import ./safety
import ./station { Station }

pub type Planner { pub readonly station: Station, pub readonly candidates: List<Candidate> }

pub fn Planner.new(station: Station) -> Planner {
  Planner {
    station,
    candidates: combinations.all(station).map(running => Candidate(station, running)),
  }
}

// The most that the station delivers with its standby pumps off.
pub fn Planner.capacity(self) -> F64 { @candidates.map(each => each.capacity()).max() else 0.0 }

// The plan that delivers at least `demand` with the least power, or none if it can't be met.
pub fn Planner.best(self, demand: F64) -> Plan? {
  claim if result is some(plan) { safety.keeps_limits(@station, plan) and plan.flow >= demand }

  choice.decide(@station, demand, @candidates.filter_map(each => each.cheapest(@station, demand)))
}
