// The station's capacity, and what becomes of a flow that's above it.
//
// The search can find too little, through rounding or by missing a narrow range of flows. So a flow
// within the capacity that it found is met, but one above it has to be tried before it's refused.
part of planner

import ./repeats

// The most that the station delivers with its standby pumps off.
pub fn Planner.capacity(self) -> F64 {
  claim every each in @candidates { each.capacity() <= result }
  claim result == 0.0 or any each in @candidates { each.capacity() == result }

  @candidates.map(each => each.capacity()).max() else 0.0
}

// If the demand is met, it's within the capacity.
pub spec fn Planner.is_raised_for(self, demand: F64) -> Bool {
  if demand > 0.0 and @best(demand) is not none { demand <= @capacity() }
}

// Tries each demand that's above the capacity, and keeps any plans that are found. They raise the
// capacity, and serve the smaller flows too.
pub fn Planner.raised_to_meet(self, demands: [F64]) -> Planner {
  claim identical(result.station, @station)
  claim every demand in demands { result.is_raised_for(demand) }

  reach = @capacity()
  beyond = repeats.distinct(demands.filter(demand => demand > reach), repeats.key).firsts
  planner = Planner {
    station: @station,
    candidates: @candidates.map(each => each.with_stops_at(@station, beyond)),
  }

  prove if reach > 0.0 {
    any each in planner.candidates { reach <= each.capacity() }
  }

  prove every demand in demands {
    if demand > reach { beyond.has(demand) }
  }

  prove every demand in beyond {
    every each in planner.candidates {
      if each.cheapest(@station, demand) is not none { demand <= each.capacity() }
    }
  }

  planner
}

// The same as `best`, but a demand that's still above the capacity isn't tried a second time.
pub fn Planner.best_once_raised(self, demand: F64) -> Plan? {
  claim if @is_raised_for(demand) { identical(result, @best(demand)) }

  if demand > 0.0 and demand > @capacity() { none } else { @best(demand) }
}

// Some combination that has none of the lost pumps has a plan for the flow.
pub spec fn is_met_without(lost: [Int], planner: Planner, flow: F64) -> Bool {
  any each in planner.candidates {
    (every at in each.running { not lost.has(at) }) and each.has_plan(planner.station, flow)
  }
}

// The station after a loss, and the capacity that's found for it then.
pub type Outage { pub readonly lost: List<Int>, capacity: F64 }

// A combination that's left has that capacity, unless it's 0.
pub spec fn Outage.is_for(self, planner: Planner) -> Bool {
  @capacity == 0.0
    or any each in planner.candidates { survives(each, @lost) and each.capacity() == @capacity }
}

pub fn Outage.new(planner: Planner, lost: [Int]) -> Outage {
  claim result.lost == lost and result.is_for(planner)

  var capacity = 0.0
  for each in planner.candidates {
    if survives(each, lost) and each.capacity() > capacity { capacity = each.capacity() }
  }

  Outage { lost, capacity }
}

fn survives(candidate: Candidate, lost: [Int]) -> Bool {
  not candidate.running.any(at => lost.has(at))
}

// An outage's capacity isn't raised, since plans that were kept for it could change the staging
// table. So a flow above it is tried here, or losing an idle twin could leave a met demand short.
pub fn Outage.meets(self, planner: Planner, flow: F64) -> Bool {
  claim if @is_for(planner) { result == is_met_without(@lost, planner, flow) }

  0.0 < flow <= @capacity or planner.candidates.any(each => {
    survives(each, @lost) and each.cheapest(planner.station, flow) is not none
  })
}
