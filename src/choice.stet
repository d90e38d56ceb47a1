// Chooses among the combinations' plans for one demand.
import ./plan { Plan }
import ./safety
import ./station { Station }

// Powers within 0.01% tie. Equal pumps would otherwise be told apart by rounding.
const tie = 0.9999

// No plan takes less power than this one, by more than a tie.
spec fn is_cheapest(plan: Plan, plans: [Plan]) -> Bool {
  every other in plans { plan.power * 0.9999 <= other.power }
}

// It's one of the plans, and among the cheapest. None of those has fewer pumps, and no earlier one
// has as few.
pub spec fn is_best(plan: Plan, plans: [Plan]) -> Bool {
  any at in 0..plans.size { identical(plans[at], plan) and is_best_at(at, plans) }
}

spec fn is_best_at(at: Int, plans: [Plan]) -> Bool {
  0 <= at < plans.size and is_cheapest(plans[at], plans) and every i, other in plans {
    if is_cheapest(other, plans) {
      plans[at].running.size < other.running.size
        or (plans[at].running.size == other.running.size and at <= i)
    }
  }
}

// The position of the cheapest plan. A tie goes to fewer pumps, and then to the earlier plan.
fn best_of(plans: [Plan]) -> Size? {
  claim (result is none) == plans.is_empty()
  claim if result is some(at) { is_best_at(at, plans) }

  var best = try plans.find_min_by(plan => plan.power)
  least = plans[best].power
  for at, plan in plans {
    invariant best < plans.size and plans[best].power * tie <= least

    if plan.power * tie <= least and (plan.running.size, at) < (plans[best].running.size, best) {
      best = at
    }
  }

  best
}

// Every plan in the staging table and the Demands table comes from here.
pub fn decide(station: Station, demand: F64, plans: [Plan]) -> Plan? {
  claim (result is none) == plans.is_empty()
  claim if result is some(plan) { safety.keeps_limits(station, plan) and plan.flow >= demand }
  claim if result is some(plan) {
    safety.is_sound(station, demand, plan) and is_best(plan, plans)
  }

  plan = plans[try best_of(plans)]
  if not safety.is_sound(station, demand, plan) { panic("the chosen plan failed its last check") }
  plan
}
