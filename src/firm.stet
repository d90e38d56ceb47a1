// Which flows are *firm*, so that they can still be met after any loss of pumps.
//
// A loss leaves just as many pumps as may run with the standby pumps off. So any combination of
// them is already one of the planner's candidates, and none has to be searched again.
import ./candidate { Candidate }
import ./losses
import ./planner { Planner }
import ./staging { Scale }

pub data Verdict { demand: F64, is_firm: Bool }

// How far the standby covers.
pub data Cover {
  last_tick: Int,         // The table's highest that's firm, or 0.
  worst_loss: List<Int>,  // The first of those that leave the fewest ticks.
  verdicts: List<Verdict>,
}

// The table ends at `top_tick`.
pub fn cover(planner: Planner, scale: Scale, top_tick: Int, demands: [F64]) -> Cover {
  outages = losses.all(planner.station).map(lost => Outage(planner, lost))
  var last_tick = top_tick, worst = 0
  for at, outage in outages {
    ticks = outage.ticks_left(planner, scale, last_tick)
    if ticks < last_tick {
      last_tick = ticks
      worst = at
    }
  }

  Cover {
    last_tick,
    worst_loss: outages[worst].lost,
    verdicts: demands.map(demand => Verdict {
      demand,
      is_firm: outages.all(outage => outage.meets(planner, demand)),
    }),
  }
}

// The station after a loss, and the most that it then delivers.
type Outage { lost: List<Int>, capacity: F64 }

fn Outage.new(planner: Planner, lost: [Int]) -> Outage {
  var capacity = 0.0
  for each in planner.candidates {
    if survives(each, lost) and each.capacity() > capacity { capacity = each.capacity() }
  }

  Outage { lost, capacity }
}

fn survives(candidate: Candidate, lost: [Int]) -> Bool {
  not candidate.running.any(at => lost.has(at))
}

// A flow above the capacity that was found may still have a plan, if only by rounding. It's tried
// just as a demand is, or losing an idle twin could seem to leave a met demand short.
fn Outage.meets(self, planner: Planner, flow: F64) -> Bool {
  0.0 < flow <= @capacity or planner.candidates.any(each => {
    survives(each, @lost) and each.cheapest(planner.station, flow) is not none
  })
}

// How many of the table's ticks are still met, counting no further than `most`.
fn Outage.ticks_left(self, planner: Planner, scale: Scale, most: Int) -> Int {
  var ticks = 0
  while ticks < most and @meets(planner, scale.flow(ticks + 1)) { ticks += 1 }
  ticks
}
