// The controller's stages. They overlap by the deadband, so that a demand that wavers around a
// switchover doesn't start and stop pumps.
import ./bands { Band }
import ./planner { Planner }
import ./staging { Scale, Stage }

// A band, and the lowest tick at which the controller stays in it.
pub data Rung { first_tick: Int, band: Band }

// The stages that are left of the table, made to overlap. The deadband is in ticks.
pub fn rungs(planner: Planner, scale: Scale, stages: [Stage], deadband: Int) -> List<Rung> {
  wide = bands.without_narrow(planner, scale, stages, deadband)
  var found = List<Rung>()
  for at, band in wide {
    rise = if at == wide.size - 1 { 0 } else { deadband / 2 }
    found.push(Rung {
      first_tick: if found.last() is some(below) { below.band.last_tick - deadband } else { 1 },
      band: raised(planner, scale, band, band.last_tick + rise),
    })
  }

  found
}

// The band goes on as far as `most`, or the last tick that its pumps can meet.
fn raised(planner: Planner, scale: Scale, start: Band, most: Int) -> Band {
  var band = start
  while band.last_tick < most {
    band = band.up_to(planner, scale, band.last_tick + 1) else break
  }

  band
}

// The rung with the plans for its two ends.
pub fn Rung.stage(self, planner: Planner, scale: Scale) -> Stage {
  Stage {
    first_tick: @first_tick,
    last_tick: @band.last_tick,
    first: @band.plan_for(planner, scale.flow(@first_tick)),
    last: @band.plan_for(planner, scale.flow(@band.last_tick)),
  }
}
