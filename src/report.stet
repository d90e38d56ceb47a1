// Lays out the answers for the operator.
import unicode { Align }
import ./plan { Plan }
import ./planner { Planner }
import ./pump { Pump }
import ./staging { Scale, Stage }
import ./station { Station }

// The station's largest flow and power are shown with this many digits.
const digits = 4

pub type Report { station: Station, scale: Scale, stages: List<Stage> }

pub fn Report.new(station: Station) -> Report {
  planner = Planner(station)
  scale = Scale(planner.capacity(), digits)
  Report { station, scale, stages: staging.stages(planner, scale) }
}

pub fn Report.text(self) -> Text {
  "Staging table, with {@station.standby.with_noun("pump", "pumps")} on standby\n\n{@staging_table()}"
}

fn Report.staging_table(self) -> Text {
  if @stages.is_empty() {
    return "No allowed combination of pumps can run on this main.\n"
  }

  var rows: List<List<Text>> = [
    ["Stage", "From", "Up to", "Power", "Pumps and their speeds"],
    ["", "m³/h", "m³/h", "kW", "%"],
  ]
  for at, stage in @stages {
    rows.push([
      "{at + 1}",
      @tick_text(stage.first_tick),
      @tick_text(stage.last_tick),
      span(@power_text(stage.first.power), @power_text(stage.last.power)),
      @speed_spans(stage.first, stage.last),
    ])
  }

  unicode.format_table(rows, [:right, :right, :right, :right, :left])
}

fn Report.speed_spans(self, first: Plan, last: Plan) -> Text {
  var parts = List<Text>()
  for i, at in first.running {
    pump = @station.pumps[at]
    speeds = span(speed_text(pump, first.duties[i].speed), speed_text(pump, last.duties[i].speed))
    parts.push("{pump.name} {speeds}")
  }

  parts.join(", ")
}

fn span(from: Str, to: Str) -> Text {
  if from == to { from } else { "{from} to {to}" }
}

fn Report.tick_text(self, tick: Int) -> Text { @scale.flow(tick).to_fixed(@scale.places()) }

fn Report.power_text(self, power: F64) -> Text {
  peak = @stages.last()?.last.power else 0.0
  power.to_fixed(max(Scale(peak, digits).places(), 1))
}

// An operator sets what's printed. Near its minimum flow, a pump loses a lot of flow for a little
// speed, so the speed is rounded up, though never out of its range.
fn speed_text(pump: Pump, speed: F64) -> Text {
  hundredths = (speed * 100.0 - 1e-4).ceil()  // The solver's last digits aren't worth a hundredth.
  shown = (hundredths / 100.0).clamp(pump.min_speed, pump.max_speed)
  text = shown.to_fixed(2)
  if text.to_float() == shown { text } else { "{shown}" }
}
