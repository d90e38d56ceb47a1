// Station files for the tests that run the whole command.

// A pump's name, and the rest of its fields in JSON.
pub data PumpJson { name: Text, fields: Text }

pub fn PumpJson.named(self, name: Str) -> PumpJson { PumpJson { name, fields: @fields } }

// The main is the example's, unless another is given.
pub fn station_json(
  pumps: [PumpJson],
  standby: Int,
  demands: [F64],
  deadband: F64? = none,
  delay: Int? = none,
  lift: F64 = 28.0,
  friction: Str = "[[200, 2.1], [400, 7.8], [600, 16.9]]",
) -> Text {
  var controller = ""
  if deadband is some(flow) { controller += "\"deadband\": {flow}, " }
  if delay is some(rows) { controller += "\"delay\": {rows}, " }
  entries = pumps.map(pump => "\{\"name\": \"{pump.name}\", {pump.fields}}")
  """
    \{"lift": {lift}, "friction": {friction}, "standby": {standby}, {controller}
     "demands": {demands}, "pumps": [{entries.join(", ")}]}
    """
}

// The head is 40 m at every flow.
pub fn level_json(pumps: [PumpJson], standby: Int, demands: [F64]) -> Text {
  station_json(pumps, standby, demands, lift: 40.0, friction: "[[100, 0]]")
}

// Against 40 m, A delivers 100 m³/h, and B from 20 to 100. Each m³/h takes 0.1362 kW.
pub const fixed = PumpJson {
  name: "A",
  fields: `
    "min_flow": 20,
    "head": [[0, 60], [250, 10]], "efficiency": [[0, 80], [250, 80]]
    `,
}

pub const adjustable = PumpJson {
  name: "B",
  fields: `
    "min_flow": 20, "speed": {"min": 50, "max": 100},
    "head": [[0, 60], [250, 10]], "efficiency": [[0, 80], [250, 80]]
    `,
}

// It would be the cheapest, if it could run.
pub const broken = PumpJson {
  name: "Broken",
  fields: `
    "min_flow": 20, "out_of_service": true,
    "head": [[0, 60], [250, 10]], "efficiency": [[0, 99], [250, 99]]
    `,
}

// The example's five pumps. test/run.sh has the example itself.
pub const jockey = PumpJson {
  name: "Jockey",
  fields: `
    "min_flow": 25, "speed": {"min": 60, "max": 100},
    "head": [[0, 50], [30, 48.5], [60, 44], [90, 36.5], [120, 26]],
    "efficiency": [[0, 0], [30, 45], [60, 67], [90, 71], [120, 58]]
    `,
}

pub const north = PumpJson {
  name: "North",
  fields: `
    "min_flow": 70, "speed": {"min": 65, "max": 100},
    "head": [[0, 56], [75, 54], [150, 48.5], [225, 39.5], [300, 26.5]],
    "efficiency": [[0, 0], [75, 51], [150, 74], [225, 78], [300, 63]]
    `,
}

pub const south = PumpJson {
  name: "South",
  fields: `
    "min_flow": 60,
    "head": [[0, 48], [60, 46.5], [120, 42], [180, 34], [240, 23]],
    "efficiency": [[0, 0], [60, 52], [120, 76], [180, 82], [240, 68]]
    `,
}

pub const east = PumpJson {
  name: "East",
  fields: `
    "min_flow": 50,
    "head": [[0, 52], [50, 50], [100, 44], [150, 34], [180, 26]],
    "efficiency": [[0, 0], [50, 50], [100, 71], [150, 72], [180, 62]]
    `,
}

pub const west = PumpJson {
  name: "West",
  fields: `
    "out_of_service": true, "min_flow": 90,
    "head": [[0, 58], [150, 53], [300, 38], [380, 25]],
    "efficiency": [[0, 0], [150, 68], [300, 83], [380, 70]]
    `,
}

// It can't make the example's lift.
pub const weak = PumpJson {
  name: "Old",
  fields: `
    "min_flow": 20,
    "head": [[0, 26], [100, 18]],
    "efficiency": [[0, 0], [50, 60], [100, 55]]
    `,
}

// It has South's head curve and an adjustable speed, and is a little less efficient.
pub const drive = PumpJson {
  name: "Drive",
  fields: `
    "min_flow": 60, "speed": {"min": 60, "max": 100},
    "head": [[0, 48], [60, 46.5], [120, 42], [180, 34], [240, 23]],
    "efficiency": [[0, 0], [60, 50], [120, 73], [180, 79], [240, 65]]
    `,
}

// Three adjustable pumps that are close in size.
pub const small = PumpJson {
  name: "Small",
  fields: `
    "min_flow": 15, "speed": {"min": 60, "max": 100},
    "head": [[0, 52], [30, 49], [60, 40], [90, 25]],
    "efficiency": [[0, 0], [30, 60], [60, 75], [90, 60]]
    `,
}

pub const middle = PumpJson {
  name: "Middle",
  fields: `
    "min_flow": 20, "speed": {"min": 60, "max": 100},
    "head": [[0, 52], [40, 49], [80, 40], [120, 25]],
    "efficiency": [[0, 0], [40, 60], [80, 76], [120, 60]]
    `,
}

pub const large = PumpJson {
  name: "Large",
  fields: `
    "min_flow": 25, "speed": {"min": 60, "max": 100},
    "head": [[0, 52], [50, 49], [100, 40], [150, 25]],
    "efficiency": [[0, 0], [50, 60], [100, 77], [150, 60]]
    `,
}

// One is 160 times the size of the other.
pub const tiny = PumpJson {
  name: "Jockey",
  fields: `
    "min_flow": 1, "speed": {"min": 60, "max": 100},
    "head": [[0, 52], [5, 40], [7.5, 25]], "efficiency": [[0, 0], [2.5, 62], [5, 70], [7.5, 60]]
    `,
}

pub const huge = PumpJson {
  name: "Main",
  fields: `
    "min_flow": 200, "speed": {"min": 60, "max": 100},
    "head": [[0, 52], [800, 40], [1200, 25]], "efficiency": [[0, 0], [800, 78], [1200, 60]]
    `,
}

// Neither pump can run alone, and together they can only from 149.3 to 151.2 m³/h.
pub fn narrow_json(top_speed: Int, demands: [F64]) -> Text {
  a = """
    "min_flow": 20, "speed": \{"min": 30, "max": {top_speed}},
    "head": [[0, 150], [200, 100]], "efficiency": [[0, 0], [200, 75]]
    """
  b = `"min_flow": 5, "head": [[0, 187.1], [30, 8.4]], "efficiency": [[0, 0], [30, 70]]`
  pumps = [PumpJson { name: "A", fields: a }, PumpJson { name: "B", fields: b }]
  station_json(pumps, 0, demands, lift: 0.0, friction: "[[100, 10], [200, 80]]")
}
