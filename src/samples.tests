// Pumps and stations for the tests.
import random
import ./curve { Curve, Point }
import ./planner { Planner }
import ./pump { Pump }
import ./staging { Scale, Stage }
import ./station { Station }

pub fn is_near(actual: F64, expected: F64, within: F64 = 1e-6) -> Bool {
  (actual - expected).abs() <= within * expected.abs()
}

// A fixed-speed pump whose head is 60 - flow / 5, and that's 80% efficient at every flow.
pub fn fixed_pump(name: Str) -> Pump {
  Pump {
    name,
    head: Curve.through([(0.0, 60.0), (250.0, 10.0)]),
    efficiency: Curve.through([(0.0, 80.0), (250.0, 80.0)]),
    min_flow: 20.0,
    min_speed: 100.0,
    max_speed: 100.0,
    is_out_of_service: false,
  }
}

pub fn adjustable_pump(name: Str) -> Pump { Pump { ..fixed_pump(name), min_speed: 50.0 } }

// An adjustable pump with curves like a real one's, which is at its best at `size` m³/h and 40 m.
pub fn curved_pump(name: Str, size: F64, best_efficiency: F64 = 80.0) -> Pump {
  parts = [0.0, 0.25, 0.5, 0.75, 1.0, 1.25, 1.5]
  Pump {
    ..adjustable_pump(name),
    head: Curve.through(parts.map(x => (size * x, 52.0 - 12.0 * x * x))),
    efficiency: Curve.through(parts.map(x => (size * x, best_efficiency * x * (2.0 - x)))),
    min_flow: size / 4.0,
  }
}

// The outlet head is 30 m with no flow, and 40 m at 100 m³/h, where one `fixed_pump` settles.
pub fn steep_station(pumps: [Pump], standby: Size = 0) -> Station {
  Station { pumps, standby, lift: 30.0, friction: [(100.0, 10.0)] }
}

// The outlet head is 40 m at every flow, so each `fixed_pump` delivers 100 m³/h.
pub fn level_station(pumps: [Pump], standby: Size = 0) -> Station {
  Station { pumps, standby, lift: 40.0, friction: [(100.0, 0.0)] }
}

// Which of a few pumps are out of service.
pub type BrokenPumps = List<Bool> where it.size <= 6

pub fn station_with_broken(broken: [Bool], standby: Size) -> Station {
  level_station(
    broken.map(is_out_of_service => Pump { ..fixed_pump("A"), is_out_of_service }),
    standby,
  )
}

// A station's staging table, with what it was made from.
pub data Staged { planner: Planner, scale: Scale, table: List<Stage> }

// With three digits, the steps of a station of some hundreds of m³/h are whole m³/h.
pub fn Staged.new(station: Station, digits: Int) -> Staged {
  planner = Planner(station)
  scale = Scale(planner.capacity(), digits)
  Staged { planner, scale, table: staging.stages(planner, scale) }
}

// For 250.9 m³/h, the cheapest plan holds P0 at its minimum flow, on a main that's steep enough for
// P2's last hundredth of a percent to matter.
pub fn tight_station() -> Station {
  p0 = Pump {
    name: "P0",
    head: Curve.through([(82.2, 48.21), (178.1, 44.74), (274.1, 38.72), (370.0, 30.14)]),
    efficiency: Curve.through([(82.2, 38.4), (178.1, 66.1), (274.1, 75.3), (370.0, 66.1)]),
    min_flow: 136.1,
    min_speed: 50.0,
    max_speed: 95.0,
    is_out_of_service: false,
  }

  p2 = Pump {
    name: "P2",
    head: Curve.through([(0.0, 49.33), (150.5, 47.64), (300.9, 42.58), (421.3, 36.09)]),
    efficiency: Curve.through([(0.0, 0.0), (150.5, 52.3), (300.9, 69.8), (421.3, 58.6)]),
    min_flow: 35.2,
    min_speed: 30.0,
    max_speed: 105.0,
    is_out_of_service: false,
  }

  Station { pumps: [p0, p2], standby: 0, lift: 5.0, friction: [(851.0, 59.16)] }
}

// A `curved_pump` whose efficiency was measured on site, at up to 50 uneven flows. Each reading is
// too low by as much as 2, 5, 10 or even 90%.
fn measured_pump(name: Str, edit rng: random.Rng) -> Pump {
  size = 50.0 + 250.0 * rng.float()
  best = 55.0 + 30.0 * rng.float()
  stride = 0.03 + 0.12 * rng.float()
  error = rng.choice([0.02, 0.05, 0.1, 0.9]) else panic("there are four")

  var readings = List<Point>(), x = 0.1 + 0.4 * rng.float()
  while x < 1.5 {
    readings.push((size * x, best * x * (2.0 - x) * (1.0 - error * rng.float())))
    x += stride * (0.1 + 1.8 * rng.float())
  }

  Pump { ..curved_pump(name, size), efficiency: Curve.through(readings) }
}

// Two pumps with measured curves. The second may have a fixed speed.
pub fn measured_station(seed: u16) -> Station {
  var rng = random.new(u64(seed))
  var pumps: List<Pump> = [measured_pump("A", edit rng), measured_pump("B", edit rng)]
  if rng.below(3) == 0 { pumps[1].min_speed = 100.0 }
  Station {
    pumps,
    standby: 0,
    lift: 25.0 + 20.0 * rng.float(),
    friction: [(400.0, 12.0 * rng.float())],
  }
}

type Digit = Int where 0 <= it <= 9

// Two of these can't be printed in hundredths.
const top_speeds = [100.0, 100.0, 95.0, 105.0, 100.0, 110.0, 87.5, 97.336, 102.125, 120.0]

// A pump for a generated test. Its efficiency curve may have several peaks, and needn't start or
// end where its head curve does.
pub data DrawnPump {
  size: Digit,
  head_start: Digit,
  head_drops: [Digit; 4],
  efficiency_start: Digit,
  efficiency_end: Digit,
  efficiencies: [Digit; 4],
  min_flow: Digit,
  top_speed: Digit,
  slowing: Digit,
  is_fixed: Bool,
  health: Digit,
}

// How far the friction curve goes on to its next point, and how much it rises.
pub data DrawnBend { width: Digit, rise: Digit }

type DrawnPumps = List<DrawnPump> where it.size <= 3
type DrawnBends = List<DrawnBend> where 1 <= it.size <= 4
type DrawnStandby = Size where it <= 3

pub data DrawnStation {
  first: DrawnPump,
  others: DrawnPumps,
  has_twins: Bool,  // The second pump is then just like the first, which makes for ties.
  standby: DrawnStandby,
  lift: Digit,
  lists_no_flow: Bool,
  friction: DrawnBends,
}

fn DrawnPump.width(self) -> F64 { 20.0 + 7.0 * F64(@size) }

fn DrawnPump.head(self) -> List<Point> {
  var points: List<Point> = [(@width() * F64(@head_start) / 10.0, 60.0)]
  for i in 0..4 {
    points.push((@width() * F64(i + 1), points[i].1 - 4.0 - F64(@head_drops[i])))
  }

  points
}

fn DrawnPump.efficiency(self) -> List<Point> {
  start = F64(@efficiency_start)
  var points: List<Point> = [(@width() * start / 10.0, 5.0 * start)]
  for i in 0..4 {
    points.push((@width() * F64(i + 1), 85.0 - 7.0 * F64(@efficiencies[i])))
  }

  points[4].0 += @width() * F64(@efficiency_end % 3 - 1) / 2.0
  points
}

fn DrawnPump.pump(self, name: Str) -> Pump {
  max_speed = top_speeds[@top_speed]
  Pump {
    name,
    head: Curve.through(@head()),
    efficiency: Curve.through(@efficiency()),
    min_flow: @width() * F64(@min_flow + 1) / 5.0,
    min_speed: if @is_fixed { max_speed } else { max_speed - 50.0 + 5.0 * F64(@slowing) },
    max_speed,
    is_out_of_service: @health == 7,
  }
}

fn DrawnStation.pumps(self) -> List<DrawnPump> {
  var pumps = [@first] + @others
  if @has_twins and pumps.size > 1 { pumps[1] = @first }
  pumps
}

pub fn DrawnStation.station(self) -> Station {
  var pumps = List<Pump>()
  for drawn in @pumps() { pumps.push(drawn.pump("P{pumps.size}")) }

  var friction = List<Point>(), flow = 0.0, loss = 0.0
  if @lists_no_flow { friction.push((flow, loss)) }
  for bend in @friction {
    flow += 50.0 + 25.0 * F64(bend.width)
    loss += 2.0 * F64(bend.rise)
    friction.push((flow, loss))
  }

  // A count that's too large wraps around, so that most stations still have pumps to run.
  in_service = pumps.count(pump => not pump.is_out_of_service)
  Station { pumps, standby: @standby % (in_service + 1), lift: 45.0 - 5.0 * F64(@lift), friction }
}

// A steep main that grazes the most or the least that two pumps deliver. It's drawn through two
// close points where the pumps can just run, with the adjustable one at an end of its curve.
pub data DrawnGraze {
  is_at_start: Bool,  // Of the adjustable pump's curve.
  size: Digit,
  top_speed: Digit,
  helper_size: Digit,
  helper_bow: Digit,
  helper_flow: Digit,
  narrowness: Digit,
}

// The station, and the lower of those two flows.
pub fn DrawnGraze.station(self) -> (Station, F64) {
  size = 400.0 + 30.0 * F64(@size)
  main_pump = Pump {
    ..adjustable_pump("A"),
    head: Curve.through([(size, 100.0), (2.0 * size, 80.0)]),
    efficiency: Curve.through([(size, 70.0), (2.0 * size, 75.0)]),
    min_speed: 30.0,
    max_speed: 100.0 + 7.0 * F64(@top_speed),
  }

  // The helper has a fixed speed, and its curve may bow either way. It's small enough that the two
  // deliver more as the head rises, or the main would have to fall.
  width = 10.0 + 2.0 * F64(@helper_size)
  bow = if @is_at_start { 32.0 + F64(@helper_bow) } else { 44.0 + F64(@helper_bow) }
  helper = Pump {
    ..fixed_pump("B"),
    head: Curve.through([(0.0, 70.0), (width, bow), (2.0 * width, 15.0)]),
    min_flow: 1.0,
  }

  rated_flow = if @is_at_start { size } else { 2.0 * size }
  helper_flow = width * (0.6 + 0.1 * F64(@helper_flow))
  [low, high] = [helper_flow, helper_flow * (1.0 - (0.4).powi(@narrowness + 2))].map(flow => {
    head = helper.head.at(flow)
    (flow + rated_flow * (head / main_pump.head.at(rated_flow)).sqrt(), head)
  }) else panic("there are two")

  // Friction is straight against the square of the flow, and its listed points are far off.
  slope = (high.0 * high.0 - low.0 * low.0) / (high.1 - low.1)
  friction = [0.7 * low.1, 3.0 * low.1].map(head => {
    ((low.0 * low.0 + slope * (head - low.1)).sqrt(), head)
  })

  (Station { pumps: [main_pump, helper], standby: 0, lift: 0.0, friction }, low.0)
}

fn points_json(points: [Point]) -> Text {
  "[" + points.map(((flow, value)) => "[{flow}, {value}]").join(", ") + "]"
}

// The same station, as the operator would write it.
pub fn DrawnStation.file(self, demands: [F64]) -> Text {
  station = @station()
  var entries = List<Text>()
  for at, drawn in @pumps() {
    pump = station.pumps[at]
    entries.push("""
      \{"name": "{pump.name}", "min_flow": {pump.min_flow},
       "speed": \{"min": {pump.min_speed}, "max": {pump.max_speed}},
       "head": {points_json(drawn.head())}, "efficiency": {points_json(drawn.efficiency())},
       "out_of_service": {pump.is_out_of_service}}
      """)
  }

  """
    \{"lift": {station.lift}, "friction": {points_json(station.friction)},
     "standby": {station.standby}, "demands": {demands}, "pumps": [{entries.join(", ")}]}
    """
}
