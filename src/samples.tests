// Pumps and stations for the tests.
import ./curve { Curve }
import ./pump { Pump }
import ./station { Station }

pub fn is_near(actual: F64, expected: F64, within: F64 = 1e-6) -> Bool {
  (actual - expected).abs() <= within * expected.abs()
}

// A fixed-speed pump whose head is 60 - flow / 5, and that's 80% efficient at every flow.
pub fn fixed_pump(name: Str) -> Pump {
  Pump {
    name,
    head: Curve.through([(0.0, 60.0), (250.0, 10.0)]),
    efficiency: Curve.through([(0.0, 80.0), (250.0, 80.0)]),
    min_flow: 20.0,
    min_speed: 100.0,
    max_speed: 100.0,
    is_out_of_service: false,
  }
}

pub fn adjustable_pump(name: Str) -> Pump { Pump { ..fixed_pump(name), min_speed: 50.0 } }

// An adjustable pump with curves like a real one's, which is at its best at `size` m³/h and 40 m.
pub fn curved_pump(name: Str, size: F64, best_efficiency: F64 = 80.0) -> Pump {
  parts = [0.0, 0.25, 0.5, 0.75, 1.0, 1.25, 1.5]
  Pump {
    ..adjustable_pump(name),
    head: Curve.through(parts.map(x => (size * x, 52.0 - 12.0 * x * x))),
    efficiency: Curve.through(parts.map(x => (size * x, best_efficiency * x * (2.0 - x)))),
    min_flow: size / 4.0,
  }
}

// The outlet head is 30 m with no flow, and 40 m at 100 m³/h, where one `fixed_pump` settles.
pub fn steep_station(pumps: [Pump], standby: Size = 0) -> Station {
  Station { pumps, standby, lift: 30.0, friction: [(100.0, 10.0)] }
}

// The outlet head is 40 m at every flow, so each `fixed_pump` delivers 100 m³/h.
pub fn level_station(pumps: [Pump], standby: Size = 0) -> Station {
  Station { pumps, standby, lift: 40.0, friction: [(100.0, 0.0)] }
}

type Digit = Int where 0 <= it <= 9

// A pump for a generated test. Its efficiency curve may have several peaks.
pub data DrawnPump {
  size: Digit,
  head_drops: [Digit; 4],
  efficiencies: [Digit; 4],
  min_flow: Digit,
  slowing: Digit,
  is_fixed: Bool,
  health: Digit,
}

type DrawnPumps = List<DrawnPump> where it.size <= 3

pub data DrawnStation {
  first: DrawnPump,
  others: DrawnPumps,
  has_standby: Bool,
  lift: Digit,
  friction: Digit,
}

fn DrawnPump.pump(self, name: Str) -> Pump {
  width = 20.0 + 7.0 * F64(@size)
  var head: List<(F64, F64)> = [(0.0, 60.0)], efficiency: List<(F64, F64)> = [(0.0, 0.0)]
  for i in 0..4 {
    head.push((width * F64(i + 1), head[i].1 - 4.0 - F64(@head_drops[i])))
    efficiency.push((width * F64(i + 1), 85.0 - 7.0 * F64(@efficiencies[i])))
  }

  Pump {
    name,
    head: Curve.through(head),
    efficiency: Curve.through(efficiency),
    min_flow: width * F64(@min_flow + 1) / 5.0,
    min_speed: if @is_fixed { 100.0 } else { 50.0 + 5.0 * F64(@slowing) },
    max_speed: 100.0,
    is_out_of_service: @health == 7,
  }
}

pub fn DrawnStation.station(self) -> Station {
  var pumps: List<Pump> = [@first.pump("P0")]
  for other in @others { pumps.push(other.pump("P{pumps.size}")) }
  Station {
    pumps,
    standby: if @has_standby and pumps.any(pump => not pump.is_out_of_service) { 1 } else { 0 },
    lift: 45.0 - 5.0 * F64(@lift),
    friction: [(200.0, 2.0 * F64(@friction))],
  }
}
