// Reads the operator's JSON file. Every number is checked here, so the rest can trust it.
import json { Json }
import unicode
import ./curve { Curve, Point, flows_rise }
import ./pump { Pump }
import ./station { Station }

type Amount = F64 where is_in_range(it), "must be 0, or from 0.000001 to 1000000000"

type PositiveAmount = F64
  where it != 0.0, "must be above 0", is_in_range(it), "must be from 0.000001 to 1000000000"

// A head of 0 gets past this, and is refused with the rest of its curve. So 0 isn't offered.
type Head = F64 where is_in_range(it), "must be from 0.000001 to 1000000000"

type Name = Text where is_printable(it), "can't be blank or have control characters"

type Points<Value> = List<(Amount, Value)> where flows_rise(it), "must be in order of rising flow"
type PumpPoints<Value> = Points<Value> where it.size >= 2, "needs at least two points"

type HeadPoints = PumpPoints<Head>
  where is_head_curve(it), "must fall from each point to the next, and stay above 0"

type EfficiencyPoints = PumpPoints<Amount>
  where is_efficiency_curve(it), "must be in percent, up to 100, and can only be 0 at no flow"

type FrictionPoints = Points<Amount>
  where is_friction_curve(it), "needs a flow above 0, must be 0 at no flow, and can't fall"

// The limits on `max` catch a speed that's given as a fraction or in rpm.
data Speeds is Json { min: Amount, max: F64 }
  where min <= max and 2.0 <= max <= 200.0,
    "must be in percent, with max from 2 to 200 and min no higher"

data PumpEntry is Json {
  name: Name,
  head: HeadPoints,
  efficiency: EfficiencyPoints,
  min_flow: PositiveAmount,
  speed: Speeds = Speeds { min: 100.0, max: 100.0 },
  out_of_service: Bool = false,
}

data StationFile is Json {
  lift: Amount,
  friction: FrictionPoints,
  standby: Size,
  pumps: List<PumpEntry>,
  demands: List<Amount>,
  deadband: PositiveAmount?,
  delay: Size = 0,
}

// The range is far wider than any station needs, and keeps all later arithmetic finite.
fn is_in_range(number: F64) -> Bool { number == 0.0 or 1e-6 <= number <= 1e9 }

fn is_printable(name: Str) -> Bool {
  not unicode.trim(name).is_empty() and not name.char_list().any(c => c.is_unsafe_to_print())
}

// A head that rose with the flow would give a pump two flows at one pressure.
fn is_head_curve(points: [(Amount, Head)]) -> Bool {
  points.all(((_, head)) => head > 0.0)
    and every i in 1..points.size { points[i].1 < points[i - 1].1 }
}

// A curve that never passes 1 was written in fractions.
fn is_efficiency_curve(points: [(Amount, Amount)]) -> Bool {
  points.any(((_, percent)) => percent > 1.0)
    and points.all(((flow, percent)) => percent <= 100.0 and (percent > 0.0 or flow == 0.0))
}

fn is_friction_curve(points: [(Amount, Amount)]) -> Bool {
  points.any(((flow, _)) => flow > 0.0)
    and points.all(((flow, loss)) => flow > 0.0 or loss == 0.0)
    and every i in 1..points.size { points[i].1 >= points[i - 1].1 }
}

pub data Request { station: Station, demands: List<F64>, deadband: F64? = none, delay: Size = 0 }

// What's wrong with the file, in words for the operator.
pub data Invalid { message: Text }

pub fn parse(source: [u8]) -> Request {
  file = json.decode_strict<StationFile>(source) catch e { fail Invalid { message: "{e}" } }

  var pumps = List<Pump>(), names = Set<Text>()
  for entry in file.pumps {
    if not names.add(unicode.name_key(entry.name)) {
      fail Invalid { message: "two pumps are named {entry.name}" }
    }

    pumps.push(entry.to_pump())
  }

  in_service = pumps.count(pump => not pump.is_out_of_service)
  if file.standby > in_service {
    fail Invalid {
      message: "standby is {file.standby}, with only {in_service.with_noun("pump", "pumps")} in service",
    }
  }

  if file.delay > 0 and file.deadband is none {
    fail Invalid { message: "delay is {file.delay}, with no deadband" }
  }

  Request {
    station: Station {
      pumps,
      standby: file.standby,
      lift: file.lift,
      friction: file.friction.map(point => Point(point)),
    },
    // JSON can write -0.
    demands: file.demands.map(demand => demand.abs()),
    deadband: file.deadband,
    delay: file.delay,
  }
}

fn PumpEntry.to_pump(self) -> Pump {
  pump = Pump {
    name: @name,
    head: Curve.through(@head.map(point => Point(point))),
    efficiency: Curve.through(@efficiency.map(point => Point(point))),
    min_flow: @min_flow,
    min_speed: @speed.min,
    max_speed: @speed.max,
    is_out_of_service: @out_of_service,
  }

  charted = pump.charted_flows()
  if charted.low >= charted.high {
    fail Invalid { message: "the head and efficiency curves of {@name} have no flows in common" }
  }

  if @min_flow > charted.high * (@speed.max / 100.0) {
    fail Invalid { message: "the min_flow of {@name} is beyond the end of its curves" }
  }

  pump
}
