// Pumps for the tests, simple enough to work out by hand.
import ./curve { Curve }
import ./pump { Pump }

pub fn is_near(actual: F64, expected: F64, within: F64 = 1e-6) -> Bool {
  (actual - expected).abs() <= within * expected.abs()
}

// A fixed-speed pump whose head is 60 - flow / 5, and that's 80% efficient at every flow.
pub fn fixed_pump(name: Str) -> Pump {
  Pump {
    name,
    head: Curve.through([(0.0, 60.0), (250.0, 10.0)]),
    efficiency: Curve.through([(0.0, 80.0), (250.0, 80.0)]),
    min_flow: 20.0,
    min_speed: 100.0,
    max_speed: 100.0,
    is_out_of_service: false,
  }
}

pub fn adjustable_pump(name: Str) -> Pump { Pump { ..fixed_pump(name), min_speed: 50.0 } }
