// Searches along one number.

// Returns the number nearest to `outside` at which `holds` is still true, coming from `inside`.
// The condition has to be true at `inside`. It's true at the result, however it varies between.
pub fn farthest(inside: F64, outside: F64, holds: fn(F64) -> Bool) -> F64 {
  if holds(outside) { return outside }
  var good = inside, bad = outside
  loop {
    middle = good + (bad - good) / 2.0
    if middle == good or middle == bad { return good }
    if holds(middle) { good = middle } else { bad = middle }
  }
}

// Returns `steps + 1` evenly spaced numbers, whose ends are exactly `low` and `high`.
pub fn evenly_spaced(low: F64, high: F64, steps: Size) -> List<F64> {
  List.filled_by(steps, i => low + (high - low) * F64(i) / F64(steps)) + [high]
}

expect farthest(0.0, 10.0, x => x <= 2.5) == 2.5
expect farthest(10.0, 0.0, x => x >= 2.5) == 2.5
expect farthest(0.0, 10.0, x => x < 99.0) == 10.0
expect evenly_spaced(1.0, 2.0, 4) == [1.0, 1.25, 1.5, 1.75, 2.0]
