// Searches along one number.

// Returns the number nearest to `outside` at which `holds` is still true, coming from `inside`.
// The condition has to be true at `inside`. It's true at the result, however it varies between.
pub fn farthest(inside: F64, outside: F64, holds: fn(F64) -> Bool) -> F64 {
  if holds(outside) { return outside }
  var good = inside, bad = outside
  loop {
    middle = good + (bad - good) / 2.0
    if middle == good or middle == bad { return good }
    if holds(middle) { good = middle } else { bad = middle }
  }
}

// Returns `steps + 1` evenly spaced numbers, whose ends are exactly `low` and `high`.
pub fn evenly_spaced(low: F64, high: F64, steps: Size) -> List<F64> {
  List.filled_by(steps, i => low + (high - low) * F64(i) / F64(steps)) + [high]
}

// Returns each place where `holds` changes between two of the `probes`, on the side where it's
// true.
pub fn changes(probes: [F64], holds: fn(F64) -> Bool) -> List<F64> {
  answers = probes.map(probe => holds(probe))
  var found = List<F64>()
  for i in 1..probes.size {
    if answers[i - 1] and not answers[i] { found.push(farthest(probes[i - 1], probes[i], holds)) }
    if answers[i] and not answers[i - 1] { found.push(farthest(probes[i], probes[i - 1], holds)) }
  }

  found
}

// Returns where `cost` is least, to a ten-thousandth of the range, if it has one valley there. That
// never costs more than `start`, which is in the range.
pub fn lowest(low: F64, start: F64, high: F64, cost: fn(F64) -> F64) -> F64 {
  var best = start, least = cost(start), reach = max(start - low, high - start) / 2.0
  for _ in 0..14 {
    for probe in [best - reach, best + reach] {
      if not (low < probe < high) { continue }
      probe_cost = cost(probe)
      if probe_cost < least {
        best = probe
        least = probe_cost
      }
    }

    reach /= 2.0
  }

  best
}

expect farthest(0.0, 10.0, x => x <= 2.5) == 2.5
expect farthest(10.0, 0.0, x => x >= 2.5) == 2.5
expect farthest(0.0, 10.0, x => x < 99.0) == 10.0
expect evenly_spaced(1.0, 2.0, 4) == [1.0, 1.25, 1.5, 1.75, 2.0]
expect changes([0.0, 2.0, 4.0, 6.0], x => 1.5 <= x <= 5.0) == [1.5, 5.0]
expect (lowest(0.0, each(0.0, 1.0, 7.0, 10.0), 10.0, x => (x - 7.3).abs()) - 7.3).abs() < 0.001
