// Searches along one number.

// A gap between two probes isn't halved once it's this fraction of them.
const finest_gap = 1e-6

// A part that moves by less than this is level, or rounding alone would have gaps halved.
const level = 1e-9

// Returns the number nearest to `outside` at which `holds` is still true, coming from `inside`.
// The condition has to be true at `inside`. It's true at the result, however it varies between.
pub fn farthest(inside: F64, outside: F64, holds: fn(F64) -> Bool) -> F64 {
  if holds(outside) { return outside }
  var good = inside, bad = outside
  loop {
    middle = good + (bad - good) / 2.0
    if middle == good or middle == bad { return good }
    if holds(middle) { good = middle } else { bad = middle }
  }
}

// Returns `intervals + 1` evenly spaced numbers, whose ends are exactly `low` and `high`.
pub fn evenly_spaced(low: F64, high: F64, intervals: Size) -> List<F64> {
  List.filled_by(intervals, i => low + (high - low) * F64(i) / F64(intervals)) + [high]
}

// Returns each place where `holds` changes between two of the `probes`, on the side where it's
// true.
pub fn changes(probes: [F64], holds: fn(F64) -> Bool) -> List<F64> {
  answers = probes.map(probe => holds(probe))
  var found = List<F64>()
  for i in 1..probes.size {
    if answers[i - 1] and not answers[i] { found.push(farthest(probes[i - 1], probes[i], holds)) }
    if answers[i] and not answers[i - 1] { found.push(farthest(probes[i], probes[i - 1], holds)) }
  }

  found
}

data Probe { at: F64, parts: List<F64>? }

// Adds to the `probes` until the sum of the `parts` can't cross 1 and come back between two of
// them. Each part has to only rise or only fall between two of those that are given.
pub fn refined(probes: [F64], parts: fn(F64) -> List<F64>?) -> List<F64> {
  var found = List<F64>(), ahead = probes.reversed().map(at => Probe { at, parts: parts(at) })
  while ahead.pop() is some(from) {
    while ahead.last() is some(to) and may_cross_twice(from, to) {
      at = (from.at + to.at) / 2.0
      ahead.push(Probe { at, parts: parts(at) })
    }

    found.push(from.at)
  }

  found
}

// The sum can turn back only if some parts rise while others fall. It's furthest from its start if
// all of one kind move first. Nothing is known of a gap in which the parts start or stop existing.
fn may_cross_twice(from: Probe, to: Probe) -> Bool {
  if to.at - from.at <= finest_gap * to.at { return false }
  (some(starts), some(ends)) = (from.parts, to.parts) else return from.parts != to.parts
  moves = List.filled_by(starts.size, i => ends[i] - starts[i])
  rise = moves.sum(move => max(move, 0.0))
  fall = moves.sum(move => max(-move, 0.0))
  min(rise, fall) > level and starts.sum() - fall <= 1.0 <= starts.sum() + rise
}

// Returns where `cost` is least, to a ten-thousandth of the range, if it has one valley there. That
// never costs more than `start`, which is in the range.
pub fn lowest(low: F64, start: F64, high: F64, cost: fn(F64) -> F64) -> F64 {
  var best = start, least = cost(start), reach = max(start - low, high - start) / 2.0
  for _ in 0..14 {
    for probe in [best - reach, best + reach] {
      if not (low < probe < high) { continue }
      probe_cost = cost(probe)
      if probe_cost < least {
        best = probe
        least = probe_cost
      }
    }

    reach /= 2.0
  }

  best
}

expect farthest(0.0, 10.0, x => x <= 2.5) == 2.5
expect farthest(10.0, 0.0, x => x >= 2.5) == 2.5
expect farthest(0.0, 10.0, x => x < 99.0) == 10.0
expect evenly_spaced(1.0, 2.0, 4) == [1.0, 1.25, 1.5, 1.75, 2.0]
expect changes([0.0, 2.0, 4.0, 6.0], x => 1.5 <= x <= 5.0) == [1.5, 5.0]
expect (lowest(0.0, each(0.0, 1.0, 7.0, 10.0), 10.0, x => (x - 7.3).abs()) - 7.3).abs() < 0.001

// The sum is above 1 only from 2.9999 to 3.0001.
expect refined([1.0, 10.0], x => [6.0 * x, -8.0 + 1e-8 - x * x]).any(x => 2.9999 < x < 3.0001)

expect refined([1.0, 10.0], x => if x < 9.0 { [6.0 * x, -7.99 - x * x] } else { none })
  .any(x => 2.9 < x < 3.1)

expect refined([1.0, 10.0], x => [0.6 / x, 0.9 / x]) == [1.0, 10.0]
