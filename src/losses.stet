// Which pumps may fail together. A loss lists positions in the station's pumps, in order.
import ./pump { Pump }
import ./station { Station }

// As many pumps in service as the standby count.
pub spec fn is_loss(station: Station, lost: [Int]) -> Bool {
  lost.size == station.standby and is_pick(station.pumps, 0, lost)
}

// Different pumps in service, none of them before the position `from`.
spec fn is_pick(pumps: [Pump], from: Int, picked: [Int]) -> Bool {
  (every at in picked {
    0 <= from <= at < pumps.size and not pumps[at].is_out_of_service
  })
    and every i in 0..picked.size {
      every j in 0..i { picked[j] < picked[i] }
    }
}

// Every loss, in order of its first pump, then of its second, and so on.
pub fn all(station: Station) -> List<List<Int>> {
  claim every lost in result { is_loss(station, lost) }
  claim every lost: List<Int> {
    if is_loss(station, lost) { result.has(lost) }
  }

  picks(station.pumps, 0, station.standby)
}

fn picks(pumps: [Pump], from: Size, count: Size) -> List<List<Int>> {
  require from <= pumps.size
  claim every picked in result { picked.size == count and is_pick(pumps, from, picked) }
  claim every picked: List<Int> {
    if picked.size == count and is_pick(pumps, from, picked) { result.has(picked) }
  }

  if count == 0 { return [[]] }

  // Stopping as soon as too few are left keeps this quick when most of many pumps are on standby.
  if pumps[from..].count(pump => not pump.is_out_of_service) < count {
    prove every picked: List<Int> {
      if is_pick(pumps, from, picked) { picked.size < count }
    } by {
      pick_fits(pumps, from, picked)
    }

    return []
  }

  later = picks(pumps, from + 1, count)
  if pumps[from].is_out_of_service { return later }
  rests = picks(pumps, from + 1, count - 1)
  starting_here = rests.map(rest => [Int(from)] + rest)

  // A pick that starts with this pump goes on as a pick of the later ones.
  prove every picked: List<Int> {
    if picked.size == count and is_pick(pumps, from, picked) {
      starting_here.has(picked) or later.has(picked)
    }
  } by {
    if picked[0] == from { prove is_pick(pumps, from + 1, picked[1..]) }
  }

  starting_here + later
}

proof fn pick_fits(pumps: [Pump], from: Int, picked: [Int]) {
  require 0 <= from <= pumps.size, is_pick(pumps, from, picked)
  claim picked.size <= pumps[from..].count(pump => not pump.is_out_of_service)
  decreases pumps.size - from

  if picked.size > 0 {
    pick_fits(pumps, from + 1, if picked[0] == from { picked[1..] } else { picked })
  }
}

// Pumps in service, and no more than the standby count. A file can't ask for more than there are.
pub spec fn is_within_standby(station: Station, lost: [Int]) -> Bool {
  is_pick(station.pumps, 0, lost)
    and lost.size <= station.standby <= station.pumps.count(pump => not pump.is_out_of_service)
}

// This is why failures of fewer pumps needn't be tried.
pub proof fn part_of_a_loss(station: Station, few: [Int]) {
  require is_within_standby(station, few)
  claim any lost: List<Int> {
    is_loss(station, lost) and every at in few { lost.has(at) }
  }

  whole = filled_up(station.pumps, 0, few, station.standby)
  prove is_loss(station, whole) and every at in few { whole.has(at) }
}

// The picked pumps, and enough of the earliest others to make `count`.
spec fn filled_up(pumps: [Pump], from: Int, picked: [Int], count: Int) -> [Int] {
  require 0 <= from <= pumps.size, is_pick(pumps, from, picked)
  require picked.size <= count <= pumps[from..].count(pump => not pump.is_out_of_service)
  claim result.size == count and is_pick(pumps, from, result)
  claim every at in picked { result.has(at) }
  decreases pumps.size - from

  if picked.size == count { return picked }
  if pumps[from].is_out_of_service { return filled_up(pumps, from + 1, picked, count) }
  rest = if picked.size > 0 and picked[0] == from { picked[1..] } else { picked }
  [from] + filled_up(pumps, from + 1, rest, count - 1)
}
