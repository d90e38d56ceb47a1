// Which pumps may fail together. A loss lists positions in the station's pumps, in order.
import ./pump { Pump }
import ./station { Station }

// As many pumps in service as the standby count.
pub spec fn is_loss(station: Station, lost: [Int]) -> Bool {
  lost.size == station.standby and is_pick(station.pumps, 0, lost)
}

// Different pumps in service, none of them before the position `from`.
spec fn is_pick(pumps: [Pump], from: Int, picked: [Int]) -> Bool {
  (every at in picked {
    0 <= from <= at < pumps.size and not pumps[at].is_out_of_service
  })
    and every i in 0..picked.size {
      every j in 0..i { picked[j] < picked[i] }
    }
}

// Every loss, in order of its first pump, then of its second, and so on.
pub fn all(station: Station) -> List<List<Int>> { picks(station.pumps, 0, station.standby) }

fn picks(pumps: [Pump], from: Size, count: Size) -> List<List<Int>> {
  require from <= pumps.size

  if count == 0 { return [[]] }

  // Stopping as soon as too few are left keeps this quick when most of many pumps are on standby.
  if pumps[from..].count(pump => not pump.is_out_of_service) < count { return [] }

  later = picks(pumps, from + 1, count)
  if pumps[from].is_out_of_service { return later }
  picks(pumps, from + 1, count - 1).map(rest => [Int(from)] + rest) + later
}
