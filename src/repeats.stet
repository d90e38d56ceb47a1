// A log has few flows, and repeats each many times. So the work for a flow is done only once.

// What tells one flow from another. A float can't be a Map's key, but its bits can. Flows with the
// same bits are the very same float, so sharing their work can't change any result.
pub fn key(flow: F64) -> u64 { flow.bits() }

// The first item with each key, and for every item, the position of its own among those.
pub data Distinct<T> { firsts: List<T>, places: List<Int> }

pub fn distinct<T: Copy + Owned, K: Key + Copy>(items: [T], key_of: fn(T) -> K) -> Distinct<T> {
  claim every first in result.firsts {
    any item in items { identical(item, first) }
  }

  claim result.places.size == items.size and every i, place in result.places {
    0 <= place < result.firsts.size and key_of(result.firsts[place]) == key_of(items[i])
  }

  var firsts = List<T>(), places = List<Int>(), seen = Map<K, Int>()
  for at, item in items {
    invariant every known, place in seen {
      0 <= place < firsts.size and key_of(firsts[place]) == known
    }

    invariant places.size == at and every i, place in places {
      0 <= place < firsts.size and key_of(firsts[place]) == key_of(items[i])
    }

    place = seen.get_or_insert(key_of(item), firsts.size)
    if place == firsts.size { firsts.push(item) }
    places.push(place)
  }

  Distinct { firsts, places }
}

// Like `flows.map(work)`, but a flow's repeats get copies of one result.
pub fn map<R: Copy + Owned>(flows: [F64], work: fn(F64) -> R) -> List<R> {
  claim result.size == flows.size and every i, found in result {
    any flow in flows { identical(flow, flows[i]) and identical(found, work(flow)) }
  }

  Distinct { firsts, places } = distinct(flows, key)
  results = firsts.map(work)
  places.map(place => results[place])
}

// Keeps the results for a caller that only finds out which flows it needs as it goes.
pub type Memo<R> { results: Map<u64, R> }

pub fn Memo.new() -> Memo<R> { Memo { results: Map() } }

pub spec fn Memo.all(self, holds: fn(F64, R) -> Bool) -> Bool {
  every bits, found in @results { holds(F64.from_bits(bits), found) }
}

// Calls `work` only for a new flow.
pub inline fn Memo.get<R: Copy + Owned>(edit self, flow: F64, work: fn() -> R) -> R {
  @results.get_or_insert_by(key(flow), work)
}

expect distinct([7, 12, 17, 7, 3], n => n % 10)
  == Distinct { firsts: [7, 12, 3], places: [0, 1, 0, 0, 2] }

expect map([7.0, 12.0, 7.5, 7.0], flow => -flow) == [-7.0, -12.0, -7.5, -7.0]
