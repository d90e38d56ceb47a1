// A log has few flows, and repeats each many times. So the work for a flow is done only once.

// The first item with each key, and for every item, the position of its own among those.
pub data Distinct<T> { firsts: List<T>, places: List<Int> }

pub fn distinct<T: Copy + Owned, K: Key + Copy>(items: [T], key: fn(T) -> K) -> Distinct<T> {
  claim every first in result.firsts {
    any item in items { identical(item, first) }
  }

  claim result.places.size == items.size and every i, place in result.places {
    0 <= place < result.firsts.size and key(result.firsts[place]) == key(items[i])
  }

  var firsts = List<T>(), places = List<Int>(), seen = Map<K, Int>()
  for at, item in items {
    invariant every known, place in seen {
      0 <= place < firsts.size and key(firsts[place]) == known
    }

    invariant places.size == at and every i, place in places {
      0 <= place < firsts.size and key(firsts[place]) == key(items[i])
    }

    place = seen.get_or_insert(key(item), firsts.size)
    if place == firsts.size { firsts.push(item) }
    places.push(place)
  }

  Distinct { firsts, places }
}

// Like `items.map(work)`, but items with the same key get copies of one result.
pub fn map<T: Copy + Owned, K: Key + Copy, R: Copy + Owned>(
  items: [T],
  key: fn(T) -> K,
  work: fn(T) -> R,
) -> List<R> {
  claim result.size == items.size and every i, found in result {
    any item in items { key(item) == key(items[i]) and identical(found, work(item)) }
  }

  Distinct { firsts, places } = distinct(items, key)
  results = firsts.map(work)
  prove every i, place in places {
    any item in items {
      key(item) == key(items[i]) and identical(results[place], work(item))
    }
  } by {
    prove identical(results[place], work(firsts[place]))
  }

  places.map(place => results[place])
}

expect distinct([7, 12, 17, 7, 3], n => n % 10)
  == Distinct { firsts: [7, 12, 3], places: [0, 1, 0, 0, 2] }

expect map([7, 12, 17, 7, 3], n => n % 10, n => -n) == [-7, -12, -7, -7, -3]
