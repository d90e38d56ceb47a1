import ./samples { BrokenPumps, station_with_broken }

test "a pump that's out of service is never one of those lost" {
  expect all(station_with_broken([false, true, false, false], 2)) == [[0, 2], [0, 3], [2, 3]]
}

test "with no standby, nothing is lost" {
  expect all(station_with_broken([false, false], 0)) == [[]]
}

test "smaller sets aren't gone through on the way to a large loss" {
  expect all(station_with_broken(List.filled(40, false), 38)).size == 780
}

test "every loss is listed once, earliest pumps first" (broken: BrokenPumps) {
  standby = each(0..5)
  var expected = List<List<Int>>()
  for bits in 0..(1 << broken.size) {
    lost = List.filled_by(broken.size, at => Int(at)).filter(at => ((bits >> at) & 1) == 1)
    if lost.size == standby and lost.all(at => not broken[at]) { expected.push(lost) }
  }

  expect all(station_with_broken(broken, standby)) == expected.sorted()
}
