import ./samples { BrokenPumps, station_with_broken }

test "a pump that's out of service neither runs nor counts as a standby" {
  expect all(station_with_broken([false, true, false, false], 1))
    == [[], [0], [2], [0, 2], [3], [0, 3], [2, 3]]
  expect all(station_with_broken([false, true], 1)) == [[]]
}

test "every allowed combination is listed once" (broken: BrokenPumps) {
  standby = each(0..4)
  var expected = List<List<Int>>()
  for bits in 0..(1 << broken.size) {
    var running = List<Int>(), spare = 0
    for at, is_broken in broken {
      if ((bits >> at) & 1) == 1 { running.push(at) } else if not is_broken { spare += 1 }
    }

    if spare >= standby and running.all(at => not broken[at]) { expected.push(running) }
  }

  expect all(station_with_broken(broken, standby)) == expected
}
