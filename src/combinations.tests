import ./pump { Pump }
import ./samples { fixed_pump }

fn station_with(broken: [Bool], standby: Size) -> Station {
  pumps = broken.map(is_out_of_service => Pump { ..fixed_pump("A"), is_out_of_service })
  Station { pumps, standby, lift: 20.0, friction: [(100.0, 8.0)] }
}

test "a pump that's out of service neither runs nor counts as a standby" {
  expect all(station_with([false, true, false, false], 1))
    == [[], [0], [2], [0, 2], [3], [0, 3], [2, 3]]
  expect all(station_with([false, true], 1)) == [[]]
}

type Flags = List<Bool> where it.size <= 6

test "every allowed combination is listed once" (broken: Flags) {
  standby = each(0..4)
  var expected = List<List<Int>>()
  for bits in 0..(1 << broken.size) {
    var running = List<Int>(), spare = 0
    for at, is_broken in broken {
      if ((bits >> at) & 1) == 1 { running.push(at) } else if not is_broken { spare += 1 }
    }

    if spare >= standby and running.all(at => not broken[at]) { expected.push(running) }
  }

  expect all(station_with(broken, standby)) == expected
}
