// A curve whose samples are at the flows 1, 2, 3 and so on.
fn curve_of(powers: [F64]) -> List<Sample> {
  List.filled_by(powers.size, i => Sample { flow: F64(i + 1), power: powers[i] })
}

test "equal convex curves share evenly" {
  curve = curve_of([1.0, 4.0, 9.0, 16.0, 25.0])
  expect cheapest([curve, curve], 6.0) == [3.0, 3.0]
}

test "equal concave curves don't" {
  curve = curve_of([1.0, 10.0, 16.0, 20.0, 22.0])
  expect cheapest([curve, curve], 6.5)?.sorted() == [1.5, 5.0]
}

test "a total that's out of reach has no share" {
  expect cheapest([curve_of([1.0, 2.0]), curve_of([5.0])], each(1.99, 3.01)) is none
}

type Powers = List<u8> where 1 <= it.size <= 6

// With whole flows at the samples and a whole total, some best share is all at samples.
test "agrees with trying every share" (a: Powers, b: Powers, c: Powers) {
  curves = [a, b, c].map(powers => curve_of(powers.map(power => F64(power))))
  for total in 2..=19 {
    var powers = List<F64>()
    for x in curves[0] {
      for y in curves[1] {
        for z in curves[2] {
          if x.flow + y.flow + z.flow == F64(total) { powers.push(x.power + y.power + z.power) }
        }
      }
    }

    share = cheapest(curves, F64(total))
    expect (share is none) == powers.is_empty()
    flows = share else continue
    expect flows.sum() == F64(total)

    var power = 0.0
    for pump, flow in flows {
      power += (curves[pump].first_where(sample => sample.flow == flow)
        else panic("off a sample")).power
    }

    expect powers.min() == power
  }
}
