fn best_among(choices: [(Size, F64)]) -> Size? {
  best_of(choices.map(((pumps, power)) => Plan {
    flow: 1.0,
    head: 1.0,
    running: List.filled(pumps, 0),
    duties: [],
    power,
  }))
}

test best_among {
  []                                      => none
  [(1, 10.0), (2, 9.99)]                  => 1
  [(2, 10.0), (1, 10.0)]                  => 1
  [(2, 10.0), (1, 10.0009)]               => 1
  [(1, 10.0009), (1, 10.0)]               => 0
  [(3, 10.0), (2, 10.0009), (1, 10.0018)] => 1  // Ties don't chain.
}
