import ./samples { round }

test "only a pair with the most torque passes" {
  expect passes_check(round, 0, Pair { d: 0, q: 20 })
  expect not passes_check(round, 0, Pair { d: 0, q: 21 })   // too much current
  expect not passes_check(round, 0, Pair { d: 0, q: 19 })   // beaten on its own line
  expect not passes_check(round, 0, Pair { d: -6, q: 19 })  // beaten only six lines higher
  expect not passes_check(round, 0, Pair { d: 6, q: 19 })   // beaten only six lines lower
}

test "the check agrees with a visit to every pair" (seed: u64, is_extreme: Bool, row: u8) {
  design = samples.small(seed, is_extreme)
  rpm = row % design.axes.speed_count() * design.axes.step_rpm
  var permitted = List<Pair>()
  for d in -40..=40 {
    for q in 0..=40 {
      if limits.permits(design, rpm, Pair { d, q }) { permitted.push(Pair { d, q }) }
    }
  }

  most = permitted.map(pair => limits.torque(design, pair)).max() else return
  for pair in permitted {
    expect passes_check(design, rpm, pair) == (most >= 0 and limits.torque(design, pair) == most)
  }
}
