import ./design { Battery, Motor }
import ./plain
import ./samples { round, round_motor }

test "torque comes from the magnets, and from a difference in inductance" {
  expect torque(round, Pair { d: -5, q: 10 }) == i128(3_000) * millinewton_meter
  salient = Design { ..round, motor: Motor { ..round_motor, q_inductance_microhenries: 900 } }
  expect torque(salient, Pair { d: -5, q: 10 }) == i128(3_300) * millinewton_meter
  expect requested_torque(round, 2) == i128(6_000) * millinewton_meter
}

test "the motor's current may equal its limit" {
  expect permits(round, 0, Pair { d: -12, q: 16 })
  expect not permits(round, 0, Pair { d: -1, q: 20 })
}

test "the battery's current may equal its limit" {
  // 20 A heats the windings by 60 W.
  pair = Pair { d: 0, q: 20 }
  expect permits(Design { ..round, battery: Battery { min_volts: 30, max_amps: 2 } }, 0, pair)
  expect not permits(
    Design { ..round, battery: Battery { min_volts: 30, max_amps: 1.999 } },
    0,
    pair,
  )
}

test "a weaker field allows a higher speed" {
  // The magnets alone make 36 / sqrt(3) volts at 992.4 rpm.
  expect permits(round, 992, Pair { d: 0, q: 0 })
  expect not permits(round, 993, Pair { d: 0, q: 0 })
  expect permits(round, 1_975, Pair { d: -20, q: 0 })
  expect not permits(round, 1_976, Pair { d: -20, q: 0 })
}

test "the exact equations agree with the plain ones" (seed: u64, is_extreme: Bool) {
  design = samples.small(seed, is_extreme)
  for rpm in 0..=design.axes.max_rpm by design.axes.step_rpm {
    for d in -42..=42 by 3 {
      for q in 0..=42 by 2 {
        point = plain.point(design, rpm, d, q)
        if point.is_clearly_permitted() { expect permits(design, rpm, Pair { d, q }) }
        if point.is_clearly_forbidden() { expect not permits(design, rpm, Pair { d, q }) }

        newton_meters = F64(torque(design, Pair { d, q })) / F64(millinewton_meter) / 1e3
        expect (newton_meters - point.newton_meters).abs() <= 1e-9 * (1.0 + newton_meters.abs())
      }
    }
  }
}
