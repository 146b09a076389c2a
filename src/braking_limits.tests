import ./design { Battery, Braking, Motor }
import ./plain
import ./samples { round_braking, round_motor }

test "the battery takes only so much, and d current burns the rest" {
  // 3 Nm at 500 rpm is 157.1 W, of which 10 A burns 15.
  expect permits(round_braking, 500, Pair { d: 0, q: 10 })
  expect not permits(round_braking, 500, Pair { d: 0, q: 11 })
  expect not permits(round_braking, 500, Pair { d: -8, q: 11 })
  expect permits(round_braking, 500, Pair { d: -9, q: 11 })
}

test "the power that's returned may equal its limit" {
  // With pi as 355/113, 3 Nm at 339 rpm is 106.5 W, so it returns 91.5 W.
  design = Design { ..round_braking, battery: Battery { min_volts: 30, max_amps: 50 } }
  at_limit = Braking { max_charge_amps: 3.05, max_newton_meters: 3 }
  under = Braking { ..at_limit, max_charge_amps: 3.049 }
  expect permits(Design { ..design, braking: at_limit }, 339, Pair { d: 0, q: 10 })
  expect not permits(Design { ..design, braking: under }, 339, Pair { d: 0, q: 10 })
}

test "a pair that would draw too much near rest isn't permitted at speed" {
  // At rest, 10 A draws 15 W.
  design = Design { ..round_braking, battery: Battery { min_volts: 36, max_amps: 0.4 } }
  expect keeps_three_limits(design, 500, Pair { d: 0, q: 10 })
  expect not permits(design, 500, Pair { d: 0, q: 10 })
  expect permits(design, 500, Pair { d: 0, q: 9 })
}

test "nor is one that would need too much voltage near rest" {
  design = Design { ..round_braking, motor: Motor { ..round_motor, resistance_milliohms: 2_100 } }
  expect keeps_three_limits(design, 500, Pair { d: 0, q: 10 })
  expect not permits(design, 500, Pair { d: 0, q: 10 })
  expect permits(design, 500, Pair { d: 0, q: 9 })
}

test "a braking pair never drives, and its d current is never positive" {
  // Beyond -10 A of d, this motor's torque changes sign.
  motor = Motor { ..round_motor, d_inductance_microhenries: 2_500 }
  design = Design { ..round_braking, motor }
  expect permits(design, 100, Pair { d: -10, q: 1 })
  expect not permits(design, 100, Pair { d: -11, q: 1 })
  expect permits(design, 100, Pair { d: -11, q: 0 })
  expect not permits(design, 100, Pair { d: 1, q: 1 })
}

test "the exact limits agree with the plain ones" (seed: u64, is_extreme: Bool) {
  design = each(samples.braking_designs(samples.small(seed, is_extreme), seed))
  for rpm in 0..=design.axes.max_rpm by design.axes.step_rpm {
    for d in -42..=0 by 3 {
      for q in 0..=42 by 2 {
        point = plain.braking_point(design, rpm, d, -q)
        if point.can_clearly_brake() { expect permits(design, rpm, Pair { d, q }) }
        if not point.may_brake() { expect not permits(design, rpm, Pair { d, q }) }
      }
    }
  }
}

test "heat may equal the cap, and both currents count toward it" {
  // 10 A burns 15 W.
  pair = each(Pair { d: 0, q: 10 }, Pair { d: -6, q: 8 }, Pair { d: -10, q: 0 })
  expect permits(samples.capped(round_braking, 15), 500, pair)
  expect not permits(samples.capped(round_braking, 14.999), 500, pair)
}

test "iron loss doesn't count toward the cap" {
  motor = Motor { ..round_motor, hysteresis_watts: 100, eddy_watts: 100 }
  expect permits(samples.capped(Design { ..round_braking, motor }, 15), 500, Pair { d: 0, q: 10 })
}
