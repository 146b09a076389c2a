import ./design { Axes, Motor }
import ./samples { round_braking, round_motor }

test "the most heat that a pair can name doesn't overflow" {
  design = Design {
    ..round_braking,
    motor: Motor { ..round_motor, resistance_milliohms: 10_000, max_amps: 1_000 },
    axes: Axes { ..samples.round_axes, step_amps: 50 },
  }

  expect overheats(samples.capped(design, 10_000), Pair { d: -32_767, q: 32_767 })
}
