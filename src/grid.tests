import ./design { Axes, Battery, Motor }
import ./samples { round, round_axes, round_motor }

// Each line's top pair has to be permitted, and the one above it forbidden or of no use.
fn expect_exact_heights(design: Design, rpm: Rpm) {
  grid = Grid(design)
  heights = grid.heights(rpm)
  var seen = Set<Int>()
  for index, block in grid.blocks {
    for lane, d in block.d {
      height = Int(heights[index][lane])
      if seen.has(d) {
        expect height == 0
        continue
      }

      seen.add(d)
      if height > 0 {
        expect limits.permits(design, rpm, Pair { d, q: height - 1 })
      }

      if height > 0 and limits.torque_per_step(design, d) <= 0 {
        expect height == 1
      } else if height <= 32_767 {
        expect not limits.permits(design, rpm, Pair { d, q: height })
      }
    }
  }

  reach = design.motor.max_amps.units / design.axes.step_amps.units
  expect seen.size == 2 * reach + 1 and seen.has(-reach) and seen.has(reach)
}

test "heights are exact" (seed: u64, is_extreme: Bool) {
  design = if is_extreme { samples.extreme(seed, 2_000) } else { samples.plausible(seed) }
  for rpm in 0..=design.axes.max_rpm by design.axes.step_rpm { expect_exact_heights(design, rpm) }
}

test "heights are exact on the finest grid, where many pairs are a hair from a limit" {
  design = Design {
    motor: Motor { ..round_motor, max_amps: 32.767, q_inductance_microhenries: 800 },
    battery: Battery { min_volts: 36, max_amps: 12 },
    axes: Axes { ..round_axes, step_amps: 0.001 },
  }

  expect_exact_heights(design, each(0, 700, 1_500))
}

test "a pair that's exactly on the battery's limit counts" {
  design = Design { ..round, battery: Battery { min_volts: 30, max_amps: 2 } }
  expect Grid(design).heights(0)[0][0] == 21
}
