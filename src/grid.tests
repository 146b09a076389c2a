import ./design { Axes, Battery, Motor }
import ./plain
import ./samples { round, round_axes, round_motor }

// Each line's top pair has to be permitted, and the one above it forbidden or of no use.
fn expect_exact_heights(design: Design, rpm: Rpm) {
  grid = Grid(design)
  heights = grid.heights(rpm)
  var seen = Set<Int>()
  for index, block in grid.blocks {
    for lane, d in block.d {
      height = Int(heights[index][lane])
      if seen.has(d) {
        expect height == 0
        continue
      }

      seen.add(d)
      if height > 0 {
        expect limits.permits(design, rpm, Pair { d, q: height - 1 })
      }

      if height > 0 and limits.torque_per_step(design, d) <= 0 {
        expect height == 1
      } else if height <= 32_767 {
        expect not limits.permits(design, rpm, Pair { d, q: height })
      }
    }
  }

  reach = design.motor.max_amps.units / design.axes.step_amps.units
  expect seen.size == 2 * reach + 1 and seen.has(-reach) and seen.has(reach)
}

test "heights are exact" (seed: u64, is_extreme: Bool) {
  design = if is_extreme { samples.extreme(seed, 2_000) } else { samples.plausible(seed) }
  for rpm in 0..=design.axes.max_rpm by design.axes.step_rpm { expect_exact_heights(design, rpm) }
}

test "heights are exact on the finest grid, where many pairs are a hair from a limit" {
  design = Design {
    motor: Motor { ..round_motor, max_amps: 32.767, q_inductance_microhenries: 800 },
    battery: Battery { min_volts: 36, max_amps: 12 },
    axes: Axes { ..round_axes, step_amps: 0.001 },
  }

  expect_exact_heights(design, each(0, 700, 1_500))
}

test "a pair that's exactly on the battery's limit counts" {
  design = Design { ..round, battery: Battery { min_volts: 30, max_amps: 2 } }
  expect Grid(design).heights(0)[0][0] == 21
}

fn best_pair(design: Design, rpm: Rpm, millinewton_meters: Int) -> Pair? {
  grid = Grid(design)
  demand = grid.demand(i128(millinewton_meters) * limits.millinewton_meter)
  grid.most_efficient(grid.region(rpm), demand)
}

test "with equal inductances, the field is weakened only when the voltage demands it" {
  expect best_pair(round, 500, 3_000) == Pair { d: 0, q: 10 }
  expect best_pair(round, 500, 3_001) == Pair { d: 0, q: 11 }
  expect best_pair(round, 500, 6_000) == Pair { d: 0, q: 20 }
  expect best_pair(round, 500, 6_001) is none
  expect best_pair(round, 1_500, 0) == Pair { d: -14, q: 0 }
  expect best_pair(round, 2_000, 0) is none
}

test "with unequal inductances, d current of the right sign saves q current" {
  high_q = Design { ..round, motor: Motor { ..round_motor, q_inductance_microhenries: 1_500 } }
  high_d = Design { ..round, motor: Motor { ..round_motor, d_inductance_microhenries: 1_500 } }
  expect best_pair(high_q, 0, 3_600) == Pair { d: -4, q: 10 }
  expect best_pair(high_d, 0, 3_600) == Pair { d: 4, q: 10 }
}

test "the plain version finds the same losses and the same peak torque" (
  seed: u64,
  is_extreme: Bool,
) {
  design = samples.small(seed, is_extreme)
  grid = Grid(design)
  for rpm in 0..=design.axes.max_rpm by design.axes.step_rpm {
    region = grid.region(rpm)
    points = plain.permitted_points(design, rpm)
    peak = grid.peak_torque(region)
    if points.max_by(point => point.newton_meters) is some(strongest) {
      expect peak is some(torque)
        and estimates.newton_meters(torque) >= strongest.newton_meters * (1.0 - 1e-9)
    }

    if peak is some(torque) {
      expect grid.most_efficient(region, grid.demand(torque)) is not none
    }

    for request in 0..design.axes.request_count() {
      wanted = F64(design.axes.step_newton_meters) * F64(request)
      least_loss = plain.least_loss(points, wanted)
      demand = grid.demand(limits.requested_torque(design, request))
      pair = grid.most_efficient(region, demand) else {
        expect least_loss is none
        continue
      }

      found = plain.point(design, rpm, pair.d, pair.q)
      expect not found.is_clearly_forbidden() and found.newton_meters >= wanted * (1.0 - 1e-9)
      if least_loss is some(watts) { expect found.loss_watts <= watts * (1.0 + plain.tolerance) }
    }
  }
}
