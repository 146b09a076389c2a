import ./design { Design, Motor, Rpm }
import ./grid { Grid }
import ./limits { Pair }
import ./plain
import ./samples { round, round_motor }

fn best_pair(design: Design, rpm: Rpm, millinewton_meters: Int) -> Pair? {
  region = try Grid(design).region(rpm)
  torque = millinewton_meters * limits.millinewton_meter
  demand = torque.ceil_div(limits.torque_per_demand(design))
  most_efficient([region], [demand])[0].reached.first()?.unpacked()
}

test "with equal inductances, the field is weakened only when the voltage demands it" {
  expect best_pair(round, 500, 3_000) == Pair { d: 0, q: 10 }
  expect best_pair(round, 500, 3_001) == Pair { d: 0, q: 11 }
  expect best_pair(round, 500, 6_000) == Pair { d: 0, q: 20 }
  expect best_pair(round, 500, 6_001) is none
  expect best_pair(round, 1_500, 0) == Pair { d: -14, q: 0 }
  expect best_pair(round, 2_000, 0) is none
}

test "with unequal inductances, d current of the right sign saves q current" {
  high_q = Design { ..round, motor: Motor { ..round_motor, q_inductance_microhenries: 1_500 } }
  high_d = Design { ..round, motor: Motor { ..round_motor, d_inductance_microhenries: 1_500 } }
  expect best_pair(high_q, 0, 3_600) == Pair { d: -4, q: 10 }
  expect best_pair(high_d, 0, 3_600) == Pair { d: 4, q: 10 }
}

test "the plain version finds the same losses" (seed: u64, is_extreme: Bool) {
  design = samples.small(seed, is_extreme)
  for rpm in 0..=design.axes.max_rpm by design.axes.step_rpm {
    points = plain.permitted_points(design, rpm)
    for request in 0..design.axes.request_count() {
      wanted = F64(design.axes.step_newton_meters) * F64(request)
      least_loss = plain.least_loss(points, wanted)
      pair = best_pair(design, rpm, request * design.axes.step_newton_meters.units) else {
        expect least_loss is none
        continue
      }

      found = plain.point(design, rpm, pair.d, pair.q)
      expect not found.is_clearly_forbidden() and found.newton_meters >= wanted * (1.0 - 1e-9)
      if least_loss is some(watts) { expect found.loss_watts <= watts * (1.0 + plain.tolerance) }
    }
  }
}

test "a poor guess finds the same pair" (seed: u64, is_extreme: Bool, guess: limits.DSteps) {
  design = if is_extreme { samples.extreme(seed, 2_000) } else { samples.plausible(seed) }
  regions = [Grid(design).region(design.axes.step_rpm) else return]
  demand = regions[0].peak / 2
  start = F32(guess % 2_000)
  var best = Best()
  Band(regions).walk(regions, Targets([demand; lanes]), [start; lanes], 1, edit best)
  expect [best.pair(0)] == most_efficient(regions, [demand])[0].reached
}
