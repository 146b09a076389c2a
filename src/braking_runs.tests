import ./design { Axes, Battery, Braking, Motor }
import ./samples { round_axes, round_braking, round_motor }

fn on_line(design: Design, rpm: Rpm, d: DSteps) -> List<(Int, Int)> {
  find(design, rpm).filter(run => run.d == d).map(run => (run.low, run.high))
}

test "the charging limit may cut a line in two" {
  // At 100 rpm, q amps return 3.14 q - 0.15 q^2 watts, and the battery takes 14.4.
  design = Design {
    ..round_braking,
    braking: Braking { max_charge_amps: 0.4, max_newton_meters: 3 },
  }

  expect on_line(design, 100, 0) == [(0, 6), (15, 20)]
}

test "gentle braking may need too much voltage where harder braking doesn't" {
  // At 1,000 rpm the squared voltage is (0.524 q)^2 + (20.944 - 0.1 q)^2, and its limit is 432.
  design = Design {
    ..round_braking,
    braking: Braking { max_charge_amps: 50, max_newton_meters: 3 },
  }

  expect on_line(design, 1_000, 0) == [(2, 12)]
}

test "a cap on heat ends a line sooner, or leaves nothing of it" {
  // 16 A burns 38.4 W. Without the cap, this line's second run goes on to 20 A.
  design = Design {
    ..round_braking,
    braking: Braking { max_charge_amps: 0.4, max_newton_meters: 3, max_winding_watts: 38.4 },
  }

  expect on_line(design, 100, 0) == [(0, 6), (15, 16)]
  expect on_line(design, 100, -16) == [(0, 0)]
  expect on_line(design, 100, -17).is_empty()
}

// Tries every pair on a line.
fn expect_line(design: Design, rpm: Rpm, runs: [Run], d: DSteps) {
  reach = design.motor.max_amps.units / design.axes.step_amps.units
  here = runs.filter(run => run.d == d)
  for q in 0..=min(reach + 1, max_current_steps) {
    is_wanted = braking_limits.permits(design, rpm, Pair { d, q })
      and (q == 0 or limits.torque_flux(design, d) > 0)
    expect here.count(run => run.low <= q <= run.high) == Int(is_wanted)
  }
}

test "the runs hold just the permitted pairs of a coarse grid" (seed: u64, is_extreme: Bool) {
  design = each(samples.braking_designs(samples.small(seed, is_extreme), seed))
  for rpm in 0..=design.axes.max_rpm by design.axes.step_rpm {
    runs = find(design, rpm)
    for d in -42..=1 { expect_line(design, rpm, runs, d) }
  }
}

test "they do on a line of a fine grid too" (seed: u64, is_extreme: Bool, row: u8, line: u16) {
  design = each(samples.braking_designs(samples.large(seed, is_extreme), seed))
  rpm = row % design.axes.speed_count() * design.axes.step_rpm
  reach = design.motor.max_amps.units / design.axes.step_amps.units
  expect_line(design, rpm, find(design, rpm), -(Int(line) % (reach + 1)))
}

test "nothing overflows at the ends of the ranges" {
  motor = Motor {
    ..round_motor,
    pole_pairs: 100,
    resistance_milliohms: each(0.001, 10_000),
    d_inductance_microhenries: each(0.001, 100_000),
    q_inductance_microhenries: each(0.001, 100_000),
    magnet_flux_milliwebers: each(0.001, 1_000),
    max_amps: 1_000,
  }

  design = Design {
    motor,
    battery: Battery { min_volts: 1_000, max_amps: 1_000 },
    axes: Axes { ..round_axes, step_amps: 50 },
    braking: Braking { max_charge_amps: 1_000, max_newton_meters: 3 },
  }

  runs = find(design, 60_000)
  for d in -20..=0 { expect_line(design, 60_000, runs, d) }
}
