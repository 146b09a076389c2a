import random
import ./design { Axes, Battery, Motor }
import ./rounding
import ./samples { round_axes }

// The load and the loss where a line meets just this demand, from the equations at the top of
// limits.stet.
fn precise(design: Design, rpm: Rpm, d: Int, demand: Int) -> (F64, F64) {
  (motor, step) = (design.motor, F64(design.axes.step_amps))
  (id, iq) = (F64(d) * step, F64(demand) / F64(limits.torque_flux(design, d)) * step)
  flux_d = F64(limits.d_flux(design, d)) / 1e12
  flux_q = F64(motor.q_inductance_microhenries) / 1e6 * iq
  ohms = F64(motor.resistance_milliohms) / 1e3
  speed = F64(rpm * motor.pole_pairs) * 355.0 / 113.0 / 30.0
  (vd, vq) = (ohms * id - speed * flux_q, ohms * iq + speed * flux_d)

  volts = F64(design.battery.min_volts)
  current = (id * id + iq * iq) / F64(motor.max_amps).powi(2)
  voltage = 3.0 * (vd * vd + vq * vq) / volts.powi(2)
  power = 1.5 * (vd * id + vq * iq) / volts / F64(design.battery.max_amps)

  thousands = F64(rpm) / 1e3
  idle_iron = F64(motor.hysteresis_watts) * thousands + F64(motor.eddy_watts) * thousands.powi(2)
  magnet = F64(motor.magnet_flux_milliwebers) / 1e3
  iron = idle_iron * (flux_d * flux_d + flux_q * flux_q) / magnet.powi(2)
  (max(current, max(voltage, power)), 1.5 * ohms * (id * id + iq * iq) + iron)
}

// Two estimates that are compared may each be wrong, so each has half of the margin.
test "a load and a loss are within half of the margin" (seed: u64, is_extreme: Bool) {
  design = samples.large(seed, is_extreme)
  reach = design.motor.max_amps.units / design.axes.step_amps.units
  var rng = random.new(seed +% 1)
  for _ in 0..500 {
    (rpm, d) = (rng.below(design.axes.max_rpm + 1), rng.below(2 * reach + 1) - reach)
    flux = limits.torque_flux(design, d)
    if flux <= 0 { continue }

    demand = rng.below(flux * reach + 1)
    estimator = Estimator(design, rpm)
    squares = estimator.squares(F32(d), F32(demand) / F32(estimator.fluxes.torque_flux(F64(d))))
    (load, loss) = precise(design, rpm, d, demand)
    expect (F64(estimator.load(squares, F32(demand))) - load).abs() <= F64(margin) / 2.0 * load
    expect (F64(estimator.loss.sum(squares)) - loss).abs() <= F64(margin) / 2.0 * loss
  }
}

test "the largest coefficients are in the range that rounding.stet's proofs cover" {
  design = Design {
    motor: Motor {
      pole_pairs: 100,
      resistance_milliohms: 10_000,
      d_inductance_microhenries: 100_000,
      q_inductance_microhenries: 100_000,
      magnet_flux_milliwebers: each(0.001, 1_000),
      hysteresis_watts: 10_000,
      eddy_watts: 10_000,
      max_amps: 50,
    },
    battery: Battery { min_volts: 0.001, max_amps: 0.001 },
    axes: Axes { ..round_axes, step_amps: 50 },
  }

  expect rounding.is_in_range(Estimator(design, 60_000), each(-65_536.0, 65_536.0), 65_537.0)
}
