// Shows that the margin in estimates.stet covers the rounding of a point's load and loss, by
// comparing them with the same sums in 64 bits. Nothing here runs.
//
// Both sides start from the same 32-bit coefficients, q current and demand. The rest of the margin
// is for the rounding of those, which estimates.tests measures.
import ./estimates { Estimator, Weights, surely_beyond, surely_within }

// Wide bounds, which keep every product finite. estimates.tests tries them on the design's
// extremes.
pub fn is_in_range(estimator: Estimator, d: F32, q: F32) -> Bool {
  d.abs() <= 1e5
    and 0.0 <= q <= 1e5
    and estimator.fluxes.d_webers(F64(d)).abs() <= 1e6
    and 0.0 <= estimator.q_flux_squared <= 100.0
    and 0.0 <= estimator.share_per_current <= 1.0
    and are_in_range(estimator.voltage)
    and are_in_range(estimator.loss)
    and 0.0 <= estimator.power_per_current <= 1e20
    and 0.0 <= estimator.voltage_per_demand <= 1e10
    and 0.0 <= estimator.power_per_demand <= 1e10
}

fn are_in_range(weights: Weights) -> Bool {
  0.0 <= weights.current <= 1e20 and 0.0 <= weights.flux <= 1e20
}

// `slack` is for products that are too small for an F32.
spec fn is_near(rough: F64, precise: F64, share: F64, slack: F64) -> Bool {
  (rough - precise).abs() <= share * precise + slack
}

spec fn squared_current(d: F32, q: F32) -> F64 { F64(d) * F64(d) + F64(q) * F64(q) }

spec fn squared_flux(estimator: Estimator, d: F32, q: F32) -> F64 {
  webers = estimator.fluxes.d_webers(F64(d))
  webers * webers + F64(estimator.q_flux_squared) * (F64(q) * F64(q))
}

spec fn precise_sum(estimator: Estimator, weights: Weights, d: F32, q: F32) -> F64 {
  F64(weights.current) * squared_current(d, q) + F64(weights.flux) * squared_flux(estimator, d, q)
}

pub proof fn loss_is_near(estimator: Estimator, d: F32, q: F32) {
  require is_in_range(estimator, d, q)

  spec loss = estimator.loss.sum(estimator.squares(d, q))
  claim is_near(F64(loss), precise_sum(estimator, estimator.loss, d, q), 4e-7, 1e-20)
}

pub proof fn a_sure_load_is_right(estimator: Estimator, d: F32, q: F32, demand: F32) {
  require is_in_range(estimator, d, q), 0.0 <= demand <= 1e23

  spec load = estimator.load(estimator.squares(d, q), demand)
  spec current = F64(estimator.share_per_current) * squared_current(d, q)
  spec voltage = precise_sum(estimator, estimator.voltage, d, q)
    + F64(estimator.voltage_per_demand) * F64(demand)
  spec power = F64(estimator.power_per_current) * squared_current(d, q)
    + F64(estimator.power_per_demand) * F64(demand)
  claim if load > surely_beyond {
    current > 1.0 + 1.4e-6 or voltage > 1.0 + 1.4e-6 or power > 1.0 + 1.4e-6
  }

  claim if load < surely_within {
    current < 1.0 - 1.4e-6 and voltage < 1.0 - 1.4e-6 and power < 1.0 - 1.4e-6
  }

  squares = estimator.squares(d, q)
  idle_voltage =
    estimator.voltage.current.mul_add(squares.current, estimator.voltage.flux * squares.flux)
  rough_voltage = estimator.voltage_per_demand.mul_add(demand, idle_voltage)
  rough_power =
    estimator.power_per_current.mul_add(squares.current, estimator.power_per_demand * demand)
  prove is_near(F64(estimator.share_per_current * squares.current), current, 5e-7, 1e-20)
  prove is_near(F64(rough_power), power, 5e-7, 1e-20)
  prove is_near(F64(rough_voltage), voltage, 5e-7, 1e-20)
}
