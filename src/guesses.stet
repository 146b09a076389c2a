// Where each search of the grid starts. These treat the currents as real numbers, and needn't be
// right: a poor guess makes a search longer, but can't change its answer.
import ./estimates { Estimator, Weights, larger, smaller }
import ./search { Lanes, lanes }

// Returns the d current, from `low` to `high`, that permits the most torque.
pub simd fn strongest(estimator: Estimator, low: F32, high: F32) -> F32 {
  // The torque has one peak, so it's within a spacing of the best sample.
  var from = low, to = high
  loop {
    spacing = (to - from) / F32(lanes - 1)
    var scores: Lanes = [0.0; lanes]
    for lane in 0..lanes {
      scores[lane] = strength(estimator, from + spacing * F32(i32(lane)))
    }

    var top = -F32.infinity(), best: u32 = 0
    for score in scores { top = larger(score, top) }
    for lane in 0..lanes {
      best |= if scores[lane] == top { u32(1) << lane } else { 0 }
    }

    d = from + spacing * F32(best.trailing_zeros() % lanes)
    if spacing <= 2.0 { return d }
    (from, to) = (larger(d - spacing, from), smaller(d + spacing, to))
  }
}

// The most demand that a d current can meet. If it's over the voltage limit by itself, this is
// negative, and says by how much.
inline fn strength(estimator: Estimator, d: F32) -> F32 {
  spare_voltage = 1.0 - estimator.voltage.sum(estimator.squares(d, 0.0))
  demand = F32(estimator.fluxes.torque_flux(F64(d))) * height(estimator, d)
  if spare_voltage < 0.0 { spare_voltage } else { demand }
}

// The most q current that's permitted beside a d current.
pub inline fn height(estimator: Estimator, d: F32) -> F32 {
  flux = F32(estimator.fluxes.torque_flux(F64(d)))
  idle = estimator.squares(d, 0.0)
  by_voltage = root(
    estimator.voltage.current + estimator.voltage.flux * estimator.q_flux_squared,
    estimator.voltage_per_demand * flux,
    1.0 - estimator.voltage.sum(idle),
  )
  by_power = root(
    estimator.power_per_current,
    estimator.power_per_demand * flux,
    1.0 - estimator.power_per_current * idle.current,
  )
  by_current = larger(1.0 / estimator.share_per_current - idle.current, 0.0).sqrt()
  smaller(by_voltage, smaller(by_power, by_current))
}

// The q at which a * q^2 + b * q uses up the spare share.
inline fn root(a: F32, b: F32, spare: F32) -> F32 {
  c = larger(spare, 0.0)
  2.0 * c / (b + (b * b + 4.0 * a * c).sqrt())
}

// A weighted sum along the curve of pairs that just meet a demand, and its derivatives by d.
data Curve { value: F32, slope: F32, bend: F32 }

inline fn along(estimator: Estimator, weights: Weights, demand: F32, d: F32) -> Curve {
  fluxes = estimator.fluxes
  per_flux = 1.0 / d.mul_add(F32(fluxes.torque_flux_per_step), F32(fluxes.magnet))
  q = demand * per_flux
  q_part = (weights.current + weights.flux * estimator.q_flux_squared) * q * q
  q_fall = F32(fluxes.torque_flux_per_step) * per_flux
  webers_per_step = F32(fluxes.d_flux_per_step * 1e-12)
  webers = d.mul_add(webers_per_step, F32(fluxes.magnet * 1e-12))
  Curve {
    value: weights.current * d * d + weights.flux * webers * webers + q_part,
    slope: 2.0 * (weights.current * d + weights.flux * webers * webers_per_step - q_part * q_fall),
    bend: 2.0 * (weights.current + weights.flux * webers_per_step * webers_per_step)
      + 6.0 * q_part * q_fall * q_fall,
  }
}

// Newton's step toward the least loss, if there were no limits.
pub inline fn step_to_least_loss(estimator: Estimator, demand: F32, d: F32) -> F32 {
  loss = along(estimator, estimator.loss, demand, d)
  loss.slope / loss.bend
}

// Newton's step toward the limit that's exceeded the most, or 0 if none is.
pub inline fn step_to_limits(estimator: Estimator, demand: F32, d: F32) -> F32 {
  voltage = along(estimator, estimator.voltage, demand, d)
  current = along(estimator, Weights { current: 1.0, flux: 0.0 }, demand, d)
  over_voltage = voltage.value + estimator.voltage_per_demand * demand - 1.0
  over_power =
    estimator.power_per_current * current.value + estimator.power_per_demand * demand - 1.0
  over_current = estimator.share_per_current * current.value - 1.0
  per_current = if over_power > over_current {
    estimator.power_per_current
  } else {
    estimator.share_per_current
  }

  over = larger(over_voltage, larger(over_power, over_current))
  slope = if over == over_voltage { voltage.slope } else { per_current * current.slope }
  if over > 0.0 { over / slope } else { 0.0 }
}
