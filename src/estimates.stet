// The equations of the limits module in floats, for vector loops. They're multiplied out,
//
//     voltage^2 = R^2 * current^2 + speed^2 * flux^2 + 2 * R * speed * torque / (3/2 * pole pairs)
//     battery power = copper loss + shaft speed * torque
//
// so that no term is negative. Nothing cancels, and each estimate is within about ten roundings.
import math { pi }
import ./design { Design, Rpm }
import ./limits

// An estimate is trusted only if it's further than this share from what it's compared with. That's
// over 30 roundings. rounding.stet and estimates.tests hold the estimates to it.
const margin: F32 = 2e-6
pub const surely_within: F32 = 1.0 - margin
pub const surely_beyond: F32 = 1.0 + margin

pub fn newton_meters(torque: i128) -> F64 { F64(torque) / F64(limits.millinewton_meter) / 1e3 }

pub fn webers(flux: Int) -> F64 { F64(flux) / 1e12 }

pub fn radians_per_second(rpm: Rpm) -> F64 { F64(rpm) * pi / 30.0 }

// The copper loss for each squared step of current.
pub fn copper_rate(design: Design) -> F64 {
  1.5 * F64(design.motor.resistance_milliohms) / 1e3 * F64(design.axes.step_amps).powi(2)
}

// The iron loss for each squared weber. Hysteresis grows with the speed, and eddy loss with its
// square.
pub fn iron_rate(design: Design, rpm: Rpm) -> F64 {
  thousands = F64(rpm) / 1e3
  idle_watts = F64(design.motor.hysteresis_watts) * thousands
    + F64(design.motor.eddy_watts) * thousands * thousands
  idle_watts / (F64(design.motor.magnet_flux_milliwebers) / 1e3).powi(2)
}

// The flux that a step of q current makes, in webers.
pub fn q_flux_per_step(design: Design) -> F64 {
  F64(design.motor.q_inductance_microhenries) / 1e6 * F64(design.axes.step_amps)
}

// The two fluxes that change with the d current, in picowebers. Their sums may cancel, but they're
// whole numbers that an F64 holds exactly.
pub data Fluxes { magnet: F64, d_flux_per_step: F64, torque_flux_per_step: F64 }

pub fn Fluxes.new(design: Design) -> Fluxes {
  magnet = limits.d_flux(design, 0)
  Fluxes {
    magnet: F64(magnet),
    d_flux_per_step: F64(limits.d_flux(design, 1) - magnet),
    torque_flux_per_step: F64(limits.torque_flux(design, 1) - magnet),
  }
}

pub inline fn Fluxes.torque_flux(self, d: F64) -> F64 { d.mul_add(@torque_flux_per_step, @magnet) }

// This is `webers(limits.d_flux(design, d))` to the last bit, without the slow division: adding
// back the remainder's share rounds the quotient correctly.
pub inline fn Fluxes.d_webers(self, d: F64) -> F64 {
  flux = d.mul_add(@d_flux_per_step, @magnet)
  rough = flux * 1e-12
  rough.mul_add(-1e12, flux).mul_add(1e-12, rough)
}

// The squares of a pair's current, in steps, and of its flux, in webers.
pub data Squares { current: F32, flux: F32 }

// Loss and squared voltage are both a weighted sum of the two squares.
pub data Weights { current: F32, flux: F32 }

pub inline fn Weights.sum(self, squares: Squares) -> F32 {
  @current * squares.current + @flux * squares.flux
}

// The equations' coefficients at one speed. Squared current, squared voltage and power are shares
// of their limits, and the loss is the copper's and the iron's together, in watts.
pub data Estimator {
  fluxes: Fluxes,
  q_flux_squared: F32,
  share_per_current: F32,
  voltage: Weights,
  voltage_per_demand: F32,
  power_per_current: F32,
  power_per_demand: F32,
  loss: Weights,
}

pub fn Estimator.new(design: Design, rpm: Rpm) -> Estimator {
  ohms = F64(design.motor.resistance_milliohms) / 1e3
  shaft_speed = radians_per_second(rpm)
  max_voltage_squared = F64(design.battery.min_volts).powi(2) / 3.0
  max_power = F64(design.battery.min_volts) * F64(design.battery.max_amps)
  unit_torque = newton_meters(limits.torque_per_demand(design))
  Estimator {
    fluxes: Fluxes(design),
    q_flux_squared: F32(q_flux_per_step(design).powi(2)),
    share_per_current: F32((F64(design.axes.step_amps) / F64(design.motor.max_amps)).powi(2)),
    voltage: Weights {
      current: F32((ohms * F64(design.axes.step_amps)).powi(2) / max_voltage_squared),
      flux: F32((shaft_speed * F64(design.motor.pole_pairs)).powi(2) / max_voltage_squared),
    },
    voltage_per_demand: F32(2.0 * ohms * shaft_speed / 1.5 / max_voltage_squared * unit_torque),
    power_per_current: F32(copper_rate(design) / max_power),
    power_per_demand: F32(shaft_speed / max_power * unit_torque),
    loss: Weights { current: F32(copper_rate(design)), flux: F32(iron_rate(design, rpm)) },
  }
}

pub inline fn Estimator.squares(self, d: F32, q: F32) -> Squares {
  d_webers = @fluxes.d_webers(F64(d))
  Squares { current: d * d + q * q, flux: F32(d_webers * d_webers) + @q_flux_squared * (q * q) }
}

// The largest share that a pair uses of any limit, if it meets just this demand.
pub inline fn Estimator.load(self, squares: Squares, demand: F32) -> F32 {
  voltage = @voltage_per_demand.mul_add(
    demand,
    @voltage.current.mul_add(squares.current, @voltage.flux * squares.flux),
  )
  power = @power_per_current.mul_add(squares.current, @power_per_demand * demand)
  larger(larger(voltage, power), @share_per_current * squares.current)
}

// Unlike `max` and `min`, each of these is one instruction. It returns `b` if either isn't a
// number.
pub inline fn larger(a: F32, b: F32) -> F32 {
  if a > b { a } else { b }
}

pub inline fn smaller(a: F32, b: F32) -> F32 {
  if a < b { a } else { b }
}
