// The equations of the limits module in 32-bit floats, for vector loops. They're multiplied out,
//
//     voltage^2 = R^2 * current^2 + speed^2 * flux^2 + 2 * R * speed * torque / (3/2 * pole pairs)
//     battery power = copper loss + shaft speed * torque
//
// so that no term is negative. Nothing cancels, and each estimate is within about ten roundings.
import math { pi }
import ./design { Design, Rpm }
import ./limits { DSteps }

// An estimate of a load is trusted only if it's further than this from 1. That's over 30 roundings.
const margin: F32 = 2e-6
pub const surely_within: F32 = 1.0 - margin
pub const surely_beyond: F32 = 1.0 + margin

// What an estimate needs to know about a d current. The sums that may cancel were done exactly.
pub data DTerms { steps_squared: F32, flux_squared: F32, newton_meters_per_step: F32 }

pub fn DTerms.new(design: Design, d: DSteps) -> DTerms {
  DTerms {
    steps_squared: F32(d * d),
    flux_squared: F32(webers(limits.d_flux(design, d)).powi(2)),
    newton_meters_per_step: F32(newton_meters(limits.torque_per_step(design, d))),
  }
}

pub fn newton_meters(torque: i128) -> F64 { F64(torque) / F64(limits.millinewton_meter) / 1e3 }

pub fn webers(flux: Int) -> F64 { F64(flux) / 1e12 }

pub fn radians_per_second(rpm: Rpm) -> F64 { F64(rpm) * pi / 30.0 }

// The copper loss for each squared step of current.
pub fn copper_rate(design: Design) -> F64 {
  1.5 * F64(design.motor.resistance_milliohms) / 1e3 * F64(design.axes.step_amps).powi(2)
}

// The iron loss for each squared weber. Hysteresis grows with the speed, and eddy loss with its
// square.
pub fn iron_rate(design: Design, rpm: Rpm) -> F64 {
  thousands = F64(rpm) / 1e3
  idle_watts = F64(design.motor.hysteresis_watts) * thousands
    + F64(design.motor.eddy_watts) * thousands * thousands
  idle_watts / (F64(design.motor.magnet_flux_milliwebers) / 1e3).powi(2)
}

// The flux that a step of q current makes, in webers.
pub fn q_flux_per_step(design: Design) -> F64 {
  F64(design.motor.q_inductance_microhenries) / 1e6 * F64(design.axes.step_amps)
}

// The equations' coefficients at one speed. Squared voltage and power are shares of their limits.
pub type Estimator {
  q_flux_squared: F32,
  voltage_per_current: F32,
  voltage_per_flux: F32,
  voltage_per_torque: F32,
  power_per_current: F32,
  power_per_torque: F32,
  loss_per_current: F32,
  loss_per_flux: F32,
}

pub fn Estimator.new(design: Design, rpm: Rpm) -> Estimator {
  ohms = F64(design.motor.resistance_milliohms) / 1e3
  shaft_speed = radians_per_second(rpm)
  max_voltage_squared = F64(design.battery.min_volts).powi(2) / 3.0
  max_power = F64(design.battery.min_volts) * F64(design.battery.max_amps)
  Estimator {
    q_flux_squared: F32(q_flux_per_step(design).powi(2)),
    voltage_per_current: F32((ohms * F64(design.axes.step_amps)).powi(2) / max_voltage_squared),
    voltage_per_flux: F32(
      (shaft_speed * F64(design.motor.pole_pairs)).powi(2) / max_voltage_squared
    ),
    voltage_per_torque: F32(2.0 * ohms * shaft_speed / 1.5 / max_voltage_squared),
    power_per_current: F32(copper_rate(design) / max_power),
    power_per_torque: F32(shaft_speed / max_power),
    loss_per_current: F32(copper_rate(design)),
    loss_per_flux: F32(iron_rate(design, rpm)),
  }
}

// The larger of the shares that a pair uses of the battery's two limits. Its torque mustn't be
// negative.
pub inline fn Estimator.load(self, d: DTerms, q: F32) -> F32 {
  current_squared = d.steps_squared + q * q
  flux_squared = d.flux_squared + @q_flux_squared * (q * q)
  torque = d.newton_meters_per_step * q
  voltage = @voltage_per_current * current_squared
    + @voltage_per_flux * flux_squared
    + @voltage_per_torque * torque
  power = @power_per_current * current_squared + @power_per_torque * torque
  if voltage > power { voltage } else { power }
}

// The copper and iron losses together, in watts.
pub inline fn Estimator.loss(self, d: DTerms, q: F32) -> F32 {
  @loss_per_current * (d.steps_squared + q * q)
    + @loss_per_flux * (d.flux_squared + @q_flux_squared * (q * q))
}
