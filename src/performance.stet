// What the motor does with a pair of currents, in 64-bit floats, for the reports.
import ./design { Design, Rpm }
import ./estimates { Fluxes }
import ./limits { Pair }

// The equations' coefficients at one speed.
pub type Meter {
  fluxes: Fluxes,
  torque_per_demand: F64,
  q_flux_per_step: F64,
  copper_rate: F64,
  iron_rate: F64,
  radians_per_second: F64,
}

pub fn Meter.new(design: Design, rpm: Rpm) -> Meter {
  Meter {
    fluxes: Fluxes(design),
    torque_per_demand: F64(limits.torque_per_demand(design)),
    q_flux_per_step: estimates.q_flux_per_step(design),
    copper_rate: estimates.copper_rate(design),
    iron_rate: estimates.iron_rate(design, rpm),
    radians_per_second: estimates.radians_per_second(rpm),
  }
}

pub data Performance { newton_meters: F64, battery_watts: F64, copper_watts: F64, iron_watts: F64 }

pub inline fn Meter.measure_driving(self, d_steps: i16, q_steps: i16) -> Performance {
  @measure(F64(i32(d_steps)), F64(i32(q_steps)), 1.0)
}

// A braking pair's q current is negative, and the Pair holds its size.
pub fn Meter.measure_braking(self, pair: Pair) -> Performance {
  @measure(F64(pair.d), F64(pair.q), -1.0)
}

// The direction is the torque's sign. The losses are the same either way.
inline fn Meter.measure(self, d: F64, q: F64, direction: F64) -> Performance {
  // Both factors are exact, so this is the exact torque's size, rounded once. For an entry, only a
  // zero could have a sign.
  torque = (@torque_per_demand * q * @fluxes.torque_flux(d)).abs()
  newton_meters = direction * (torque / F64(limits.millinewton_meter) / 1e3)
  copper_watts = @copper_rate * (d * d + q * q)
  d_flux = @fluxes.d_webers(d)
  q_flux = @q_flux_per_step * q
  Performance {
    newton_meters,
    battery_watts: newton_meters * @radians_per_second + copper_watts,
    copper_watts,
    iron_watts: @iron_rate * (d_flux * d_flux + q_flux * q_flux),
  }
}

// The share of the battery's power that reaches the shaft. It's 0 if the losses take all of it.
pub inline fn Performance.efficiency_percent(self) -> F64 {
  shaft_watts = @battery_watts - @copper_watts - @iron_watts
  percent = 100.0 * shaft_watts / @battery_watts
  if shaft_watts > 0.0 { percent } else { 0.0 }
}

// The share of the shaft's power that reaches the battery. It's 0 if none does.
pub fn Performance.braking_efficiency_percent(self) -> F64 {
  returned = -@battery_watts
  if returned > 0.0 { 100.0 * returned / (returned + @copper_watts + @iron_watts) } else { 0.0 }
}
