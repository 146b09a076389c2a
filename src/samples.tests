// Designs for the tests.
import random
import ./design { Axes, Battery, Braking, Design, Motor, Quantity, Watts }

// Round numbers, for answers that can be worked out by hand. It makes 0.3 Nm for each amp, and its
// magnets make 2 pi / 300 volts for each rpm.
pub const round_motor = Motor {
  pole_pairs: 10,
  resistance_milliohms: 100,
  d_inductance_microhenries: 500,
  q_inductance_microhenries: 500,
  magnet_flux_milliwebers: 20,
  hysteresis_watts: 0,
  eddy_watts: 0,
  max_amps: 20,
}

pub const round_axes = Axes {
  step_rpm: 500,
  max_rpm: 3_000,
  step_newton_meters: 3,
  max_newton_meters: 9,
  step_amps: 1,
}

pub const round = Design {
  motor: round_motor,
  battery: Battery { min_volts: 36, max_amps: 50 },
  axes: round_axes,
}

// It may return 144 W. At 500 rpm, each amp of braking takes 15.7 W from the shaft.
pub const round_braking = Design {
  ..round,
  braking: Braking { max_charge_amps: 4, max_newton_meters: 9 },
}

// At 924 rpm its magnets make 4 parts in ten million more than the battery can, and its d current
// is too feeble to help.
pub const hair_over = Design {
  motor: Motor { ..round_motor, d_inductance_microhenries: 0.001, max_amps: 1 },
  battery: Battery { min_volts: 33.519, max_amps: 50 },
  axes: Axes { ..round_axes, step_rpm: 924, max_rpm: 924 },
}

// Each order of magnitude in the range is as likely as the next, and the ends come up often.
fn draw(edit rng: random.Rng, low: Int, high: Int) -> Int {
  share = (rng.float() * 1.2 - 0.1).clamp(0.0, 1.0)
  (F64(low) * (F64(high) / F64(low)).pow(share)).round().to_int_clamped(low, high)
}

fn draw_quantity(edit rng: random.Rng, low: Int, high: Int) -> Quantity {
  Quantity.units(draw(edit rng, low, high))
}

// A design that a scooter might have, with a grid that's small enough for the plain version. Any of
// the limits may bind, and either inductance may be the larger.
pub fn plausible(seed: u64) -> Design {
  var rng = random.new(seed)
  step_amps = draw_quantity(edit rng, 1_500, 5_000)
  step_rpm = draw(edit rng, 100, 500)
  step_newton_meters = draw_quantity(edit rng, 500, 4_000)
  Design {
    motor: Motor {
      pole_pairs: draw(edit rng, 4, 20),
      resistance_milliohms: draw_quantity(edit rng, 20_000, 500_000),
      d_inductance_microhenries: draw_quantity(edit rng, 100_000, 1_500_000),
      q_inductance_microhenries: draw_quantity(edit rng, 100_000, 1_500_000),
      magnet_flux_milliwebers: draw_quantity(edit rng, 5_000, 40_000),
      hysteresis_watts: draw_quantity(edit rng, 1_000, 60_000),
      eddy_watts: draw_quantity(edit rng, 1_000, 60_000),
      max_amps: draw_quantity(edit rng, 15_000, 60_000),
    },
    battery: Battery {
      min_volts: draw_quantity(edit rng, 24_000, 72_000),
      max_amps: draw_quantity(edit rng, 5_000, 60_000),
    },
    axes: Axes {
      step_rpm,
      max_rpm: step_rpm * 6,
      step_newton_meters,
      max_newton_meters: step_newton_meters * 6,
      step_amps,
    },
  }
}

// A plausible design on a grid of up to 20,000 steps, as fine as a real table's.
pub fn fine(seed: u64) -> Design {
  var rng = random.new(~seed)
  coarse = plausible(seed)
  Design { ..coarse, axes: Axes { ..coarse.axes, step_amps: draw_quantity(edit rng, 3, 100) } }
}

fn draw_between(edit rng: random.Rng, low: F64, high: F64) -> F64 {
  low + (high - low) * rng.float()
}

fn quantity(value: F64) -> Quantity {
  Quantity.units((value * 1e3).round().to_int() else panic("it's finite"))
}

// A hub motor with a full-size table, which reaches well into field weakening and past the peak
// torque. One in four has equal inductances, so that many pairs make the very same torque.
pub fn hub(seed: u64) -> Design {
  var rng = random.new(seed)
  pole_pairs = draw(edit rng, 10, 20)
  milliwebers = draw_between(edit rng, 14.0, 26.0)
  microhenries = draw_between(edit rng, 120.0, 350.0)
  saliency = if rng.below(4) == 0 { 1.0 } else { draw_between(edit rng, 1.0, 2.0) }
  (amps, volts) = (draw_between(edit rng, 40.0, 120.0), draw_between(edit rng, 36.0, 72.0))
  webers = F64(pole_pairs) * milliwebers / 1e3
  step_rpm = (10.0 * volts / webers / 255.0).ceil().to_int() else panic("it's finite")
  step_newton_meters = quantity(2.0 * webers * amps / 255.0)
  Design {
    motor: Motor {
      pole_pairs,
      resistance_milliohms: draw_quantity(edit rng, 40_000, 150_000),
      d_inductance_microhenries: quantity(microhenries),
      q_inductance_microhenries: quantity(microhenries * saliency),
      magnet_flux_milliwebers: quantity(milliwebers),
      hysteresis_watts: draw_quantity(edit rng, 5_000, 40_000),
      eddy_watts: draw_quantity(edit rng, 5_000, 40_000),
      max_amps: quantity(amps),
    },
    battery: Battery { min_volts: quantity(volts), max_amps: quantity(0.6 * amps) },
    axes: Axes {
      step_rpm,
      max_rpm: step_rpm * 255,
      step_newton_meters,
      max_newton_meters: step_newton_meters * 255,
      step_amps: draw_quantity(edit rng, 4, 10),
    },
  }
}

// A design from anywhere in the accepted ranges, with up to this many steps of current.
pub fn extreme(seed: u64, max_steps: Int) -> Design {
  var rng = random.new(seed)
  step = draw(edit rng, 1, 50_000)
  step_rpm = draw(edit rng, 1, 15_000)
  step_newton_meters = draw_quantity(edit rng, 1, 250_000)
  Design {
    motor: Motor {
      pole_pairs: draw(edit rng, 1, 100),
      resistance_milliohms: draw_quantity(edit rng, 1, 10_000_000),
      d_inductance_microhenries: draw_quantity(edit rng, 1, 100_000_000),
      q_inductance_microhenries: draw_quantity(edit rng, 1, 100_000_000),
      magnet_flux_milliwebers: draw_quantity(edit rng, 1, 1_000_000),
      hysteresis_watts: draw_quantity(edit rng, 1, 10_000_000) - 0.001,
      eddy_watts: draw_quantity(edit rng, 1, 10_000_000) - 0.001,
      max_amps: draw_quantity(edit rng, step, min(step * max_steps, 1_000_000)),
    },
    battery: Battery {
      min_volts: draw_quantity(edit rng, 1, 1_000_000),
      max_amps: draw_quantity(edit rng, 1, 1_000_000),
    },
    axes: Axes {
      step_rpm,
      max_rpm: step_rpm * 4,
      step_newton_meters,
      max_newton_meters: step_newton_meters * 4,
      step_amps: Quantity.units(step),
    },
  }
}

pub fn small(seed: u64, is_extreme: Bool) -> Design {
  if is_extreme { extreme(seed, 40) } else { plausible(seed) }
}

pub fn large(seed: u64, is_extreme: Bool) -> Design {
  if is_extreme { extreme(seed, 32_767) } else { fine(seed) }
}

// Adds braking that's gentler or harder than the drive, with a charging limit that's often 0.
pub fn with_braking(design: Design, seed: u64) -> Design {
  var rng = random.new(seed ^ 0xb4a)
  step = design.axes.step_newton_meters
  most_steps = min(min(2 * design.axes.request_count(), 255), 1_000_000 / step.units)
  most_amps = min(2 * design.battery.max_amps.units, 1_000_000)
  amps = draw_quantity(edit rng, most_amps.ceil_div(100), most_amps)
  Design {
    ..design,
    braking: Braking {
      max_charge_amps: if rng.below(4) == 0 { 0 } else { amps },
      max_newton_meters: step * (1 + rng.below(most_steps)),
    },
  }
}

pub fn capped(design: Design, max_winding_watts: Watts) -> Design {
  braking = design.braking else panic("the design has braking")
  Design { ..design, braking: Braking { ..braking, max_winding_watts } }
}

// A cap that's sometimes 0, and otherwise from a small share of the heat at full current to all of
// it.
fn with_cap(design: Design, seed: u64) -> Design {
  var rng = random.new(seed ^ 0xca9)
  motor = design.motor
  milliwatts = 1.5 * F64(motor.resistance_milliohms) * F64(motor.max_amps).powi(2)
  most = milliwatts.ceil().to_int_clamped(1, 10_000_000)
  watts = draw_quantity(edit rng, most.ceil_div(100), most)
  capped(design, if rng.below(8) == 0 { 0 } else { watts })
}

// The same design with braking, first without a cap and then with one.
pub fn braking_designs(design: Design, seed: u64) -> List<Design> {
  free = with_braking(design, seed)
  [free, with_cap(free, seed)]
}
