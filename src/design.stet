// What the engineer supplies: a motor, a battery and the shape of the table.
//
// Every quantity is a decimal with three places, so that the limits can be tested exactly. The
// ranges are far beyond any scooter's, and keep that arithmetic within 128 bits.
import decimal
import json { Json }

pub const highest_rpm = 60_000
pub const max_current_steps = 32_767  // An entry has 15 bits for the size of each current.
pub const max_axis_steps = 255        // The controller can index a row or a column with a byte.

pub type Quantity = Decimal(3)
pub type PolePairs = Int where 1 <= it <= 100
pub type Milliohms = Quantity where 0.001 <= it <= 10_000
pub type Microhenries = Quantity where 0.001 <= it <= 100_000
pub type Milliwebers = Quantity where 0.001 <= it <= 1_000
pub type Watts = Quantity where 0 <= it <= 10_000
pub type Amps = Quantity where 0.001 <= it <= 1_000
pub type ChargeAmps = Quantity where 0 <= it <= 1_000
pub type StepAmps = Quantity where 0.001 <= it <= 50
pub type Volts = Quantity where 0.001 <= it <= 1_000
pub type NewtonMeters = Quantity where 0.001 <= it <= 1_000
pub type Rpm = Int where 0 <= it <= highest_rpm
pub type PositiveRpm = Int where 1 <= it <= highest_rpm

// Currents and flux are peak values for one phase.
pub data Motor {
  pole_pairs: PolePairs,
  resistance_milliohms: Milliohms,
  d_inductance_microhenries: Microhenries,
  q_inductance_microhenries: Microhenries,
  magnet_flux_milliwebers: Milliwebers,
  // The two parts of the iron loss, at 1,000 rpm with no current.
  hysteresis_watts: Watts,
  eddy_watts: Watts,
  max_amps: Amps,
}

pub data Battery { min_volts: Volts, max_amps: Amps }

// The table has a row for each step of speed and a column for each step of torque, both from zero.
pub data Axes {
  step_rpm: PositiveRpm,
  max_rpm: PositiveRpm,
  step_newton_meters: NewtonMeters,
  max_newton_meters: NewtonMeters,
  step_amps: StepAmps,
}
  where is_whole_axis(max_rpm, step_rpm), "max_rpm must be 1 to 255 times step_rpm, exactly",
    is_whole_axis(max_newton_meters.units, step_newton_meters.units),
    "max_newton_meters must be 1 to 255 times step_newton_meters, exactly"

// Each row gains a braking request for each step of torque, from one step up to
// `max_newton_meters`.
pub data Braking {
  max_charge_amps: ChargeAmps,
  max_newton_meters: NewtonMeters,
  max_winding_watts: Watts? = none,  // the cap on a braking pair's copper loss
}

pub data Design { motor: Motor, battery: Battery, axes: Axes, braking: Braking? = none }
  where 1 <= motor.max_amps.units / axes.step_amps.units <= max_current_steps,
    "motor.max_amps must be 1 to 32,767 times axes.step_amps",
    fits_axes(braking, axes),
    "braking.max_newton_meters must be 1 to 255 times axes.step_newton_meters, exactly"

pub Design is Json { null_is_none = false }
pub Braking is Json { null_is_none = false }

fn is_whole_axis(end: Int, step: Int) -> Bool {
  step > 0 and end % step == 0 and 1 <= end / step <= max_axis_steps
}

fn fits_axes(braking: Braking?, axes: Axes) -> Bool {
  some(section) = braking else return true
  is_whole_axis(section.max_newton_meters.units, axes.step_newton_meters.units)
}

// A misspelled name is refused, and so is a number that would have to be rounded.
pub fn parse(source: [u8]) -> Design {
  json.decode_strict<Design>(source) catch e {
    if not is_only_too_precise(source, e) { fail e }
    fail json.Error { ..e, reason: "must have at most 3 digits after the point" }
  }
}

const number_bytes = ascii_set("0123456789+-.eE")

// If a number with an exponent would have to be rounded, the decoder says that it's out of range.
// Only the field's type knows whether it is, so this asks again with the number rounded away from
// zero.
fn is_only_too_precise(source: [u8], refusal: json.Error) -> Bool {
  if refusal.cause is not :invalid { return false }
  start = refusal.offset else return false
  end = source.skip(start, number_bytes)
  rounded = rounded_away_from_zero(source[start..end].utf8_lossy()) else return false
  mended = concat([source[..start], rounded.text(), source[end..]])
  _ = json.decode_strict<Design>(mended) catch next { return next.offset != start }
  true
}

// Returns none unless it's a number that needs rounding, and then fits in a Quantity.
fn rounded_away_from_zero(text: Str) -> Quantity? {
  number = try decimal.split(text)
  (digits, power) = number.significant()
  extra_digits = -power - Quantity.places
  if extra_digits <= 0 { return none }
  kept = try "0{digits[..max(digits.size - extra_digits, 0)]}".to_int()
  units = try kept.checked_add(1)
  Quantity.units(if number.is_negative { -units } else { units })
}

pub fn Axes.speed_count(self) -> Int {
  claim (result - 1) * @step_rpm == @max_rpm

  @max_rpm / @step_rpm + 1
}

pub fn Axes.request_count(self) -> Int {
  claim (result - 1) * @step_newton_meters.units == @max_newton_meters.units

  @max_newton_meters.units / @step_newton_meters.units + 1
}

// The braking requests in each row. A design without braking has none.
pub fn Design.braking_count(self) -> Int {
  claim 0 <= result <= max_axis_steps and (result == 0) == (@braking is none)
  claim if @braking is some(section) {
    result * @axes.step_newton_meters.units == section.max_newton_meters.units
  }

  section = @braking else return 0
  section.max_newton_meters.units / @axes.step_newton_meters.units
}

// A design without braking never charges its battery.
pub fn Design.max_charge_amps(self) -> ChargeAmps {
  claim if @braking is some(section) { result == section.max_charge_amps }

  if @braking is some(section) { section.max_charge_amps } else { 0 }
}

pub fn Design.max_winding_watts(self) -> Watts? {
  claim if @braking is some(section) { result == section.max_winding_watts }

  @braking?.max_winding_watts
}
