// The motor's steady-state equations in exact integers: what torque a pair of currents makes, and
// whether it's within the limits. Floats may propose a pair, but only this module decides.
//
//     flux_d = magnet flux + Ld * id        vd = R * id - speed * flux_q
//     flux_q = Lq * iq                      vq = R * iq + speed * flux_d
//     torque = 3/2 * pole pairs * (flux_d * iq - flux_q * id)
//
// Currents are in milliamps, and flux is in picowebers.
import ./design { Design, Rpm, Watts }

// An rpm is pi/30 radians a second. Taking pi as 355/113 makes that 71/678, which is less than one
// part in ten million too fast, and so errs on the safe side. To avoid dividing, speeds are counted
// in 678ths of a radian a second, and voltages in 678ths of a picovolt.
const speed_per_rpm = 71
const speed_scale = 678
const nanovolt = 1_000 * speed_scale
const millivolt = 1_000_000_000 * speed_scale

// Torque is counted in halves of a femtonewton-meter, which absorbs the 3/2.
pub const millinewton_meter = 2_000_000_000_000

// Currents as the table holds them, in steps of `axes.step_amps`.
pub type DSteps = Int where -design.max_current_steps <= it <= design.max_current_steps
pub type QSteps = Int where 0 <= it <= design.max_current_steps
pub data Pair { d: DSteps, q: QSteps }

// The same in four bytes, for keeping many.
pub data PackedPair { d: i16, q: i16 } where d >= -design.max_current_steps, q >= 0

pub inline fn PackedPair.unpacked(self) -> Pair { Pair { d: @d, q: @q } }

pub spec fn spec_torque(design: Design, pair: Pair) -> Int {
  id = pair.d * design.axes.step_amps.units
  iq = pair.q * design.axes.step_amps.units
  flux_d = design.motor.magnet_flux_milliwebers.units * 1_000_000
    + design.motor.d_inductance_microhenries.units * id
  flux_q = design.motor.q_inductance_microhenries.units * iq
  3 * design.motor.pole_pairs * (flux_d * iq - flux_q * id)
}

pub spec fn spec_speed(design: Design, rpm: Int) -> Int {
  rpm * design.motor.pole_pairs * speed_per_rpm
}

pub spec fn spec_resistance(design: Design) -> Int {
  design.motor.resistance_milliohms.units * nanovolt
}

pub spec fn spec_supply(design: Design) -> Int { design.battery.min_volts.units * millivolt }

// The two voltages, for currents in steps. Here q may have either sign.
pub spec fn spec_vd(design: Design, rpm: Int, d: Int, q: Int) -> Int {
  flux_q = design.motor.q_inductance_microhenries.units * (q * design.axes.step_amps.units)
  spec_resistance(design) * (d * design.axes.step_amps.units) - spec_speed(design, rpm) * flux_q
}

pub spec fn spec_vq(design: Design, rpm: Int, d: Int, q: Int) -> Int {
  flux_d = design.motor.magnet_flux_milliwebers.units * 1_000_000
    + design.motor.d_inductance_microhenries.units * (d * design.axes.step_amps.units)
  spec_resistance(design) * (q * design.axes.step_amps.units) + spec_speed(design, rpm) * flux_d
}

// Twice the power that's drawn from the battery, which is 3/2 * (vd * id + vq * iq).
pub spec fn spec_power(design: Design, rpm: Int, d: Int, q: Int) -> Int {
  id = d * design.axes.step_amps.units
  iq = q * design.axes.step_amps.units
  3 * (spec_vd(design, rpm, d, q) * id + spec_vq(design, rpm, d, q) * iq)
}

// A number of watts in the same unit. A milliwatt is a volt times a milliamp.
pub spec fn spec_watts(watts: Watts) -> Int { 2 * watts.units * 1_000 * millivolt }

// The three limits, in unbounded arithmetic. An inverter can make a phase voltage of the battery's
// over the square root of 3.
pub spec fn are_within_limits(design: Design, rpm: Int, d: Int, q: Int) -> Bool {
  id = d * design.axes.step_amps.units
  iq = q * design.axes.step_amps.units
  vd = spec_vd(design, rpm, d, q)
  vq = spec_vq(design, rpm, d, q)
  supply = spec_supply(design)

  id * id + iq * iq <= design.motor.max_amps.units * design.motor.max_amps.units
    and 3 * (vd * vd + vq * vq) <= supply * supply
    and spec_power(design, rpm, d, q) <= 2 * supply * design.battery.max_amps.units
}

pub spec fn is_within_limits(design: Design, rpm: Int, pair: Pair) -> Bool {
  are_within_limits(design, rpm, pair.d, pair.q)
}

// A drive entry may only use a pair that doesn't brake.
pub spec fn is_usable(design: Design, rpm: Int, pair: Pair) -> Bool {
  is_within_limits(design, rpm, pair) and spec_torque(design, pair) >= 0
}

// Some permitted pair makes at least this torque.
pub spec fn can_make(design: Design, rpm: Int, torque: Int) -> Bool {
  any pair: Pair {
    is_within_limits(design, rpm, pair) and spec_torque(design, pair) >= torque
  }
}

pub spec fn spec_requested_torque(design: Design, request: Int) -> Int {
  request * design.axes.step_newton_meters.units * millinewton_meter
}

pub fn milliamps(design: Design, steps: DSteps) -> Int { steps * design.axes.step_amps.units }

pub inline fn phase_resistance(design: Design) -> i128 {
  i128(design.motor.resistance_milliohms.units * nanovolt)
}

pub inline fn field_speed(design: Design, rpm: Rpm) -> i128 {
  i128(rpm * design.motor.pole_pairs * speed_per_rpm)
}

pub inline fn supply_voltage(design: Design) -> i128 {
  i128(design.battery.min_volts.units * millivolt)
}

// The flux along the magnets' axis, which a negative d current weakens.
pub fn d_flux(design: Design, d: DSteps) -> Int {
  design.motor.magnet_flux_milliwebers.units * 1_000_000
    + design.motor.d_inductance_microhenries.units * milliamps(design, d)
}

// The flux that q current acts on to make torque, beside this d current.
pub fn torque_flux(design: Design, d: DSteps) -> Int {
  d_flux(design, d) - design.motor.q_inductance_microhenries.units * milliamps(design, d)
}

// A torque in a unit that suits the motor. A pair meets it if q * torque_flux(d) is at least this.
pub type Demand = Int where it >= 0

pub fn torque_per_demand(design: Design) -> Int {
  3 * design.motor.pole_pairs * design.axes.step_amps.units
}

pub spec fn demand_met(design: Design, pair: Pair) -> Int { pair.q * torque_flux(design, pair.d) }

pub proof fn demand_orders_torque(design: Design, pair: Pair, other: Pair) {
  claim spec_torque(design, pair) == demand_met(design, pair) * torque_per_demand(design)
  claim (spec_torque(design, pair) <= spec_torque(design, other))
    == (demand_met(design, pair) <= demand_met(design, other))

  prove spec_torque(design, other) == demand_met(design, other) * torque_per_demand(design)
}

// The torque that each step of q current makes, beside this d current.
pub inline fn torque_per_step(design: Design, d: DSteps) -> i128 {
  i128(torque_per_demand(design)) * torque_flux(design, d)
}

pub inline fn torque(design: Design, pair: Pair) -> i128 {
  claim result == spec_torque(design, pair)

  torque_per_step(design, pair.d) * pair.q
}

// The torque that a column of the table asks for.
pub inline fn requested_torque(design: Design, request: Size) -> i128 {
  i128(request) * design.axes.step_newton_meters.units * millinewton_meter
}

// The least demand that gives a column its torque.
pub fn requested_demand(design: Design, request: Size) -> Demand {
  claim (result - 1) * torque_per_demand(design)
    < spec_requested_torque(design, request)
    <= result * torque_per_demand(design)

  Int(requested_torque(design, request)).ceil_div(torque_per_demand(design))
}

pub fn requested_demands(design: Design) -> List<Demand> {
  List.filled_by(design.axes.request_count(), request => requested_demand(design, request))
}

pub inline fn permits(design: Design, rpm: Rpm, pair: Pair) -> Bool {
  claim result == is_within_limits(design, rpm, pair)
  claim never panics

  permits_currents(design, rpm, pair.d, pair.q)
}

pub inline fn permits_currents(design: Design, rpm: Rpm, d: DSteps, q: DSteps) -> Bool {
  claim result == are_within_limits(design, rpm, d, q)
  claim never panics

  id = milliamps(design, d)
  iq = milliamps(design, q)
  max_current = design.motor.max_amps.units
  if id * id + iq * iq > max_current * max_current { return false }

  resistance = phase_resistance(design)
  speed = field_speed(design, rpm)
  vd = resistance * id - speed * (design.motor.q_inductance_microhenries.units * iq)
  vq = resistance * iq + speed * d_flux(design, d)
  supply = supply_voltage(design)

  prove resistance == spec_resistance(design)
    and speed == spec_speed(design, rpm)
    and supply == spec_supply(design)
  prove 3 * (vd * id + vq * iq) == spec_power(design, rpm, d, q)
  can_supply(supply, vd, vq)
    and 3 * (vd * id + vq * iq) <= 2 * supply * design.battery.max_amps.units
}

inline fn can_supply(supply: i128, vd: i128, vq: i128) -> Bool {
  require 0 <= supply <= 1 << 60
  claim result == (3 * (vd * vd + vq * vq) <= supply * supply)
  claim never panics

  // A voltage that's far over the limit may be too large to square.
  if not (-supply <= vd <= supply and -supply <= vq <= supply) { return false }

  // Multiplying by 3 would need a slow test for overflow.
  squared = square(Int(vd)) + square(Int(vq))
  squared + squared + squared <= square(Int(supply))
}

type Voltage = Int where -(1 << 60) <= it <= 1 << 60

inline fn square(voltage: Voltage) -> i128 { i128(voltage) * voltage }

// A pair that doesn't brake is no nearer to any limit at a lower speed. So a controller that's
// between two rows can use the faster one.
pub proof fn slower_is_safe(design: Design, rpm: Int, slower: Int, pair: Pair) {
  require 0 <= slower <= rpm, spec_torque(design, pair) >= 0, is_within_limits(design, rpm, pair)
  claim is_within_limits(design, slower, pair)

  id = pair.d * design.axes.step_amps.units
  iq = pair.q * design.axes.step_amps.units
  flux_d = design.motor.magnet_flux_milliwebers.units * 1_000_000
    + design.motor.d_inductance_microhenries.units * id
  flux_q = design.motor.q_inductance_microhenries.units * iq
  resistance = design.motor.resistance_milliohms.units * nanovolt
  slow = slower * design.motor.pole_pairs * speed_per_rpm
  fast = rpm * design.motor.pole_pairs * speed_per_rpm
  prove flux_d * iq - flux_q * id >= 0
  prove spec_power(design, slower, pair.d, pair.q)
    == 3 * ((resistance * id - slow * flux_q) * id + (resistance * iq + slow * flux_d) * iq)
  prove spec_power(design, rpm, pair.d, pair.q)
    == 3 * ((resistance * id - fast * flux_q) * id + (resistance * iq + fast * flux_d) * iq)
  demand_grows_with_speed(resistance, id, iq, flux_d, flux_q, slow, fast)
}

pub proof fn less_is_easier(design: Design, rpm: Int, wanted: Int, slower: Int, weaker: Int) {
  require 0 <= slower <= rpm, 0 <= weaker <= wanted
  claim if can_make(design, rpm, wanted) { can_make(design, slower, weaker) }

  prove every pair: Pair {
    if is_usable(design, rpm, pair) { is_within_limits(design, slower, pair) }
  } by {
    slower_is_safe(design, rpm, slower, pair)
  }
}

// Both the squared voltage and the power are polynomials in the speed, with no negative term.
proof fn demand_grows_with_speed(
  r: Int,
  id: Int,
  iq: Int,
  flux_d: Int,
  flux_q: Int,
  slow: Int,
  fast: Int,
) {
  require r >= 0, 0 <= slow <= fast, flux_d * iq - flux_q * id >= 0
  claim (r * id - slow * flux_q) * id + (r * iq + slow * flux_d) * iq
    <= (r * id - fast * flux_q) * id + (r * iq + fast * flux_d) * iq
  claim (r * id - slow * flux_q) * (r * id - slow * flux_q)
      + (r * iq + slow * flux_d) * (r * iq + slow * flux_d)
    <= (r * id - fast * flux_q) * (r * id - fast * flux_q)
      + (r * iq + fast * flux_d) * (r * iq + fast * flux_d)

  drive = flux_d * iq - flux_q * id
  mul_monotonic(slow * drive, fast * drive, r)
}
