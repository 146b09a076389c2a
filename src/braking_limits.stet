// Which pairs may brake, in exact integers.
//
// A braking pair's q current is zero or negative, and a Pair holds its size, as table.bin does. So
// `limits.torque` of that Pair is how hard it brakes.
part proofs/braking_limits

import ./design { Design, Rpm }
import ./heat { is_within_cap, overheats }
import ./limits { Pair }

pub spec fn is_within_charging_limit(design: Design, rpm: Int, pair: Pair) -> Bool {
  -limits.spec_power(design, rpm, pair.d, -pair.q)
    <= 2 * limits.spec_supply(design) * design.max_charge_amps().units
}

pub spec fn keeps_four_limits(design: Design, rpm: Int, pair: Pair) -> Bool {
  opaque
  limits.are_within_limits(design, rpm, pair.d, -pair.q)
    and is_within_charging_limit(design, rpm, pair)
}

// It makes no forward torque, and keeps the limits at this speed and every slower one.
pub spec fn spec_is_safe(design: Design, rpm: Int, pair: Pair) -> Bool {
  opaque
  pair.d <= 0
    and limits.spec_torque(design, pair) >= 0
    and every slower in 0..=rpm { keeps_four_limits(design, slower, pair) }
}

pub spec fn is_permitted(design: Design, rpm: Int, pair: Pair) -> Bool {
  opaque
  spec_is_safe(design, rpm, pair) and is_within_cap(design, pair)
}

pub fn permits(design: Design, rpm: Rpm, pair: Pair) -> Bool {
  claim result == is_permitted(design, rpm, pair)

  is_safe(design, rpm, pair) and not overheats(design, pair)
}

// As the speed rises, the power that's drawn only falls, and the voltage falls and then rises. So
// the speeds in between need no test.
pub fn is_safe(design: Design, rpm: Rpm, pair: Pair) -> Bool {
  claim result == spec_is_safe(design, rpm, pair)

  proof ends_decide(design, rpm, pair)
  pair.d <= 0
    and limits.torque(design, pair) >= 0
    and keeps_three_limits(design, 0, pair)
    and keeps_three_limits(design, rpm, pair)
    and not overcharges(design, rpm, pair)
}

pub inline fn keeps_three_limits(design: Design, rpm: Rpm, pair: Pair) -> Bool {
  claim result == limits.are_within_limits(design, rpm, pair.d, -pair.q)

  limits.permits_currents(design, rpm, pair.d, -pair.q)
}

// The battery gets the shaft's power, less what the windings burn.
pub inline fn overcharges(design: Design, rpm: Rpm, pair: Pair) -> Bool {
  claim result == not is_within_charging_limit(design, rpm, pair)

  id = limits.milliamps(design, pair.d)
  iq = limits.milliamps(design, pair.q)
  shaft = limits.field_speed(design, rpm) * iq * limits.torque_flux(design, pair.d)
  windings = limits.phase_resistance(design) * (id * id + iq * iq)
  3 * (shaft - windings) > 2 * limits.supply_voltage(design) * design.max_charge_amps().units
}

pub spec fn drawn_power(design: Design, rpm: Int, pair: Pair) -> Int {
  limits.spec_power(design, rpm, pair.d, -pair.q)
}

pub spec fn squared_length(x: Int, y: Int) -> Int {
  opaque
  x * x + y * y
}

pub spec fn squared_voltage(design: Design, rpm: Int, pair: Pair) -> Int {
  squared_length(
    limits.spec_vd(design, rpm, pair.d, -pair.q),
    limits.spec_vq(design, rpm, pair.d, -pair.q),
  )
}
