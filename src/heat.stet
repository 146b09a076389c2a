// A pair's heat, and its test against the design's cap, in exact integers. Heat is the copper loss,
// which is 3/2 * R * (id^2 + iq^2) at any speed.
part proofs/heat

import ./design { Design }
import ./limits { DSteps, Pair, QSteps }

// At rest, all the power that a pair draws heats the windings. So the claims take heat from the
// motor's equations, and not from the sum below that they check.
pub spec fn spec_heat(design: Design, pair: Pair) -> Int {
  limits.spec_power(design, 0, pair.d, -pair.q)
}

// Heat may equal the cap, and a design may have none.
pub spec fn is_within_cap(design: Design, pair: Pair) -> Bool {
  opaque
  section = design.braking else return true
  cap = section.max_winding_watts else return true
  spec_heat(design, pair) <= limits.spec_watts(cap)
}

pub spec fn burns_at_most(design: Design, pair: Pair, watts: Int) -> Bool {
  opaque
  spec_heat(design, pair) <= watts * limits.spec_watts(1)
}

// The code counts heat in halves of a picowatt, which absorbs the 3/2.
const milliwatt = 2_000_000_000
const watt = 1_000 * milliwatt

// It's in squared steps. Of two pairs, the one with more of it is the hotter.
pub inline fn squared_current(pair: Pair) -> Int { pair.d * pair.d + pair.q * pair.q }

inline fn heat_of(design: Design, squared_steps: Int) -> i128 {
  step = design.axes.step_amps.units
  i128(3 * design.motor.resistance_milliohms.units * step * step) * squared_steps
}

pub inline fn overheats(design: Design, pair: Pair) -> Bool {
  claim result == not is_within_cap(design, pair)

  cap = design.max_winding_watts() else return false
  proof units_agree(design, pair)
  heat_of(design, squared_current(pair)) > cap.units * milliwatt
}

// The heat of any pair that has this squared current.
pub fn watts_rounded_up(design: Design, squared_steps: Int) -> Int {
  require squared_steps >= 0
  claim every pair: Pair {
    if squared_current(pair) <= squared_steps { burns_at_most(design, pair, result) }
  }

  claim every pair: Pair {
    if squared_current(pair) == squared_steps { not burns_at_most(design, pair, result - 1) }
  }

  watts = Int((heat_of(design, squared_steps) + watt - 1) / watt)
  prove every pair: Pair {
    (if squared_current(pair) <= squared_steps { burns_at_most(design, pair, watts) })
      and (if squared_current(pair) == squared_steps { not burns_at_most(design, pair, watts - 1) })
  }

  watts
}
