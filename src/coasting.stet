// Decides whether any pair is permitted at a speed. If one is, so is a pair with no q current.
import ./bisect
import ./convexity
import ./design { Design, Rpm, max_current_steps }
import ./limits { DSteps, Pair, is_within_limits }

spec fn can_coast(design: Design, rpm: Int, d: DSteps) -> Bool {
  opaque
  is_within_limits(design, rpm, Pair { d, q: 0 })
}

// It's the largest d current, of either sign, that's permitted at rest.
pub spec fn is_reach(design: Design, reach: Int) -> Bool {
  reach >= 0 and every d: DSteps { can_coast(design, 0, d) == (-reach <= d <= reach) }
}

pub fn find_reach(design: Design) -> DSteps {
  claim is_reach(design, result)

  found =
    bisect.highest_passing(max_current_steps, d => limits.permits(design, 0, Pair { d, q: 0 }))
  reach = found else panic("no current at rest is always permitted")
  prove every d: DSteps { can_coast(design, 0, d) == (-reach <= d <= reach) } by {
    if -reach <= d <= reach {
      less_is_permitted_at_rest(design, d, reach)
    } else if can_coast(design, 0, d) {
      less_is_permitted_at_rest(design, reach + 1, d)
    }
  }

  reach
}

// Returns a d current that's permitted with no q current, or none if every pair that doesn't brake
// breaks a limit.
pub fn idle_line(design: Design, reach: DSteps, rpm: Rpm) -> DSteps? {
  proved require is_reach(design, reach)
  claim if result is some(d) { is_within_limits(design, rpm, Pair { d, q: 0 }) }
  claim (result is none) == not limits.can_make(design, rpm, 0)

  lowest = lowest_voltage_line(design, rpm)
  below = Int(lowest.clamp(-reach, 0))
  if limits.permits(design, rpm, Pair { d: below, q: 0 }) { return below }
  above = Int((lowest + 1).clamp(-reach, 0))
  if limits.permits(design, rpm, Pair { d: above, q: 0 }) { return above }

  prove every pair: Pair { not limits.is_usable(design, rpm, pair) } by {
    if limits.is_usable(design, rpm, pair) {
      usable_line_coasts(design, rpm, pair)
      if pair.d <= lowest {
        downhill_coasts(design, rpm, pair.d, below)
      } else {
        downhill_coasts(design, rpm, pair.d, above)
      }
    }
  }

  none
}

// With no q current, the squared voltage is a parabola in d. Its slope is in proportion to this.
spec fn voltage_slope(design: Design, rpm: Int, d: Int) -> Int {
  opaque
  resistance = limits.spec_resistance(design)
  speed = limits.spec_speed(design, rpm)
  reactance = speed * design.motor.d_inductance_microhenries.units
  (resistance * resistance + reactance * reactance) * design.axes.step_amps.units * d
    + reactance * speed * limits.d_flux(design, 0)
}

// The bottom of that parabola, rounded down.
fn lowest_voltage_line(design: Design, rpm: Rpm) -> i128 {
  claim result <= 0
  claim every d: DSteps {
    if d <= result { voltage_slope(design, rpm, d) <= 0 }
  }

  claim every d: DSteps {
    if d > result or d == 0 { voltage_slope(design, rpm, d) >= 0 }
  }

  claim never panics

  resistance = limits.phase_resistance(design)
  speed = limits.field_speed(design, rpm)
  reactance = speed * design.motor.d_inductance_microhenries.units
  bend = (resistance * resistance + reactance * reactance) * design.axes.step_amps.units
  start = reactance * speed * limits.d_flux(design, 0)
  lowest = (-start).floor_div(bend)
  prove resistance == limits.spec_resistance(design) and speed == limits.spec_speed(design, rpm)
  prove every d: DSteps { voltage_slope(design, rpm, d) == bend * d + start }
  prove every d: DSteps { (d <= lowest) == (bend * d + start <= 0) } by {
    if d <= lowest { mul_monotonic(d, lowest, bend) } else { mul_monotonic(lowest + 1, d, bend) }
  }

  lowest
}

proof fn less_is_permitted_at_rest(design: Design, d: DSteps, more: DSteps) {
  require d.abs() <= more.abs(), can_coast(design, 0, more)
  claim can_coast(design, 0, d)

  convexity.between_is_permitted(
    design,
    0,
    Pair { d: -more, q: 0 },
    Pair { d, q: 0 },
    Pair { d: more, q: 0 },
  )
}

proof fn usable_line_coasts(design: Design, rpm: Rpm, pair: Pair) {
  require limits.is_usable(design, rpm, pair)
  claim can_coast(design, rpm, pair.d) and can_coast(design, 0, pair.d)

  idle = Pair { d: pair.d, q: 0 }
  limits.demand_orders_torque(design, idle, pair)
  convexity.between_is_permitted(design, rpm, pair, idle, pair)
  limits.slower_is_safe(design, rpm, 0, idle)
}

// With no q current, only the voltage depends on the speed.
proof fn downhill_coasts(design: Design, rpm: Rpm, from: DSteps, to: DSteps) {
  require can_coast(design, rpm, from), can_coast(design, 0, to)
  require (from <= to and voltage_slope(design, rpm, to) <= 0)
    or (from >= to and voltage_slope(design, rpm, to) >= 0)
  claim can_coast(design, rpm, to)

  step = design.axes.step_amps.units
  voltage_falls(
    limits.spec_resistance(design),
    limits.spec_speed(design, rpm),
    limits.d_flux(design, 0),
    design.motor.d_inductance_microhenries.units,
    from * step,
    to * step,
    voltage_slope(design, rpm, to),
  )
}

spec fn squared_voltage(r: Int, speed: Int, magnet: Int, ld: Int, id: Int) -> Int {
  vq = speed * (magnet + ld * id)
  (r * id) * (r * id) + vq * vq
}

proof fn voltage_falls(r: Int, speed: Int, magnet: Int, ld: Int, from: Int, to: Int, slope: Int) {
  require slope == (r * r + speed * ld * speed * ld) * to + speed * ld * speed * magnet
  require (from <= to and slope <= 0) or (from >= to and slope >= 0)
  claim squared_voltage(r, speed, magnet, ld, to) <= squared_voltage(r, speed, magnet, ld, from)

  prove (from - to) * slope >= 0
  prove squared_voltage(r, speed, 0, ld, from - to) >= 0
}
