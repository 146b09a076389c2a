// Why the speeds between rest and a row's need no test. Nothing here runs.
part of braking_limits

pub proof fn power_multiplies_out(design: Design, rpm: Int, pair: Pair) {
  spec id = pair.d * design.axes.step_amps.units
  spec iq = pair.q * design.axes.step_amps.units
  claim drawn_power(design, rpm, pair)
    == 3 * (
      limits.spec_resistance(design) * (id * id + iq * iq)
        - limits.spec_speed(design, rpm) * iq * limits.torque_flux(design, pair.d)
    )
}

pub proof fn slower_draws_more(design: Design, rpm: Int, slower: Int, pair: Pair) {
  require slower <= rpm, limits.demand_met(design, pair) >= 0
  claim drawn_power(design, rpm, pair) <= drawn_power(design, slower, pair)

  power_multiplies_out(design, rpm, pair)
  drag = design.axes.step_amps.units * limits.demand_met(design, pair)
  mul_monotonic(limits.spec_speed(design, slower), limits.spec_speed(design, rpm), drag)
}

// The voltage moves in a straight line as the speed rises, so it's largest at one end.
proof fn length_is_largest_at_an_end(x: Int, y: Int, dx: Int, dy: Int, slow: Int, fast: Int) {
  require 0 <= slow <= fast
  claim squared_length(x + slow * dx, y + slow * dy)
    <= max(squared_length(x, y), squared_length(x + fast * dx, y + fast * dy))

  bend = dx * dx + dy * dy
  start = 2 * (x * dx + y * dy)
  mul_monotonic(slow, fast, bend)
  if start + slow * bend <= 0 {
    mul_monotonic(start + slow * bend, 0, slow)
  } else {
    mul_monotonic(slow, fast, start + slow * bend)
    mul_monotonic(start + slow * bend, start + fast * bend, fast)
  }
}

proof fn voltage_is_largest_at_an_end(design: Design, rpm: Int, slower: Int, pair: Pair) {
  require 0 <= slower <= rpm
  claim squared_voltage(design, slower, pair)
    <= max(squared_voltage(design, 0, pair), squared_voltage(design, rpm, pair))

  x = limits.spec_vd(design, 0, pair.d, -pair.q)
  y = limits.spec_vq(design, 0, pair.d, -pair.q)
  dx = design.motor.q_inductance_microhenries.units * (pair.q * design.axes.step_amps.units)
  dy = limits.d_flux(design, pair.d)
  slow = limits.spec_speed(design, slower)
  fast = limits.spec_speed(design, rpm)
  length_is_largest_at_an_end(x, y, dx, dy, slow, fast)
}

proof fn speed_between_is_safe(design: Design, rpm: Int, slower: Int, pair: Pair) {
  require 0 <= slower <= rpm, limits.demand_met(design, pair) >= 0
  require limits.are_within_limits(design, 0, pair.d, -pair.q), keeps_four_limits(design, rpm, pair)
  claim keeps_four_limits(design, slower, pair)

  slower_draws_more(design, rpm, slower, pair)
  slower_draws_more(design, slower, 0, pair)
  voltage_is_largest_at_an_end(design, rpm, slower, pair)
}

pub proof fn ends_decide(design: Design, rpm: Int, pair: Pair) {
  require rpm >= 0
  claim spec_is_safe(design, rpm, pair)
    == (pair.d <= 0
      and limits.spec_torque(design, pair) >= 0
      and limits.are_within_limits(design, 0, pair.d, -pair.q)
      and keeps_four_limits(design, rpm, pair))

  limits.demand_orders_torque(design, Pair { d: 0, q: 0 }, pair)
  if spec_is_safe(design, rpm, pair) {
    prove keeps_four_limits(design, 0, pair) and keeps_four_limits(design, rpm, pair)
  } else if limits.demand_met(design, pair) >= 0
      and limits.are_within_limits(design, 0, pair.d, -pair.q)
      and keeps_four_limits(design, rpm, pair) {
    prove every slower in 0..=rpm { keeps_four_limits(design, slower, pair) } by {
      speed_between_is_safe(design, rpm, slower, pair)
    }
  }
}
