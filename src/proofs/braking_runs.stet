// Why a line has just one span of each kind. Nothing here runs.
part of braking_runs

proof fn parabola_falls(bend: Int, pull: Int, from: Int, q: Int, nearest: Int) {
  require bend > 0, (2 * nearest - 1) * bend <= 2 * pull <= (2 * nearest + 1) * bend
  require is_between(from, q, nearest)
  claim parabola(bend, pull, q) <= parabola(bend, pull, from)

  if from < q {
    mul_monotonic(from + q, 2 * nearest - 1, bend)
    mul_nonnegative(q - from, 2 * pull - (from + q) * bend)
  } else if from > q {
    mul_monotonic(2 * nearest + 1, from + q, bend)
    mul_nonnegative(from - q, (from + q) * bend - 2 * pull)
  }
}

proof fn voltage_is_a_parabola(design: Design, rpm: Int, pair: Pair, bend: Int, pull: Int) {
  spec resistance = limits.spec_resistance(design)
  spec speed = limits.spec_speed(design, rpm)
  spec reactance = speed * design.motor.q_inductance_microhenries.units

  require bend == (resistance * resistance + reactance * reactance) * design.axes.step_amps.units
  require pull == resistance * speed * limits.torque_flux(design, pair.d)

  claim squared_voltage(design, rpm, pair)
    == squared_voltage(design, rpm, Pair { d: pair.d, q: 0 })
      + design.axes.step_amps.units * parabola(bend, pull, pair.q)

  step = design.axes.step_amps.units
  x = limits.spec_vd(design, rpm, pair.d, 0)
  y = limits.spec_vq(design, rpm, pair.d, 0)
  prove limits.spec_vd(design, rpm, pair.d, -pair.q) == x + reactance * step * pair.q
  prove limits.spec_vq(design, rpm, pair.d, -pair.q) == y - resistance * step * pair.q
  prove pull == y * resistance - x * reactance
  length_is_a_parabola(x, y, resistance, reactance, step, pair.q, bend, pull)
}

proof fn length_is_a_parabola(
  x: Int,
  y: Int,
  r: Int,
  reactance: Int,
  step: Int,
  q: Int,
  bend: Int,
  pull: Int,
) {
  require bend == (r * r + reactance * reactance) * step, pull == y * r - x * reactance
  claim braking_limits.squared_length(x + reactance * step * q, y - r * step * q)
    == braking_limits.squared_length(x, y) + step * parabola(bend, pull, q)
}

proof fn power_is_a_parabola(design: Design, rpm: Int, pair: Pair, bend: Int, pull: Int) {
  require bend == 2 * limits.spec_resistance(design) * design.axes.step_amps.units
  require pull == limits.spec_speed(design, rpm) * limits.torque_flux(design, pair.d)
  claim 2 * drawn_power(design, rpm, pair)
    == 2 * drawn_power(design, rpm, Pair { d: pair.d, q: 0 })
      + 3 * design.axes.step_amps.units * parabola(bend, pull, pair.q)

  braking_limits.power_multiplies_out(design, rpm, pair)
  braking_limits.power_multiplies_out(design, rpm, Pair { d: pair.d, q: 0 })
}

proof fn less_is_easier_at_rest(design: Design, d: DSteps, q: QSteps, more: QSteps) {
  require q <= more, is_within(design, 0, d, more)
  claim is_within(design, 0, d, q)

  step = design.axes.step_amps.units
  resistance = limits.spec_resistance(design)
  braking_limits.power_multiplies_out(design, 0, Pair { d, q })
  braking_limits.power_multiplies_out(design, 0, Pair { d, q: more })
  prove (q * step) * (q * step) <= (more * step) * (more * step)
  mul_monotonic((q * step) * (q * step), (more * step) * (more * step), resistance)
  mul_monotonic((q * step) * (q * step), (more * step) * (more * step), resistance * resistance)
}

// A pair that's within the limits at rest can only break the voltage's at speed.
proof fn lower_voltage_is_safe(design: Design, rpm: Rpm, d: DSteps, from: QSteps, q: QSteps) {
  require limits.torque_flux(design, d) > 0,
    is_within(design, 0, d, q),
    is_within(design, rpm, d, from)
  require squared_voltage(design, rpm, Pair { d, q })
    <= squared_voltage(design, rpm, Pair { d, q: from })
  claim is_within(design, rpm, d, q)

  braking_limits.slower_draws_more(design, rpm, 0, Pair { d, q })
}

proof fn is_on_the_grid(design: Design, rpm: Rpm, pair: Pair) {
  require is_useful(design, rpm, pair)
  claim -(design.motor.max_amps.units / design.axes.step_amps.units) <= pair.d <= 0

  braking_limits.ends_decide(design, rpm, pair)
  id = pair.d * design.axes.step_amps.units
  prove id * id <= design.motor.max_amps.units * design.motor.max_amps.units
  prove -id <= design.motor.max_amps.units
}
