// Why a line has just one span of each kind. Nothing here runs.
part of braking_runs

proof fn voltage_is_a_parabola(design: Design, rpm: Int, pair: Pair, bend: Int, pull: Int) {
  spec resistance = limits.spec_resistance(design)
  spec speed = limits.spec_speed(design, rpm)
  spec reactance = speed * design.motor.q_inductance_microhenries.units

  require bend == (resistance * resistance + reactance * reactance) * design.axes.step_amps.units
  require pull == resistance * speed * limits.torque_flux(design, pair.d)

  claim squared_voltage(design, rpm, pair)
    == squared_voltage(design, rpm, Pair { d: pair.d, q: 0 })
      + design.axes.step_amps.units * parabola(bend, pull, pair.q)
}

proof fn less_is_easier_at_rest(design: Design, d: DSteps, q: QSteps, more: QSteps) {
  require q <= more, spec_keeps_three_limits(design, 0, d, more)
  claim spec_keeps_three_limits(design, 0, d, q)

  step = design.axes.step_amps.units
  resistance = limits.spec_resistance(design)
  braking_limits.power_multiplies_out(design, 0, Pair { d, q })
  braking_limits.power_multiplies_out(design, 0, Pair { d, q: more })
  prove (q * step) * (q * step) <= (more * step) * (more * step)
  mul_monotonic((q * step) * (q * step), (more * step) * (more * step), resistance)
  mul_monotonic((q * step) * (q * step), (more * step) * (more * step), resistance * resistance)
}

// A pair that's within the limits at rest can only break the voltage's at speed.
proof fn lower_voltage_is_safe(design: Design, rpm: Rpm, d: DSteps, from: QSteps, q: QSteps) {
  require limits.torque_flux(design, d) > 0,
    spec_keeps_three_limits(design, 0, d, q),
    spec_keeps_three_limits(design, rpm, d, from)
  require squared_voltage(design, rpm, Pair { d, q })
    <= squared_voltage(design, rpm, Pair { d, q: from })
  claim spec_keeps_three_limits(design, rpm, d, q)

  braking_limits.slower_draws_more(design, rpm, 0, Pair { d, q })
}

proof fn is_on_the_grid(design: Design, rpm: Rpm, pair: Pair) {
  require is_useful(design, rpm, pair)
  claim -(design.motor.max_amps.units / design.axes.step_amps.units) <= pair.d <= 0

  id = pair.d * design.axes.step_amps.units
  prove id * id <= design.motor.max_amps.units * design.motor.max_amps.units
  prove -id <= design.motor.max_amps.units
}
