// Why the code's heat is the equations', and grows with each current. Nothing here runs.
part of heat

// The motor's equations count power in a finer unit than the code counts heat.
proof fn units_agree(design: Design, pair: Pair) {
  claim spec_heat(design, pair) * watt
    == heat_of(design, squared_current(pair)) * limits.spec_watts(1)
}

pub proof fn less_q_is_cooler(design: Design, d: DSteps, q: QSteps, more: QSteps) {
  require q <= more, is_within_cap(design, Pair { d, q: more })
  claim is_within_cap(design, Pair { d, q })

  step = design.axes.step_amps.units
  prove (q * step) * (q * step) <= (more * step) * (more * step)
}

pub proof fn more_d_is_hotter(design: Design, d: DSteps, more: DSteps) {
  require more <= d <= 0
  claim spec_heat(design, Pair { d: more, q: 0 }) >= spec_heat(design, Pair { d, q: 0 })

  step = design.axes.step_amps.units
  prove (d * step) * (d * step) <= (more * step) * (more * step)
}
