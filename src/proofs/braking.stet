// Why a marked entry is the hardest braking that's weaker than its request. Nothing here runs.
part of braking

proof fn nothing_is_between(
  design: Design,
  rpm: Int,
  runs: [Run],
  best: Pair,
  demand: Int,
  wanted: Int,
) {
  spec hardest = limits.demand_met(design, best)

  require braking_runs.is_complete(design, rpm, runs), 0 <= hardest < demand
  require (demand - 1) * limits.torque_per_demand(design)
    < wanted
    <= demand * limits.torque_per_demand(design)
  require every run in runs { is_outside(design, run, hardest, demand) }

  claim is_fallback(design, rpm, best, wanted)

  limits.demand_orders_torque(design, best, best)
  mul_monotonic(hardest, demand - 1, limits.torque_per_demand(design))
  prove every other: Pair {
    if is_permitted(design, rpm, other) {
      spec_torque(design, other) <= spec_torque(design, best)
        or (spec_torque(design, other) >= wanted and not meets(design, other, wanted))
    }
  } by {
    flux = limits.torque_flux(design, other.d)
    if other.q > 0 and flux > 0 {
      prove every run in runs {
        if run.has(other) { other.q * flux <= hardest or (other.q - 1) * flux >= demand }
      } by {
        mul_monotonic(other.q, run.high, flux)
        mul_monotonic(run.low - 1, other.q - 1, flux)
      }

      if other.q * flux > hardest { is_too_hard(design, other, demand, wanted) }
    }
  }
}

proof fn is_too_hard(design: Design, pair: Pair, demand: Int, wanted: Int) {
  spec flux = limits.torque_flux(design, pair.d)

  require pair.q > 0, flux > 0, (pair.q - 1) * flux >= demand
  require wanted <= demand * limits.torque_per_demand(design)

  claim spec_torque(design, pair) >= wanted and not meets(design, pair, wanted)
}

// A pair that met the lesser request would meet the greater too, or be a better fallback for it.
proof fn fallback_serves_less(design: Design, rpm: Int, pair: Pair, wanted: Int, less: Int) {
  require is_fallback(design, rpm, pair, wanted), spec_torque(design, pair) < less <= wanted
  claim is_fallback(design, rpm, pair, less)
}
