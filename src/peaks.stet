// Checks, in exact integers, that no permitted pair makes more torque than a given one. It shares
// nothing with the search, and usually needs only the few dozen lines around that pair.
import ./convexity
import ./design { Design, Rpm, max_current_steps }
import ./limits { DSteps, Demand, Pair, is_usable, is_within_limits, spec_torque }

pub spec fn is_strongest(design: Design, rpm: Int, pair: Pair) -> Bool {
  opaque
  is_usable(design, rpm, pair) and every other: Pair {
    if is_within_limits(design, rpm, other) {
      spec_torque(design, other) <= spec_torque(design, pair)
    }
  }
}

pub fn passes_check(design: Design, rpm: Rpm, pair: Pair) -> Bool {
  claim result == is_strongest(design, rpm, pair)

  if not limits.permits(design, rpm, pair) { return false }
  peak = pair.q * limits.torque_flux(design, pair.d)
  proof limits.demand_orders_torque(design, Pair { d: 0, q: 0 }, pair)
  prove every other: Pair {
    beats(design, rpm, other, peak)
      == (is_within_limits(design, rpm, other)
        and spec_torque(design, other) > spec_torque(design, pair))
  } by {
    limits.demand_orders_torque(design, other, pair)
  }

  peak >= 0
    and is_unbeaten(design, rpm, pair, peak, :lower)
    and is_unbeaten(design, rpm, pair, peak, :higher)
}

spec fn beats(design: Design, rpm: Int, rival: Pair, peak: Int) -> Bool {
  opaque
  is_within_limits(design, rpm, rival) and limits.demand_met(design, rival) > peak
}

type Side = lower | higher

spec fn lines_out(side: Side, from: Int, to: Int) -> Int {
  if side is :lower { from - to } else { to - from }
}

// Looks at the pair's own line, and those on one side of it.
inline fn is_unbeaten(design: Design, rpm: Rpm, pair: Pair, peak: Demand, side: Side) -> Bool {
  proved require is_within_limits(design, rpm, pair), peak == limits.demand_met(design, pair)
  claim result == every rival: Pair {
    if lines_out(side, pair.d, rival.d) >= 0 { not beats(design, rpm, rival, peak) }
  }

  var d: Int = pair.d
  while -max_current_steps <= d <= max_current_steps {
    invariant lines_out(side, pair.d, d) >= 0
    invariant every rival: Pair {
      if 0 <= lines_out(side, pair.d, rival.d) < lines_out(side, pair.d, d) {
        not beats(design, rpm, rival, peak)
      }
    }

    level = highest_within(design, d, peak)
    if not limits.permits(design, rpm, level) {
      proof nothing_beats_beyond(design, rpm, pair, peak, level, side)
      return true
    }

    if limits.torque_flux(design, d) > 0 and level.q < max_current_steps {
      above = Pair { d, q: level.q + 1 }
      if limits.permits(design, rpm, above) {
        prove beats(design, rpm, above, peak)
        return false
      }
    }

    proof nothing_beats_on_line(design, rpm, peak, level)
    d += if side is :lower { -1 } else { 1 }
  }

  true
}

// It's the highest pair on its line that doesn't beat the peak, or the lowest on a line that makes
// no torque.
spec fn is_level(design: Design, pair: Pair, peak: Int) -> Bool {
  flux = limits.torque_flux(design, pair.d)
  if flux > 0 {
    pair.q * flux <= peak and (pair.q == max_current_steps or (pair.q + 1) * flux > peak)
  } else {
    pair.q == 0
  }
}

inline fn highest_within(design: Design, d: DSteps, peak: Demand) -> Pair {
  claim result.d == d and is_level(design, result, peak)

  flux = limits.torque_flux(design, d)
  Pair { d, q: if flux > 0 { min(peak / flux, max_current_steps) } else { 0 } }
}

proof fn nothing_beats_beyond(
  design: Design,
  rpm: Rpm,
  pair: Pair,
  peak: Demand,
  level: Pair,
  side: Side,
) {
  require is_within_limits(design, rpm, pair), peak == limits.demand_met(design, pair)
  require is_level(design, level, peak), not is_within_limits(design, rpm, level)
  require lines_out(side, pair.d, level.d) >= 0
  claim every rival: Pair {
    if lines_out(side, level.d, rival.d) >= 0 { not beats(design, rpm, rival, peak) }
  } by {
    if beats(design, rpm, rival, peak) {
      convexity.between_is_permitted(design, rpm, pair, level, rival)
    }
  }
}

proof fn nothing_beats_on_line(design: Design, rpm: Rpm, peak: Demand, level: Pair) {
  require is_level(design, level, peak)
  require if limits.torque_flux(design, level.d) > 0 and level.q < max_current_steps {
    not is_within_limits(design, rpm, Pair { d: level.d, q: level.q + 1 })
  }

  claim every rival: Pair {
    if rival.d == level.d { not beats(design, rpm, rival, peak) }
  } by {
    if beats(design, rpm, rival, peak) {
      flux = limits.torque_flux(design, level.d)
      prove rival.q * flux > peak
      prove rival.q > level.q
      convexity.between_is_permitted(design, rpm, rival, Pair { d: level.d, q: level.q + 1 }, rival)
    }
  }
}
