// Lists every pair that may brake at a speed, in exact integers.
//
// The drive's search can stop early because its permitted pairs have no gaps. These do. Along a
// line, braking lowers the voltage before it raises it, so a gentle pair may be over the limit
// where a harder one isn't. The power that's returned rises, and then falls as the windings burn
// more. So a line has one span of q that keeps the three limits, and one that overcharges, which
// may cut the first in two. Heat only grows along a line, so a cap on it just ends the line sooner.
part proofs/braking_runs

import ./bisect
import ./braking_limits {
  drawn_power, is_permitted, keeps_three_limits, overcharges, squared_voltage,
}
import ./design { Design, Rpm, max_current_steps }
import ./heat { is_within_cap, overheats }
import ./limits { DSteps, Pair, QSteps }

// The pairs on one line, from one size of q to another.
pub data Run { d: DSteps, low: QSteps, high: QSteps }

pub spec fn Run.has(self, pair: Pair) -> Bool { pair.d == @d and @low <= pair.q <= @high }

// On a line that makes no torque, q current would only waste power.
pub spec fn is_useful(design: Design, rpm: Int, pair: Pair) -> Bool {
  opaque
  is_permitted(design, rpm, pair) and (pair.q == 0 or limits.torque_flux(design, pair.d) > 0)
}

pub spec fn is_listed(runs: [Run], pair: Pair) -> Bool {
  any run in runs { run.has(pair) }
}

pub spec fn is_complete(design: Design, rpm: Int, runs: [Run]) -> Bool {
  every pair: Pair {
    if is_useful(design, rpm, pair) { is_listed(runs, pair) }
  }
}

// The runs are in order from a d current of zero downward.
pub fn find(design: Design, rpm: Rpm) -> List<Run> {
  claim is_complete(design, rpm, result)

  var runs = List<Run>(), line = Line {}
  line_count = design.motor.max_amps.units / design.axes.step_amps.units + 1
  for depth in 0..line_count {
    invariant every pair: Pair {
      if is_useful(design, rpm, pair) and -depth < pair.d <= 0 { is_listed(runs, pair) }
    }

    line = measure_line(design, rpm, -depth, line)
    (within, over) = (line.within_limits, line.overcharging)
    add_run(edit runs, -depth, within.low, min(within.high, over.low - 1))
    add_run(edit runs, -depth, max(within.low, over.high + 1), within.high)
  }

  prove every pair: Pair {
    if is_useful(design, rpm, pair) { -line_count < pair.d <= 0 }
  } by {
    is_on_the_grid(design, rpm, pair)
  }

  runs
}

fn add_run(edit runs: List<Run>, d: DSteps, low: Int, high: Int) {
  claim every pair: Pair {
    if is_listed(old runs, pair) or (pair.d == d and low <= pair.q <= high) {
      is_listed(runs, pair)
    }
  }

  if low <= high { runs.push(Run { d, low, high }) }
}

// Sizes of q, with both ends included.
data Span { low: Int, high: Int }

spec fn Span.has(self, q: Int) -> Bool { @low <= q <= @high }

const empty = Span { low: 0, high: -1 }

data Line { top: Int = 0, within_limits: Span = empty, overcharging: Span = empty }

// Each boundary is usually within a step of the last line's, so its search starts there.
fn measure_line(design: Design, rpm: Rpm, d: DSteps, last: Line) -> Line {
  claim every pair: Pair {
    if pair.d == d and is_useful(design, rpm, pair) {
      result.within_limits.has(pair.q) and not result.overcharging.has(pair.q)
    }
  }

  prove every pair: Pair {
    if is_useful(design, rpm, pair) {
      spec_keeps_three_limits(design, 0, pair.d, pair.q)
        and spec_keeps_three_limits(design, rpm, pair.d, pair.q)
        and (pair.q == 0 or limits.torque_flux(design, pair.d) > 0)
        and not overcharges(design, rpm, pair)
        and is_within_cap(design, pair)
    }
  } by {
    braking_limits.ends_decide(design, rpm, pair)
  }

  top = top_at_rest(design, d, last.top) else return Line {}
  Line {
    top,
    within_limits: span_within_limits(design, rpm, d, top, last.within_limits),
    overcharging: span_overcharging(design, rpm, d, top, last.overcharging),
  }
}

spec fn spec_keeps_three_limits(design: Design, rpm: Int, d: DSteps, q: Int) -> Bool {
  opaque
  limits.are_within_limits(design, rpm, d, -q)
}

// The most q that's of use, within the cap and within the limits at rest, or none if even the d
// current is too much.
fn top_at_rest(design: Design, d: DSteps, guess: Int) -> QSteps? {
  claim if result is some(top) { spec_keeps_three_limits(design, 0, d, top) }
  claim every q: QSteps {
    if spec_keeps_three_limits(design, 0, d, q)
        and is_within_cap(design, Pair { d, q })
        and (q == 0 or limits.torque_flux(design, d) > 0) {
      result is some(top) and q <= top
    }
  }

  claim if result is some(top) { top == 0 or limits.torque_flux(design, d) > 0 }

  most = if limits.torque_flux(design, d) > 0 { max_current_steps } else { 0 }
  found = bisect.highest_passing_near(guess, most, q => {
    not overheats(design, Pair { d, q }) and keeps_three_limits(design, 0, Pair { d, q })
  })

  prove every q in 0..=most {
    if spec_keeps_three_limits(design, 0, d, q) and is_within_cap(design, Pair { d, q }) {
      q <= (found else -1)
    }
  } by {
    if q > (found else -1) {
      less_is_easier_at_rest(design, d, (found else -1) + 1, q)
      heat.less_q_is_cooler(design, d, (found else -1) + 1, q)
    }
  }

  try found
}

fn span_within_limits(design: Design, rpm: Rpm, d: DSteps, top: QSteps, guess: Span) -> Span {
  proved require spec_keeps_three_limits(design, 0, d, top),
    top == 0 or limits.torque_flux(design, d) > 0
  claim every q in 0..=top { result.has(q) == spec_keeps_three_limits(design, rpm, d, q) }

  center = lowest_voltage_q(design, rpm, d, top)
  prove every from in 0..=top {
    every q in 0..=top {
      if spec_keeps_three_limits(design, rpm, d, from) and is_between(from, q, center) {
        spec_keeps_three_limits(design, rpm, d, q)
      }
    }
  } by {
    if from != q and spec_keeps_three_limits(design, rpm, d, from) and is_between(from, q, center) {
      less_is_easier_at_rest(design, d, q, top)
      lower_voltage_is_safe(design, rpm, d, from, q)
    }
  }

  span_around(center, top, guess, q => keeps_three_limits(design, rpm, Pair { d, q }))
}

fn span_overcharging(design: Design, rpm: Rpm, d: DSteps, top: QSteps, guess: Span) -> Span {
  claim every q in 0..=top { result.has(q) == overcharges(design, rpm, Pair { d, q }) }

  center = most_charging_q(design, rpm, d, top)
  span_around(center, top, guess, q => overcharges(design, rpm, Pair { d, q }))
}

spec fn is_between(from: Int, q: Int, to: Int) -> Bool { from <= q <= to or to <= q <= from }

// Finds where something holds, from 0 to `top`. If it holds anywhere, it has to hold all the way
// from there to `center`.
fn span_around(center: QSteps, top: QSteps, guess: Span, holds: fn(Int) -> Bool) -> Span {
  proved require center <= top
  proved require every from in 0..=top {
    every q in 0..=top {
      if holds(from) and is_between(from, q, center) { holds(q) }
    }
  }

  claim every q in 0..=top { result.has(q) == holds(q) }

  if not holds(center) { return empty }
  below = bisect.highest_passing_near(guess.low - 1, center, q => not holds(q))
  high = bisect.highest_passing_near(guess.high, top, q => q <= center or holds(q))
  Span { low: (below else -1) + 1, high: high else panic("it holds at the center") }
}

fn lowest_voltage_q(design: Design, rpm: Rpm, d: DSteps, top: QSteps) -> QSteps {
  claim result <= top
  claim every from in 0..=top {
    every q in 0..=top {
      if is_between(from, q, result) {
        squared_voltage(design, rpm, Pair { d, q })
          <= squared_voltage(design, rpm, Pair { d, q: from })
      }
    }
  }

  resistance = limits.phase_resistance(design)
  speed = limits.field_speed(design, rpm)
  reactance = speed * design.motor.q_inductance_microhenries.units
  bend = (resistance * resistance + reactance * reactance) * design.axes.step_amps.units
  pull = resistance * speed * limits.torque_flux(design, d)
  prove every q in 0..=top {
    squared_voltage(design, rpm, Pair { d, q })
      == squared_voltage(design, rpm, Pair { d, q: 0 })
        + design.axes.step_amps.units * parabola(bend, pull, q)
  } by {
    voltage_is_a_parabola(design, rpm, Pair { d, q }, bend, pull)
  }

  lowest_point(bend, pull, top)
}

fn most_charging_q(design: Design, rpm: Rpm, d: DSteps, top: QSteps) -> QSteps {
  claim result <= top
  claim every from in 0..=top {
    every q in 0..=top {
      if is_between(from, q, result) {
        drawn_power(design, rpm, Pair { d, q }) <= drawn_power(design, rpm, Pair { d, q: from })
      }
    }
  }

  bend = 2 * limits.phase_resistance(design) * design.axes.step_amps.units
  pull = limits.field_speed(design, rpm) * limits.torque_flux(design, d)
  prove every q in 0..=top {
    2 * drawn_power(design, rpm, Pair { d, q })
      == 2 * drawn_power(design, rpm, Pair { d, q: 0 })
        + 3 * design.axes.step_amps.units * parabola(bend, pull, q)
  }

  lowest_point(bend, pull, top)
}

spec fn parabola(bend: Int, pull: Int, q: Int) -> Int {
  opaque
  bend * q * q - 2 * pull * q
}

// The q from 0 to `top` where the parabola is lowest.
fn lowest_point(bend: i128, pull: i128, top: QSteps) -> QSteps {
  require bend > 0
  claim result <= top
  claim every from in 0..=top {
    every q in 0..=top {
      if is_between(from, q, result) { parabola(bend, pull, q) <= parabola(bend, pull, from) }
    }
  }

  nearest = (pull + bend / 2).floor_div(bend)
  prove (2 * nearest - 1) * bend <= 2 * pull <= (2 * nearest + 1) * bend

  Int(nearest.clamp(0, top))
}
