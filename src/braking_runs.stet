// Lists every pair that may brake at a speed, in exact integers.
//
// The drive's search can stop early because its permitted pairs have no gaps. These do. Along a
// line, braking lowers the voltage before it raises it, so a gentle pair may be over the limit
// where a harder one isn't. The power that's returned rises, and then falls as the windings burn
// more. So a line has one span of q that keeps the three limits, and one that overcharges, which
// may cut the first in two.
import ./bisect
import ./braking_limits { is_permitted, keeps_three_limits, overcharges }
import ./design { Design, Rpm, max_current_steps }
import ./limits { DSteps, Pair, QSteps }

// The pairs on one line, from one size of q to another.
pub data Run { d: DSteps, low: QSteps, high: QSteps }

pub spec fn Run.has(self, pair: Pair) -> Bool { pair.d == @d and @low <= pair.q <= @high }

// On a line that makes no torque, q current would only waste power.
pub spec fn is_useful(design: Design, rpm: Int, pair: Pair) -> Bool {
  opaque
  is_permitted(design, rpm, pair) and (pair.q == 0 or limits.torque_flux(design, pair.d) > 0)
}

pub spec fn is_complete(design: Design, rpm: Int, runs: [Run]) -> Bool {
  every pair: Pair {
    if is_useful(design, rpm, pair) {
      any run in runs { run.has(pair) }
    }
  }
}

// The runs are in order from a d current of zero downward.
pub fn find(design: Design, rpm: Rpm) -> List<Run> {
  claim is_complete(design, rpm, result)

  var runs = List<Run>(), line = Line {}
  for depth in 0..=design.motor.max_amps.units / design.axes.step_amps.units {
    line = measure_line(design, rpm, -depth, line)
    (within, over) = (line.within_limits, line.overcharging)
    add_run(edit runs, -depth, within.low, min(within.high, over.low - 1))
    add_run(edit runs, -depth, max(within.low, over.high + 1), within.high)
  }

  runs
}

fn add_run(edit runs: List<Run>, d: DSteps, low: Int, high: Int) {
  if low <= high { runs.push(Run { d, low, high }) }
}

// Sizes of q, with both ends included.
data Span { low: Int, high: Int }

const empty = Span { low: 0, high: -1 }

data Line { top: Int = 0, within_limits: Span = empty, overcharging: Span = empty }

// Each boundary is usually within a step of the last line's, so its search starts there.
fn measure_line(design: Design, rpm: Rpm, d: DSteps, last: Line) -> Line {
  most = if limits.torque_flux(design, d) > 0 { max_current_steps } else { 0 }
  top = bisect.highest_passing_near(last.top, most, q => keeps_three_limits(design, 0, Pair {
    d,
    q,
  })) else return Line {}

  Line {
    top,
    within_limits: span_around(
      lowest_voltage_q(design, rpm, d, top),
      top,
      last.within_limits,
      q => keeps_three_limits(design, rpm, Pair { d, q }),
    ),
    overcharging: span_around(
      most_charging_q(design, rpm, d, top),
      top,
      last.overcharging,
      q => overcharges(design, rpm, Pair { d, q }),
    ),
  }
}

// Finds where something holds, from 0 to `top`. If it holds anywhere, it has to hold all the way
// from there to `center`.
fn span_around(center: QSteps, top: QSteps, guess: Span, holds: fn(Int) -> Bool) -> Span {
  if not holds(center) { return empty }
  below = bisect.highest_passing_near(guess.low - 1, center, q => not holds(q))
  high = bisect.highest_passing_near(guess.high, top, q => q <= center or holds(q))
  Span { low: (below else -1) + 1, high: high else panic("it holds at the center") }
}

fn lowest_voltage_q(design: Design, rpm: Rpm, d: DSteps, top: QSteps) -> QSteps {
  resistance = limits.phase_resistance(design)
  speed = limits.field_speed(design, rpm)
  reactance = speed * design.motor.q_inductance_microhenries.units
  bend = (resistance * resistance + reactance * reactance) * design.axes.step_amps.units
  lowest_point(bend, resistance * speed * limits.torque_flux(design, d), top)
}

fn most_charging_q(design: Design, rpm: Rpm, d: DSteps, top: QSteps) -> QSteps {
  bend = 2 * limits.phase_resistance(design) * design.axes.step_amps.units
  lowest_point(bend, limits.field_speed(design, rpm) * limits.torque_flux(design, d), top)
}

// The q from 0 to `top` where the parabola `bend * q^2 - 2 * pull * q` is lowest.
fn lowest_point(bend: i128, pull: i128, top: QSteps) -> QSteps {
  require bend > 0

  Int((pull + bend / 2).floor_div(bend).clamp(0, top))
}
