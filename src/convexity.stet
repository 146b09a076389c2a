// Why most of the grid can be skipped, in exact arithmetic. Nothing here runs.
//
// The loss and what each limit restricts are all *costs*: sums of the squared current, the squared
// flux and the demand that's met, with no negative weight. A point that's between two pairs in d,
// and is no stronger than either, costs no more than the dearer of them.
import ./design { Design }
import ./limits { DSteps, Pair, demand_met, torque_flux }

// Like a pair, but its q current is the fraction `q / per`.
pub spec data Point { d: DSteps, q: Int, per: Int }

pub spec data Weights { current: Int, flux: Int, demand: Int }

spec fn is_cost(weights: Weights) -> Bool {
  weights.current >= 0 and weights.flux >= 0 and weights.demand >= 0
}

// The same currents, with q written as a fraction over `per`.
spec fn scaled(pair: Pair, per: Int) -> Point { Point { d: pair.d, q: pair.q * per, per } }

spec fn square(n: Int) -> Int { n * n }

// These three, and so a cost, are multiplied by the square of `per`.
spec fn current_part(point: Point) -> Int { square(point.per * point.d) + square(point.q) }

spec fn flux_part(design: Design, point: Point) -> Int {
  square(point.per * limits.d_flux(design, point.d)) + square(q_flux_per_step(design) * point.q)
}

spec fn demand_part(design: Design, point: Point) -> Int {
  point.per * point.q * torque_flux(design, point.d)
}

spec fn q_flux_per_step(design: Design) -> Int {
  design.motor.q_inductance_microhenries.units * design.axes.step_amps.units
}

spec fn cost(design: Design, weights: Weights, point: Point) -> Int {
  opaque
  weights.current * current_part(point)
    + weights.flux * flux_part(design, point)
    + weights.demand * demand_part(design, point)
}

// `middle` is at most the mean of `left` and `right`, which have the shares `a` and `b`.
spec fn is_under_chord(a: Int, b: Int, left: Int, middle: Int, right: Int) -> Bool {
  (a + b) * middle <= a * left + b * right
}

proof fn square_is_convex(a: Int, b: Int, left: Int, middle: Int, right: Int) {
  require a >= 0, b >= 0, is_under_chord(a, b, left, middle, right)
  require middle >= 0 or (a + b) * middle == a * left + b * right
  claim is_under_chord(a, b, square(left), square(middle), square(right))

  mul_nonnegative(a, square(left - middle))
  mul_nonnegative(b, square(right - middle))
}

// The curve of one torque is a hyperbola, and any stronger pair is above its tangent.
proof fn is_above_tangent(q: Int, flux: Int, other_q: Int, other_flux: Int) {
  require q > 0, flux > 0, other_q >= 0, q * flux <= other_q * other_flux
  claim 2 * q * flux <= other_q * flux + q * other_flux

  // The mean of the two terms is at least their geometric mean.
  prove square(other_q * flux - q * other_flux) >= 0
}

proof fn q_is_convex(
  a: Int,
  b: Int,
  left_q: Int,
  q: Int,
  right_q: Int,
  left_flux: Int,
  flux: Int,
  right_flux: Int,
) {
  require a >= 0, b >= 0, (a + b) * flux == a * left_flux + b * right_flux
  require left_q >= 0, right_q >= 0, q == 0 or (q > 0 and flux > 0)
  require q * flux <= left_q * left_flux, q * flux <= right_q * right_flux
  claim is_under_chord(a, b, left_q, q, right_q)

  if q > 0 {
    is_above_tangent(q, flux, left_q, left_flux)
    is_above_tangent(q, flux, right_q, right_flux)
  }
}

// The point is on a line from one pair's to the other's, doesn't brake, and is no stronger than
// either.
pub spec fn is_between(design: Design, left: Pair, point: Point, right: Pair) -> Bool {
  flux = torque_flux(design, point.d)
  (left.d <= point.d <= right.d or right.d <= point.d <= left.d)
    and point.per > 0
    and (point.q == 0 or (point.q > 0 and flux > 0))
    and point.q * flux <= point.per * demand_met(design, left)
    and point.q * flux <= point.per * demand_met(design, right)
}

proof fn parts_are_convex(design: Design, a: Int, b: Int, left: Pair, point: Point, right: Pair) {
  require a >= 0, b >= 0, (a + b) * point.d == a * left.d + b * right.d
  require is_between(design, left, point, right)

  spec from = scaled(left, point.per)
  spec to = scaled(right, point.per)
  claim is_under_chord(a, b, current_part(from), current_part(point), current_part(to))
  claim is_under_chord(
    a,
    b,
    flux_part(design, from),
    flux_part(design, point),
    flux_part(design, to),
  )
  claim is_under_chord(
    a,
    b,
    demand_part(design, from),
    demand_part(design, point),
    demand_part(design, to),
  )

  per = point.per
  fluxes_are_linear(design, a, b, left.d, point.d, right.d)
  q_is_convex(
    a,
    b,
    from.q,
    point.q,
    to.q,
    torque_flux(design, left.d),
    torque_flux(design, point.d),
    torque_flux(design, right.d),
  )
  square_is_convex(a, b, from.q, point.q, to.q)
  scaled_square_is_convex(a, b, from.q, point.q, to.q, q_flux_per_step(design))
  scaled_square_is_convex(a, b, left.d, point.d, right.d, per)
  scaled_square_is_convex(
    a,
    b,
    limits.d_flux(design, left.d),
    limits.d_flux(design, point.d),
    limits.d_flux(design, right.d),
    per,
  )
}

proof fn scaled_square_is_convex(a: Int, b: Int, left: Int, middle: Int, right: Int, scale: Int) {
  require a >= 0, b >= 0, scale >= 0, is_under_chord(a, b, left, middle, right)
  require middle >= 0 or (a + b) * middle == a * left + b * right
  claim is_under_chord(a, b, square(scale * left), square(scale * middle), square(scale * right))

  square_is_convex(a, b, scale * left, scale * middle, scale * right)
}

proof fn scaling_keeps_chord(a: Int, b: Int, left: Int, middle: Int, right: Int, scale: Int) {
  require scale >= 0, is_under_chord(a, b, left, middle, right)
  claim is_under_chord(a, b, scale * left, scale * middle, scale * right)
}

proof fn fluxes_are_linear(
  design: Design,
  a: Int,
  b: Int,
  left: DSteps,
  middle: DSteps,
  right: DSteps,
) {
  require (a + b) * middle == a * left + b * right
  claim (a + b) * limits.d_flux(design, middle)
    == a * limits.d_flux(design, left) + b * limits.d_flux(design, right)
  claim (a + b) * torque_flux(design, middle)
    == a * torque_flux(design, left) + b * torque_flux(design, right)
}

proof fn between_is_no_dearer(
  design: Design,
  weights: Weights,
  left: Pair,
  point: Point,
  right: Pair,
) {
  require is_cost(weights), is_between(design, left, point, right)

  spec from = scaled(left, point.per)
  spec to = scaled(right, point.per)
  claim cost(design, weights, point) <= max(cost(design, weights, from), cost(design, weights, to))

  a = if left.d == right.d { 1 } else { max(right.d - point.d, point.d - right.d) }
  b = max(point.d - left.d, left.d - point.d)
  parts_are_convex(design, a, b, left, point, right)
  scaling_keeps_chord(
    a,
    b,
    current_part(from),
    current_part(point),
    current_part(to),
    weights.current,
  )
  scaling_keeps_chord(
    a,
    b,
    flux_part(design, from),
    flux_part(design, point),
    flux_part(design, to),
    weights.flux,
  )
  scaling_keeps_chord(
    a,
    b,
    demand_part(design, from),
    demand_part(design, point),
    demand_part(design, to),
    weights.demand,
  )
  chord_is_under_an_end(
    a,
    b,
    cost(design, weights, from),
    cost(design, weights, point),
    cost(design, weights, to),
  )
}

proof fn chord_is_under_an_end(a: Int, b: Int, left: Int, middle: Int, right: Int) {
  require a >= 0, b >= 0, a + b > 0, is_under_chord(a, b, left, middle, right)
  claim middle <= max(left, right)
}

type Limit = current | voltage | power

// The limits of `limits.is_within_limits`, multiplied out.
spec fn weights_of(design: Design, rpm: Int, limit: Limit) -> Weights {
  step = design.axes.step_amps.units
  resistance = limits.spec_resistance(design)
  speed = limits.spec_speed(design, rpm)
  match limit {
    :current => Weights { current: square(step), flux: 0, demand: 0 }
    :voltage => Weights {
      current: 3 * square(resistance * step),
      flux: 3 * square(speed),
      demand: 6 * resistance * speed * step,
    }
    :power => Weights { current: 3 * resistance * square(step), flux: 0, demand: 3 * speed * step }
  }
}

spec fn ceiling(design: Design, limit: Limit) -> Int {
  match limit {
    :current => square(design.motor.max_amps.units)
    :voltage => square(limits.spec_supply(design))
    :power => 2 * limits.spec_supply(design) * design.battery.max_amps.units
  }
}

spec fn keeps(design: Design, rpm: Int, limit: Limit, point: Point) -> Bool {
  opaque
  cost(design, weights_of(design, rpm, limit), point) <= square(point.per) * ceiling(design, limit)
}

spec fn keeps_all(design: Design, rpm: Int, point: Point) -> Bool {
  keeps(design, rpm, :current, point)
    and keeps(design, rpm, :voltage, point)
    and keeps(design, rpm, :power, point)
}

proof fn limits_are_costs(design: Design, rpm: Int, pair: Pair) {
  claim limits.is_within_limits(design, rpm, pair) == keeps_all(design, rpm, scaled(pair, 1))

  id = pair.d * design.axes.step_amps.units
  iq = pair.q * design.axes.step_amps.units
  flux_d = design.motor.magnet_flux_milliwebers.units * 1_000_000
    + design.motor.d_inductance_microhenries.units * id
  flux_q = design.motor.q_inductance_microhenries.units * iq
  vd = limits.spec_resistance(design) * id - limits.spec_speed(design, rpm) * flux_q
  vq = limits.spec_resistance(design) * iq + limits.spec_speed(design, rpm) * flux_d
  point = scaled(pair, 1)
  prove cost(design, weights_of(design, rpm, :current), point) == id * id + iq * iq
  prove flux_part(design, point) == square(flux_d) + square(flux_q)
  prove design.axes.step_amps.units * demand_part(design, point) == flux_d * iq - flux_q * id
  voltage_multiplies_out(
    limits.spec_resistance(design),
    limits.spec_speed(design, rpm),
    design.axes.step_amps.units,
    pair,
    flux_d,
    flux_q,
    flux_part(design, point),
    demand_part(design, point),
  )
  prove cost(design, weights_of(design, rpm, :voltage), point) == 3 * (vd * vd + vq * vq)
  prove cost(design, weights_of(design, rpm, :power), point) == 3 * (vd * id + vq * iq)
}

proof fn voltage_multiplies_out(
  r: Int,
  speed: Int,
  step: Int,
  pair: Pair,
  flux_d: Int,
  flux_q: Int,
  flux: Int,
  demand: Int,
) {
  require flux == square(flux_d) + square(flux_q)
  require step * demand == flux_d * (pair.q * step) - flux_q * (pair.d * step)
  claim 3 * (
    square(r * (pair.d * step) - speed * flux_q) + square(r * (pair.q * step) + speed * flux_d)
  )
    == 3 * square(r * step) * current_part(scaled(pair, 1))
      + 3 * square(speed) * flux
      + 6 * r * speed * step * demand
}

proof fn cost_scales(design: Design, weights: Weights, pair: Pair, per: Int) {
  claim cost(design, weights, scaled(pair, per))
    == square(per) * cost(design, weights, scaled(pair, 1))

  prove current_part(scaled(pair, per)) == square(per) * current_part(scaled(pair, 1))
  prove flux_part(design, scaled(pair, per)) == square(per) * flux_part(design, scaled(pair, 1))
  prove demand_part(design, scaled(pair, per)) == square(per) * demand_part(design, scaled(pair, 1))
}

proof fn between_is_under(
  design: Design,
  weights: Weights,
  most: Int,
  left: Pair,
  point: Point,
  right: Pair,
) {
  require is_cost(weights), is_between(design, left, point, right)
  require cost(design, weights, scaled(left, 1)) <= most,
    cost(design, weights, scaled(right, 1)) <= most
  claim cost(design, weights, point) <= square(point.per) * most

  between_is_no_dearer(design, weights, left, point, right)
  cost_scales(design, weights, left, point.per)
  cost_scales(design, weights, right, point.per)
}

proof fn between_keeps(
  design: Design,
  rpm: Int,
  limit: Limit,
  left: Pair,
  point: Point,
  right: Pair,
) {
  require rpm >= 0, is_between(design, left, point, right)
  require keeps(design, rpm, limit, scaled(left, 1)), keeps(design, rpm, limit, scaled(right, 1))
  claim keeps(design, rpm, limit, point)

  between_is_under(
    design,
    weights_of(design, rpm, limit),
    ceiling(design, limit),
    left,
    point,
    right,
  )
}

proof fn between_keeps_all(design: Design, rpm: Int, left: Pair, point: Point, right: Pair) {
  require rpm >= 0, is_between(design, left, point, right)
  require limits.is_within_limits(design, rpm, left), limits.is_within_limits(design, rpm, right)
  claim keeps_all(design, rpm, point)

  limits_are_costs(design, rpm, left)
  limits_are_costs(design, rpm, right)
  between_keeps(design, rpm, :current, left, point, right)
  between_keeps(design, rpm, :voltage, left, point, right)
  between_keeps(design, rpm, :power, left, point, right)
}

// A pair is permitted if it's between two that are, and is no stronger than either.
pub proof fn between_is_permitted(design: Design, rpm: Int, left: Pair, pair: Pair, right: Pair) {
  require rpm >= 0, is_between(design, left, scaled(pair, 1), right)
  require limits.is_within_limits(design, rpm, left), limits.is_within_limits(design, rpm, right)
  claim limits.is_within_limits(design, rpm, pair)

  between_keeps_all(design, rpm, left, scaled(pair, 1), right)
  limits_are_costs(design, rpm, pair)
}

// The search's stopping rule. `best` and `rival` meet a demand, and `point` meets just that much,
// on a line between theirs. If the point breaks a limit, so does the rival, and if it loses more
// than the best pair, so does the rival. That holds for any rates of copper and iron loss.
pub proof fn nothing_wins_beyond_a_hopeless_line(
  design: Design,
  rpm: Int,
  loss: Weights,
  best: Pair,
  point: Point,
  rival: Pair,
) {
  require rpm >= 0, is_cost(loss), limits.is_within_limits(design, rpm, best)
  require is_between(design, best, point, rival)

  spec best_loss = cost(design, loss, scaled(best, 1))
  claim if not keeps_all(design, rpm, point) { not limits.is_within_limits(design, rpm, rival) }
  claim if cost(design, loss, point) > square(point.per) * best_loss {
    cost(design, loss, scaled(rival, 1)) > best_loss
  }

  if limits.is_within_limits(design, rpm, rival) {
    between_keeps_all(design, rpm, best, point, rival)
  }

  if cost(design, loss, scaled(rival, 1)) <= best_loss {
    between_is_under(design, loss, best_loss, best, point, rival)
  }
}
