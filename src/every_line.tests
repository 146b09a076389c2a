// The search with no shortcuts: it tries every d current, and tests each pair in exact integers.
// Unlike the plain version it's quick enough for fine grids, and it ranks pairs by the same 32-bit
// loss as the program, so the two have to choose the very same ones.
import ./bisect
import ./braking_limits
import ./design { Design, Rpm }
import ./estimates
import ./limits { DSteps, Pair }

fn reach(design: Design) -> Int { design.motor.max_amps.units / design.axes.step_amps.units }

fn loss(design: Design, rpm: Rpm, pair: Pair) -> F32 {
  q_squared = F32(pair.q) * F32(pair.q)
  d_flux_squared = F32(estimates.webers(limits.d_flux(design, pair.d)).powi(2))
  q_flux_squared = F32(estimates.q_flux_per_step(design).powi(2)) * q_squared
  F32(estimates.copper_rate(design)) * (F32(pair.d * pair.d) + q_squared)
    + F32(estimates.iron_rate(design, rpm)) * (d_flux_squared + q_flux_squared)
}

fn lowest_pair(design: Design, d: DSteps, torque: i128) -> Pair? {
  if torque == 0 { return Pair { d, q: 0 } }
  per_step = limits.torque_per_step(design, d)
  if per_step * reach(design) < torque { return none }
  Pair { d, q: Int((torque + per_step - 1) / per_step) }
}

// Returns none if no permitted pair makes the torque.
pub fn most_efficient(design: Design, rpm: Rpm, torque: i128) -> Pair? {
  var best: Pair? = none, least = F32.infinity()
  last = reach(design)
  for line in 0..=2 * last {
    // The first line wins a tie, so the order is 0, -1, -2 and so on, and then 1, 2 and so on.
    pair = lowest_pair(design, if line <= last { -line } else { line - last }, torque) else continue
    if not limits.permits(design, rpm, pair) { continue }
    watts = loss(design, rpm, pair)
    if watts < least { (best, least) = (pair, watts) }
  }

  best
}

// Returns none if no pair is permitted.
pub fn peak_torque(design: Design, rpm: Rpm) -> i128? {
  var peak: i128? = none
  for d in -reach(design)..=reach(design) {
    // Each line has to beat the peak so far, or it isn't worth measuring.
    rival = lowest_pair(design, d, (peak else -1) + 1) else continue
    if not limits.permits(design, rpm, rival) { continue }
    top = if limits.torque_per_step(design, d) <= 0 { 0 } else { reach(design) }
    q = bisect.highest_passing(top, q => limits.permits(design, rpm, Pair { d, q }))
    peak = limits.torque(design, Pair { d, q: q else panic("the rival is permitted") })
  }

  peak
}

// Returns none if no permitted pair meets the braking torque.
pub fn most_efficient_braking(design: Design, rpm: Rpm, torque: i128) -> Pair? {
  var best: Pair? = none, least = F32.infinity()
  for depth in 0..=reach(design) {
    pair = lowest_pair(design, -depth, torque) else continue
    if not braking_limits.permits(design, rpm, pair) { continue }
    watts = loss(design, rpm, pair)
    if watts < least { (best, least) = (pair, watts) }
  }

  best
}

// It tries every pair, so it's only for coarse grids.
pub fn hardest_braking_below(design: Design, rpm: Rpm, torque: i128) -> Pair? {
  var weaker = List<Pair>()
  for depth in 0..=reach(design) {
    for q in 0..=reach(design) {
      pair = Pair { d: -depth, q }
      if limits.torque(design, pair) < torque and braking_limits.permits(design, rpm, pair) {
        weaker.push(pair)
      }
    }
  }

  copy weaker.min_by(pair => (-limits.torque(design, pair), loss(design, rpm, pair), -pair.d))
}

// The pair that coasts with the least heat, whatever the cap.
pub fn coolest_coasting(design: Design, rpm: Rpm) -> Pair? {
  var coasting = List<Pair>()
  for d in -reach(design)..=0 {
    if limits.permits(design, rpm, Pair { d, q: 0 }) { coasting.push(Pair { d, q: 0 }) }
  }

  copy coasting.min_by(pair => pair.d * pair.d)
}
