// What the vector searches share: a demand as floats, the pair on a line that meets it, and each
// lane's best pair so far. The searches are for the peak torque in grid.stet, which says what a
// line is, for the drive in band.stet, and for braking in braking.stet.
import ./design
import ./estimates { Estimator, Fluxes, larger, smaller, surely_beyond }
import ./limits { Demand, PackedPair }

pub const lanes = 16
pub type Lanes = [F32; lanes]

// A demand as floats. It may have more bits than an F64, so it's exactly `high + low`.
pub data Target { rough: F32, high: F64, low: F64 }

// A demand has up to 63 bits, and an F64 holds 53. So `low` takes the other ten.
const low_bits = (1 << 10) - 1

pub inline fn Target.new(demand: Demand) -> Target {
  Target { rough: F32(demand), high: F64(demand & ~low_bits), low: F64(demand & low_bits) }
}

// Each lane's demand.
pub data Targets { rough: Lanes, high: [F64; lanes], low: [F64; lanes] }

pub inline fn Targets.new(demands: [Demand; lanes]) -> Targets {
  var targets = Targets { rough: [0.0; lanes], high: [0.0; lanes], low: [0.0; lanes] }
  for lane in 0..lanes {
    target = Target(demands[lane])
    targets.rough[lane] = target.rough
    targets.high[lane] = target.high
    targets.low[lane] = target.low
  }

  targets
}

pub inline fn Targets.at(self, lane: Int) -> Target {
  Target { rough: @rough[lane], high: @high[lane], low: @low[lane] }
}

// These stand in for a line that makes no torque, and for a q that's far over the current limit.
const no_flux: F32 = 1e-10
const out_of_reach: F32 = 65_536.0

inline fn positive_flux(fluxes: Fluxes, d: F32) -> F32 {
  larger(F32(fluxes.torque_flux(F64(d))), no_flux)
}

// The lowest q on a line that meets a demand, exactly.
pub inline fn lowest_q(fluxes: Fluxes, target: Target, d: F32) -> F32 {
  nearest = smaller(target.rough / positive_flux(fluxes, d), out_of_reach).round_half_even()

  // A fused multiply-add doesn't round the product, so this test is exact.
  falls_short = F64(nearest).mul_add(fluxes.torque_flux(F64(d)), -target.high) < target.low
  if falls_short { nearest + 1.0 } else { nearest }
}

// The lowest pair on a line that meets a demand. Its load and its loss are estimates.
pub data Candidate { q: F32, load: F32, loss: F32 }

pub inline fn candidate(estimator: Estimator, target: Target, d: F32) -> Candidate {
  q = lowest_q(estimator.fluxes, target, d)
  squares = estimator.squares(d, q)
  met = positive_flux(estimator.fluxes, d) * q
  Candidate { q, load: estimator.load(squares, met), loss: estimator.loss.sum(squares) }
}

pub inline fn is_hopeless(estimator: Estimator, demand: F32, d: F32, best_loss: F32) -> Bool {
  flux = positive_flux(estimator.fluxes, d)
  squares = estimator.squares(d, smaller(demand / flux, out_of_reach))
  (estimator.load(squares, demand) > surely_beyond)
    | (estimator.loss.sum(squares) > best_loss * surely_beyond)
}

// Each lane's best pair so far.
pub data Best { loss: Lanes, d: Lanes, q: Lanes }

pub inline fn Best.new() -> Best {
  Best { loss: [F32.infinity(); lanes], d: [0.0; lanes], q: [0.0; lanes] }
}

// Positive lines are ranked from here on. It's twice the grid's reach, to leave room for a search
// that steps off the negative end, and it's small enough for an F32 to hold every rank exactly.
const positive_ranks = F32(2 * (design.max_current_steps + 1))

// The first line wins a tie, in the order 0, -1, -2 and so on, and then 1, 2 and so on.
inline fn rank(d: F32) -> F32 {
  if d > 0.0 { d + positive_ranks } else { -d }
}

pub inline fn Best.offer(edit self, lane: Int, loss: F32, d: F32, q: F32) {
  is_better = (loss < @loss[lane]) | ((loss == @loss[lane]) & (rank(d) < rank(@d[lane])))
  @loss[lane] = if is_better { loss } else { @loss[lane] }
  @d[lane] = if is_better { d } else { @d[lane] }
  @q[lane] = if is_better { q } else { @q[lane] }
}

pub inline fn Best.pair(self, lane: Int) -> PackedPair {
  PackedPair { d: i16(whole(@d[lane])), q: i16(whole(@q[lane])) }
}

pub inline fn whole(steps: F32) -> Int { steps.to_int() else panic("a current is a finite number") }
