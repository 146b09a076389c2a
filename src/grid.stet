// The grid of every pair of currents that the table could hold, and the peak torque at a speed.
//
// A *line* is the pairs that share a d current, from q = 0 upward. Along a line, torque, voltage,
// power and loss all rise. So for a given torque, only the lowest pair that makes it can win.
//
// A search starts at a guess, and goes out on each side until it comes to a *hopeless* line, where
// even a fractional q that makes just the torque would break a limit, or lose more than the best
// pair so far. At a fixed torque, the loss and the share of each limit are convex functions of d.
// They're lower at the best pair than at that line, so they only get worse beyond it.
// convexity.stet proves that.
import cpu/simd512
import ./bisect
import ./coasting
import ./design { Design, Rpm }
import ./estimates { Estimator, surely_beyond }
import ./guesses
import ./limits { DSteps, Demand, Pair }
import ./search { Lanes, Target, candidate, is_hopeless, lanes, whole }

pub type Grid { pub readonly design: Design, reach: DSteps }
  claim coasting.is_reach(@design, @reach)

pub fn Grid.new(design: Design) -> Grid {
  claim result.design == design

  Grid { design, reach: coasting.find_reach(design) }
}

// The part of the grid that's permitted at one speed.
pub type Region {
  design: Design,
  rpm: Rpm,
  pub readonly estimator: Estimator,
  pub readonly peak: Demand,  // the most that a permitted pair meets
  pub readonly peak_line: DSteps,
}

// Returns none if no pair is permitted.
pub fn Grid.region(self, rpm: Rpm) -> Region? {
  claim (result is none) == not limits.can_make(@design, rpm, 0)

  estimator = Estimator(@design, rpm)
  idle = try @idle_line(rpm)
  var region = Region { design: @design, rpm, estimator, peak: 0, peak_line: idle }

  // Only lines whose torque flux is positive make torque.
  var low = -F64(@reach), high = F64(@reach)
  slope = estimator.fluxes.torque_flux_per_step
  if slope > 0.0 {
    low = max(low, (-estimator.fluxes.magnet / slope).floor() + 1.0)
  }

  if slope < 0.0 {
    high = min(high, (-estimator.fluxes.magnet / slope).ceil() - 1.0)
  }

  guess = guesses.strongest(estimator, F32(low), F32(high))
  region.find_peak(guess.to_int_clamped(-@reach, @reach))
  region
}

// Returns a line that's permitted with no q current, if any is.
pub fn Grid.idle_line(self, rpm: Rpm) -> DSteps? { coasting.idle_line(@design, @reach, rpm) }

pub fn Region.peak_pair(self) -> Pair {
  Pair {
    d: @peak_line,
    q: if @peak == 0 { 0 } else { @peak / limits.torque_flux(@design, @peak_line) },
  }
}

// A search may step off the grid, so these currents may not fit in a Pair.
pub fn Region.permits(self, d: Int, q: Int) -> Bool {
  DSteps.of(d) is some(line)
    and limits.QSteps.of(q) is some(steps)
    and limits.permits(@design, @rpm, Pair { d: line, q: steps })
}

// Raises the peak to the most that this line meets, given a q that would beat it.
fn Region.try_line(edit self, d: Int, q: Int) {
  if not @permits(d, q) { return }
  top = if @permits(d, q + 1) {
    bisect.highest_passing(design.max_current_steps, higher => @permits(d, higher)) else q
  } else {
    q
  }

  met = top * limits.torque_flux(@design, d)
  if met > @peak { (@peak, @peak_line) = (met, d) }
}

// Each lane takes a line, and looks for a pair that beats the peak so far.
simd fn Region.find_peak(edit self, guess: DSteps) {
  simd512.enable()
  estimator = @estimator
  q = guesses.height(estimator, F32(guess)).to_int_clamped(0, design.max_current_steps)
  @try_line(guess, max(q - 1, 0))

  // The lines from `low` up to `high` are done.
  var low = @peak_line - lanes / 2
  var high = low + lanes, first = low
  loop {
    target = Target(@peak + 1)
    var qs: Lanes = [0.0; lanes], rivals: u32 = 0
    for lane in 0..lanes {
      found = candidate(estimator, target, F32(first) + F32(i32(lane)))
      qs[lane] = found.q
      rivals |= if found.load <= surely_beyond { u32(1) << lane } else { 0 }
    }

    while rivals != 0 {
      lane = rivals.trailing_zeros()
      rivals &= rivals - 1
      @try_line(first + lane, whole(qs[lane]))
    }

    if not is_hopeless(estimator, F32(@peak), F32(low), F32.infinity()) {
      low -= lanes
      first = low
    } else if not is_hopeless(estimator, F32(@peak), F32(high - 1), F32.infinity()) {
      first = high
      high += lanes
    } else {
      return
    }
  }
}
