// Finds the most efficient pairs for a band of neighboring speeds, with a speed in each lane.
// grid.stet says why a search can stop where it does.
import ./design
import ./estimates { Estimator, Weights, larger, smaller, surely_beyond, surely_within }
import ./grid { Region }
import ./guesses
import ./limits { Demand, PackedPair }
import ./search { Best, Lanes, Target, Targets, lanes }

pub const max_speeds = lanes

// Newton's method usually takes a step or two. After this many, the guess is left as it is.
const max_newton_steps = 64

// A step this short leaves an error of less than a line.
const settled: F32 = 32.0

const last_line = F32(design.max_current_steps)

// Rounding q up wastes a little, so the winner is often this many lines from the guess.
const usual_reach: F32 = 16.0

// Lanes whose guesses are further apart than this are quicker to search separately.
const max_spread: F32 = 2_000.0

// A bit for each lane.
type Mask = u32

inline fn mask_where(is_set: fn(Int) -> Bool) -> Mask {
  var mask: Mask = 0
  for lane in 0..lanes {
    mask |= if is_set(lane) { u32(1) << lane } else { 0 }
  }

  mask
}

inline fn has_lane(mask: Mask, lane: Int) -> Bool { mask & (u32(1) << lane) != 0 }

// The coefficients that change with the speed. Lanes that are left over repeat the last one.
type Band {
  common: Estimator,
  voltage_per_flux: Lanes = [0.0; lanes],
  voltage_per_demand: Lanes = [0.0; lanes],
  power_per_demand: Lanes = [0.0; lanes],
  loss_per_flux: Lanes = [0.0; lanes],
  peak_lines: Lanes = [0.0; lanes],
  peaks: [Demand; lanes] = [0; lanes],
}

fn Band.new(regions: [Region]) -> Band {
  var band = Band { common: regions[0].estimator }
  for lane in 0..lanes {
    region = regions[min(lane, regions.size - 1)]
    band.voltage_per_flux[lane] = region.estimator.voltage.flux
    band.voltage_per_demand[lane] = region.estimator.voltage_per_demand
    band.power_per_demand[lane] = region.estimator.power_per_demand
    band.loss_per_flux[lane] = region.estimator.loss.flux
    band.peak_lines[lane] = F32(region.peak_line)
    band.peaks[lane] = region.peak
  }

  band
}

inline fn Band.estimator(self, lane: Int) -> Estimator {
  Estimator {
    ..@common,
    voltage: Weights { current: @common.voltage.current, flux: @voltage_per_flux[lane] },
    voltage_per_demand: @voltage_per_demand[lane],
    power_per_demand: @power_per_demand[lane],
    loss: Weights { current: @common.loss.current, flux: @loss_per_flux[lane] },
  }
}

// At one speed, the best pair for each demand that can be met, and the best for the peak.
pub data Row { reached: List<PackedPair>, strongest: PackedPair }

// The regions are of one design, and the demands are in rising order.
pub simd fn most_efficient(regions: [Region], demands: [Demand]) -> List<Row> {
  require 1 <= regions.size <= max_speeds

  band = Band(regions)
  in_use = (u32(1) << regions.size) - 1
  var strongest = Best()
  band.walk(regions, Targets(band.peaks), band.peak_lines, in_use, edit strongest)
  var rows = List.filled_by(regions.size, lane => {
    met = demands.partition_point(demand => demand <= regions[lane].peak)
    Row { reached: List.filled(met, PackedPair { d: 0, q: 0 }), strongest: strongest.pair(lane) }
  })

  // Each demand's guesses start from the last one's.
  var free: Lanes = [0.0; lanes], starts: Lanes = [0.0; lanes]
  for request, demand in demands {
    reachable = in_use & mask_where(lane => demand <= band.peaks[lane])
    if reachable == 0 { break }

    band.guess(F32(demand), reachable, edit free, edit starts)
    var best = Best()
    unlimited = reachable & mask_where(lane => starts[lane] == free[lane])
    left = reachable & ~band.scan(Target(demand), free, unlimited, edit best)
    if left != 0 {
      band.walk(regions, Targets([demand; lanes]), starts, left, edit best)
    }

    for lane, edit row in rows {
      if request < row.reached.size { row.reached[request] = best.pair(lane) }
    }
  }

  rows
}

// Moves `free` to the least loss with no limits, and `starts` to the least within them.
inline fn Band.guess(self, demand: F32, wanted: Mask, edit free: Lanes, edit starts: Lanes) {
  was_limited = mask_where(lane => starts[lane] != free[lane])
  for _ in 0..max_newton_steps {
    before = free
    for lane in 0..lanes {
      step = guesses.step_to_least_loss(@estimator(lane), demand, free[lane])
      free[lane] = between(free[lane] - step, -last_line, last_line)
    }

    if wanted & mask_where(lane => (free[lane] - before[lane]).abs() > settled) == 0 { break }
  }

  // The peak's line meets the demand, so the nearest line that does is on the way there.
  for lane in 0..lanes {
    start = if has_lane(was_limited, lane) { starts[lane] } else { free[lane] }
    starts[lane] = between(start, free[lane], @peak_lines[lane])
  }

  for _ in 0..max_newton_steps {
    before = starts
    for lane in 0..lanes {
      step = guesses.step_to_limits(@estimator(lane), demand, starts[lane])
      starts[lane] = between(starts[lane] - step, free[lane], @peak_lines[lane])
    }

    if wanted & mask_where(lane => (starts[lane] - before[lane]).abs() > settled) == 0 { break }
  }
}

// The result is a number as long as `end` is.
inline fn between(d: F32, start: F32, end: F32) -> F32 {
  smaller(larger(d, smaller(start, end)), larger(start, end))
}

// Searches as if there were no limits. The wanted lanes' guesses are usually close together, so
// they share one stretch of lines, and each line's pair is only worked out once. Returns the lanes
// whose winner is surely permitted after all, and leaves the others with no best pair.
simd fn Band.scan(self, target: Target, starts: Lanes, wanted: Mask, edit best: Best) -> Mask {
  if wanted == 0 { return 0 }
  one_end = starts[wanted.trailing_zeros()]
  other_end = starts[wanted.bit_width() - 1]
  if (one_end - other_end).abs() > max_spread { return 0 }

  // The blocks from `low` to `high` are done.
  var low = block_of(smaller(one_end, other_end) - usual_reach)
  var high = block_of(larger(one_end, other_end) + usual_reach)
  var found = Best(), from = low, to = high
  loop {
    var block = from
    while block <= to {
      @scan_block(target, block, edit found)
      block += F32(lanes)
    }

    if wanted & ~@hopeless(target, low - F32(lanes - 1), found) != 0 {
      low -= F32(lanes)
      (from, to) = (low, low)
    } else if wanted & ~@hopeless(target, high, found) != 0 {
      high += F32(lanes)
      (from, to) = (high, high)
    } else {
      break
    }
  }

  var loads: Lanes = [0.0; lanes]
  for lane in 0..lanes {
    winner = search.candidate(@estimator(lane), target, found.d[lane])
    (found.q[lane], loads[lane]) = (winner.q, winner.load)
  }

  solved = wanted & mask_where(lane => loads[lane] < surely_within)
  for lane in 0..lanes {
    found.loss[lane] = if has_lane(solved, lane) { found.loss[lane] } else { F32.infinity() }
  }

  best = found
  solved
}

// A block is as many lines as there are lanes, and is named by its highest. None has both signs.
inline fn block_of(d: F32) -> F32 { (d / F32(lanes)).ceil() * F32(lanes) }

inline fn Band.scan_block(self, target: Target, block: F32, edit best: Best) {
  // The lines are in order of rank, so that the first of them wins a tie.
  (first, step) = if block > 0.0 { (block - F32(lanes - 1), F32(1)) } else { (block, F32(-1)) }
  var lines: Lanes = [0.0; lanes], copper = copy lines, fluxes = copy lines
  for k in 0..lanes {
    lines[k] = first + step * F32(i32(k))
    squares = @common.squares(lines[k], search.lowest_q(@common.fluxes, target, lines[k]))
    (copper[k], fluxes[k]) = (@common.loss.current * squares.current, squares.flux)
  }

  var least: Lanes = [F32.infinity(); lanes], winners = copy lines
  for k in 0..lanes {
    for lane in 0..lanes {
      loss = copper[k] + @loss_per_flux[lane] * fluxes[k]
      winners[lane] = if loss < least[lane] { lines[k] } else { winners[lane] }
      least[lane] = smaller(loss, least[lane])
    }
  }

  for lane in 0..lanes { best.offer(lane, least[lane], winners[lane], 0.0) }
}

inline fn Band.hopeless(self, target: Target, d: F32, best: Best) -> Mask {
  mask_where(lane => search.is_hopeless(@estimator(lane), target.rough, d, best.loss[lane]))
}

// Searches a line at a time from each wanted lane's start. It first goes toward the peak's line, so
// that it's sure to find a permitted pair, and then the other way.
simd fn Band.walk(
  self,
  regions: [Region],
  targets: Targets,
  starts: Lanes,
  wanted: Mask,
  edit best: Best,
) {
  var firsts = copy starts, steps: Lanes = [1.0; lanes]
  for lane in 0..lanes {
    firsts[lane] = starts[lane].round_half_even()
    steps[lane] = if firsts[lane] > @peak_lines[lane] { -1.0 } else { 1.0 }
  }

  for _ in 0..2 {
    var lines = copy firsts, searching = wanted
    while searching != 0 {
      var qs: Lanes = [0.0; lanes], loads = copy qs, losses = copy qs
      for lane in 0..lanes {
        found = search.candidate(@estimator(lane), targets.at(lane), lines[lane])
        (qs[lane], loads[lane], losses[lane]) = (found.q, found.load, found.loss)
      }

      var permitted = searching & mask_where(lane => loads[lane] <= surely_beyond)
      doubtful = permitted & mask_where(lane => loads[lane] >= surely_within)
      if doubtful != 0 { permitted &= ~refused(regions, lines, qs, doubtful) }

      for lane in 0..lanes {
        loss = if has_lane(permitted, lane) { losses[lane] } else { F32.infinity() }
        best.offer(lane, loss, lines[lane], qs[lane])
      }

      searching &= ~mask_where(
        lane => (best.loss[lane] < F32.infinity())
          & search.is_hopeless(@estimator(lane), targets.rough[lane], lines[lane], best.loss[lane])
      )
      for lane in 0..lanes { lines[lane] += steps[lane] }
    }

    for lane in 0..lanes {
      steps[lane] = -steps[lane]
      firsts[lane] += steps[lane]
    }
  }
}

// Settles the pairs that are too near a limit for floats to tell.
fn refused(regions: [Region], lines: Lanes, qs: Lanes, doubtful: Mask) -> Mask {
  var mask: Mask = 0, left = doubtful
  while left != 0 {
    lane = left.trailing_zeros()
    left &= left - 1
    if not regions[lane].permits(search.whole(lines[lane]), search.whole(qs[lane])) {
      mask |= u32(1) << lane
    }
  }

  mask
}
