// The grid of every pair of currents that the table could hold, laid out for vector loops.
//
// A *line* is the pairs that share a d current, from q = 0 upward. Along a line, torque, voltage,
// power and loss all rise. So its permitted pairs are the first few, and their number is the line's
// *height*. Each lane of a vector works on a line of its own.
import ./bisect
import ./design { Design, Rpm }
import ./estimates { DTerms, Estimator }
import ./limits { DSteps, Pair }

const lanes = 16

// A number for each line of a block.
type Counts = [u16; lanes]

// A q that's above every line.
const out_of_reach = design.max_current_steps + 1

// The lines that one vector works on. Lanes that are left over have no height.
type Block {
  d: [DSteps; lanes] = [0; lanes],
  steps_squared: [F32; lanes] = [0.0; lanes],
  flux_squared: [F32; lanes] = [0.0; lanes],
  newton_meters_per_step: [F32; lanes] = [0.0; lanes],
  full_heights: Counts = [0; lanes],  // by the motor's current limit alone
}

inline fn Block.terms(self, lane: Int) -> DTerms {
  DTerms {
    steps_squared: @steps_squared[lane],
    flux_squared: @flux_squared[lane],
    newton_meters_per_step: @newton_meters_per_step[lane],
  }
}

pub type Grid { pub readonly design: Design, blocks: List<Block> }

pub fn Grid.new(design: Design) -> Grid {
  reach = design.motor.max_amps.units / design.axes.step_amps.units
  line_count = 2 * reach + 1
  var blocks = List.filled(line_count.ceil_div(lanes), Block {})
  for line in 0..line_count {
    // The first line wins a tie, so the order is 0, -1, -2 and so on, and then 1, 2 and so on.
    d = if line <= reach { -line } else { line - reach }
    terms = DTerms(design, d)
    lane = line % lanes
    edit block = blocks[line / lanes]
    block.d[lane] = d
    block.steps_squared[lane] = terms.steps_squared
    block.flux_squared[lane] = terms.flux_squared
    block.newton_meters_per_step[lane] = terms.newton_meters_per_step
    block.full_heights[lane] = full_height(design, d)
  }

  Grid { design, blocks }
}

fn full_height(design: Design, d: DSteps) -> u16 {
  // Where q current would brake or do nothing, only the pair without any is of use.
  if limits.torque_per_step(design, d) <= 0 { return 1 }

  step = design.axes.step_amps.units
  spare = design.motor.max_amps.units.pow(2) - (d * step).pow(2)
  u16(spare.isqrt() / step + 1)
}

// Returns every line's exact height at this speed.
fn Grid.heights(self, rpm: Rpm) -> List<Counts> {
  estimator = Estimator(@design, rpm)
  @blocks.map(block => {
    var (heights, doubtful) = estimate_heights(block, estimator)
    while doubtful != 0 {
      lane = doubtful.trailing_zeros()
      doubtful &= doubtful - 1
      top = bisect.highest_passing(Int(heights[lane]) - 1, q => limits.permits(@design, rpm, Pair {
        d: block.d[lane],
        q,
      }))

      heights[lane] = if top is some(q) { u16(q + 1) } else { 0 }
    }

    heights
  })
}

// Finds the heights a bit at a time. None is too low, and the mask has a bit for each that may be
// too high, because its top pair is too near a limit for floats to tell.
simd fn estimate_heights(block: Block, estimator: Estimator) -> (Counts, u32) {
  var heights = [i32(0); lanes], top_loads = [F32(0); lanes]
  for bit in reverse 0..16 {
    for lane in 0..lanes {
      trial = heights[lane] | (i32(1) << bit)
      load = estimator.load(block.terms(lane), F32(trial) - 1.0)
      may_fit = (trial <= block.full_heights[lane]) & (load <= estimates.surely_beyond)
      heights[lane] = if may_fit { trial } else { heights[lane] }
      top_loads[lane] = if may_fit { load } else { top_loads[lane] }
    }
  }

  var counts: Counts = [0; lanes], doubtful: u32 = 0
  for lane in 0..lanes { counts[lane] = u16.wrap(heights[lane]) }  // Only 16 bits were set.
  for lane in 0..lanes {
    doubtful |= if top_loads[lane] >= estimates.surely_within { u32(1) << lane } else { 0 }
  }

  (counts, doubtful)
}

// A torque, as the lowest q on each line that makes it. That's the same at every speed, and no
// higher pair on the line can be more efficient.
pub type Demand { lowest_q: List<Counts> }

pub fn Grid.demand(self, torque: i128) -> Demand {
  require torque >= 0

  var counts = List<Counts>.filled(@blocks.size, [0; lanes])
  for index, block in @blocks {
    for lane, d in block.d {
      counts[index][lane] = lowest_q(torque, limits.torque_per_step(@design, d))
    }
  }

  Demand { lowest_q: counts }
}

fn lowest_q(torque: i128, per_step: i128) -> u16 {
  if torque == 0 { return 0 }
  if per_step * design.max_current_steps < torque { return out_of_reach }
  u16((torque + per_step - 1) / per_step)
}

// The part of the grid that's permitted at one speed.
pub type Region { estimator: Estimator, heights: List<Counts> }

pub fn Grid.region(self, rpm: Rpm) -> Region {
  Region { estimator: Estimator(@design, rpm), heights: @heights(rpm) }
}

// Returns none if no pair is permitted.
pub fn Grid.peak_torque(self, region: Region) -> i128? {
  var peak: i128? = none
  for index, block in @blocks {
    for lane, height in region.heights[index] {
      if height == 0 { continue }
      torque = limits.torque(@design, Pair { d: block.d[lane], q: Int(height) - 1 })
      peak = max(torque, peak else torque)
    }
  }

  peak
}

// Returns the permitted pair that meets the demand with the least loss, or none if none meets it.
pub simd fn Grid.most_efficient(self, region: Region, demand: Demand) -> Pair? {
  require region.heights.size == @blocks.size, demand.lowest_q.size == @blocks.size

  var losses = [F32.infinity(); lanes], winners = [u32(0); lanes]
  for index, block in @blocks {
    lowest = demand.lowest_q[index]
    heights = region.heights[index]
    number = u32(index)
    for lane in 0..lanes {
      loss = region.estimator.loss(block.terms(lane), F32(lowest[lane]))
      is_better = (lowest[lane] < heights[lane]) & (loss < losses[lane])
      losses[lane] = if is_better { loss } else { losses[lane] }
      winners[lane] = if is_better { number } else { winners[lane] }
    }
  }

  var best = 0
  for lane in 1..lanes {
    if (losses[lane], winners[lane]) < (losses[best], winners[best]) { best = lane }
  }

  if losses[best] == F32.infinity() { return none }
  index = Int(winners[best])
  Pair { d: @blocks[index].d[best], q: demand.lowest_q[index][best] }
}

// Returns whether any permitted pair meets the demand, which is much quicker than finding a region.
pub fn Grid.can_meet(self, demand: Demand, rpm: Rpm) -> Bool {
  estimator = Estimator(@design, rpm)
  var from = 0
  while from < @blocks.size {
    (index, candidates) = @next_candidates(demand, estimator, from) else break
    for lane in 0..lanes {
      if (candidates >> lane) & 1 == 0 { continue }
      pair = Pair { d: @blocks[index].d[lane], q: demand.lowest_q[index][lane] }
      if limits.permits(@design, rpm, pair) { return true }
    }

    from = index + 1
  }

  false
}

// Finds the next block that may meet the demand, and returns it with a bit for each line that may.
simd fn Grid.next_candidates(
  self,
  demand: Demand,
  estimator: Estimator,
  from: Size,
) -> (Int, u32)? {
  require demand.lowest_q.size == @blocks.size
  claim if result is some((index, _)) { from <= index < @blocks.size }

  for index in from..@blocks.size {
    block = @blocks[index]
    lowest = demand.lowest_q[index]
    var candidates: u32 = 0
    for lane in 0..lanes {
      load = estimator.load(block.terms(lane), F32(lowest[lane]))
      may_fit = (lowest[lane] < block.full_heights[lane]) & (load <= estimates.surely_beyond)
      candidates |= if may_fit { u32(1) << lane } else { 0 }
    }

    if candidates != 0 { return (index, candidates) }
  }

  none
}
