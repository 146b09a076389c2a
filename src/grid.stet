// The grid of every pair of currents that the table could hold, laid out for vector loops.
//
// A *line* is the pairs that share a d current, from q = 0 upward. Along a line, torque, voltage,
// power and loss all rise. So its permitted pairs are the first few, and their number is the line's
// *height*. Each lane of a vector works on a line of its own.
import ./bisect
import ./design { Design, Rpm }
import ./estimates { DTerms, Estimator }
import ./limits { DSteps, Pair }

const lanes = 16

// A number for each line of a block.
type Counts = [u16; lanes]

// The lines that one vector works on. Lanes that are left over have no height.
type Block {
  d: [DSteps; lanes] = [0; lanes],
  steps_squared: [F32; lanes] = [0.0; lanes],
  flux_squared: [F32; lanes] = [0.0; lanes],
  newton_meters_per_step: [F32; lanes] = [0.0; lanes],
  full_heights: Counts = [0; lanes],  // by the motor's current limit alone
}

inline fn Block.terms(self, lane: Int) -> DTerms {
  DTerms {
    steps_squared: @steps_squared[lane],
    flux_squared: @flux_squared[lane],
    newton_meters_per_step: @newton_meters_per_step[lane],
  }
}

pub type Grid { pub readonly design: Design, blocks: List<Block> }

pub fn Grid.new(design: Design) -> Grid {
  reach = design.motor.max_amps.units / design.axes.step_amps.units
  line_count = 2 * reach + 1
  var blocks = List.filled(line_count.ceil_div(lanes), Block {})
  for line in 0..line_count {
    // The first line wins a tie, so the order is 0, -1, -2 and so on, and then 1, 2 and so on.
    d = if line <= reach { -line } else { line - reach }
    terms = DTerms(design, d)
    lane = line % lanes
    edit block = blocks[line / lanes]
    block.d[lane] = d
    block.steps_squared[lane] = terms.steps_squared
    block.flux_squared[lane] = terms.flux_squared
    block.newton_meters_per_step[lane] = terms.newton_meters_per_step
    block.full_heights[lane] = full_height(design, d)
  }

  Grid { design, blocks }
}

fn full_height(design: Design, d: DSteps) -> u16 {
  // Where q current would brake or do nothing, only the pair without any is of use.
  if limits.torque_per_step(design, d) <= 0 { return 1 }

  step = design.axes.step_amps.units
  spare = design.motor.max_amps.units.pow(2) - (d * step).pow(2)
  u16(spare.isqrt() / step + 1)
}

// Returns every line's exact height at this speed.
fn Grid.heights(self, rpm: Rpm) -> List<Counts> {
  estimator = Estimator(@design, rpm)
  @blocks.map(block => {
    var (heights, doubtful) = estimate_heights(block, estimator)
    while doubtful != 0 {
      lane = doubtful.trailing_zeros()
      doubtful &= doubtful - 1
      top = bisect.highest_passing(Int(heights[lane]) - 1, q => limits.permits(@design, rpm, Pair {
        d: block.d[lane],
        q,
      }))

      heights[lane] = if top is some(q) { u16(q + 1) } else { 0 }
    }

    heights
  })
}

// Finds the heights a bit at a time. None is too low, and the mask has a bit for each that may be
// too high, because its top pair is too near a limit for floats to tell.
simd fn estimate_heights(block: Block, estimator: Estimator) -> (Counts, u32) {
  var heights = [i32(0); lanes], top_loads = [F32(0); lanes]
  for bit in reverse 0..16 {
    for lane in 0..lanes {
      trial = heights[lane] | (i32(1) << bit)
      load = estimator.load(block.terms(lane), F32(trial) - 1.0)
      may_fit = (trial <= block.full_heights[lane]) & (load <= estimates.surely_beyond)
      heights[lane] = if may_fit { trial } else { heights[lane] }
      top_loads[lane] = if may_fit { load } else { top_loads[lane] }
    }
  }

  var counts: Counts = [0; lanes], doubtful: u32 = 0
  for lane in 0..lanes { counts[lane] = u16.wrap(heights[lane]) }  // Only 16 bits were set.
  for lane in 0..lanes {
    doubtful |= if top_loads[lane] >= estimates.surely_within { u32(1) << lane } else { 0 }
  }

  (counts, doubtful)
}
