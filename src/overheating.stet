// The entries that are hotter than the cap on heat. At speed, even coasting takes d current, so a
// table may need them, and the engineer has to be told.
import ./braking_limits
import ./current_table { Table }
import ./limits { Pair }

const watt = 1_000 * braking_limits.milliwatt

pub data Overheating {
  entry_count: Int,
  slowest_rpm: Int,
  max_watts: Int,  // rounded up
}

// A rider on a descent uses a closed throttle, which is step 0, or some steps of braking.
fn descent_pair(table: Table, index: Size, step: Size) -> Pair {
  if step == 0 { table.entry(index, 0).pair } else { table.braking_entry(index, step - 1).pair }
}

// Returns none if no braking or closed-throttle entry is hotter than the cap, or there's no cap.
pub fn find(table: Table) -> Overheating? {
  design = table.design
  if design.max_winding_watts() is none { return none }

  var entry_count = 0, slowest = 0, hottest: i128 = 0
  for index in 0..table.rows.size {
    for step in 0..design.braking_count() + 1 {
      pair = descent_pair(table, index, step)
      if not braking_limits.overheats(design, pair) { continue }
      if entry_count == 0 { slowest = index }
      entry_count += 1
      hottest = max(hottest, braking_limits.heat(design, pair))
    }
  }

  if entry_count == 0 { return none }
  Overheating {
    entry_count,
    slowest_rpm: slowest * design.axes.step_rpm,
    max_watts: Int((hottest + watt - 1) / watt),
  }
}
