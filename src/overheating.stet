// The braking and closed-throttle entries that are hotter than the cap on heat. At speed, even
// coasting takes d current, so a table may need them, and the engineer has to be told.
import ./braking_limits { heat, overheats }
import ./current_table { Table, spec_heat }
import ./design { Design }
import ./limits { Pair }

const watt = 1_000 * braking_limits.milliwatt

pub data Overheating {
  entry_count: Int,
  slowest_rpm: Int,
  max_watts: Int,  // rounded up
}

spec fn is_over_cap(design: Design, pair: Pair) -> Bool {
  opaque
  design.braking is some(section)
    and section.max_winding_watts is some(cap)
    and spec_heat(design, pair) > limits.spec_watts(cap)
}

spec fn count_over_cap(table: Table, index: Int) -> Int {
  if not 0 <= index < table.rows.size { return 0 }
  Int(is_over_cap(table.design, table.entry(index, 0).pair))
    + table.braking_rows[index].count(entry => is_over_cap(table.design, entry.pair))
}

// Neither the row's closed throttle nor any of its braking entries is hotter than this.
spec fn stays_within(table: Table, index: Int, watts: Int) -> Bool {
  if not 0 <= index < table.rows.size { return true }
  limit = watts * limits.spec_watts(1)
  spec_heat(table.design, table.entry(index, 0).pair) <= limit
    and every entry in table.braking_rows[index] { spec_heat(table.design, entry.pair) <= limit }
}

pub fn find(table: Table) -> Overheating? {
  spec rows = table.rows.size
  claim (result is none) == every index in 0..rows { count_over_cap(table, index) == 0 }
  claim if result is some(found) {
    found.entry_count == range_list(0, rows).sum(index => count_over_cap(table, index))
  }

  claim if result is some(found) {
    any first in 0..rows {
      found.slowest_rpm == first * table.design.axes.step_rpm
        and count_over_cap(table, first) > 0
        and every index in 0..first { count_over_cap(table, index) == 0 }
    }
  }

  claim if result is some(found) {
    (every index in 0..rows { stays_within(table, index, found.max_watts) })
      and any index in 0..rows { not stays_within(table, index, found.max_watts - 1) }
  }

  if table.design.max_winding_watts() is none { return none }
  counts = List.filled_by(table.rows.size, index => count_in_row(table, index))
  first = try counts.find_where(count => count > 0)
  watts = List.filled_by(table.rows.size, index => max_watts_in_row(table, index))
  Overheating {
    entry_count: counts.sum(),
    slowest_rpm: first * table.design.axes.step_rpm,
    max_watts: watts.max() else panic("a table has a row"),
  }
}

fn count_in_row(table: Table, index: Size) -> Int {
  claim result == count_over_cap(table, index)

  design = table.design
  prove every pair: Pair { overheats(design, pair) == is_over_cap(design, pair) }

  Int(overheats(design, table.entry(index, 0).pair))
    + table.braking_rows[index].count(entry => overheats(design, entry.pair))
}

fn max_watts_in_row(table: Table, index: Size) -> Int {
  claim stays_within(table, index, result) and not stays_within(table, index, result - 1)

  design = table.design
  closed_throttle = table.entry(index, 0).pair
  row = table.braking_rows[index]
  var hottest = heat(design, closed_throttle)
  proof heats_agree(design, closed_throttle)
  for entry in row {
    invariant spec_heat(design, closed_throttle) <= hottest * heat_scale

    proof heats_agree(design, entry.pair)
    hottest = max(hottest, heat(design, entry.pair))
  }

  Int((hottest + watt - 1) / watt)
}

// The motor's equations count power in a unit that's this many times finer than the cap's.
const heat_scale = 678_000

proof fn heats_agree(design: Design, pair: Pair) {
  claim spec_heat(design, pair) == heat(design, pair) * heat_scale
}
