// The braking and closed-throttle entries that are hotter than the cap on heat. At speed, even
// coasting takes d current, so a table may need them, and the engineer has to be told.
import ./braking_limits { milliwatt }
import ./current_table { Table, spec_heat }
import ./design { Design, Watts }
import ./limits { Pair }

const watt = 1_000 * milliwatt

pub data Overheating {
  entry_count: Int,
  slowest_rpm: Int,
  max_watts: Int,  // rounded up
}

spec fn is_over_cap(design: Design, pair: Pair) -> Bool {
  opaque
  design.braking is some(section)
    and section.max_winding_watts is some(cap)
    and spec_heat(design, pair) > limits.spec_watts(cap)
}

spec fn count_over_cap(table: Table, index: Int) -> Int {
  if not 0 <= index < table.rows.size { return 0 }
  Int(is_over_cap(table.design, table.entry(index, 0).pair))
    + table.braking_rows[index].count(entry => is_over_cap(table.design, entry.pair))
}

spec fn is_within(design: Design, pair: Pair, watts: Int) -> Bool {
  opaque
  spec_heat(design, pair) <= watts * limits.spec_watts(1)
}

// Neither the row's closed throttle nor any of its braking entries is hotter than this.
spec fn stays_within(table: Table, index: Int, watts: Int) -> Bool {
  if not 0 <= index < table.rows.size { return true }
  is_within(table.design, table.entry(index, 0).pair, watts)
    and every entry in table.braking_rows[index] { is_within(table.design, entry.pair, watts) }
}

pub fn find(table: Table) -> Overheating? {
  spec rows = table.rows.size
  claim (result is none) == every index in 0..rows { count_over_cap(table, index) == 0 }
  claim if result is some(found) {
    found.entry_count == range_list(0, rows).sum(index => count_over_cap(table, index))
  }

  claim if result is some(found) {
    any first in 0..rows {
      found.slowest_rpm == first * table.design.axes.step_rpm
        and count_over_cap(table, first) > 0
        and every index in 0..first { count_over_cap(table, index) == 0 }
    }
  }

  claim if result is some(found) {
    (every index in 0..rows { stays_within(table, index, found.max_watts) })
      and any index in 0..rows { not stays_within(table, index, found.max_watts - 1) }
  }

  cap = try table.design.max_winding_watts()
  counts = List.filled_by(table.rows.size, index => count_in_row(table, index, cap))
  first = try counts.find_where(count => count > 0)
  watts = List.filled_by(table.rows.size, index => max_watts_in_row(table, index))
  Overheating {
    entry_count: counts.sum(),
    slowest_rpm: first * table.design.axes.step_rpm,
    max_watts: watts.max() else panic("a table has a row"),
  }
}

// A pair's heat is the product of these two. So entries are compared by their squares, which is far
// quicker than working out each one's heat in 128 bits.
fn square(pair: Pair) -> Int { pair.d * pair.d + pair.q * pair.q }

fn heat_per_square(design: Design) -> Int {
  step = design.axes.step_amps.units
  3 * design.motor.resistance_milliohms.units * step * step
}

fn count_in_row(table: Table, index: Size, cap: Watts) -> Int {
  proved require table.design.max_winding_watts() == cap
  claim result == count_over_cap(table, index)

  max_square = cap.units * milliwatt / heat_per_square(table.design)
  prove every pair: Pair {
    (square(pair) > max_square) == is_over_cap(table.design, pair)
  } by {
    heat_factors(table.design, pair)
  }

  Int(square(table.entry(index, 0).pair) > max_square)
    + table.braking_rows[index].count(entry => square(entry.pair) > max_square)
}

fn max_watts_in_row(table: Table, index: Size) -> Int {
  claim stays_within(table, index, result) and not stays_within(table, index, result - 1)

  closed_throttle = table.entry(index, 0).pair
  row = table.braking_rows[index]
  var largest = square(closed_throttle)
  for at, entry in row {
    invariant square(closed_throttle) <= largest
    invariant every done in row[..at] { square(done.pair) <= largest }

    largest = max(largest, square(entry.pair))
  }

  watts_rounded_up(table.design, largest)
}

fn watts_rounded_up(design: Design, largest: Int) -> Int {
  require largest >= 0
  claim every pair: Pair {
    if square(pair) <= largest { is_within(design, pair, result) }
  }

  claim every pair: Pair {
    if square(pair) == largest { not is_within(design, pair, result - 1) }
  }

  watts = Int((i128(heat_per_square(design)) * largest + watt - 1) / watt)
  prove every pair: Pair {
    (if square(pair) <= largest { is_within(design, pair, watts) })
      and (if square(pair) == largest { not is_within(design, pair, watts - 1) })
  }

  watts
}

// The motor's equations count power in a finer unit than the cap does.
proof fn heat_factors(design: Design, pair: Pair) {
  claim spec_heat(design, pair) * watt
    == heat_per_square(design) * square(pair) * limits.spec_watts(1)
}
