// The braking and closed-throttle entries that are hotter than the cap on heat. At speed, even
// coasting takes d current, so a table may need them, and the engineer has to be told.
import ./current_table { Table }
import ./heat { burns_at_most, is_within_cap, overheats, squared_current }

pub data Overheating {
  entry_count: Int,
  slowest_rpm: Int,
  max_watts: Int,  // rounded up
}

spec fn count_over_cap(table: Table, index: Int) -> Int {
  if not 0 <= index < table.rows.size { return 0 }
  Int(not is_within_cap(table.design, table.entry(index, 0).pair))
    + table.braking_rows[index].count(entry => not is_within_cap(table.design, entry.pair))
}

// Neither the row's closed throttle nor any of its braking entries is hotter than this.
spec fn stays_within(table: Table, index: Int, watts: Int) -> Bool {
  if not 0 <= index < table.rows.size { return true }
  burns_at_most(table.design, table.entry(index, 0).pair, watts)
    and every entry in table.braking_rows[index] { burns_at_most(table.design, entry.pair, watts) }
}

pub fn find(table: Table) -> Overheating? {
  spec rows = table.rows.size
  claim (result is none) == every index in 0..rows { count_over_cap(table, index) == 0 }
  claim if result is some(found) {
    found.entry_count == range_list(0, rows).sum(index => count_over_cap(table, index))
  }

  claim if result is some(found) {
    any first in 0..rows {
      found.slowest_rpm == first * table.design.axes.step_rpm
        and count_over_cap(table, first) > 0
        and every index in 0..first { count_over_cap(table, index) == 0 }
    }
  }

  claim if result is some(found) {
    (every index in 0..rows { stays_within(table, index, found.max_watts) })
      and any index in 0..rows { not stays_within(table, index, found.max_watts - 1) }
  }

  if table.design.max_winding_watts() is none { return none }
  counts = List.filled_by(table.rows.size, index => count_in_row(table, index))
  first = try counts.find_where(count => count > 0)
  watts = List.filled_by(table.rows.size, index => max_watts_in_row(table, index))
  max_watts = watts.max() else panic("a table has a row")
  prove every index in 0..rows { stays_within(table, index, max_watts) } by {
    stays_within_more(table, index, watts[index], max_watts)
  }

  Overheating {
    entry_count: counts.sum(),
    slowest_rpm: first * table.design.axes.step_rpm,
    max_watts,
  }
}

fn count_in_row(table: Table, index: Size) -> Int {
  claim result == count_over_cap(table, index)

  Int(overheats(table.design, table.entry(index, 0).pair))
    + table.braking_rows[index].count(entry => overheats(table.design, entry.pair))
}

// Only the hottest entry is put into watts, since that takes a slow division.
fn max_watts_in_row(table: Table, index: Size) -> Int {
  claim stays_within(table, index, result) and not stays_within(table, index, result - 1)

  closed_throttle = table.entry(index, 0).pair
  row = table.braking_rows[index]
  var largest = squared_current(closed_throttle)
  for at, entry in row {
    invariant squared_current(closed_throttle) <= largest
    invariant every done in row[..at] { squared_current(done.pair) <= largest }

    largest = max(largest, squared_current(entry.pair))
  }

  heat.watts_rounded_up(table.design, largest)
}

proof fn stays_within_more(table: Table, index: Int, watts: Int, more: Int) {
  require watts <= more, stays_within(table, index, watts)
  claim stays_within(table, index, more)
}
