// The table of currents. The search proposes its entries, and each is checked in exact integers
// before a Table can hold it.
part proofs/drive_entries, proofs/braking_entries

import parallel
import ./band { Row }
import ./braking
import ./braking_limits
import ./design { Design, Rpm, Watts }
import ./entry { Entry }
import ./grid { Grid, Region }
import ./heat { spec_heat }
import ./limits { DSteps, Demand, Pair }
import ./peaks

// Every request beyond those that a row reaches gets its strongest pair.
pub inline fn entry_of(row: Row, request: Size) -> Entry {
  if request < row.reached.size {
    Entry { pair: row.reached[request].unpacked(), is_unreachable: false }
  } else {
    Entry { pair: row.strongest.unpacked(), is_unreachable: true }
  }
}

// A row for each speed, up to the last one at which any pair is permitted.
pub type Table {
  pub readonly design: Design,
  pub readonly rows: List<Row>,
  pub readonly braking_rows: List<List<Entry>>,  // each is empty if the design has no braking
}
  claim 1 <= @rows.size <= 256
  claim every index, row in @rows { is_sound_row(@design, index * @design.axes.step_rpm, row) }
  claim is_right_end(@design, @rows.size)
  claim @braking_rows.size == @rows.size
  claim every index, row in @braking_rows {
    braking.is_sound_row(@design, index * @design.axes.step_rpm, row)
  }

spec fn is_right_end(design: Design, row_count: Int) -> Bool {
  row_count == design.axes.speed_count()
    or (row_count < design.axes.speed_count()
      and not limits.can_make(design, row_count * design.axes.step_rpm, 0))
}

pub spec fn is_sound_row(design: Design, rpm: Int, row: Row) -> Bool {
  row.reached.size <= design.axes.request_count()
    and peaks.is_strongest(design, rpm, row.strongest.unpacked())
    and every request in 0..design.axes.request_count() {
      is_sound(design, rpm, request, entry_of(row, request))
    }
}

// An entry is within the limits and doesn't brake, and it's marked just if it falls short. It has
// no step of q current that the request doesn't need.
pub spec fn is_sound(design: Design, rpm: Int, request: Int, entry: Entry) -> Bool {
  wanted = limits.spec_requested_torque(design, request)
  torque = limits.spec_torque(design, entry.pair)
  limits.is_within_limits(design, rpm, entry.pair)
    and torque >= 0
    and entry.is_unreachable == (torque < wanted)
    and (entry.pair.q == 0
      or limits.spec_torque(design, Pair { d: entry.pair.d, q: entry.pair.q - 1 }) < wanted)
}

inline fn passes_check(design: Design, rpm: Rpm, request: Size, entry: Entry) -> Bool {
  claim result == is_sound(design, rpm, request, entry)

  pair = entry.pair
  wanted = limits.requested_torque(design, request)
  torque = limits.torque(design, pair)
  limits.permits(design, rpm, pair)
    and torque >= 0
    and entry.is_unreachable == (torque < wanted)
    and (pair.q == 0 or limits.torque(design, Pair { d: pair.d, q: pair.q - 1 }) < wanted)
}

fn row_passes_check(design: Design, rpm: Rpm, row: Row) -> Bool {
  claim result == is_sound_row(design, rpm, row)

  count = design.axes.request_count()
  if row.reached.size > count { return false }

  // If the strongest pair falls short of one request, it falls short of the rest.
  for request in 0..min(row.reached.size + 1, count) {
    if not passes_check(design, rpm, request, entry_of(row, request)) { return false }
  }

  peaks.passes_check(design, rpm, row.strongest.unpacked())
}

fn end_passes_check(currents: Grid, row_count: Size) -> Bool {
  claim result == is_right_end(currents.design, row_count)

  axes = currents.design.axes
  row_count == axes.speed_count()
    or (row_count < axes.speed_count() and currents.idle_line(row_count * axes.step_rpm) is none)
}

pub fn Table.entry(self, index: Size, request: Size) -> Entry { entry_of(@rows[index], request) }

// The first column is for one step of braking, and an entry's q is the size of a negative current.
pub fn Table.braking_entry(self, index: Size, column: Size) -> Entry {
  @braking_rows[index][column]
}

// The speed of the fastest row whose drive entry for this request isn't marked, if there is one.
pub fn Table.table_rpm(self, request: Size) -> Int? {
  require request < @design.axes.request_count()
  claim if result is some(rpm) {
    any index in 0..@rows.size { rpm == index * @design.axes.step_rpm }
  }

  // The table gives the torque unmarked in every row up to that speed, and in no faster one.
  claim every index in 0..@rows.size {
    @entry(index, request).is_unreachable == (index * @design.axes.step_rpm > (result else -1))
  }

  prove every fast in 0..@rows.size {
    every slow in 0..=fast {
      if @entry(slow, request).is_unreachable { @entry(fast, request).is_unreachable }
    }
  } by {
    faster_rows_stay_marked(self, slow, fast, request)
  }

  index = try @rows.find_last_where(row => not entry_of(row, request).is_unreachable)
  index * @design.axes.step_rpm
}

pub fn build(currents: Grid) -> Table {
  claim result.design == currents.design

  rows = propose_drive_rows(currents)
  check_drive_rows(currents, rows)
  design = currents.design
  Table { design, braking_rows: build_braking_rows(design, rows.size), rows }
}

fn propose_drive_rows(currents: Grid) -> List<Row> {
  demands = limits.requested_demands(currents.design)
  bands = parallel.filled_by(
    currents.design.axes.speed_count().ceil_div(band.max_speeds),
    index => propose_band(currents, demands, index * band.max_speeds),
  )

  var rows = List<Row>()
  for more in take bands { rows.append(more) }
  rows
}

// Returns a band's rows, up to the last speed at which any pair is permitted.
fn propose_band(currents: Grid, demands: [Demand], first: Size) -> List<Row> {
  axes = currents.design.axes
  var regions = List<Region>()
  for index in first..min(first + band.max_speeds, axes.speed_count()) {
    regions.push(currents.region(index * axes.step_rpm) else break)
  }

  if regions.is_empty() { return [] }
  band.most_efficient(regions, demands)
}

// Stops the program unless every row is sound, and they end at the right speed.
fn check_drive_rows(currents: Grid, rows: [Row]) {
  require 1 <= rows.size <= 256
  claim is_right_end(currents.design, rows.size)
  claim every index, row in rows {
    is_sound_row(currents.design, index * currents.design.axes.step_rpm, row)
  }

  if not end_passes_check(currents, rows.size) { panic("the search ended at the wrong speed") }
  design = currents.design
  passes = parallel.filled_by(
    rows.size,
    index => row_passes_check(design, index * design.axes.step_rpm, rows[index]),
  )

  if passes.has(false) { panic("the search proposed an unsound entry") }
}

// Braking checks each of its entries as it builds the row.
fn build_braking_rows(design: Design, row_count: Size) -> List<List<Entry>> {
  if design.braking is none { return List.filled(row_count, []) }
  parallel.filled_by(row_count, index => braking.build_row(design, index * design.axes.step_rpm))
}
