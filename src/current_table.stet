// The table of currents. The search proposes its entries, and each is checked in exact integers
// before a Table can hold it.
import parallel
import ./band
import ./design { Design, Rpm }
import ./grid { Grid, Region }
import ./limits { Demand, Pair }

pub data Entry { pair: Pair, is_unreachable: Bool }

// An entry for each torque request, at one speed.
pub type Row = List<Entry>

// A row for each speed, up to the last one at which any pair is permitted.
pub type Table { pub readonly design: Design, pub readonly rows: List<Row> }
  claim 1 <= @rows.size <= 256
  claim every index, row in @rows { is_sound_row(@design, index * @design.axes.step_rpm, row) }

pub spec fn is_sound_row(design: Design, rpm: Int, row: [Entry]) -> Bool {
  row.size == design.axes.request_count()
    and every request, entry in row { is_sound(design, rpm, request, entry) }
}

// An entry is within the limits and doesn't brake, and it's marked just if it falls short. It has
// no step of q current that the request doesn't need.
pub spec fn is_sound(design: Design, rpm: Int, request: Int, entry: Entry) -> Bool {
  wanted = request * design.axes.step_newton_meters.units * limits.millinewton_meter
  torque = limits.spec_torque(design, entry.pair)
  limits.is_within_limits(design, rpm, entry.pair)
    and torque >= 0
    and entry.is_unreachable == (torque < wanted)
    and (entry.pair.q == 0
      or limits.spec_torque(design, Pair { d: entry.pair.d, q: entry.pair.q - 1 }) < wanted)
}

fn passes_check(design: Design, rpm: Rpm, request: Size, entry: Entry) -> Bool {
  claim result == is_sound(design, rpm, request, entry)

  pair = entry.pair
  wanted = limits.requested_torque(design, request)
  torque = limits.torque(design, pair)
  limits.permits(design, rpm, pair)
    and torque >= 0
    and entry.is_unreachable == (torque < wanted)
    and (pair.q == 0 or limits.torque(design, Pair { d: pair.d, q: pair.q - 1 }) < wanted)
}

fn Table.checked(design: Design, take rows: List<Row>) -> Table {
  require 1 <= rows.size <= 256

  for index, row in rows {
    if row.size != design.axes.request_count() { panic("the search left a row unfinished") }
    for request, entry in row {
      if not passes_check(design, index * design.axes.step_rpm, request, entry) {
        panic("the search proposed an unsound entry")
      }
    }
  }

  Table { design, rows }
}

pub fn build(currents: Grid) -> Table {
  design = currents.design
  demands = limits.requested_demands(design)
  bands = parallel.filled_by(
    design.axes.speed_count().ceil_div(band.max_speeds),
    index => propose_rows(currents, demands, index * band.max_speeds),
  )

  Table.checked(design, bands.flatten())
}

// Returns a band's rows, up to the last speed at which any pair is permitted.
fn propose_rows(currents: Grid, demands: [Demand], first: Size) -> List<Row> {
  axes = currents.design.axes
  var regions = List<Region>()
  for index in first..min(first + band.max_speeds, axes.speed_count()) {
    regions.push(currents.region(index * axes.step_rpm) else break)
  }

  if regions.is_empty() { return [] }
  band.most_efficient(regions, demands).map(found => {
    var row = found.reached.map(pair => Entry { pair, is_unreachable: false })
    row.grow_to(demands.size, Entry { pair: found.strongest, is_unreachable: true })
    row
  })
}

// No entry exceeds a limit at its row's speed, or at any slower one.
pub proof fn is_safe_up_to_its_speed(table: Table, index: Int, request: Int, rpm: Int) {
  require 0 <= index < table.rows.size, 0 <= request < table.rows[index].size
  require 0 <= rpm <= index * table.design.axes.step_rpm
  claim limits.is_within_limits(table.design, rpm, table.rows[index][request].pair)

  row_rpm = index * table.design.axes.step_rpm
  limits.slower_is_safe(table.design, row_rpm, rpm, table.rows[index][request].pair)
}

// A closed throttle never drives or brakes the scooter.
pub proof fn closed_throttle_coasts(table: Table, index: Int) {
  require 0 <= index < table.rows.size
  claim limits.spec_torque(table.design, table.rows[index][0].pair) == 0

  prove is_sound(table.design, index * table.design.axes.step_rpm, 0, table.rows[index][0])
}
