// The CSV files, which are for the engineer. Nothing here affects the table.
import cpu/simd512
import ./band { Row }
import ./current_table { Table }
import ./design { Axes, Quantity }
import ./entry { Entry }
import ./limits { PackedPair }
import ./performance { Meter }
import ./words { Word, Words, lanes }

// The two large files are passed on in pieces of just this size, apart from the last. The system
// stores a write faster if it's of whole pages.
const piece_size = 64 * 1024

// A line of table.csv has a speed and a request, at most "60000,-999.999,", and then its cells. The
// longest of those is the iron loss, which the design's ranges keep below 10^25 watts.
const max_cells_size = 96
const max_entry_line_size = 15 + max_cells_size

// No cell of efficiency.csv is longer than "100.0,", but storing a Word writes eight bytes.
const max_efficiency_cell_size = 8

// Writes a report's header, and then its text for each row of the table. `store` puts that in the
// buffer from the given place, using at most `max_row_size` bytes, and returns where it ends.
fn write_report<E>(
  table: Table,
  header: Str,
  max_row_size: Size,
  add: fn([u8]) fails E,
  store: fn(Size, edit [u8], Size) -> Size,
) {
  var buffer = List<u8>.filled(piece_size + max_row_size, 0)
  var size = store_bytes(header, edit buffer, 0)
  for index in 0..table.rows.size {
    size = store(index, edit buffer, size)
    while size >= piece_size {
      add(buffer[..piece_size])
      size -= piece_size
      buffer.copy_items(piece_size, 0, size)
    }
  }

  add(buffer[..size])
}

fn entries_per_row(table: Table) -> Size {
  table.design.braking_count() + table.design.axes.request_count()
}

inline fn store_cell(word: Word, edit out: [u8], at: Size, separator: u8) -> Size {
  end = word.store(edit out, at)
  out[end] = separator
  end + 1
}

// A pair for each lane. Lanes that are left over get no current.
data Pairs { d: [i16; lanes] = [0; lanes], q: [i16; lanes] = [0; lanes] }

inline fn Pairs.of(batch: [PackedPair]) -> Pairs {
  var pairs = Pairs {}
  for lane, pair in batch { (pairs.d[lane], pairs.q[lane]) = (pair.d, pair.q) }
  pairs
}

fn request_label(axes: Axes, request: Int) -> Text {
  Quantity.units(request * axes.step_newton_meters.units).text().without_trailing_zeros()
}

// A line for each entry: its integers, and what they do. At each speed the requests rise, from the
// hardest braking.
pub fn entries<E>(table: Table, add: fn([u8]) fails E) {
  axes = table.design.axes
  labels =
    List.filled_by(axes.request_count(), request => Word.of("{request_label(axes, request)},"))
  header = "rpm,requested_nm,d_steps,q_steps,unreachable,torque_nm,battery_a,copper_w,iron_w\n"
  volts = F64(table.design.battery.min_volts)
  max_row_size = entries_per_row(table) * max_entry_line_size
  write_report(table, header, max_row_size, add, (index, edit out, from) => {
    rpm = index * axes.step_rpm
    meter = Meter(table.design, rpm)
    var at = from
    for column, entry in reverse table.braking_rows[index] {
      line = "{rpm},{request_label(axes, -(column + 1))},{cells(meter, volts, entry, :braking)}"
      at = store_bytes(line, edit out, at)
    }

    store_drive_lines(meter, volts, Word.of("{rpm},"), labels, table.rows[index], edit out, at)
  })
}

fn store_bytes(bytes: [u8], edit out: [u8], at: Size) -> Size {
  out[at..at + bytes.size].copy_from(bytes)
  at + bytes.size
}

simd fn store_drive_lines(
  meter: Meter,
  volts: F64,
  speed: Word,
  labels: [Word],
  row: Row,
  edit out: [u8],
  from: Size,
) -> Size {
  simd512.enable()
  var at = from
  for first in 0..row.reached.size by lanes {
    batch = row.reached[first..min(first + lanes, row.reached.size)]
    pairs = Pairs.of(batch)
    var torques = [0.0; lanes], amps = [0.0; lanes], coppers = [0.0; lanes], irons = [0.0; lanes]
    var too_long: u32 = 0
    for lane in 0..lanes {
      done = meter.measure_driving(pairs.d[lane], pairs.q[lane])
      (torques[lane], amps[lane]) = (done.newton_meters, done.battery_watts / volts)
      (coppers[lane], irons[lane]) = (done.copper_watts, done.iron_watts)
      total = torques[lane] + amps[lane] + coppers[lane] + irons[lane]
      too_long |= if total > words.fixed_limit { u32(1) << lane } else { 0 }
    }

    (d, q) = (Words.integers(pairs.d), Words.integers(pairs.q))
    (torque, battery) = (Words.fixed(torques, 3), Words.fixed(amps, 3))
    (copper, iron) = (Words.fixed(coppers, 3), Words.fixed(irons, 3))
    for lane in 0..batch.size {
      at = labels[first + lane].store(edit out, speed.store(edit out, at))
      if too_long & (u32(1) << lane) != 0 {
        entry = current_table.entry_of(row, first + lane)
        at = store_bytes(cells(meter, volts, entry, :driving), edit out, at)
        continue
      }

      at = store_cell(d.at(lane), edit out, at, ',')
      at = store_cell(q.at(lane), edit out, at, ',')
      at = Word.of("0,").store(edit out, at)
      at = store_cell(torque.at(lane), edit out, at, ',')
      at = store_cell(battery.at(lane), edit out, at, ',')
      at = store_cell(copper.at(lane), edit out, at, ',')
      at = store_cell(iron.at(lane), edit out, at, '\n')
    }
  }

  // The marked entries differ only in their labels.
  var marked = [u8(0); max_cells_size]
  strongest = Entry { pair: row.strongest.unpacked(), is_unreachable: true }
  marked_size = store_bytes(cells(meter, volts, strongest, :driving), edit marked, 0)
  for label in labels[row.reached.size..] {
    at = label.store(edit out, speed.store(edit out, at))
    edit line = out[at..at + max_cells_size]
    for k in 0..max_cells_size { line[k] = marked[k] }
    at += marked_size
  }

  at
}

type Purpose = driving | braking

// The part of a line that follows the request, for numbers of any size.
fn cells(meter: Meter, volts: F64, entry: Entry, purpose: Purpose) -> Text {
  pair = entry.pair
  (q, done) = match purpose {
    :driving => (pair.q, meter.measure_driving(i16(pair.d), i16(pair.q)))
    :braking => (-pair.q, meter.measure_braking(pair))
  }

  var text = "{pair.d},{q},{Int(entry.is_unreachable)},"
  text.add("{signed_cell(done.newton_meters)},{signed_cell(done.battery_watts / volts)},")
  text.add("{done.copper_watts.to_fixed(3)},{done.iron_watts.to_fixed(3)}\n")
  text
}

// Braking's torque and battery current may be just below zero, and a number that rounds to zero is
// written with no sign. No other number is ever negative, so the vector loops don't need this.
fn signed_cell(value: F64) -> Text {
  text = value.to_fixed(3)
  if text == "-0.000" { "0.000" } else { text }
}

// A line for each speed and a column for each torque. An unreachable request is left empty.
pub fn efficiency_map<E>(table: Table, add: fn([u8]) fails E) {
  axes = table.design.axes
  var header = "rpm"
  for request in -table.design.braking_count()..axes.request_count() {
    header.add(",{request_label(axes, request)} Nm")
  }

  max_row_size = (1 + entries_per_row(table)) * max_efficiency_cell_size
  write_report(table, header + "\n", max_row_size, add, (index, edit out, from) => {
    rpm = index * axes.step_rpm
    meter = Meter(table.design, rpm)
    reached = table.rows[index].reached
    var at = Word.of("{rpm},").store(edit out, from)
    at = store_bytes(braking_efficiencies(meter, table.braking_rows[index]), edit out, at)
    at = store_efficiencies(meter, reached, edit out, at)

    // Every cell has a comma after it, and the last of those becomes the end of the line.
    end = at + axes.request_count() - reached.size
    out[at..end].fill(',')
    out[end - 1] = '\n'
    end
  })
}

// The hardest is first, and each cell has a comma after it.
fn braking_efficiencies(meter: Meter, row: [Entry]) -> Text {
  var text = ""
  for entry in reverse row {
    if not entry.is_unreachable {
      text.add(meter.measure_braking(entry.pair).braking_efficiency_percent().to_fixed(1))
    }

    text.push(',')
  }

  text
}

simd fn store_efficiencies(
  meter: Meter,
  reached: [PackedPair],
  edit out: [u8],
  from: Size,
) -> Size {
  simd512.enable()
  var at = from
  for batch in reached.chunks(lanes) {
    pairs = Pairs.of(batch)
    var percents = [0.0; lanes]
    for lane in 0..lanes {
      percents[lane] = meter.measure_driving(pairs.d[lane], pairs.q[lane]).efficiency_percent()
    }

    texts = Words.fixed(percents, 1)
    for lane in 0..batch.size { at = store_cell(texts.at(lane), edit out, at, ',') }
  }

  at
}

// A line for each torque, with the motor's top speed from the curve, and then the table's.
pub fn top_speeds(table: Table, curve: [Int?]) -> Text {
  axes = table.design.axes
  var csv = "torque_nm,top_rpm,capped_by_max_rpm,table_rpm\n"
  for request, top in curve {
    csv.add("{request_label(axes, request)},{speed_cell(top)},{Int(top == axes.max_rpm)},")
    csv.add("{speed_cell(table.table_rpm(request))}\n")
  }

  csv
}

// It's empty if no speed has the torque.
fn speed_cell(speed: Int?) -> Text {
  if speed is some(rpm) { "{rpm}" } else { "" }
}
