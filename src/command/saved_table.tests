// Reads a run's table.bin back as a controller would, with none of the program's code.
import server/scenarios { read_file_bytes }

// The currents are in steps, and q is a size.
pub data SavedEntry { d: Int, q: Int, is_marked: Bool }

pub data SavedRow { rpm: Int, drive: List<SavedEntry>, braking: List<SavedEntry> }
pub data SavedTable { step_milliamps: Int, rows: List<SavedRow> }

fn word_at(bytes: [u8], at: Int) -> Int { bytes.le16(at) else panic("table.bin is cut short") }

fn entries_at(bytes: [u8], start: Int, count: Int) -> List<SavedEntry> {
  List.filled_by(count, n => {
    (d, word) = (word_at(bytes, start + 4 * n), word_at(bytes, start + 4 * n + 2))
    SavedEntry { d: i16.wrap(d), q: word % 0x8000, is_marked: word >= 0x8000 }
  })
}

pub fn load() -> SavedTable {
  bytes = read_file_bytes("out/table.bin") else panic("the run saved its table")
  (row_count, columns, step_milliamps, step_rpm) =
    (word_at(bytes, 4), word_at(bytes, 6), word_at(bytes, 8), word_at(bytes, 10))
  drive_end = 16 + 4 * row_count * columns
  requests = if bytes.starts_with("SCT2") { word_at(bytes, drive_end) } else { 0 }
  rows = List.filled_by(row_count, row => SavedRow {
    rpm: row * step_rpm,
    drive: entries_at(bytes, 16 + 4 * row * columns, columns),
    braking: entries_at(bytes, drive_end + 4 + 4 * row * requests, requests),
  })

  SavedTable { step_milliamps, rows }
}
