// Tables and entries for the tests.
import ./current_table
import ./design { Design }
import ./entry { Entry }
import ./grid { Grid }
import ./limits { Pair }

pub fn met(d: Int, q: Int) -> Entry { Entry { pair: Pair { d, q }, is_unreachable: false } }
pub fn marked(d: Int, q: Int) -> Entry { Entry { pair: Pair { d, q }, is_unreachable: true } }

pub fn drive_rows(design: Design) -> List<List<Entry>> {
  table = current_table.build(Grid(design))
  List.filled_by(
    table.rows.size,
    index => List.filled_by(design.axes.request_count(), request => table.entry(index, request)),
  )
}

pub fn braking_rows(design: Design) -> List<List<Entry>> {
  current_table.build(Grid(design)).braking_rows
}
