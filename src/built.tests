// Tables for the tests.
import ./current_table
import ./design { Design }
import ./entry { Entry }
import ./grid { Grid }

// Returns every entry of a design's table, a row at a time.
pub fn entries(design: Design) -> List<List<Entry>> {
  table = current_table.build(Grid(design))
  List.filled_by(
    table.rows.size,
    index => List.filled_by(design.axes.request_count(), request => table.entry(index, request)),
  )
}
