// table.bin, the file that the controller reads. README.md gives its layout.
import ./current_table { Table }
import ./entry { Entry }

const header_size = 16
const entry_size = 4
const count_size = 4
const unreachable_bit = 0x8000

// What a controller reads at this offset: a signed d, and then q with the mark above it.
spec fn holds_entry(bytes: [u8], at: Int, entry: Entry) -> Bool {
  0 <= at <= bytes.size - entry_size
    and bytes[at] + 256 * bytes[at + 1] - (if bytes[at + 1] >= 128 { 65_536 } else { 0 })
      == entry.pair.d
    and bytes[at + 2] + 256 * (bytes[at + 3] % 128) == entry.pair.q
    and (bytes[at + 3] >= 128) == entry.is_unreachable
}

pub fn encode(table: Table) -> List<u8> {
  spec columns = table.design.axes.request_count()
  spec drive_end = header_size + entry_size * table.rows.size * columns
  claim result.size >= drive_end
  claim result[..header_size] == header(table)
  claim every n in 0..table.rows.size * columns {
    holds_entry(result, header_size + entry_size * n, table.entry(n / columns, n % columns))
  }

  claim if table.design.braking is none {
    result.size == drive_end
  } else {
    result[drive_end..] == braking_part(table)
  }

  var bytes = header(table)
  width = table.design.axes.request_count()
  bytes.reserve_exact(entry_size * table.rows.size * width)
  for n in 0..table.rows.size * width {
    invariant bytes.size == header_size + entry_size * n
    invariant every done in 0..n {
      holds_entry(bytes, header_size + entry_size * done, table.entry(done / width, done % width))
    }

    put_entry(edit bytes, table.entry(n / width, n % width))
  }

  if table.design.braking is not none { bytes.append(braking_part(table)) }
  bytes
}

fn braking_part(table: Table) -> List<u8> {
  spec columns = table.design.braking_count()
  claim result.size == count_size + entry_size * table.rows.size * columns
  claim result.le32(0) == u32.of(columns)
  claim every n in 0..table.rows.size * columns {
    holds_entry(result, count_size + entry_size * n, table.braking_entry(n / columns, n % columns))
  }

  var bytes = List<u8>()
  width = table.design.braking_count()
  bytes.put_le32(u32(width))
  for n in 0..table.rows.size * width {
    invariant bytes.size == count_size + entry_size * n

    put_entry(edit bytes, table.braking_entry(n / width, n % width))
  }

  bytes
}

fn header(table: Table) -> List<u8> {
  claim result.size == header_size
  claim result[..4] == if table.design.braking is none { "SCT1".bytes } else { "SCT2".bytes }
  claim result.le16(4) == u16.of(table.rows.size)
  claim result.le16(6) == u16.of(table.design.axes.request_count())
  claim result.le16(8) == u16.of(table.design.axes.step_amps.units)
  claim result.le16(10) == u16.of(table.design.axes.step_rpm)
  claim result.le32(12) == u32.of(table.design.axes.step_newton_meters.units)

  axes = table.design.axes
  magic = if table.design.braking is none { "SCT1" } else { "SCT2" }
  var bytes = copy magic.bytes
  bytes.put_le16(u16(table.rows.size))
  bytes.put_le16(u16(axes.request_count()))
  bytes.put_le16(u16(axes.step_amps.units))
  bytes.put_le16(u16(axes.step_rpm))
  bytes.put_le32(u32(axes.step_newton_meters.units))
  bytes
}

fn put_entry(edit bytes: List<u8>, entry: Entry) {
  claim bytes.size == old bytes.size + entry_size and bytes[..old bytes.size] == old bytes
  claim holds_entry(bytes, old bytes.size, entry)

  bytes.put_le16(u16.wrap(entry.pair.d))  // two's complement
  bytes.put_le16(u16(entry.pair.q + if entry.is_unreachable { unreachable_bit } else { 0 }))
}
