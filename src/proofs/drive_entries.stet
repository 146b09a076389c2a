// What every table promises of its drive entries. Nothing here runs.
part of current_table

// No entry exceeds a limit at its row's speed, or at any slower one.
pub proof fn is_safe_up_to_its_speed(table: Table, index: Int, request: Int, rpm: Int) {
  require 0 <= index < table.rows.size, 0 <= request < table.design.axes.request_count()
  require 0 <= rpm <= index * table.design.axes.step_rpm
  claim limits.is_within_limits(table.design, rpm, table.entry(index, request).pair)

  row_rpm = index * table.design.axes.step_rpm
  limits.slower_is_safe(table.design, row_rpm, rpm, table.entry(index, request).pair)
}

// A request is marked just when no permitted pair gives it, and then gets the most torque that any
// does. So the rider is never refused torque that the motor could give.
pub proof fn marks_only_what_is_out_of_reach(table: Table, index: Int, request: Int) {
  require 0 <= index < table.rows.size, 0 <= request < table.design.axes.request_count()

  spec design = table.design
  spec rpm = index * design.axes.step_rpm
  spec entry = table.entry(index, request)
  claim entry.is_unreachable
    == not limits.can_make(design, rpm, limits.spec_requested_torque(design, request))
  claim if entry.is_unreachable {
    not limits.can_make(design, rpm, limits.spec_torque(design, entry.pair) + 1)
  }

  prove peaks.is_strongest(design, rpm, table.rows[index].strongest.unpacked())
}

proof fn faster_rows_stay_marked(table: Table, slow: Int, fast: Int, request: Int) {
  require 0 <= slow <= fast < table.rows.size, 0 <= request < table.design.axes.request_count()
  claim if table.entry(slow, request).is_unreachable { table.entry(fast, request).is_unreachable }

  step_rpm = table.design.axes.step_rpm
  wanted = limits.spec_requested_torque(table.design, request)

  // A mark says that the motor can't make the torque, and more speed never helps it to.
  marks_only_what_is_out_of_reach(table, slow, request)
  marks_only_what_is_out_of_reach(table, fast, request)
  limits.less_is_easier(table.design, fast * step_rpm, wanted, slow * step_rpm, wanted)
}

// At any speed that the table leaves out, every pair brakes or breaks a limit.
pub proof fn leaves_out_no_usable_speed(table: Table, index: Int) {
  require table.rows.size <= index < table.design.axes.speed_count()
  claim not limits.can_make(table.design, index * table.design.axes.step_rpm, 0)

  step_rpm = table.design.axes.step_rpm
  limits.less_is_easier(table.design, index * step_rpm, 0, table.rows.size * step_rpm, 0)
}

// A closed throttle never drives or brakes the scooter.
pub proof fn closed_throttle_coasts(table: Table, index: Int) {
  require 0 <= index < table.rows.size
  claim limits.spec_torque(table.design, table.entry(index, 0).pair) == 0

  rpm = index * table.design.axes.step_rpm
  no_request_makes_no_torque(table.design, rpm, entry_of(table.rows[index], 0))
}

// Torque is in proportion to q, so if one step less would brake, this pair would too.
proof fn no_request_makes_no_torque(design: Design, rpm: Int, entry: Entry) {
  require is_sound(design, rpm, 0, entry)
  claim limits.spec_torque(design, entry.pair) == 0

  pair = entry.pair
  per_step = limits.spec_torque(design, Pair { d: pair.d, q: 1 })
  prove limits.spec_torque(design, pair) == per_step * pair.q
}
