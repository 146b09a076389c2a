// What every table promises of its braking entries. Nothing here runs.
part of current_table

// No braking entry breaks any of the four limits at its row's speed, or at any slower one.
pub proof fn braking_is_safe_up_to_its_speed(table: Table, index: Int, column: Int, rpm: Int) {
  require 0 <= index < table.rows.size, 0 <= column < table.design.braking_count()
  require 0 <= rpm <= index * table.design.axes.step_rpm
  claim braking_limits.keeps_four_limits(table.design, rpm, table.braking_entry(index, column).pair)

  prove braking.is_sound_row(
    table.design,
    index * table.design.axes.step_rpm,
    table.braking_rows[index],
  )
}

// A braking entry never drives, and is never a whole step of q harder than its request.
pub proof fn braking_never_lurches(table: Table, index: Int, column: Int) {
  require 0 <= index < table.rows.size, 0 <= column < table.design.braking_count()

  spec design = table.design
  spec pair = table.braking_entry(index, column).pair
  spec one_step = limits.spec_torque(design, Pair { d: pair.d, q: 1 })
  spec wanted = limits.spec_requested_torque(design, column + 1)
  claim pair.d <= 0 and limits.spec_torque(design, pair) >= 0
  claim limits.spec_torque(design, pair) < wanted + max(one_step, 0)

  prove braking.is_sound_row(design, index * design.axes.step_rpm, table.braking_rows[index])
}

// A braking request is marked just when the scooter is at rest, or no permitted pair meets it.
pub proof fn marks_only_braking_that_cannot_be_met(table: Table, index: Int, column: Int) {
  require 0 <= index < table.rows.size, 0 <= column < table.design.braking_count()

  spec design = table.design
  spec rpm = index * design.axes.step_rpm
  spec wanted = limits.spec_requested_torque(design, column + 1)
  claim table.braking_entry(index, column).is_unreachable
    == (rpm == 0 or every pair: Pair {
      not (braking_limits.is_permitted(design, rpm, pair) and braking.meets(design, pair, wanted))
    })

  prove braking.is_sound_row(design, rpm, table.braking_rows[index])
}

// No entry brakes with more heat than the cap, so a cap of 0 marks every request. An entry is only
// hotter if it coasts, and every safe way to coast is at least as hot.
pub proof fn braking_never_overheats(table: Table, index: Int, column: Int, cap: Watts) {
  require 0 <= index < table.rows.size, 0 <= column < table.design.braking_count()
  require table.design.braking is some(section) and section.max_winding_watts == cap

  spec design = table.design
  spec rpm = index * design.axes.step_rpm
  spec entry = table.braking_entry(index, column)
  claim if spec_heat(design, entry.pair) > limits.spec_watts(cap) {
    entry.is_unreachable and entry.pair.q == 0 and every d: DSteps {
      if braking_limits.spec_is_safe(design, rpm, Pair { d, q: 0 }) {
        spec_heat(design, Pair { d, q: 0 }) >= spec_heat(design, entry.pair)
      }
    }
  }

  claim if cap.units == 0 { entry.is_unreachable and entry.pair.q == 0 }

  prove braking.is_sound_row(design, rpm, table.braking_rows[index])
  prove every d: DSteps {
    if d <= entry.pair.d and entry.pair.q == 0 {
      spec_heat(design, Pair { d, q: 0 }) >= spec_heat(design, entry.pair)
    }
  } by {
    heat.more_d_is_hotter(design, entry.pair.d, d)
  }
}
