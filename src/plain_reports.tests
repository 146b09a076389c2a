// The two large reports, written a number at a time by the language's own formatting.
import ./current_table { Table }
import ./design { Axes, Design, Quantity, Rpm }
import ./entry { Entry }
import ./estimates
import ./limits { Pair }

// What the motor does with one pair of currents at one speed.
data Performance { newton_meters: F64, battery_watts: F64, copper_watts: F64, iron_watts: F64 }

// The sign is the q current's.
fn Performance.new(design: Design, rpm: Rpm, pair: Pair, sign: Int) -> Performance {
  newton_meters = estimates.newton_meters(limits.torque(design, pair) * sign)
  copper_watts = estimates.copper_rate(design) * F64(pair.d * pair.d + pair.q * pair.q)
  d_flux = estimates.webers(limits.d_flux(design, pair.d))
  q_flux = estimates.q_flux_per_step(design) * F64(pair.q)
  Performance {
    newton_meters,
    battery_watts: newton_meters * estimates.radians_per_second(rpm) + copper_watts,
    copper_watts,
    iron_watts: estimates.iron_rate(design, rpm) * (d_flux * d_flux + q_flux * q_flux),
  }
}

// The share of the battery's power that reaches the shaft. It's 0 if the losses take all of it.
fn Performance.efficiency_percent(self) -> F64 {
  shaft_watts = @battery_watts - @copper_watts - @iron_watts
  if shaft_watts > 0.0 { 100.0 * shaft_watts / @battery_watts } else { 0.0 }
}

fn Performance.braking_percent(self) -> F64 {
  if @battery_watts >= 0.0 { return 0.0 }
  100.0 * -@battery_watts / (-@battery_watts + @copper_watts + @iron_watts)
}

// A negative request is for braking.
fn entry_for(table: Table, index: Int, request: Int) -> Entry {
  if request < 0 { table.braking_entry(index, -request - 1) } else { table.entry(index, request) }
}

fn request_label(axes: Axes, request: Int) -> Text {
  Quantity.units(request * axes.step_newton_meters.units).text().without_trailing_zeros()
}

// A line for each entry: its integers, and what they do.
pub fn entries(table: Table) -> Text {
  design = table.design
  var csv = "rpm,requested_nm,d_steps,q_steps,unreachable,torque_nm,battery_a,copper_w,iron_w\n"
  for index in 0..table.rows.size {
    rpm = index * design.axes.step_rpm
    for request in -design.braking_count()..design.axes.request_count() {
      entry = entry_for(table, index, request)
      pair = entry.pair
      sign = if request < 0 { -1 } else { 1 }
      performance = Performance(design, rpm, pair, sign)
      battery_amps = performance.battery_watts / F64(design.battery.min_volts)
      csv.add("{rpm},{request_label(design.axes, request)},")
      csv.add("{pair.d},{pair.q * sign},{Int(entry.is_unreachable)},")
      csv.add("{performance.newton_meters.to_fixed(3)},{battery_amps.to_fixed(3)},")
      csv.add("{performance.copper_watts.to_fixed(3)},{performance.iron_watts.to_fixed(3)}\n")
    }
  }

  csv.replace(",-0.000", ",0.000")
}

// A line for each speed and a column for each torque. An unreachable request is left empty.
pub fn efficiency_map(table: Table) -> Text {
  design = table.design
  var csv = "rpm"
  for request in -design.braking_count()..design.axes.request_count() {
    csv.add(",{request_label(design.axes, request)} Nm")
  }

  for index in 0..table.rows.size {
    rpm = index * design.axes.step_rpm
    csv.add("\n{rpm}")
    for request in -design.braking_count()..design.axes.request_count() {
      entry = entry_for(table, index, request)
      csv.push(',')
      if entry.is_unreachable { continue }
      percent = if request < 0 {
        Performance(design, rpm, entry.pair, -1).braking_percent()
      } else {
        Performance(design, rpm, entry.pair, 1).efficiency_percent()
      }

      csv.add(percent.to_fixed(1))
    }
  }

  csv + "\n"
}
