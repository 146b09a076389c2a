import math { pi }
import ./built
import ./design { Battery, Braking, Design, Motor }
import ./grid { Grid }
import ./plain
import ./plain_reports
import ./samples { round, round_axes, round_braking, round_motor }

fn entries_text(table: Table) -> Text {
  var text = ""
  entries(table, piece => text.add(piece.utf8_lossy()))
  text
}

fn efficiency_text(table: Table) -> Text {
  var text = ""
  efficiency_map(table, piece => text.add(piece.utf8_lossy()))
  text
}

fn expect_plain_reports(design: Design) {
  table = current_table.build(Grid(design))
  expect entries_text(table) == plain_reports.entries(table)
  expect efficiency_text(table) == plain_reports.efficiency_map(table)
}

test "the reports are the plain ones, byte for byte" (seed: u64, is_extreme: Bool) {
  expect_plain_reports(samples.large(seed, is_extreme))
}

test "so are reports with braking" (seed: u64, is_extreme: Bool) {
  expect_plain_reports(each(samples.braking_designs(samples.small(seed, is_extreme), seed)))
}

test "so are reports that take several pieces" {
  expect_plain_reports(Design {
    ..round,
    braking: each<Braking?>(none, Braking { max_charge_amps: 4, max_newton_meters: 7 }),
    axes: Axes {
      ..round_axes,
      step_rpm: 10,
      max_rpm: 900,
      step_newton_meters: 0.05,
      max_newton_meters: 7,
    },
  })
}

test "so are full rows of the longest numbers" {
  expect_plain_reports(Design {
    motor: Motor {
      pole_pairs: 1,
      resistance_milliohms: 100,
      d_inductance_microhenries: 100_000,
      q_inductance_microhenries: 0.001,
      magnet_flux_milliwebers: 0.001,
      hysteresis_watts: 10_000,
      eddy_watts: 10_000,
      max_amps: 1_000,
    },
    battery: Battery { min_volts: 1_000, max_amps: 1_000 },
    axes: Axes {
      step_rpm: 10,
      max_rpm: 100,
      step_newton_meters: 3.921,
      max_newton_meters: 999.855,
      step_amps: 0.031,
    },
    braking: each<Braking?>(none, Braking { max_charge_amps: 1_000, max_newton_meters: 999.855 }),
  })
}

test "the entries list each pair with its torque, battery current and losses" {
  lossy = Design { ..round, motor: Motor { ..round_motor, hysteresis_watts: 0.2, eddy_watts: 0.4 } }
  csv = entries_text(current_table.build(Grid(lossy)))
  lines = csv.lines()
  expect lines.size == 17

  // 3 Nm at 500 rpm is 157.08 W. The idle iron loss is 0.2 W, and 10 A adds a sixteenth.
  expect lines[6].starts_with("500,3,0,10,0,3.000,4.780,15.000,0.21")
  expect lines[8] == "500,9,0,20,1,6.000,10.393,60.000,0.250"
}

test "the efficiency map leaves out what's unreachable" {
  expect efficiency_text(current_table.build(Grid(round))) == """
    rpm,0 Nm,3 Nm,6 Nm,9 Nm
    0,0.0,0.0,0.0,
    500,0.0,91.3,84.0,
    1000,0.0,94.8,,
    1500,0.0,,,

    """
}

test "a speed's braking lines come first, from the hardest, and carry their signs" {
  csv = entries_text(current_table.build(Grid(round_braking)))
  lines = csv.lines()
  expect lines.size == 29
  expect lines[1] == "0,-9,0,0,1,0.000,0.000,0.000,0.000"

  // 3 Nm at 500 rpm is 157.08 W, so it returns 142.08.
  expect lines[8] == "500,-9,-13,-12,1,-3.600,-3.932,46.950,0.000"
  expect lines[10] == "500,-3,0,-10,0,-3.000,-3.947,15.000,0.000"
  expect lines[11].starts_with("500,0,")
}

test "the efficiency map's braking columns are in the same order" {
  // At 100 rpm, 6 Nm is 62.8 W, of which the windings take 60. At 50 rpm it returns nothing.
  slow = Design { ..round_braking, axes: Axes { ..round_axes, step_rpm: 50, max_rpm: 100 } }
  expect efficiency_text(current_table.build(Grid(slow))) == """
    rpm,-9 Nm,-6 Nm,-3 Nm,0 Nm,3 Nm,6 Nm,9 Nm
    0,,,,0.0,0.0,0.0,
    50,,0.0,4.5,0.0,51.2,34.4,
    100,,4.5,52.3,0.0,67.7,51.2,

    """
}

test "the top speeds say which are only the table's own end" {
  expect top_speeds(current_table.build(Grid(round)), [3_000, 1_458, 0, none]) == """
    torque_nm,top_rpm,capped_by_max_rpm,table_rpm
    0,3000,1,1500
    3,1458,0,1000
    6,0,0,500
    9,,0,

    """
}

test "the reported losses and efficiency are the plain version's" (seed: u64, is_extreme: Bool) {
  design = samples.small(seed, is_extreme)
  for index, row in built.drive_rows(design) {
    rpm = index * design.axes.step_rpm
    for entry in row {
      reported = Meter(design, rpm).measure_driving(i16(entry.pair.d), i16(entry.pair.q))
      point = plain.point(design, rpm, entry.pair.d, entry.pair.q)
      loss = reported.copper_watts + reported.iron_watts
      expect (loss - point.loss_watts).abs() <= plain.tolerance * point.loss_watts

      shaft_watts = point.newton_meters * F64(rpm) * pi / 30.0 - reported.iron_watts
      percent = if shaft_watts > 0.0 {
        100.0 * shaft_watts / (shaft_watts + point.loss_watts)
      } else {
        0.0
      }

      expect (reported.efficiency_percent() - percent).abs() < 1e-3
    }
  }
}

test "so are a braking entry's" (seed: u64, is_extreme: Bool) {
  design = each(samples.braking_designs(samples.small(seed, is_extreme), seed))
  for index, row in built.braking_rows(design) {
    rpm = index * design.axes.step_rpm
    for entry in row {
      reported = Meter(design, rpm).measure_braking(entry.pair)
      point = plain.point(design, rpm, entry.pair.d, -entry.pair.q)
      loss = reported.copper_watts + reported.iron_watts
      expect (loss - point.loss_watts).abs() <= plain.tolerance * point.loss_watts

      returned = -point.battery_watts
      expect (reported.battery_watts + returned).abs() <= plain.tolerance * (returned.abs() + loss)
      percent = if returned > 0.0 { 100.0 * returned / (returned + point.loss_watts) } else { 0.0 }
      expect (reported.braking_efficiency_percent() - percent).abs() < 1e-3
    }
  }
}
