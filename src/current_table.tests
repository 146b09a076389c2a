import random
import ./built { marked, met }
import ./design { Axes, Battery, Motor, Quantity }
import ./every_line
import ./limits { PackedPair }
import ./plain
import ./samples { round, round_axes, round_motor }

test "a request beyond the motor is marked, and gets the most that the motor has" {
  rows = built.drive_rows(round)
  expect rows[0] == [met(0, 0), met(0, 10), met(0, 20), marked(0, 20)]
  expect rows[3] == [met(-14, 0), marked(-17, 8), marked(-17, 8), marked(-17, 8)]
}

test "the table ends where even the weakest field needs too much voltage" {
  expect built.drive_rows(round).size == 4  // The limit is 1,975 rpm.
}

test "the check refuses each kind of unsound entry" {
  expect passes_check(round, 0, 1, met(0, 10))
  expect not passes_check(round, 1_500, 1, met(0, 10))  // too much voltage
  expect not passes_check(round, 0, 3, met(0, 30))      // too much current
  expect not passes_check(round, 0, 1, met(0, 9))       // short, with no mark
  expect not passes_check(round, 0, 1, marked(0, 10))   // marked, but not short
  expect not passes_check(round, 0, 1, met(0, 11))      // a step too strong
}

test "the check refuses a row that's marked too early, or is too long" {
  idle = PackedPair { d: 0, q: 0 }
  half = PackedPair { d: 0, q: 10 }
  full = PackedPair { d: 0, q: 20 }
  expect row_passes_check(round, 0, Row { reached: [idle, half, full], strongest: full })
  expect not row_passes_check(round, 0, Row { reached: [idle, half], strongest: full })
  expect not row_passes_check(round, 0, Row { reached: [idle, half, half], strongest: full })
  expect not row_passes_check(round, 0, Row { reached: List.filled(5, idle), strongest: full })
}

test "the check refuses a row that gives up on torque that the motor has" {
  idle = PackedPair { d: 0, q: 0 }
  half = PackedPair { d: 0, q: 10 }
  nearly_full = PackedPair { d: 0, q: 19 }
  expect not row_passes_check(round, 0, Row { reached: [idle], strongest: idle })
  expect not row_passes_check(round, 0, Row { reached: [idle, half], strongest: nearly_full })
}

test "the check refuses a table that ends early, or runs past max_rpm" {
  expect end_passes_check(Grid(round), 4)
  expect not end_passes_check(Grid(round), each(1, 3, 8))
}

test "the whole table agrees with the plain version" (seed: u64, is_extreme: Bool) {
  design = samples.small(seed, is_extreme)
  rows = built.drive_rows(design)
  for index in 0..design.axes.speed_count() {
    rpm = index * design.axes.step_rpm
    points = plain.permitted_points(design, rpm)
    row = rows.get(index) else {
      expect points.is_empty()
      continue
    }

    for request, entry in row {
      wanted = F64(design.axes.step_newton_meters) * F64(request)
      found = plain.point(design, rpm, entry.pair.d, entry.pair.q)
      expect not found.is_clearly_forbidden()
      if entry.is_unreachable {
        expect plain.least_loss(points, wanted) is none
        expect points.all(point => point.newton_meters <= found.newton_meters * (1.0 + 1e-9))
      } else {
        expect found.newton_meters >= wanted * (1.0 - 1e-9)
      }

      // Nothing that's as strong as the entry has to be loses less.
      rivals = points.filter(
        point => point.newton_meters >= min(wanted * (1.0 + 1e-9), found.newton_meters)
      )
      expect rivals.all(point => found.loss_watts <= point.loss_watts * (1.0 + plain.tolerance))
    }
  }
}

test "the plain version's lowest points have its least loss" (seed: u64, is_extreme: Bool) {
  design = samples.small(seed, is_extreme)
  rpm = design.axes.step_rpm
  points = plain.permitted_points(design, rpm)
  for request in 0..design.axes.request_count() {
    wanted = F64(design.axes.step_newton_meters) * F64(request)
    lowest = plain.lowest_points(design, rpm, wanted * (1.0 + 1e-9))
    expect plain.least_loss(lowest, wanted) == plain.least_loss(points, wanted)
  }
}

fn expect_no_better_point(table: Table, index: Int, request: Int) {
  design = table.design
  rpm = index * design.axes.step_rpm
  entry = table.entry(index, request)
  wanted = F64(design.axes.step_newton_meters) * F64(request)
  found = plain.point(design, rpm, entry.pair.d, entry.pair.q)
  expect not found.is_clearly_forbidden()

  rivals = plain.lowest_points(design, rpm, min(wanted * (1.0 + 1e-9), found.newton_meters))
  expect rivals.all(point => found.loss_watts <= point.loss_watts * (1.0 + plain.tolerance))
  if entry.is_unreachable {
    expect rivals.all(point => point.newton_meters <= found.newton_meters * (1.0 + 1e-9))
  }
}

test "the plain version finds nothing better in a row of a fine grid" (
  seed: u64,
  is_extreme: Bool,
  row: u8,
) {
  table = build(Grid(samples.large(seed, is_extreme)))
  for request in 0..table.design.axes.request_count() {
    expect_no_better_point(table, row % table.rows.size, request)
  }
}

test "the plain version finds nothing better in a full-size table" (seed: u64) {
  table = build(Grid(samples.hub(seed)))
  var rng = random.new(~seed)
  index = rng.below(table.rows.size)
  reached_count = table.rows[index].reached.size

  // The last request that's reached is the nearest to a limit.
  for request in [rng.below(reached_count), reached_count - 1, 255] {
    expect_no_better_point(table, index, request)
  }
}

test "any design on any grid gives a table that passes the check" (seed: u64) {
  design = samples.extreme(seed, 32_767)
  expect built.drive_rows(design)[0][0] == met(0, 0)
}

test "a row that's over the limit by less than floats can tell is left out" {
  expect built.drive_rows(samples.hair_over).size == 1
}

fn expect_same_as_every_line(design: Design) {
  rows = built.drive_rows(design)
  for index in 0..design.axes.speed_count() {
    rpm = index * design.axes.step_rpm
    peak = every_line.peak_torque(design, rpm) else {
      expect rows.size == index
      return
    }

    strongest = every_line.most_efficient(design, rpm, peak)
    for request, entry in rows[index] {
      wanted = limits.requested_torque(design, request)
      expect entry.is_unreachable == (wanted > peak)
      expect entry.pair
        == if wanted > peak { strongest } else { every_line.most_efficient(design, rpm, wanted) }
    }
  }
}

test "a search of every line chooses the same pairs on a coarse grid" (
  seed: u64,
  is_extreme: Bool,
) {
  expect_same_as_every_line(samples.small(seed, is_extreme))
}

test "a search of every line chooses the same pairs on a fine grid" (seed: u64, is_extreme: Bool) {
  expect_same_as_every_line(samples.large(seed, is_extreme))
}

test "it chooses the same for several bands of close speeds" (seed: u64, is_extreme: Bool) {
  design = if is_extreme { samples.extreme(seed, 300) } else { samples.plausible(seed) }
  step_rpm = design.axes.max_rpm.ceil_div(50)
  step_amps = Quantity.units(design.motor.max_amps.units.ceil_div(300))
  expect_same_as_every_line(Design {
    ..design,
    axes: Axes { ..design.axes, step_rpm, max_rpm: 40 * step_rpm, step_amps },
  })
}

test "it chooses the same where floats can't tell thousands of lines' losses apart" {
  expect_same_as_every_line(Design {
    ..round,
    motor: Motor {
      ..round_motor,
      resistance_milliohms: 0.001,
      d_inductance_microhenries: 0.001,
      q_inductance_microhenries: each(0.001, 0.002),
      hysteresis_watts: 10_000,
    },
    axes: Axes { ..round_axes, step_rpm: 50, max_rpm: 200, step_amps: 0.005 },
  })
}

test "it chooses the same on the finest grid, where many pairs are a hair from a limit" {
  expect_same_as_every_line(Design {
    motor: Motor { ..round_motor, max_amps: 32.767, q_inductance_microhenries: each(500, 800) },
    battery: Battery { min_volts: 36, max_amps: 12 },
    axes: Axes { ..round_axes, step_amps: 0.001 },
  })
}
