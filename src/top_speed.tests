import ./built
import ./design { Axes, Design }
import ./every_line
import ./plain
import ./samples { round, round_axes }

test "the curve falls with torque, and ends where the motor can't make it at all" {
  expect curve(Grid(round)) == [1_975, 1_458, 810, none]
}

test "the curve stops at max_rpm" {
  slow = Design { ..round, axes: Axes { ..round_axes, max_rpm: 1_500 } }
  expect curve(Grid(slow)) == [1_500, 1_458, 810, none]
}

test "the plain version makes each torque at its top speed, and not 1 rpm faster" (
  seed: u64,
  is_extreme: Bool,
) {
  design = samples.small(seed, is_extreme)
  for request, top in curve(Grid(design)) {
    wanted = F64(design.axes.step_newton_meters) * F64(request)
    if top is some(rpm) {
      expect plain.points(design, rpm).any(point => {
        not point.is_clearly_forbidden() and point.newton_meters >= wanted * (1.0 - 1e-9)
      })
    }

    too_fast = (top else -1) + 1
    if too_fast <= design.axes.max_rpm {
      expect plain.least_loss(plain.permitted_points(design, too_fast), wanted) is none
    }
  }
}

test "on a fine grid, some line makes a torque at its top speed, and none 1 rpm faster" (
  seed: u64,
  is_extreme: Bool,
  column: u8,
) {
  design = if is_extreme { samples.extreme(seed, 32_767) } else { samples.hub(seed) }
  request = column % design.axes.request_count()
  wanted = F64(design.axes.step_newton_meters) * F64(request)
  top = curve(Grid(design))[request]
  if top is some(rpm) {
    expect every_line.most_efficient(design, rpm, limits.requested_torque(design, request))
      is not none
  }

  too_fast = (top else -1) + 1
  if too_fast <= design.axes.max_rpm {
    expect plain.lowest_points(design, too_fast, wanted * (1.0 + 1e-9)).is_empty()
  }
}

test "the table's marks are just the entries beyond the curve" (seed: u64, is_extreme: Bool) {
  design = if is_extreme { samples.extreme(seed, 2_000) } else { samples.plausible(seed) }
  currents = Grid(design)
  rows = built.drive_rows(design)
  for request, top in curve(currents) {
    for index in 0..design.axes.speed_count() {
      is_reached = rows.get(index) is some(row) and not row[request].is_unreachable
      expect is_reached == (top is some(rpm) and index * design.axes.step_rpm <= rpm)
    }
  }
}

test "a speed that's over the limit by less than floats can tell is refused" {
  expect curve(Grid(samples.hair_over))[0] == 923
}
