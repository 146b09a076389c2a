import ./design { Axes, Battery, Motor }
import ./every_line
import ./plain
import ./samples { round, round_axes, round_motor }

fn peak_torque(design: Design, rpm: Rpm) -> i128? {
  Grid(design).region(rpm).map(region => i128(region.peak) * limits.torque_per_demand(design))
}

test "peaks are exact" (seed: u64, is_extreme: Bool, is_fine: Bool) {
  design = if is_fine { samples.large(seed, is_extreme) } else { samples.small(seed, is_extreme) }
  for rpm in 0..=design.axes.max_rpm by design.axes.step_rpm {
    expect peak_torque(design, rpm) == every_line.peak_torque(design, rpm)
  }
}

const finest = Design {
  motor: Motor { ..round_motor, max_amps: 32.767, q_inductance_microhenries: 800 },
  battery: Battery { min_volts: 36, max_amps: 12 },
  axes: Axes { ..round_axes, step_amps: 0.001 },
}

test "peaks are exact on the finest grid, where many pairs are a hair from a limit" {
  rpm = each(0, 700, 1_500)
  expect peak_torque(finest, rpm) == every_line.peak_torque(finest, rpm)
}

test "a poor guess finds the same peak" (seed: u64, is_extreme: Bool, guess: DSteps) {
  design = samples.large(seed, is_extreme)
  currents = Grid(design)
  for rpm in 0..=design.axes.max_rpm by design.axes.step_rpm {
    region = currents.region(rpm) else break
    idle = currents.idle_line(rpm) else panic("the region has a pair")
    var again = Region { ..region, peak: 0, peak_line: idle }
    again.find_peak(guess % (currents.reach + 1))
    expect again.peak == region.peak
  }
}

test "a pair that's exactly on the battery's limit counts" {
  design = Design { ..round, battery: Battery { min_volts: 30, max_amps: 2 } }
  expect peak_torque(design, 0) == limits.torque(design, Pair { d: 0, q: 20 })
}

test "a candidate's q is exact, even a hair from a step" (seed: u64, d: DSteps, q: limits.QSteps) {
  design = samples.extreme(seed, 32_767)
  line = d % (Grid(design).reach + 1)
  met = q * limits.torque_flux(design, line)
  if met <= 0 { return }
  estimator = Estimator(design, 0)
  expect candidate(estimator, Target(met), F32(line)).q == F32(q)
  expect candidate(estimator, Target(met + 1), F32(line)).q == F32(q + 1)
}

test "a permitted pair never makes its own line hopeless" (seed: u64, is_extreme: Bool) {
  design = if is_extreme { samples.extreme(seed, 32_767) } else { samples.hub(seed) }
  currents = Grid(design)
  for rpm in 0..=design.axes.max_rpm by design.axes.step_rpm {
    // The strongest pair is as near to a limit as any, and its loss ties with its line's.
    region = currents.region(rpm) else break
    d = F32(region.peak_line)
    found = candidate(region.estimator, Target(region.peak), d)
    expect found.load <= surely_beyond
    expect not is_hopeless(region.estimator, F32(region.peak), d, found.loss)
  }
}

test "the d flux is the exact one's, to the last bit" (seed: u64, d: DSteps) {
  design = samples.extreme(seed, 32_767)
  line = d % (Grid(design).reach + 1)
  expect estimates.Fluxes(design).d_webers(F64(line))
    == estimates.webers(limits.d_flux(design, line))
}

test "the plain version finds the same peak torque" (seed: u64, is_extreme: Bool) {
  design = samples.small(seed, is_extreme)
  for rpm in 0..=design.axes.max_rpm by design.axes.step_rpm {
    points = plain.permitted_points(design, rpm)
    if points.max_by(point => point.newton_meters) is some(strongest) {
      expect peak_torque(design, rpm) is some(torque)
        and estimates.newton_meters(torque) >= strongest.newton_meters * (1.0 - 1e-9)
    }
  }
}
