import random
import sim
import tasks
import ./built { marked, met }
import ./current_table
import ./design { Axes, Braking, Motor }
import ./every_line
import ./grid { Grid }
import ./plain
import ./samples { round_braking, round_motor }

test "at rest every request is marked, with no current" {
  expect built.braking_rows(round_braking)[0] == [marked(0, 0), marked(0, 0), marked(0, 0)]
}

test "a request beyond the charging limit is marked, and gets the hardest braking within it" {
  // 12 A takes 188.5 W from the shaft, so the windings have to burn 44.5. That takes 17.3 A in all.
  expect built.braking_rows(round_braking)[1] == [met(0, 10), marked(-13, 12), marked(-13, 12)]
}

test "with a charging limit of 0, the windings burn it all" {
  // 3 Nm at 100 rpm is 31.4 W, which takes 14.5 A in all.
  design = Design { ..round_braking, braking: Braking { max_charge_amps: 0, max_newton_meters: 3 } }
  expect build_row(design, 100) == [met(-11, 10)]
}

test "a marked request gets weaker braking, even if a harder one can be met" {
  // At 100 rpm, 7 to 14 A would return over 14.4 W, and with any d current this motor would drive.
  design = Design {
    ..round_braking,
    motor: Motor { ..round_motor, d_inductance_microhenries: 100_000 },
    braking: Braking { max_charge_amps: 0.4, max_newton_meters: 9 },
  }

  expect build_row(design, 100) == [marked(0, 6), met(0, 20), marked(0, 20)]
}

test "where no braking is permitted, a request coasts with the field as weak as it needs" {
  // At 1,500 rpm, 1 A takes 47 W from the shaft, and the windings can burn only 34.
  design = Design {
    ..round_braking,
    motor: Motor { ..round_motor, max_amps: 15 },
    braking: Braking { max_charge_amps: 0, max_newton_meters: 3 },
  }

  expect build_row(design, 1_500) == [marked(-14, 0)]
}

test "a request beyond the cap on heat is marked, and gets the hardest braking within it" {
  // 3 Nm takes 10 A, which burns 15 W.
  expect build_row(samples.capped(round_braking, 15), 100)
    == [met(0, 10), marked(0, 10), marked(0, 10)]
  expect build_row(samples.capped(round_braking, 14.999), 100)
    == [marked(0, 9), marked(0, 9), marked(0, 9)]
}

// Its iron loss is so large that d current pays for itself.
const lossy = Design {
  ..round_braking,
  motor: Motor { ..round_motor, hysteresis_watts: 200, eddy_watts: 200 },
}

test "a request is met within the cap, even if a hotter pair would lose less" {
  expect build_row(lossy, 500)[0] == met(-15, 10)
  expect build_row(samples.capped(lossy, 18.75), 500)[0] == met(-5, 10)
}

test "so does coasting keep to the cap, where it can" {
  expect build_row(samples.capped(lossy, 0), 500) == [marked(0, 0), marked(0, 0), marked(0, 0)]
}

test "where the voltage limit needs more heat than the cap, a request coasts with the least" {
  // At 1,500 rpm, the voltage limit takes 14 A of d current, which burns 29.4 W.
  design = samples.capped(each(round_braking, lossy), each(0, 29.399))
  expect build_row(design, 1_500) == [marked(-14, 0), marked(-14, 0), marked(-14, 0)]
}

test "braking may be within the cap where coasting isn't" {
  // Braking lowers the voltage. At 1,000 rpm, 2 A of q does enough, and this motor's d hardly
  // helps.
  design = Design {
    motor: Motor { ..round_motor, d_inductance_microhenries: 50 },
    battery: round_braking.battery,
    axes: Axes { ..round_braking.axes, step_newton_meters: 0.3 },
    braking: Braking { max_charge_amps: 50, max_newton_meters: 0.9, max_winding_watts: 0.6 },
  }

  expect build_row(design, 1_000) == [marked(-4, 0), met(0, 2), marked(0, 2)]
}

test "the check refuses each kind of unsound pair" {
  expect passes_check(round_braking, 100, Pair { d: 0, q: 10 }, 1)
  expect not passes_check(round_braking, 100, Pair { d: 0, q: 9 }, 1)     // too weak
  expect not passes_check(round_braking, 100, Pair { d: 0, q: 11 }, 1)    // a step too hard
  expect not passes_check(round_braking, 600, Pair { d: 0, q: 10 }, 1)    // overcharges
  expect not passes_check(round_braking, 100, Pair { d: -18, q: 10 }, 1)  // too much current
  expect not passes_check(samples.capped(round_braking, 14), 100, Pair { d: 0, q: 10 }, 1)
}

test "a request that can be met is never given a fallback" {
  runs = braking_runs.find(round_braking, 500)
  estimator = Estimator(round_braking, 500)
  expect fallback(round_braking, 500, estimator, runs, 2) == Pair { d: -13, q: 12 }

  sim.allow_panics(1)
  expect tasks.isolated(
    () => fallback(round_braking, 500, estimator, runs, 1)
  ) fails tasks.StopReport { .. }
}

test "braking changes no drive entry" (seed: u64, is_extreme: Bool) {
  design = samples.small(seed, is_extreme)
  with_braking = each(samples.braking_designs(design, seed))
  expect current_table.build(Grid(with_braking)).rows == current_table.build(Grid(design)).rows
}

test "the highest cap changes nothing for a scooter's motor" (seed: u64) {
  design = samples.with_braking(samples.plausible(seed), seed)
  expect built.braking_rows(samples.capped(design, 10_000)) == built.braking_rows(design)
}

test "every row agrees with the plain version" (seed: u64, is_extreme: Bool) {
  design = each(samples.braking_designs(samples.small(seed, is_extreme), seed))
  rows = built.braking_rows(design)
  for index in 1..rows.size {
    rpm = index * design.axes.step_rpm
    points = plain.braking_points(design, rpm)
    expect rows[index].size == design.braking_count()
    for column, entry in rows[index] {
      wanted = F64(design.axes.step_newton_meters) * F64(column + 1)
      found = plain.braking_point(design, rpm, entry.pair.d, -entry.pair.q)
      expect found.d <= 0
      if not found.may_brake() {
        expect design.braking?.max_winding_watts is not none
        expect entry.is_unreachable and plain.is_coolest_coasting(design, rpm, found)
      }

      var rivals = points.filter(point => point.meets_braking(wanted, 1e-9))
      if entry.is_unreachable {
        expect rivals.is_empty() and -found.newton_meters < wanted * (1.0 + 1e-9)
        weaker = points.filter(point => -point.newton_meters < wanted * (1.0 - 1e-9))
        expect weaker.all(point => -point.newton_meters <= -found.newton_meters * (1.0 + 1e-9))
        rivals = weaker.filter(point => point.newton_meters == found.newton_meters)
      } else {
        expect found.meets_braking(wanted, -1e-9)
      }

      expect rivals.all(point => found.loss_watts <= point.loss_watts * (1.0 + plain.tolerance))
    }
  }
}

test "a search of every pair chooses the same on a coarse grid" (seed: u64, is_extreme: Bool) {
  design = each(samples.braking_designs(samples.small(seed, is_extreme), seed))
  rows = built.braking_rows(design)
  for index in 1..rows.size {
    rpm = index * design.axes.step_rpm
    for column, entry in rows[index] {
      wanted = limits.requested_torque(design, column + 1)
      best = every_line.most_efficient_braking(design, rpm, wanted)
      expect entry.is_unreachable == (best is none)
      within_cap = best else every_line.hardest_braking_below(design, rpm, wanted)
      expect entry.pair == (within_cap else every_line.coolest_coasting(design, rpm))
    }
  }
}

// It's too slow to try every pair, so a marked entry only has to be the best for its own torque.
fn expect_same_as_every_line(design: Design, rpm: Rpm, column: Size, entry: Entry) {
  wanted = limits.requested_torque(design, column + 1)
  best = every_line.most_efficient_braking(design, rpm, wanted)
  expect entry.is_unreachable == (best is none)
  given = limits.torque(design, entry.pair)
  within_cap = best else every_line.most_efficient_braking(design, rpm, given)
  expect entry.pair == (within_cap else every_line.coolest_coasting(design, rpm))
}

test "a search of every line chooses the same in a row of a fine grid" (
  seed: u64,
  is_extreme: Bool,
  is_full_size: Bool,
) {
  base = if is_full_size { samples.hub(seed) } else { samples.large(seed, is_extreme) }
  design = each(samples.braking_designs(base, seed))
  var rng = random.new(~seed)
  rpm = (1 + rng.below(design.axes.speed_count() - 1)) * design.axes.step_rpm
  if Grid(design).idle_line(rpm) is none { return }
  row = build_row(design, rpm)
  for _ in 0..6 {
    column = rng.below(row.size)
    expect_same_as_every_line(design, rpm, column, row[column])
  }
}
