// The lines that a run prints.
import json
import server/scenarios { CommandResult }
import ../design { Axes, Battery, Braking, Design, Motor }
import ../examples {
  coarse_commuter, commuter, commuter_braking, commuter_design, commuter_with_cap,
}
import ../samples
import ./saved_table { SavedTable }
import ./tool { run_design, with_tool }

fn expect_summary_of(source: Str, summary: Str) {
  with_tool(() => {
    expect run_design(source) == CommandResult { stdout: summary + "\n" }
  })
}

fn expect_summary(given: Design, summary: Str) { expect_summary_of(json.encode(given), summary) }

test "says how many drive entries are marked" with scenarios {
  expect_summary_of(commuter, "61 speeds by 45 torques, with 1199 marked unreachable")
}

test "a table may end at rest" with scenarios {
  expect_summary(
    Design {
      ..commuter_design,
      axes: Axes { ..commuter_design.axes, step_rpm: 2_000, max_rpm: 4_000, step_amps: 1 },
    },
    """
      1 speed by 45 torques, with 4 marked unreachable
      The table ends at 0 rpm: at 2000 rpm no currents are within the limits.
      """,
  )
}

test "counts the marked braking entries on a line of their own" with scenarios {
  expect_summary_of(commuter_braking, """
    61 speeds by 45 torques, with 1199 marked unreachable
    Braking: 61 speeds by 30 torques, with 629 marked unreachable
    """)
}

test "brakes with a charging limit of 0" with scenarios {
  expect_summary(
    Design {
      ..commuter_design,
      axes: Axes { ..commuter_design.axes, step_rpm: 100, step_amps: 0.1 },
      braking: Braking { max_charge_amps: 0, max_newton_meters: 10 },
    },
    """
      16 speeds by 45 torques, with 317 marked unreachable
      Braking: 16 speeds by 20 torques, with 173 marked unreachable
      """,
  )
}

test "a weak battery limits braking, since slow braking draws from it" with scenarios {
  expect_summary(
    Design {
      ..commuter_design,
      battery: Battery { min_volts: 42, max_amps: 4 },
      axes: Axes {
        step_rpm: 100,
        max_rpm: 800,
        step_newton_meters: 1,
        max_newton_meters: 22,
        step_amps: 0.1,
      },
      braking: Braking { max_charge_amps: 1_000, max_newton_meters: 22 },
    },
    """
      9 speeds by 23 torques, with 154 marked unreachable
      Braking: 9 speeds by 22 torques, with 86 marked unreachable
      """,
  )
}

test "braking ends where the table does, and may have one torque" with scenarios {
  expect_summary(
    Design {
      ..commuter_design,
      axes: Axes {
        step_rpm: 250,
        max_rpm: 3_000,
        step_newton_meters: 2,
        max_newton_meters: 22,
        step_amps: 0.1,
      },
      braking: Braking { max_charge_amps: 10, max_newton_meters: 2 },
    },
    """
      7 speeds by 12 torques, with 38 marked unreachable
      The table ends at 1500 rpm: at 1750 rpm no currents are within the limits.
      Braking: 7 speeds by 1 torque, with 1 marked unreachable
      """,
  )
}

test "braking may have one speed" with scenarios {
  expect_summary(
    Design { ..samples.hair_over, braking: Braking { max_charge_amps: 1, max_newton_meters: 6 } },
    """
      1 speed by 4 torques, with 3 marked unreachable
      The table ends at 0 rpm: at 924 rpm no currents are within the limits.
      Braking: 1 speed by 2 torques, with 2 marked unreachable
      """,
  )
}

test "brakes on a coarse grid, where the d inductance is the larger" with scenarios {
  expect_summary(
    Design {
      ..commuter_design,
      motor: Motor {
        ..commuter_design.motor,
        resistance_milliohms: 500,
        d_inductance_microhenries: 600,
        q_inductance_microhenries: 300,
        max_amps: 60,
      },
      axes: Axes {
        step_rpm: 500,
        max_rpm: 1_000,
        step_newton_meters: 1,
        max_newton_meters: 4,
        step_amps: 5,
      },
      braking: Braking { max_charge_amps: 0, max_newton_meters: 9 },
    },
    """
      3 speeds by 5 torques, with 1 marked unreachable
      Braking: 3 speeds by 9 torques, with 10 marked unreachable
      """,
  )
}

test "counts the requests that a cap on heat marks, whether or not it's in quotes" with scenarios {
  expect_summary_of(commuter_with_cap(each("275", `"275"`)), """
    61 speeds by 45 torques, with 1199 marked unreachable
    Braking: 61 speeds by 30 torques, with 682 marked unreachable
    """)
}

test "a cap on heat limits what the windings burn for a full battery" with scenarios {
  expect_summary(
    Design {
      ..commuter_design,
      axes: Axes { ..commuter_design.axes, step_rpm: 100, max_rpm: 800, step_amps: 0.1 },
      braking: Braking { max_charge_amps: 0, max_newton_meters: 10, max_winding_watts: 100 },
    },
    """
      9 speeds by 45 torques, with 96 marked unreachable
      Braking: 9 speeds by 20 torques, with 133 marked unreachable
      """,
  )
}

// Each amp makes 0.3 Nm, and the windings burn 0.15 W for each squared amp.
fn small_capped(step_rpm: Int, max_rpm: Int, max_winding_watts: design.Watts) -> Design {
  Design {
    motor: Motor {
      ..samples.round_motor,
      d_inductance_microhenries: 300,
      q_inductance_microhenries: 300,
      hysteresis_watts: 22,
      eddy_watts: 14,
      max_amps: 40,
    },
    battery: commuter_design.battery,
    axes: Axes { step_rpm, max_rpm, step_newton_meters: 1.5, max_newton_meters: 6, step_amps: 1 },
    braking: Braking { max_charge_amps: 10, max_newton_meters: 4.5, max_winding_watts },
  }
}

test "heat may equal the cap, and a cap of 0 marks every request" with scenarios {
  (watts, marked, warning): (design.Watts, Int, Str) = each(
    (15, 5, ""),
    (14.999, 7, ""),
    (0, 9, "\nOver the cap while coasting: 1 entry from 400 rpm, with up to 1 W"),
  )
  expect_summary(small_capped(200, 400, watts), """
    3 speeds by 5 torques, with 0 marked unreachable
    Braking: 3 speeds by 3 torques, with {marked} marked unreachable{warning}
    """)
}

test "a cap that's out of reach marks nothing more, and one of 0 keeps every row" with scenarios {
  (max_winding_watts, marked, warning): (design.Watts, Int, Str) = each(
    (10_000, 190, ""),
    (0, 480, "\nOver the cap while coasting: 255 entries from 100 rpm, with up to 253 W"),
  )
  expect_summary(
    Design {
      ..commuter_design,
      axes: Axes { ..commuter_design.axes, step_rpm: 100, step_amps: 0.1 },
      braking: Braking { max_charge_amps: 10, max_newton_meters: 15, max_winding_watts },
    },
    """
      16 speeds by 45 torques, with 317 marked unreachable
      Braking: 16 speeds by 30 torques, with {marked} marked unreachable{warning}
      """,
  )
}

test "ends by saying how many entries coast over the cap, from what speed and how hot"
    with scenarios {
  (watts, marked, over) =
    each(("100", 1_106, "439 entries from 1150 rpm"), ("250", 707, "1 entry from 1500 rpm"))
  expect_summary_of(commuter_with_cap(watts), """
    61 speeds by 45 torques, with 1199 marked unreachable
    Braking: 61 speeds by 30 torques, with {marked} marked unreachable
    Over the cap while coasting: {over}, with up to 252 W
    """)
}

test "the warning about the cap is the last line, even if the table ends early" with scenarios {
  expect_summary(coarse_commuter, """
    7 speeds by 45 torques, with 139 marked unreachable
    The table ends at 1500 rpm: at 1750 rpm no currents are within the limits.
    Braking: 7 speeds by 30 torques, with 148 marked unreachable
    Over the cap while coasting: 62 entries from 1250 rpm, with up to 252 W
    """)
}

test "coasting with just the cap's heat isn't over it" with scenarios {
  (watts, warning): (design.Watts, Str) = each(
    (38.4, ""),
    (38.399, "\nOver the cap while coasting: 1 entry from 1500 rpm, with up to 39 W"),
  )
  expect_summary(small_capped(500, 1_500, watts), """
    4 speeds by 5 torques, with 1 marked unreachable
    Braking: 4 speeds by 3 torques, with 6 marked unreachable{warning}
    """)
}

test "a count of thousands has no comma, as in the other lines" with scenarios {
  expect_summary(
    Design {
      ..commuter_design,
      braking: Braking { max_charge_amps: 10, max_newton_meters: 22, max_winding_watts: 0 },
    },
    """
      61 speeds by 45 torques, with 1199 marked unreachable
      Braking: 61 speeds by 44 torques, with 2684 marked unreachable
      Over the cap while coasting: 1336 entries from 25 rpm, with up to 252 W
      """,
  )
}

test "sums up a table with the most speeds and torques" with scenarios {
  expect_summary(
    Design {
      ..commuter_design,
      axes: Axes {
        step_rpm: 6,
        max_rpm: 1_530,
        step_newton_meters: 0.1,
        max_newton_meters: 25.5,
        step_amps: 3,
      },
      braking: Braking { max_charge_amps: 10, max_newton_meters: 25.5, max_winding_watts: 100 },
    },
    """
      256 speeds by 256 torques, with 35746 marked unreachable
      Braking: 256 speeds by 255 torques, with 50716 marked unreachable
      Over the cap while coasting: 16899 entries from 1122 rpm, with up to 292 W
      """,
  )
}

// The warning that the saved table calls for. Each heat is 3/2 * R * (id^2 + iq^2), doubled, in
// picowatts.
fn expected_warning(given: Design, saved: SavedTable) -> Text? {
  cap = try given.braking?.max_winding_watts
  var speeds = List<Int>(), heats = List<i128>()
  for row in saved.rows {
    for entry in row.braking + [row.drive[0]] {
      (id, iq) = (entry.d * saved.step_milliamps, entry.q * saved.step_milliamps)
      heat = i128(3 * given.motor.resistance_milliohms.units) * (id * id + iq * iq)
      if heat > cap.units * 2_000_000_000 {
        speeds.push(row.rpm)
        heats.push(heat)
      }
    }
  }

  (slowest, hottest) = (try speeds.min(), try heats.max())
  count = if speeds.size == 1 { "1 entry" } else { "{speeds.size} entries" }
  watts = (hottest + 1_999_999_999_999) / 2_000_000_000_000
  "Over the cap while coasting: {count} from {slowest} rpm, with up to {watts} W"
}

test "a run warns just when the saved table is over the cap, and its figures are the table's" (
  seed: u64,
  is_extreme: Bool,
) with scenarios {
  given = each(samples.braking_designs(samples.small(seed, is_extreme), seed))
  with_tool(() => {
    result = run_design(json.encode(given))
    expect result.exit_code == 0
    (_, after_braking) = result.stdout.cut_text("\nBraking: ")
    lines = (after_braking else panic("the run counted its braking")).lines()
    expect lines[1..].join("\n") == (expected_warning(given, saved_table.load()) else "")
  })
}
