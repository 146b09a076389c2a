// What a run says about a design that it refuses.
import server/scenarios { read_file_bytes }
import ../examples { commuter, commuter_braking, source_with }
import ./tool { refusal, run_design, with_tool }

fn expect_refused(source: Str, reason: Str) {
  with_tool(() => {
    expect run_design(source) == refusal("the design is invalid: {reason}")
    expect read_file_bytes("out/table.bin") is none
  })
}

const too_precise = "FIELD: must have at most 3 digits after the point"
const bad_speeds = `"axes": max_rpm must be 1 to 255 times step_rpm, exactly`
const bad_torques = `"axes": max_newton_meters must be 1 to 255 times step_newton_meters, exactly`
const bad_step = "motor.max_amps must be 1 to 32,767 times axes.step_amps"

const bad_braking =
  "braking.max_newton_meters must be 1 to 255 times axes.step_newton_meters, exactly"

// Each mistake is one field's value, in JSON. In a reason, FIELD stands for that field's name.
table Mistake     | field: Str                        | value: Str                  | reason: Str {
  no_poles        | "motor.pole_pairs"                | "0"                         | "FIELD: must be 1 to 100"
  tiny_inductance | "motor.d_inductance_microhenries" | "2.4e-4"                    | too_precise
  negative_volts  | "battery.min_volts"               | "-42"                       | "FIELD: must be 0.001 to 1000"
  precise_volts   | "battery.min_volts"               | "42.0001"                   | too_precise
  uneven_speeds   | "axes.max_rpm"                    | "1510"                      | bad_speeds
  many_speeds     | "axes.max_rpm"                    | "6400"                      | bad_speeds
  uneven_torques  | "axes.step_newton_meters"         | "0.3"                       | bad_torques
  fine_step       | "axes.step_amps"                  | "0.001"                     | bad_step
  coarse_step     | "axes.step_amps"                  | "46"                        | bad_step
  null_braking    | "braking"                         | "null"                      | "FIELD: is null"
  no_charge_field | "braking"                         | `{"max_newton_meters": 15}` | `"braking.max_charge_amps": is needed`
  no_torque_field | "braking"                         | `{"max_charge_amps": 10}`   | `"braking.max_newton_meters": is needed`
  uneven_braking  | "braking.max_newton_meters"       | "15.2"                      | bad_braking
  under_a_step    | "braking.max_newton_meters"       | "0.25"                      | bad_braking
  many_torques    | "braking.max_newton_meters"       | "128"                       | bad_braking
  no_torque       | "braking.max_newton_meters"       | "0"                         | "FIELD: must be 0.001 to 1000"
  huge_torque     | "braking.max_newton_meters"       | "1000.5"                    | "FIELD: must be 0.001 to 1000"
  negative_charge | "braking.max_charge_amps"         | "-0.001"                    | "FIELD: must be 0 to 1000"
  huge_charge     | "braking.max_charge_amps"         | "1000.001"                  | "FIELD: must be 0 to 1000"
  precise_charge  | "braking.max_charge_amps"         | "1.0001"                    | too_precise
  negative_cap    | "braking.max_winding_watts"       | "-1"                        | "FIELD: must be 0 to 10000"
  cap_below_zero  | "braking.max_winding_watts"       | "-0.001"                    | "FIELD: must be 0 to 10000"
  huge_cap        | "braking.max_winding_watts"       | "10000.001"                 | "FIELD: must be 0 to 10000"
  precise_cap     | "braking.max_winding_watts"       | "275.0001"                  | too_precise
  tiny_cap        | "braking.max_winding_watts"       | "0.0005"                    | too_precise
  tiny_exponent   | "braking.max_winding_watts"       | "1e-4"                      | too_precise
  zero_exponent   | "braking.max_winding_watts"       | "1.0005e0"                  | too_precise
  null_cap        | "braking.max_winding_watts"       | "null"                      | "FIELD: is null"
  quoted_word     | "braking.max_winding_watts"       | `"hot"`                     | "FIELD: must be a number"
  quoted_huge     | "braking.max_winding_watts"       | `"10001"`                   | "FIELD: must be 0 to 10000"
  flag            | "braking.max_winding_watts"       | "true"                      | "FIELD: must be a number"
  list            | "braking.max_winding_watts"       | "[275]"                     | "FIELD: must be a number"
}

test "says what's wrong with a field's value" with scenarios {
  mistake = each(Mistake.all)
  example = if mistake.field.starts_with("braking.") { commuter_braking } else { commuter }
  expect_refused(
    source_with(mistake.field, mistake.value, example),
    mistake.reason.replace("FIELD", "\"{mistake.field}\""),
  )
}

test "refuses a 257th speed, however short the steps are" with scenarios {
  short_steps = source_with("axes.step_rpm", "6", commuter)
  expect_refused(source_with("axes.max_rpm", "1536", short_steps), bad_speeds)
}

// These reasons give a place in the file, so the examples keep their layout.
test "says where an unknown name is" with scenarios {
  expect_refused(
    commuter.replace("eddy", "edy"),
    `"motor": line 9: edy_watts isn't allowed here. Did you mean eddy_watts?`,
  )
}

test "says where an unknown name is in the braking section" with scenarios {
  expect_refused(
    commuter_braking.replace(`"max_newton_meters": 15 `, `"max_newton_meters": 15, "x": 1 `),
    `"braking": line 20: the name at column 64 isn't allowed here`,
  )
}
