import json
import ./examples { commuter_braking, commuter_capped, commuter_with_cap, source_with }

// Every decimal field, with the top of its range as README.md gives it.
table Field    | path: Str                         | most: Int {
  resistance   | "motor.resistance_milliohms"      | 10_000
  d_inductance | "motor.d_inductance_microhenries" | 100_000
  q_inductance | "motor.q_inductance_microhenries" | 100_000
  flux         | "motor.magnet_flux_milliwebers"   | 1_000
  hysteresis   | "motor.hysteresis_watts"          | 10_000
  eddy         | "motor.eddy_watts"                | 10_000
  motor_amps   | "motor.max_amps"                  | 1_000
  volts        | "battery.min_volts"               | 1_000
  battery_amps | "battery.max_amps"                | 1_000
  torque_step  | "axes.step_newton_meters"         | 1_000
  drive_torque | "axes.max_newton_meters"          | 1_000
  current_step | "axes.step_amps"                  | 50
  charge_amps  | "braking.max_charge_amps"         | 1_000
  brake_torque | "braking.max_newton_meters"       | 1_000
  cap          | "braking.max_winding_watts"       | 10_000
}

// The design that's read, or why it's refused.
fn outcome(source: Str) -> Text {
  json.encode(parse(source)) catch e { "{e}" }
}

// Writes `digits` times 10^-`places` in JSON, with the point moved to suit the exponent.
fn spelled(digits: Str, places: Int, exponent: Int, marker: Str) -> Text {
  after_point = places + exponent
  padded = "0".repeat(max(after_point, 0)) + digits + "0".repeat(max(-after_point, 0))
  point = padded.size - max(after_point, 0)
  whole = without_leading_zeros(padded[..point])
  fraction = if after_point > 0 { ".{padded[point..]}" } else { "" }
  "{whole}{fraction}{marker.replace("+", if exponent < 0 { "" } else { "+" })}{exponent}"
}

fn without_leading_zeros(digits: Str) -> Str { digits[min(digits.skip(0, "0"), digits.size - 1)..] }

type Exponent = Int where -400 <= it <= 400
type Zeros = Int where 0 <= it <= 30
type Digit = Int where 1 <= it <= 9

const too_many_digits = "must have at most 3 digits after the point"

test "a number in range that would have to be rounded is refused for its digits" (
  drawn: u32,
  zeros: Zeros,
  last: Digit,
  exponent: Exponent,
) {
  field = each(Field.all)
  thousandths = each(0, Int(drawn) % (1_000 * field.most), 1_000 * field.most - 1)
  number = spelled("{thousandths}{"0".repeat(zeros)}{last}", 4 + zeros, exponent, each("e", "E+"))
  expect outcome(source_with(field.path, number)) == "\"{field.path}\": {too_many_digits}"
}

test "one that's a hair outside its range is still out of range" (
  zeros: Zeros,
  last: Digit,
  exponent: Exponent,
) {
  field = each(Field.all)
  (sign, thousandths) = each(("-", 0), ("", 1_000 * field.most))
  number = spelled("{thousandths}{"0".repeat(zeros)}{last}", 4 + zeros, exponent, "e")
  expect outcome(source_with(field.path, sign + number)) == "\"{field.path}\": is out of range"
}

test "one that needs no rounding is read the same however it's written" (
  drawn: u32,
  zeros: Zeros,
  exponent: Exponent,
) {
  field = each(Field.all)
  thousandths = Int(drawn) % (2_000 * field.most)
  number = spelled("{thousandths}{"0".repeat(zeros)}", 3 + zeros, exponent, each("e", "E+"))
  expect outcome(source_with(field.path, number))
    == outcome(source_with(field.path, Quantity.units(thousandths).text()))
}

test "an exponent may have any size" {
  (number, reason) = each(
    ("1e-99999999999999999999999", too_many_digits),
    ("1e99999999999999999999999", "is out of range"),
    ("9223372036854775.8071e0", "is out of range"),
  )
  expect outcome(source_with("motor.eddy_watts", number)) == "\"motor.eddy_watts\": {reason}"
}

test "the digits are blamed whatever else is wrong further on" {
  source = commuter_capped.replace("240", "2.4e-4")
  (good, bad) = each(("330", "-1"), ("330", "3e-4"), ("eddy", "edy"), ("1500", "1510"))
  expect outcome(each("", "\u{feff}") + source.replace(good, bad))
    == "\"motor.d_inductance_microhenries\": {too_many_digits}"
}

test "the digits aren't blamed where no decimal belongs, or for bad JSON" {
  expect outcome(source_with("motor.pole_pairs", "149999e-4"))
    == `"motor.pole_pairs": can't have an exponent`
  expect outcome(source_with("battery", "1e-4")) == `"battery": must be an object`
  expect outcome(commuter_capped.replace("240", "02.4e-4")).starts_with("must be JSON")
}

test "every decimal in quotes is read as it is without them" (drawn: u32) {
  field = each(Field.all)
  number = Quantity.units(Int(drawn) % (2_000 * field.most)).text() + each("", "0", "1")
  text = each("", "-") + number
  expect outcome(source_with(field.path, json.quote(text)))
    == outcome(source_with(field.path, text))
}

test "no decimal may be null" {
  field = each(Field.all)
  expect outcome(source_with(field.path, "null")) == "\"{field.path}\": is null"
}

test "a cap on heat is optional, and is read exactly" {
  expect parse(commuter_braking).max_winding_watts() is none

  (text, milliwatts) =
    each(("0", 0), ("14.999", 14_999), ("10000", 10_000_000), ("2.75e2", 275_000), ("1e-3", 1))
  expect parse(commuter_with_cap(text)).max_winding_watts()?.units == milliwatts
}
