// The designs in examples/, and a way to change one field of them.
import json
import ./design { Axes, Braking, Design }

pub const commuter: Str = embed "../examples/commuter.json"
pub const commuter_braking: Str = embed "../examples/commuter_braking.json"
pub const commuter_capped: Str = embed "../examples/commuter_capped.json"

pub const commuter_design = design.parse(commuter) catch e { panic("{e}") }

// Its table ends early, and coasts over the cap.
pub const coarse_commuter = Design {
  ..commuter_design,
  axes: Axes { ..commuter_design.axes, step_rpm: 250, max_rpm: 3_000 },
  braking: Braking { max_charge_amps: 10, max_newton_meters: 15, max_winding_watts: 100 },
}

// The example, with this JSON as one field's value.
pub fn source_with(path: Str, value: Str, example: Str = commuter_capped) -> Text {
  var tree = json.parse(example).tree()
  expect tree.put_at(path.split('.').list(), json.parse(value).tree())
  tree.json()
}

pub fn commuter_with_cap(watts: Str) -> Text { source_with("braking.max_winding_watts", watts) }
