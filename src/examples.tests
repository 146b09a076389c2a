// The designs in examples/, and a way to change one field of them.
import json

pub const commuter: Str = embed "../examples/commuter.json"
pub const commuter_braking: Str = embed "../examples/commuter_braking.json"
pub const commuter_capped: Str = embed "../examples/commuter_capped.json"

// The example, with this JSON as one field's value.
pub fn source_with(path: Str, value: Str, example: Str = commuter_capped) -> Text {
  var tree = json.parse(example).tree()
  expect tree.put_at(path.split('.').list(), json.parse(value).tree())
  tree.json()
}

pub fn commuter_with_cap(watts: Str) -> Text { source_with("braking.max_winding_watts", watts) }
