import json
import ./samples { german_details, german_rules }

fn exported_names(rules: Str) -> List<FieldName> {
  export_of(json.decode<Rulebook>(rules), json.decode<Details>(german_details)).fields.keys()
}

test "only shareable fields leave" {
  expect exported_names(german_rules) == ["email", "familienstand"]
}

test "a local field doesn't leave once it's taken out of the rulebook" {
  expect exported_names(german_rules.replace("religion", "other")) == ["email", "familienstand"]
}
