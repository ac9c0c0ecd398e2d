import ./samples { german_details, german_rules }

fn fault_after(before: Str, after: Str) -> Fault? {
  details = json.decode<Details>(german_details.replace(before, after))
  json.decode<Rulebook>(german_rules).fault_in(details)
}

expect fault_after("verheiratet", "ledig") is none
expect fault_after(`"familienstand": "verheiratet",`, "") is none
expect fault_after(`"steuer_id": "86095742719",`, "") == :missing_field("steuer_id")
expect fault_after("86095742719", "8609574271") == :wrong_format("steuer_id")
expect fault_after("religion", "hobby") == :unknown_field("hobby")
expect fault_after("AUTO", "BOOT") == :unknown_allowance("BOOT")

test "a field has to say whether it's shared" {
  expect json.try_decode<Rulebook>(german_rules.replace(`{"sharing": "local"}`, `{}`)) is none
}

test "a blank value, or an amount that's out of range, can't be read" {
  expect json.try_decode<Details>(german_details.replace("katholisch", " ")) is none
  amount = each("-1", "0.001", "1000000000000.01")
  expect json.try_decode<Details>(german_details.replace("400", amount)) is none
}
