import ./samples { facts_for_france, french_choices }

test "a plan lists what's missing" {
  plan = build(facts_for_france())
  expect plan.blockers() == Blockers { missing_fields: ["nir"], allowances: ["AUTO"] }
}

test "a value that needs translating blocks, even in an optional field" {
  plan =
    build(facts_for_france(french_choices, samples.german_details.replace("verheiratet", "ledig")))
  expect plan.blockers() == Blockers { unfit_fields: ["situation"] }
}

test "the coordinators' choices complete the file" {
  plan = build(facts_for_france(french_choices))
  expect plan.blockers().is_empty()
  expect json.encode(plan.new_file.fields)
    == `{"email":"ada@example.com","situation":"marié","nir":"2 85 12 2A 118"}`
  expect json.encode(plan.new_file.allowances) == `{"REPAS":120.50}`
}
