import ./samples { facts_for_france, french_choices }

test "the source sees what leaves and what stays, and nothing that the destination supplied" {
  plan = plans.build(facts_for_france(french_choices))
  view = of(plan, ["email", "familienstand", "steuer_id", "religion"])
  expect view.fields == [
    Departure { from: "email", to: "email", status: :carried },
    Departure { from: "familienstand", to: "situation", status: :translated },
  ]
  expect view.stays_behind == ["steuer_id", "religion"]
  expect view.allowances.get("ESSEN") == Fate { status: :mapped, to: "REPAS" }
  expect view.allowances.get("AUTO") == Fate { status: :dropped, by: "dora" }
  expect json.encode(plan).contains("2A 118") and not json.encode(view).contains("2A 118")
}

test "the destination's local fields are left out of the source's blockers" {
  facts =
    facts_for_france(details: `{"fields": {"familienstand": "ledig"}, "allowances": {"AUTO": 1}}`)
  plan = plans.build(facts)
  expect plan.blockers().missing_fields == ["email", "nir"]
  expect blockers(plan, facts.rules)
    == Blockers { missing_fields: ["email"], unfit_fields: ["situation"], allowances: ["AUTO"] }
}
