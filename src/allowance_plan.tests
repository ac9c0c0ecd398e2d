import ./samples { french_rules, german_to_french }

fn converted(
  held: Str,
  decisions: Str = `{}`,
  mapping: Str = german_to_french,
  rules: Str = french_rules,
) -> Conversion {
  convert(
    json.decode<Map<AllowanceCode, Amount>>(held),
    json.decode<Rulebook>(rules),
    json.decode<Mapping>(mapping),
    json.decode<Map<AllowanceCode, Decision>>(decisions),
  )
}

const car_replaced: Str =
  `{"AUTO":{"action":"replace","to":"TRANSPORT","amount":70,"by":"fred","made_for":400}}`

test "a mapped amount is converted, and a half cent goes to the even one" {
  expect json.encode(converted(`{"BAHN":10.01}`).totals) == `{"TRANSPORT":5.00}`
  expect json.encode(converted(`{"BAHN":10.03}`).totals) == `{"TRANSPORT":5.02}`
}

test "an allowance has no mapping just because it's zero, or has a code that both countries use" {
  outcomes = converted(`{"AUTO":0,"REPAS":5}`).outcomes
  expect outcomes.values() == [:unmapped, :unmapped]
}

test "allowances that meet under one code add up" {
  expect json.encode(converted(`{"AUTO":400,"BAHN":10}`, car_replaced).totals)
    == `{"TRANSPORT":75.00}`
}

test "a decision overrides a mapping, and gives nothing for an allowance that isn't held" {
  conversion = converted(`{"ESSEN":1}`, `{"ESSEN":{"action":"drop","by":"dora","made_for":1}}`)
  expect conversion.outcomes.values() == [:dropped(Removal { by: "dora" })]
  expect conversion.totals.is_empty() and converted(`{}`, car_replaced).totals.is_empty()
}

test "a retired code blocks both its mapping and its replacement" {
  rules = french_rules.replace("TRANSPORT", "VELO")
  expect converted(`{"AUTO":400,"BAHN":10}`, car_replaced, rules: rules).outcomes.values()
    == [:unmapped, :unmapped]
}

test "a decision that's for another amount is outdated, even if its code is retired" {
  rules = french_rules.replace("TRANSPORT", each("TRANSPORT", "VELO"))
  held = `{"AUTO":400}`.replace("400", each("0", "399.99", "400.01", "70"))
  conversion = converted(held, car_replaced, rules: rules)
  expect conversion.outcomes.values() == [:decision_outdated] and conversion.totals.is_empty()
}

test "a decision with no known amount is outdated, even for an allowance of zero" {
  decisions: Text =
    each(`{"AUTO":{"action":"drop","by":"dora"}}`, car_replaced.replace(`,"made_for":400`, ""))
  expect converted(each(`{"AUTO":0}`, `{"AUTO":70}`), decisions).outcomes.values()
    == [:decision_outdated]
}

test "an amount that grows too large blocks" {
  mapping = german_to_french.replace("0.5", each("1", "2", "10000000"))
  outcomes = converted(`{"AUTO":400,"BAHN":1000000000000}`, car_replaced, mapping).outcomes
  expect outcomes.get("BAHN") == :over_limit(Excess { to: "TRANSPORT" })
}

test "a total of exactly a trillion is allowed, and a cent more isn't" {
  mapping = german_to_french.replace("0.5", "1")
  expect json.encode(converted(`{"AUTO":400,"BAHN":999999999930}`, car_replaced, mapping).totals)
    == `{"TRANSPORT":1000000000000.00}`
  over = converted(`{"AUTO":400,"BAHN":999999999930.01}`, car_replaced, mapping)
  expect over.outcomes.get("BAHN") == :over_limit(Excess { to: "TRANSPORT" })
}
