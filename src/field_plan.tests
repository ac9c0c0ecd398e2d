import ./rulebook { Details, Rulebook }
import ./samples { german_details, german_rules, german_to_french }

// Decides one field for the sample German worker.
fn decided(
  name: FieldName,
  rule: FieldRule = FieldRule { sharing: :shareable },
  mapping: Str = german_to_french,
  former: Str? = none,
  choice: Choice? = none,
  made_for: Value?? = none,
) -> Outcome {
  offered =
    border.export_of(json.decode<Rulebook>(german_rules), json.decode<Details>(german_details))
  var former_fields: Map<FieldName, Value>? = none
  if former is some(fields) { former_fields = json.decode<Map<FieldName, Value>>(fields) }
  decide(name, rule, offered, json.decode<Mapping>(mapping), former_fields, choice, made_for)
}

const email = Imported { from: "email", value: "ada@example.com" }
const married = Imported { from: "familienstand", value: "verheiratet" }
const old_file: Str = `{"nir":"old","email":"old"}`
const required = FieldRule { sharing: :shareable, required: true }
const digits = FieldRule { sharing: :shareable, formats: ["###"] }

test "a shareable field is carried by its name, or by a mapping" {
  expect decided("email") == :carried(email)
  expect decided("courriel", mapping: `{"fields":{"courriel":{"from":"email"}}}`) == :carried(email)
}

test "a value is translated by the mapping's table, or else waits for someone to" {
  expect decided("situation") == :translated(Imported { ..married, value: "marié" })
  expect decided("situation", mapping: german_to_french.replace("verheiratet", "ledig"))
    == :needs_translating(married)
  expect decided("situation", digits) == :needs_translating(married)
  expect decided("email", digits) == :needs_translating(email)
}

test "a local field isn't offered, by its name or by a mapping" {
  expect decided("religion") == :empty
  expect decided("nir", required, `{"fields":{"nir":{"from":"steuer_id"}}}`) == :missing
}

test "a former value fills a gap, and a local one isn't replaced from abroad" {
  before = Domestic { value: "old" }
  expect decided("nir", former: old_file) == :restored(before)
  expect decided("nir", digits, former: old_file) == :wrong_format(before)
  expect decided("email", former: old_file) == :carried(email)
  expect decided("email", FieldRule { sharing: :local }, former: old_file) == :restored(before)
}

test "a local field takes the source's value on a first arrival, and not on a return" {
  local = FieldRule { sharing: :local }
  expect decided("email", local) == :carried(email)
  expect decided("email", local, former: `{}`) == :empty
  expect decided("email", former: `{}`) == :carried(email)
}

test "the destination's choice comes first" {
  given = Domestic { value: "new" }
  expect decided("email", former: old_file, choice: :supply(given)) == :supplied(given)
  expect decided("email", digits, choice: :supply(given)) == :wrong_format(given)
  expect decided("email", former: old_file, choice: :leave_empty) == :empty
  expect decided("email", required, choice: :leave_empty) == :missing
}

test "a choice is outdated by any other offer, except in a returning worker's local field" {
  choice: Choice = each(:leave_empty, :supply(Domestic { value: "unfit" }))
  rule = each(required, digits)
  now: Outcome = :choice_outdated(Offer { from: married.from, value: married.value })
  for then in [none, some("ledig"), some("marié")] {
    expect decided("situation", rule, choice: choice, made_for: some(then)) == now
  }

  (was_single, local) = (some(some("ledig")), FieldRule { ..rule, sharing: :local })
  expect decided("nir", rule, choice: choice, made_for: was_single)
    == :choice_outdated(Offer { from: none, value: none })
  expect decided("situation", local, choice: choice, made_for: was_single) == now
  expect decided("situation", local, former: `{}`, choice: choice, made_for: was_single)
    == decided("situation", local, former: `{}`, choice: choice)
}
