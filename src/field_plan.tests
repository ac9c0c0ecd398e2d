import ./choices { Action, Supply }
import ./samples { facts_for_france, german_to_french }

// Decides one field for the sample German worker.
fn decided(
  name: FieldName,
  rule: FieldRule = FieldRule { sharing: :shareable },
  mapping: Str = german_to_french,
  former: Str? = none,
  choice: Choice? = none,
) -> Outcome {
  var facts = Facts { ..facts_for_france(), mapping: Frozen.of(json.decode<Mapping>(mapping)) }
  if former is some(fields) { facts.former = json.decode<Map<FieldName, Value>>(fields) }
  if choice is some(made) { facts.choices.fields[name] = made }
  decide(facts, name, rule)
}

const email = Imported { from: "email", value: "ada@example.com" }
const married = Imported { from: "familienstand", value: "verheiratet" }
const old_file: Str = `{"nir":"old","email":"old"}`
const required = FieldRule { sharing: :shareable, required: true }
const digits = FieldRule { sharing: :shareable, formats: ["###"] }

test "a shareable field is carried by its name, or by a mapping" {
  expect decided("email") == :carried(email)
  expect decided("courriel", mapping: `{"fields":{"courriel":{"from":"email"}}}`) == :carried(email)
}

test "a value is translated by the mapping's table, or else waits for someone to" {
  expect decided("situation") == :translated(Imported { ..married, value: "marié" })
  expect decided("situation", mapping: german_to_french.replace("verheiratet", "ledig"))
    == :needs_translating(married)
  expect decided("situation", digits) == :needs_translating(married)
  expect decided("email", digits) == :needs_translating(email)
}

test "a local field isn't offered, by its name or by a mapping" {
  expect decided("religion") == :empty
  expect decided("nir", required, `{"fields":{"nir":{"from":"steuer_id"}}}`) == :missing
}

test "a former value fills a gap, and a local one isn't replaced from abroad" {
  before = Domestic { value: "old" }
  expect decided("nir", former: old_file) == :restored(before)
  expect decided("nir", digits, former: old_file) == :wrong_format(before)
  expect decided("email", former: old_file) == :carried(email)
  expect decided("email", FieldRule { sharing: :local }, former: old_file) == :restored(before)
}

test "a local field takes the source's value on a first arrival, and not on a return" {
  local = FieldRule { sharing: :local }
  expect decided("email", local) == :carried(email)
  expect decided("email", local, former: `{}`) == :empty
  expect decided("email", former: `{}`) == :carried(email)
}

test "the destination's choice comes first" {
  made_for: MadeFor = each(:unrecorded, :value(email.value))
  supply = Choice { action: :supply(Supply { value: "new" }), made_for }
  leave_empty = Choice { action: :leave_empty, made_for }
  given = Domestic { value: "new" }
  expect decided("email", former: old_file, choice: supply) == :supplied(given)
  expect decided("email", digits, choice: supply) == :wrong_format(given)
  expect decided("email", former: old_file, choice: leave_empty) == :empty
  expect decided("email", required, choice: leave_empty) == :missing
}

test "a choice is outdated by any other offer, except in a returning worker's local field" {
  action: Action = each(:leave_empty, :supply(Supply { value: "unfit" }))
  rule = each(required, digits)
  now: Outcome = :choice_outdated(ShownOffer { from: married.from, value: married.value })
  others: List<MadeFor> = [:nothing, :value("ledig"), :value("marié")]
  for made_for in others {
    expect decided("situation", rule, choice: Choice { action, made_for }) == now
  }

  for_single = Choice { action, made_for: :value("ledig") }
  local = FieldRule { ..rule, sharing: :local }
  expect decided("nir", rule, choice: for_single)
    == :choice_outdated(ShownOffer { from: none, value: none })
  expect decided("situation", local, choice: for_single) == now
  expect decided("situation", local, former: `{}`, choice: for_single)
    == decided("situation", local, former: `{}`, choice: Choice { action, made_for: :unrecorded })
}
