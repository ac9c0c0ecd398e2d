// The source mustn't be able to tell the destination's secrets apart, whatever it puts in its own
// file. Each test here tries every small case in two worlds, which differ only in a secret.
import ./allowance_plan { DecidedRemoval, DecidedReplacement }
import ./approvals { SignOff }
import ./border
import ./choices { Action, Choice, Choices, Supply }
import ./facts { Facts }
import ./mapping { AllowanceMapping, FieldMapping, Mapping, Rate }
import ./names { AllowanceCode }
import ./rulebook { Amount, Details, FieldRule, Rulebook, Value }
import ./samples { french_rules, german_rules, to_france }

// What the source is shown if the destination signs, and the source then changes its file to this.
fn shown_after_probe(facts: Facts, probe: Details) -> View {
  version = approvals.propose(to_france, facts).destination_version
  transfer = Transfer {
    id: uuid.v4([0; 16]),
    worker: "W1",
    source: "DE",
    destination: "FR",
    state: :open,
    start_date: none,
    awaits_start: false,
    choices: json.AsText(facts.choices),
    sign_offs: json.AsText(SignOffs {
      destination: SignOff { by: "fred", at: Moment.epoch(), version },
    }),
    as_signed: none,
    effective_date: none,
    opened_at: Moment.epoch(),
    acted_at: Moment.epoch(),
  }

  probed = Facts { ..facts, offered: export_of(probe) }
  of_open(transfer, :source, approvals.propose(to_france, probed), probe.fields.keys())
}

const source_rules = json.decode<Rulebook>(german_rules)

fn export_of(file: Details) -> border.Export { border.export_of(source_rules, file) }

// Germany shares this field, and here the destination has a local one of the same name.
const field: FieldName = "email"

// None, one that fits the format @@, or one that doesn't.
fn any_fields() -> Map<FieldName, Value> {
  value: Value? = each(none, "AA", "unfit")
  var fields = Map<FieldName, Value>()
  if value is some(text) { fields[field] = text }
  fields
}

test "the source can't tell what a former file has in a local field, or whether it has one" {
  var rule = FieldRule { sharing: :local, required: each(false, true) }
  if each(false, true) { rule.formats = ["@@"] }

  var mapping = Mapping {}, choices = Choices {}
  if each(false, true) {
    mapping.fields[field] = FieldMapping { from: field, values: Map.of_pairs([("AA", "BB")]) }
  }

  chosen: Action? = each(none, :leave_empty, :supply(Supply { value: "CC" }))
  if chosen is some(action) {
    choices.fields[field] = Choice { action, made_for: each(:unrecorded, :nothing, :value("AA")) }
  }

  one = Facts {
    offered: export_of(Details { fields: any_fields(), allowances: Map() }),
    rules: Frozen.of(Rulebook {
      number_format: "#",
      fields: Map.of_pairs([(field, rule)]),
      allowances: Map(),
    }),
    mapping: Frozen.of(mapping),
    former: any_fields(),
    choices,
  }

  other = Facts { ..one, former: any_fields() }
  probe = Details { fields: any_fields(), allowances: Map() }
  expect shown_after_probe(one, probe) == shown_after_probe(other, probe)
}

type Route = unmapped | mapped | replaced | dropped

const codes: List<AllowanceCode> = ["AUTO", "ESSEN"]

// The worker has both allowances, and each that's granted ends up under the same code.
fn facts_with_amounts(routes: [Route], rate: Rate, amount: Amount) -> Facts {
  var mapping = Mapping {}, choices = Choices {}, held = Map<AllowanceCode, Amount>()
  for at, code in codes {
    held[code] = 1
    match routes[at] {
      :unmapped => {}
      :mapped => mapping.allowances[code] = AllowanceMapping { to: "REPAS", rate }
      :replaced => choices.allowances[code] =
        :replace(DecidedReplacement { to: "REPAS", amount, by: "fred", made_for: 1 })
      :dropped => choices.allowances[code] = :drop(DecidedRemoval { by: "fred", made_for: 1 })
    }
  }

  Facts {
    offered: export_of(Details { fields: Map(), allowances: held }),
    rules: Frozen.of(json.decode<Rulebook>(french_rules)),
    mapping: Frozen.of(mapping),
    former: none,
    choices,
  }
}

test "the source can't tell a mapping's rate or a replacement's amount" {
  routes = [each(Route.all), each(Route.all)]
  rate: Rate = each(0.00000001, 1, 10_000_000)
  amount: Amount = each(0, 1, 1_000_000_000_000)

  var probe = Details { fields: Map(), allowances: Map() }
  for code in codes {
    tried: Amount? = each(none, 1, 1_000_000_000_000)
    if tried is some(held) { probe.allowances[code] = held }
  }

  expect shown_after_probe(facts_with_amounts(routes, rate, amount), probe)
    == shown_after_probe(facts_with_amounts(routes, 1, 1), probe)
}
