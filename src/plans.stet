// Builds a transferring worker's new file, and lists what stands in its way.
import json { Json }
import ./allowance_plan
import ./facts { Facts }
import ./field_plan
import ./names { AllowanceCode, FieldName }
import ./rulebook { Amount, Details, Value }

pub data Plan {
  fields: Map<FieldName, field_plan.Outcome>,
  source_amounts: Map<AllowanceCode, Amount>,
  allowances: Map<AllowanceCode, allowance_plan.Outcome>,
  new_file: Details,
  out_of_numbers: Bool = false,
}

// A version is a hash of this text, so writing a new field's default would lapse every sign-off.
pub Plan is Json { omits_defaults = true }

pub spec fn Plan.is_ready(self) -> Bool {
  (every _, outcome in @fields { not outcome.blocks() })
    and (every _, outcome in @allowances { not outcome.blocks() })
    and not @out_of_numbers
}

pub spec fn Plan.is_same_but_for_empty_fields(self, other: Plan) -> Bool {
  (every name: FieldName {
    (@fields.get(name) else :empty) == (other.fields.get(name) else :empty)
  }) and Plan { ..self, fields: other.fields } == other
}

// The only places that a value of the new file may come from.
pub spec fn may_give(facts: Facts, name: FieldName, value: Value) -> Bool {
  (facts.choices.fields.get(name)?.action is some(:supply(given)) and given.value == value)
    or (facts.former is some(fields) and fields.get(name) == value)
    or (facts.offered.fields.get(field_plan.source_name(name, facts.mapping)) is some(original)
      and field_plan.converted(name, facts.mapping, original) == value)
}

pub spec fn calls_for(facts: Facts, name: FieldName, outcome: field_plan.Outcome) -> Bool {
  facts.rules.fields.get(name) is some(rule) and field_plan.is_right(outcome, facts, name, rule)
}

// The source's own value that a choice about this field is for. A returning worker's local field
// is offered none.
pub spec fn offered_for(facts: Facts, name: FieldName) -> Value? {
  if is_offered_nothing(facts, name) { return none }
  facts.offered.fields.get(field_plan.source_name(name, facts.mapping))
}

pub spec fn is_offered_nothing(facts: Facts, name: FieldName) -> Bool {
  facts.former is not none and facts.rules.fields.get(name) is some(rule) and rule.sharing is :local
}

pub fn build(facts: Facts) -> Plan {
  claim if result.is_ready() { facts.rules.is_met_by(result.new_file) }
  claim result.out_of_numbers == facts.out_of_numbers

  // Each of the destination's fields is decided by the rules.
  claim every name, _ in facts.rules.fields { result.fields.has(name) }
  claim every name, outcome in result.fields { calls_for(facts, name, outcome) }

  // No value is made up. `calls_for` implies this, but it follows the rules step by step, as the
  // code does, and could share a mistake with it.
  claim every name, value in result.new_file.fields { may_give(facts, name, value) }

  // A field blocks the transfer exactly if it isn't settled, so no value is lost silently.
  claim every name, outcome in result.fields {
    outcome.blocks() != outcome.is_settled_as(result.new_file.fields.get(name))
  }

  // Nobody moves on a choice that was made for another value than the source now offers.
  claim if result.is_ready() {
    every name, _ in facts.rules.fields {
      if facts.choices.fields.get(name) is some(choice) and choice.made_for is not :unrecorded {
        choice.made_for.records(offered_for(facts, name)) or is_offered_nothing(facts, name)
      }
    }
  }

  // No allowance is lost silently.
  claim if result.is_ready() {
    every code, amount in facts.offered.allowances {
      result.allowances.get(code) is some(outcome)
        and allowance_plan.is_authorized(
          outcome, code, amount, facts.mapping, facts.choices.allowances,
        )
    }
  }

  // Nor is one made up.
  claim every code, _ in result.allowances { facts.offered.allowances.has(code) }
  claim identical(result.source_amounts, facts.offered.allowances)

  // An allowance only blocks if it has to.
  claim every code, outcome in result.allowances {
    if outcome.blocks() {
      facts.offered.allowances.get(code) is some(amount)
        and allowance_plan.has_to_block(
          outcome, code, amount, facts.rules, facts.mapping, facts.choices.allowances,
          result.new_file.allowances,
        )
    }
  }

  // The new file has what the outcomes say.
  claim allowance_plan.add_up_to(result.allowances, result.new_file.allowances)
  claim every name: FieldName {
    result.new_file.fields.get(name)
      == if result.fields.get(name) is some(outcome) { outcome.value() } else { none }
  }

  // The worker never gets less than an outcome promises. `add_up_to` implies this, but it stays to
  // rule out the harm itself, even if that sum were stated wrongly.
  claim every _, outcome in result.allowances {
    if outcome.grant() is some(grant) {
      result.new_file.allowances.get(grant.to) is some(total) and total >= grant.amount
    }
  }

  var fields = Map<FieldName, field_plan.Outcome>(), values = Map<FieldName, Value>()
  for name, rule in facts.rules.fields {
    invariant every done, decided in fields { calls_for(facts, done, decided) }
    invariant every done, value in values { may_give(facts, done, value) }
    invariant every done, value in values {
      facts.rules.fields.get(done) is some(its) and its.accepts(value)
    }

    invariant every done, its in facts.rules.fields {
      if its.required and not _rest.has(done) {
        values.has(done) or (fields.get(done) is some(decided) and decided.blocks())
      }
    }

    outcome = field_plan.decide(facts, name, rule)
    if outcome.value() is some(value) { values[name] = value }
    fields[name] = outcome
  }

  held = facts.offered.allowances
  conversion = allowance_plan.convert(held, facts.rules, facts.mapping, facts.choices.allowances)
  Plan {
    fields,
    source_amounts: held,
    allowances: conversion.outcomes,
    new_file: Details { fields: values, allowances: conversion.totals },
    out_of_numbers: facts.out_of_numbers,
  }
}

// It has names, and no values.
pub data Blockers {
  missing_fields: List<FieldName> = [],
  unfit_fields: List<FieldName> = [],  // They need translating, another format or choosing again.
  allowances: List<AllowanceCode> = [],
  out_of_numbers: Bool = false,  // The destination has to change its number format.
}

pub Blockers is Json

pub fn Blockers.is_empty(self) -> Bool {
  @missing_fields.is_empty()
    and @unfit_fields.is_empty()
    and @allowances.is_empty()
    and not @out_of_numbers
}

pub fn Plan.blockers(self) -> Blockers {
  claim result.is_empty() == @is_ready()

  var found = Blockers { out_of_numbers: @out_of_numbers }
  for name, outcome in @fields {
    if outcome is :missing {
      found.missing_fields.push(name)
    } else if outcome.blocks() {
      found.unfit_fields.push(name)
    }
  }

  for code, outcome in @allowances {
    if outcome.blocks() { found.allowances.push(code) }
  }

  found
}
