// Decides what goes in each field of a transferring worker's new file.
import json { Json }
import ./choices { Choice, MadeFor }
import ./facts { Facts }
import ./mapping { Mapping }
import ./names { FieldName }
import ./rulebook { FieldRule, Value }

pub type Outcome =
  | carried(Imported)
  | translated(Imported)
  | needs_translating(Imported)  // It has the source's value.
  | supplied(Domestic)
  | restored(Domestic)      // from a returning worker's former file
  | wrong_format(Domestic)  // The format has changed since the value was written.
  | choice_outdated(ShownOffer)
  | missing
  | empty

pub Outcome is Json { tag = :member("status") }

pub data Imported { from: FieldName, value: Value }
pub data Domestic { value: Value }

// What the source offers now, untranslated. Both are none if that's nothing.
pub data ShownOffer { from: FieldName?, value: Value? }

// What goes in the new file.
pub fn Outcome.value(self) -> Value? {
  match self {
    :carried(imported) | :translated(imported) => imported.value
    :supplied(domestic) | :restored(domestic) => domestic.value
    :needs_translating(_) | :wrong_format(_) | :choice_outdated(_) | :missing | :empty => none
  }
}

pub fn Outcome.blocks(self) -> Bool {
  self is :needs_translating(_) | :wrong_format(_) | :choice_outdated(_) | :missing
}

// What the source has for one of the destination's fields, untranslated. It's `barred` if the field
// may take nothing from the source, whatever that has.
pub type Offer = value(Imported) | nothing | barred

// A field that has no mapping is offered the one of the same name.
pub fn offer_for(facts: Facts, name: FieldName, rule: FieldRule) -> Offer {
  // What comes from abroad is newer than a former file, but it mustn't replace a local identifier.
  // Nor may it fill a local gap, since the source is told which of its fields are taken.
  if rule.sharing is :local and facts.former is not none { return :barred }

  from = facts.mapping.fields.get(name)?.from else name
  value = facts.offered.fields.get(from) else return :nothing
  :value(Imported { from, value })
}

// What a choice records, if it's made now.
pub fn Offer.as_recorded(self) -> MadeFor {
  match self {
    :value(imported) => :value(imported.value)
    :nothing | :barred => :nothing
  }
}

pub fn Offer.outdates(self, choice: Choice) -> Bool {
  self is not :barred and choice.made_for is not :unrecorded and choice.made_for != @as_recorded()
}

fn Offer.shown(self) -> ShownOffer {
  match self {
    :value(imported) => ShownOffer { from: imported.from, value: imported.value }
    :nothing | :barred => ShownOffer { from: none, value: none }
  }
}

fn from_source(name: FieldName, rule: FieldRule, original: Imported, mapping: Mapping) -> Outcome {
  translations = mapping.fields.get(name)?.values
    else return if rule.accepts(original.value) {
      :carried(original)
    } else {
      :needs_translating(original)
    }

  if translations.get(original.value) is some(value) and rule.accepts(value) {
    return :translated(Imported { ..original, value })
  }

  :needs_translating(original)
}

// The source's field that this one is read from.
pub spec fn source_name(name: FieldName, mapping: Mapping) -> FieldName {
  if mapping.fields.get(name) is some(entry) { entry.from } else { name }
}

// What the source's value becomes in this field, or none if the mapping's table leaves it out.
pub spec fn converted(name: FieldName, mapping: Mapping, value: Value) -> Value? {
  if mapping.fields.get(name) is some(entry) and entry.values is some(translations) {
    translations.get(value)
  } else {
    value
  }
}

// Whether an outcome has its value from the right place: the destination's choice, or else the
// source, or else the former file. A returning worker's local field never takes the source's. In
// any other, a choice that was made for another offer is outdated.
pub spec fn is_right(outcome: Outcome, facts: Facts, name: FieldName, rule: FieldRule) -> Bool {
  from = source_name(name, facts.mapping)
  offered = facts.offered.fields.get(from)
  may_import = facts.former is none or rule.sharing is :shareable
  choice = facts.choices.fields.get(name)
  if choice is some(made)
      and made.made_for is not :unrecorded
      and not made.made_for.records(offered)
      and may_import {
    return outcome is :choice_outdated(shown)
      and shown.value == offered
      and shown.from == if offered is none { none } else { some(from) }
  }

  if choice is some(made) and made.action is :supply(supply) {
    given = Domestic { value: supply.value }
    return outcome
      == if rule.accepts(given.value) { :supplied(given) } else { :wrong_format(given) }
  }

  if choice is none and offered is some(original) and may_import {
    if converted(name, facts.mapping, original) is some(value) and rule.accepts(value) {
      has_table = facts.mapping.fields.get(name) is some(entry) and entry.values is not none
      imported = Imported { from, value }
      return outcome == if has_table { :translated(imported) } else { :carried(imported) }
    }

    return outcome == :needs_translating(Imported { from, value: original })
  }

  if choice is none and facts.former is some(fields) and fields.get(name) is some(value) {
    kept = Domestic { value }
    return outcome == if rule.accepts(value) { :restored(kept) } else { :wrong_format(kept) }
  }

  outcome == if rule.required { :missing } else { :empty }
}

// Whether an outcome lets the transfer go on, with this in the new file. It uses neither `value`
// nor `blocks`, so that a slip there can't change the claims too.
pub spec fn Outcome.is_settled_as(self, stored: Value?) -> Bool {
  match self {
    :carried(imported) | :translated(imported) => stored == imported.value
    :supplied(domestic) | :restored(domestic) => stored == domestic.value
    :empty => stored is none
    :needs_translating(_) | :wrong_format(_) | :choice_outdated(_) | :missing => false
  }
}

pub fn decide(facts: Facts, name: FieldName, rule: FieldRule) -> Outcome {
  claim is_right(result, facts, name, rule)
  claim if result.value() is some(value) { rule.accepts(value) }
  claim if rule.required and result.value() is none { result.blocks() }

  // The destination can always unblock a field, by choosing for what's offered now.
  claim if facts.choices.fields.get(name) is some(choice)
      and choice.action is :supply(supply)
      and rule.accepts(supply.value)
      and (choice.made_for is :unrecorded
        or choice.made_for == offer_for(facts, name, rule).as_recorded()) {
    result == :supplied(Domestic { value: supply.value })
  }

  offer = offer_for(facts, name, rule)
  nothing: Outcome = if rule.required { :missing } else { :empty }
  if facts.choices.fields.get(name) is some(choice) {
    if offer.outdates(choice) { return :choice_outdated(offer.shown()) }
    :supply(supply) = choice.action else return nothing
    given = Domestic { value: supply.value }
    return if rule.accepts(given.value) { :supplied(given) } else { :wrong_format(given) }
  }

  if offer is :value(original) { return from_source(name, rule, original, facts.mapping) }

  kept = Domestic { value: facts.former?.get(name) else return nothing }
  if rule.accepts(kept.value) { :restored(kept) } else { :wrong_format(kept) }
}
