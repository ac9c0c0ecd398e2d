// Decides what goes in each field of a transferring worker's new file.
import json { Json }
import ./border { Export }
import ./mapping { Mapping }
import ./names { FieldName }
import ./rulebook { FieldRule, Value }

pub type Outcome =
  | carried(Imported)
  | translated(Imported)
  | needs_translating(Imported)  // It has the source's value.
  | supplied(Domestic)
  | restored(Domestic)      // from a returning worker's former file
  | wrong_format(Domestic)  // The format has changed since the value was written.
  | choice_outdated(Offer)
  | missing
  | empty

pub Outcome is Json { tag = :member("status") }

pub data Imported { from: FieldName, value: Value }
pub data Domestic { value: Value }

// What the source offers now, untranslated. Both are none if that's nothing.
pub data Offer { from: FieldName?, value: Value? }

// What the destination's coordinator has said about a field.
pub type Choice = supply(Domestic) | leave_empty
pub Choice is Json { tag = :member("action") }

// What goes in the new file.
pub fn Outcome.value(self) -> Value? {
  match self {
    :carried(imported) | :translated(imported) => imported.value
    :supplied(domestic) | :restored(domestic) => domestic.value
    :needs_translating(_) | :wrong_format(_) | :choice_outdated(_) | :missing | :empty => none
  }
}

pub fn Outcome.blocks(self) -> Bool {
  self is :needs_translating(_) | :wrong_format(_) | :choice_outdated(_) | :missing
}

// What comes from abroad is newer than a former file, but it mustn't replace a local identifier.
// Nor may it fill a local gap, since the source is told which of its fields are taken.
fn keeps_former(rule: FieldRule, former: Map<FieldName, Value>?) -> Bool {
  rule.sharing is :local and former is not none
}

// What the source offers for this field, untranslated. One that has no mapping is offered the field
// of the same name.
pub fn offer_for(
  name: FieldName,
  rule: FieldRule,
  offered: Export,
  mapping: Mapping,
  former: Map<FieldName, Value>?,
) -> Imported? {
  if keeps_former(rule, former) { return none }
  from = mapping.fields.get(name)?.from else name
  Imported { from, value: try offered.fields.get(from) }
}

fn from_source(name: FieldName, rule: FieldRule, original: Imported, mapping: Mapping) -> Outcome {
  translations = mapping.fields.get(name)?.values
    else return if rule.accepts(original.value) {
      :carried(original)
    } else {
      :needs_translating(original)
    }

  if translations.get(original.value) is some(value) and rule.accepts(value) {
    return :translated(Imported { ..original, value })
  }

  :needs_translating(original)
}

// The source's field that this one is read from.
pub spec fn source_name(name: FieldName, mapping: Mapping) -> FieldName {
  if mapping.fields.get(name) is some(entry) { entry.from } else { name }
}

// What the source's value becomes in this field, or none if the mapping's table leaves it out.
pub spec fn converted(name: FieldName, mapping: Mapping, value: Value) -> Value? {
  if mapping.fields.get(name) is some(entry) and entry.values is some(translations) {
    translations.get(value)
  } else {
    value
  }
}

// Whether an outcome has its value from the right place: the destination's choice, or else the
// source, or else the former file. A returning worker's local field never takes the source's. In
// any other, a choice that was made for another offer is outdated.
pub spec fn is_right(
  outcome: Outcome,
  name: FieldName,
  rule: FieldRule,
  offered: Export,
  mapping: Mapping,
  former: Map<FieldName, Value>?,
  choice: Choice?,
  made_for: Value??,
) -> Bool {
  from = source_name(name, mapping)
  if choice is not none
      and made_for is some(then)
      and then != offered.fields.get(from)
      and (former is none or rule.sharing is :shareable) {
    return outcome is :choice_outdated(shown)
      and shown.value == offered.fields.get(from)
      and shown.from == if offered.fields.has(from) { some(from) } else { none }
  }

  if choice is some(:supply(given)) {
    return outcome
      == if rule.accepts(given.value) { :supplied(given) } else { :wrong_format(given) }
  }

  if choice is none
      and offered.fields.get(from) is some(original)
      and (former is none or rule.sharing is :shareable) {
    if converted(name, mapping, original) is some(value) and rule.accepts(value) {
      has_table = mapping.fields.get(name) is some(entry) and entry.values is not none
      imported = Imported { from, value }
      return outcome == if has_table { :translated(imported) } else { :carried(imported) }
    }

    return outcome == :needs_translating(Imported { from, value: original })
  }

  if choice is none and former is some(fields) and fields.get(name) is some(value) {
    kept = Domestic { value }
    return outcome == if rule.accepts(value) { :restored(kept) } else { :wrong_format(kept) }
  }

  outcome == if rule.required { :missing } else { :empty }
}

// Whether an outcome lets the transfer go on, with this in the new file. It uses neither `value`
// nor `blocks`, so that a slip there can't change the claims too.
pub spec fn Outcome.is_settled_as(self, stored: Value?) -> Bool {
  match self {
    :carried(imported) | :translated(imported) => stored == imported.value
    :supplied(domestic) | :restored(domestic) => stored == domestic.value
    :empty => stored is none
    :needs_translating(_) | :wrong_format(_) | :choice_outdated(_) | :missing => false
  }
}

// `made_for` is what was offered when the choice was made, if that's known.
pub fn decide(
  name: FieldName,
  rule: FieldRule,
  offered: Export,
  mapping: Mapping,
  former: Map<FieldName, Value>?,
  choice: Choice?,
  made_for: Value?? = none,
) -> Outcome {
  claim is_right(result, name, rule, offered, mapping, former, choice, made_for)
  claim if result.value() is some(value) { rule.accepts(value) }
  claim if rule.required and result.value() is none { result.blocks() }

  // The destination can always unblock a field, by choosing for what's offered now.
  claim if choice is some(:supply(given))
      and rule.accepts(given.value)
      and (made_for is none
        or made_for == some(offer_for(name, rule, offered, mapping, former)?.value)) {
    result == :supplied(given)
  }

  offer = offer_for(name, rule, offered, mapping, former)
  if choice is not none
      and made_for is some(then)
      and then != offer?.value
      and not keeps_former(rule, former) {
    return :choice_outdated(Offer { from: offer?.from, value: offer?.value })
  }

  nothing: Outcome = if rule.required { :missing } else { :empty }
  match choice {
    some(:supply(given)) => return if rule.accepts(given.value) {
      :supplied(given)
    } else {
      :wrong_format(given)
    }
    some(:leave_empty) => return nothing
    none => {}
  }

  if offer is some(original) { return from_source(name, rule, original, mapping) }

  value = former?.get(name) else return nothing
  if rule.accepts(value) {
    :restored(Domestic { value })
  } else {
    :wrong_format(Domestic { value })
  }
}
