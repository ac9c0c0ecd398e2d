// Decides what goes in each field of a transferring worker's new file.
import json { Json }
import ./border { Export }
import ./mapping { Mapping }
import ./names { FieldName }
import ./rulebook { FieldRule, Value }

pub type Outcome =
  | carried(Imported)
  | translated(Imported)
  | needs_translating(Imported)  // It has the source's value.
  | supplied(Domestic)
  | restored(Domestic)      // from a returning worker's former file
  | wrong_format(Domestic)  // The format has changed since the value was written.
  | missing
  | empty

pub Outcome is Json { tag = :member("status") }

pub data Imported { from: FieldName, value: Value }
pub data Domestic { value: Value }

// What the destination's coordinator has said about a field.
pub type Choice = supply(Domestic) | leave_empty
pub Choice is Json { tag = :member("action") }

// What goes in the new file.
pub fn Outcome.value(self) -> Value? {
  match self {
    :carried(imported) | :translated(imported) => imported.value
    :supplied(domestic) | :restored(domestic) => domestic.value
    :needs_translating(_) | :wrong_format(_) | :missing | :empty => none
  }
}

pub fn Outcome.blocks(self) -> Bool { self is :needs_translating(_) | :wrong_format(_) | :missing }

// Returns none if the source offers nothing for this field. One that has no mapping is offered the
// field of the same name.
fn from_source(name: FieldName, rule: FieldRule, offered: Export, entries: Mapping) -> Outcome? {
  entry = entries.fields.get(name)
  from = entry?.from else name
  original = Imported { from, value: try offered.fields.get(from) }
  translations = entry?.values
    else return if rule.accepts(original.value) {
      :carried(original)
    } else {
      :needs_translating(original)
    }

  if translations.get(original.value) is some(value) and rule.accepts(value) {
    return :translated(Imported { from, value })
  }

  :needs_translating(original)
}

pub fn decide(
  name: FieldName,
  rule: FieldRule,
  offered: Export,
  entries: Mapping,
  former: Value?,
  choice: Choice?,
) -> Outcome {
  claim if result.value() is some(value) { rule.accepts(value) }
  claim if rule.required and result.value() is none { result.blocks() }

  // The destination can always unblock a field.
  claim if choice is some(:supply(given)) and rule.accepts(given.value) {
    result == :supplied(given)
  }

  nothing: Outcome = if rule.required { :missing } else { :empty }
  match choice {
    some(:supply(given)) => return if rule.accepts(given.value) {
      :supplied(given)
    } else {
      :wrong_format(given)
    }
    some(:leave_empty) => return nothing
    none => {}
  }

  // What comes from abroad is newer than a former file, but it mustn't replace a local identifier.
  keeps_former = rule.sharing is :local and former is not none
  if not keeps_former and from_source(name, rule, offered, entries) is some(outcome) {
    return outcome
  }

  value = former else return nothing
  if rule.accepts(value) {
    :restored(Domestic { value })
  } else {
    :wrong_format(Domestic { value })
  }
}
