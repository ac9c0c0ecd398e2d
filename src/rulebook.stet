// What a payroll file holds, and what a country asks of its files.
import json { Json }
import ./masks { Mask, NumberMask }
import ./names { AllowanceCode, FieldName, Label }

pub type Value = Text where it.size <= 1000 and not it.is_blank(), "must have 1 to 1000 bytes"

// In the currency of the file's country.
pub type Money = Decimal(2)
pub type Amount = Money where 0 <= it <= 1_000_000_000_000

pub data Details { fields: Map<FieldName, Value>, allowances: Map<AllowanceCode, Amount> }
pub Details is Json

pub type Sharing = local | shareable

// `sharing` has no default, so that nothing is shared by an oversight.
pub data FieldRule { sharing: Sharing, required: Bool = false, formats: Formats = [] }

// A value has to fit one of these, unless there are none.
pub type Formats = List<Mask> where it.size <= 50

pub type FieldRules = Map<FieldName, FieldRule> where it.size <= 200
pub type AllowanceTitles = Map<AllowanceCode, Label> where it.size <= 500

pub data Rulebook { number_format: NumberMask, fields: FieldRules, allowances: AllowanceTitles }
pub Rulebook is Json

pub fn FieldRule.accepts(self, value: Str) -> Bool {
  @formats.is_empty() or @formats.any(mask => masks.fits(mask, value))
}

pub type Fault =
  | missing_field(FieldName)
  | unknown_field(FieldName)
  | wrong_format(FieldName)
  | unknown_allowance(AllowanceCode)

pub spec fn Rulebook.is_met_by(self, details: Details) -> Bool {
  (every name, rule in @fields { not rule.required or details.fields.has(name) })
    and (every name, value in details.fields {
      @fields.get(name) is some(rule) and rule.accepts(value)
    })
    and (every code, _ in details.allowances { @allowances.has(code) })
}

// Returns the first way in which the details break this rulebook.
pub fn Rulebook.fault_in(self, details: Details) -> Fault? {
  claim (result is none) == @is_met_by(details)

  for name, value in details.fields {
    rule = @fields.get(name) else return :unknown_field(name)
    if not rule.accepts(value) { return :wrong_format(name) }
  }

  for name, rule in @fields {
    if rule.required and not details.fields.has(name) { return :missing_field(name) }
  }

  for code, _ in details.allowances {
    if not @allowances.has(code) { return :unknown_allowance(code) }
  }

  none
}
