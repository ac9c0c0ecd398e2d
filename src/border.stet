// What may leave a country. A transfer is planned from an Export, and only this module can make
// one.
import ./names { AllowanceCode, FieldName }
import ./rulebook { Amount, Details, Rulebook, Value }

pub type Export {
  pub readonly fields: Map<FieldName, Value>,
  pub readonly allowances: Map<AllowanceCode, Amount>,
}

pub spec fn is_shareable(rules: Rulebook, name: FieldName) -> Bool {
  rules.fields.get(name) is some(rule) and rule.sharing is :shareable
}

// A field that's no longer in the rulebook stays behind too, since it may have been a local one.
pub fn export_of(rules: Rulebook, details: Details) -> Export {
  claim every name: FieldName {
    result.fields.get(name)
      == if is_shareable(rules, name) { details.fields.get(name) } else { none }
  }

  claim result.fields.keys()
    == rules.fields.keys().filter(name => is_shareable(rules, name) and details.fields.has(name))
  claim identical(result.allowances, details.allowances)

  var fields = Map<FieldName, Value>()
  for name, rule in rules.fields {
    if rule.sharing is :shareable and details.fields.get(name) is some(value) {
      fields[name] = value
    }
  }

  Export { fields, allowances: details.allowances }
}

// Two files that differ only in their local fields look the same from abroad. Even the order of
// their exports is the same, so whatever is worked out from one is too.
pub proof fn local_fields_leave_no_trace(rules: Rulebook, a: Details, b: Details) {
  require identical(a.allowances, b.allowances)
  require every name: FieldName {
    a.fields.get(name) == b.fields.get(name) or not is_shareable(rules, name)
  }

  claim identical(export_of(rules, a), export_of(rules, b))

  maps_go_by_entries()
  spec left = export_of(rules, a).fields
  spec right = export_of(rules, b).fields
  prove left.keys() == right.keys()
  prove every at in 0..left.size { left.entry_list()[at] == right.entry_list()[at] }
  prove left.entry_list() == right.entry_list()
}
