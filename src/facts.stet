// All that a transfer's plan is made from.
import ./border { Export }
import ./choices { Choices }
import ./mapping { Mapping }
import ./names { FieldName }
import ./rulebook { Rulebook, Value }

pub data Facts {
  offered: Export,  // Only this comes from the source's file.
  rules: Frozen<Rulebook>,
  mapping: Frozen<Mapping>,
  former: Map<FieldName, Value>?,  // It's none unless the worker is returning.
  choices: Choices,
  out_of_numbers: Bool = false,  // The worker needs a new local number, and there's none left.
}
