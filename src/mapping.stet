// How a country reads the files that come from another. The destination's coordinators write it.
import json { Json }
import ./names { AllowanceCode, FieldName }
import ./rulebook { Value }

pub data Mapping {
  fields: Map<FieldName, FieldMapping> = Map(),              // by the destination's name
  allowances: Map<AllowanceCode, AllowanceMapping> = Map(),  // by the source's code
}

pub Mapping is Json

// With `values`, each value is translated by that table. Without, it's carried as it is.
pub data FieldMapping { from: FieldName, values: Map<Value, Value>? = none }

// The amount is multiplied by `rate`. That has no default, or 500 yen could become 500 euros.
pub data AllowanceMapping { to: AllowanceCode, rate: Rate }

pub type Factor = Decimal(8)
pub type Rate = Factor where 0 < it <= 10_000_000
