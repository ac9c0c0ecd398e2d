// What the source's coordinators see of a plan. The new file is the destination's, so this has none
// of its values or amounts.
import json { Json }
import ./allowance_plan
import ./names { AllowanceCode, FieldName }
import ./plans { Blockers, Plan }
import ./rulebook { Rulebook }

pub data SourceView {
  fields: List<Departure>,
  stays_behind: List<FieldName>,
  allowances: Map<AllowanceCode, Fate>,
}

pub SourceView is Json

pub type Passage = carried | translated | needs_translating
pub data Departure { from: FieldName, to: FieldName, status: Passage }

pub type Status = mapped | replaced | dropped | unmapped | too_large
pub data Fate { status: Status, to: AllowanceCode? = none, by: Text? = none }

fn fate_of(outcome: allowance_plan.Outcome) -> Fate {
  match outcome {
    :mapped(grant) => Fate { status: :mapped, to: grant.to }
    :replaced(replacement) => Fate { status: :replaced, to: replacement.to, by: replacement.by }
    :dropped(removal) => Fate { status: :dropped, by: removal.by }
    :unmapped => Fate { status: :unmapped }
    :too_large => Fate { status: :too_large }
  }
}

pub fn fates(plan: Plan) -> Map<AllowanceCode, Fate> {
  Map.of_pairs(plan.allowances.map((code, outcome) => (code, fate_of(outcome))))
}

pub fn departures(plan: Plan) -> List<Departure> {
  var fields = List<Departure>()
  for to, outcome in plan.fields {
    fields.push(match outcome {
      :carried(imported) => Departure { from: imported.from, to, status: :carried }
      :translated(imported) => Departure { from: imported.from, to, status: :translated }
      :needs_translating(imported) => Departure {
        from: imported.from,
        to,
        status: :needs_translating,
      }
      :supplied(_) | :restored(_) | :wrong_format(_) | :missing | :empty => continue
    })
  }

  fields
}

// `own_fields` are the names in the source's file.
pub fn of(plan: Plan, own_fields: [FieldName]) -> SourceView {
  fields = departures(plan)
  SourceView {
    stays_behind: own_fields.filter(name => not fields.any(field => field.from == name)),
    fields,
    allowances: fates(plan),
  }
}

// To name one of the destination's local fields could tell that a former file has a value for it.
pub fn blockers(all: Blockers, destination: Rulebook) -> Blockers {
  missing_fields = all.missing_fields.filter(name => destination.fields[name].sharing is :shareable)
  unfit_fields = all.unfit_fields.filter(name => destination.fields[name].sharing is :shareable)
  unnamed_fields =
    all.missing_fields.size + all.unfit_fields.size - missing_fields.size - unfit_fields.size
  Blockers { missing_fields, unfit_fields, unnamed_fields, allowances: all.allowances }
}
