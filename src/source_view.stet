// What the source's coordinators see of a plan. The new file is the destination's, so this has none
// of its values or amounts.
import json { Json }
import ./allowance_plan
import ./names { AllowanceCode, FieldName }
import ./plans { Blockers, Plan }
import ./rulebook { Rulebook }

pub data SourceView {
  fields: List<Departure>,
  stays_behind: List<FieldName>,
  allowances: Map<AllowanceCode, Fate>,
}

pub SourceView is Json

pub type Passage = carried | translated | needs_translating
pub data Departure { from: FieldName, to: FieldName, status: Passage }

pub type Status = mapped | replaced | dropped | unmapped | too_large
pub data Fate { status: Status, to: AllowanceCode? = none, by: Text? = none }

fn fate_of(outcome: allowance_plan.Outcome) -> Fate {
  match outcome {
    :mapped(grant) => Fate { status: :mapped, to: grant.to }
    :replaced(replacement) => Fate { status: :replaced, to: replacement.to, by: replacement.by }
    :dropped(removal) => Fate { status: :dropped, by: removal.by }
    :unmapped => Fate { status: :unmapped }
    :too_large => Fate { status: :too_large }
  }
}

spec fn Fate.tells(self, outcome: allowance_plan.Outcome) -> Bool {
  match @status {
    :mapped => outcome is :mapped(grant) and @to == grant.to and @by is none
    :replaced => outcome is :replaced(given) and @to == given.to and @by == given.by
    :dropped => outcome is :dropped(removal) and @to is none and @by == removal.by
    :unmapped => outcome is :unmapped and @to is none and @by is none
    :too_large => outcome is :too_large and @to is none and @by is none
  }
}

pub fn fates(plan: Plan) -> Map<AllowanceCode, Fate> {
  // The source is told what really becomes of each allowance.
  claim every code: AllowanceCode {
    if plan.allowances.get(code) is some(outcome) {
      result.get(code) is some(fate) and fate.tells(outcome)
    } else {
      not result.has(code)
    }
  }

  var told = Map<AllowanceCode, Fate>()
  for code, outcome in plan.allowances { told[code] = fate_of(outcome) }
  told
}

spec fn Departure.is_in(self, plan: Plan) -> Bool {
  match @status {
    :carried => plan.fields.get(@to) is some(:carried(taken)) and taken.from == @from
    :translated => plan.fields.get(@to) is some(:translated(taken)) and taken.from == @from
    :needs_translating =>
      plan.fields.get(@to) is some(:needs_translating(taken)) and taken.from == @from
  }
}

pub fn departures(plan: Plan) -> List<Departure> {
  // No field leaves without the source being told, and it's told of no other.
  claim every departure: Departure { result.has(departure) == departure.is_in(plan) }

  var fields = List<Departure>()
  for to, outcome in plan.fields {
    invariant every departure: Departure {
      fields.has(departure) == (departure.is_in(plan) and not _rest.has(departure.to))
    }

    fields.push(match outcome {
      :carried(imported) => Departure { from: imported.from, to, status: :carried }
      :translated(imported) => Departure { from: imported.from, to, status: :translated }
      :needs_translating(imported) => Departure {
        from: imported.from,
        to,
        status: :needs_translating,
      }
      :supplied(_) | :restored(_) | :wrong_format(_) | :missing | :empty => continue
    })
  }

  fields
}

// `own_fields` are the names in the source's file.
pub fn of(plan: Plan, own_fields: [FieldName]) -> SourceView {
  claim result.fields == departures(plan) and result.allowances == fates(plan)

  fields = departures(plan)
  SourceView {
    stays_behind: own_fields.filter(name => not fields.any(field => field.from == name)),
    fields,
    allowances: fates(plan),
  }
}

// Even a count of the destination's local fields could tell what a former file has in them.
pub fn blockers(all: Blockers, destination: Rulebook) -> Blockers {
  Blockers {
    missing_fields: all.missing_fields.filter(
      name => destination.fields[name].sharing is :shareable
    ),
    unfit_fields: all.unfit_fields.filter(name => destination.fields[name].sharing is :shareable),
    allowances: all.allowances,
  }
}
