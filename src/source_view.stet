// What the source's coordinators see of a plan. The new file is the destination's, so this has none
// of its values or amounts.
import json { Json }
import ./allowance_plan
import ./names { AllowanceCode, FieldName }
import ./plans { Blockers, Plan }
import ./rulebook { Rulebook }

pub data SourceView {
  fields: List<Departure>,
  stays_behind: List<FieldName>,
  allowances: Map<AllowanceCode, Fate>,
}

pub SourceView is Json

pub type Passage = carried | translated | needs_translating
pub data Departure { from: FieldName, to: FieldName, status: Passage }

pub type Status = mapped | replaced | dropped | unmapped | decision_outdated

// The source was once told that an amount was `too_large` (see `fate_of`). saved/ records that
// case, so it has to be listed as removed. No row has it, since it blocked the transfer.
pub Status is Json { removed = ["too_large"] }

pub data Fate { status: Status, to: AllowanceCode? = none, by: Text? = none }

// An allowance that's too large is shown as if it weren't. Otherwise the source could work out the
// destination's amounts, by trying huge ones in its own file.
fn fate_of(outcome: allowance_plan.Outcome) -> Fate {
  match outcome {
    :mapped(grant) => Fate { status: :mapped, to: grant.to }
    :replaced(replacement) => Fate { status: :replaced, to: replacement.to, by: replacement.by }
    :dropped(removal) => Fate { status: :dropped, by: removal.by }
    :unmapped => Fate { status: :unmapped }
    :decision_outdated => Fate { status: :decision_outdated }
    :over_limit(excess) => Fate {
      status: if excess.by is none { :mapped } else { :replaced },
      to: excess.to,
      by: excess.by,
    }
  }
}

spec fn Fate.is_excess(self, outcome: allowance_plan.Outcome) -> Bool {
  outcome is :over_limit(excess) and @to == excess.to and @by == excess.by
}

spec fn Fate.tells(self, outcome: allowance_plan.Outcome) -> Bool {
  match @status {
    :mapped =>
      @by is none and ((outcome is :mapped(grant) and @to == grant.to) or @is_excess(outcome))
    :replaced => @by is not none
      and ((outcome is :replaced(given) and @to == given.to and @by == given.by)
        or @is_excess(outcome))
    :dropped => outcome is :dropped(removal) and @to is none and @by == removal.by
    :unmapped => outcome is :unmapped and @to is none and @by is none
    :decision_outdated => outcome is :decision_outdated and @to is none and @by is none
  }
}

pub fn fates(plan: Plan) -> Map<AllowanceCode, Fate> {
  // The source is told where each allowance really goes, and on whose word.
  claim every code: AllowanceCode {
    if plan.allowances.get(code) is some(outcome) {
      result.get(code) is some(fate) and fate.tells(outcome)
    } else {
      not result.has(code)
    }
  }

  var told = Map<AllowanceCode, Fate>()
  for code, outcome in plan.allowances { told[code] = fate_of(outcome) }
  told
}

spec fn Departure.is_in(self, plan: Plan) -> Bool {
  match @status {
    :carried => plan.fields.get(@to) is some(:carried(taken)) and taken.from == @from
    :translated => plan.fields.get(@to) is some(:translated(taken)) and taken.from == @from
    :needs_translating =>
      plan.fields.get(@to) is some(:needs_translating(taken)) and taken.from == @from
  }
}

pub fn departures(plan: Plan) -> List<Departure> {
  // No field leaves without the source being told, and it's told of no other.
  claim every departure: Departure { result.has(departure) == departure.is_in(plan) }

  var fields = List<Departure>()
  for to, outcome in plan.fields {
    invariant every departure: Departure {
      fields.has(departure) == (departure.is_in(plan) and not _rest.has(departure.to))
    }

    fields.push(match outcome {
      :carried(imported) => Departure { from: imported.from, to, status: :carried }
      :translated(imported) => Departure { from: imported.from, to, status: :translated }
      :needs_translating(imported) => Departure {
        from: imported.from,
        to,
        status: :needs_translating,
      }
      :supplied(_) | :restored(_) | :wrong_format(_) | :choice_outdated(_) | :missing | :empty =>
        continue
    })
  }

  fields
}

// `own_fields` are the names in the source's file.
pub fn of(plan: Plan, own_fields: [FieldName]) -> SourceView {
  claim result.fields == departures(plan) and result.allowances == fates(plan)

  fields = departures(plan)
  SourceView {
    stays_behind: own_fields.filter(name => not fields.any(field => field.from == name)),
    fields,
    allowances: fates(plan),
  }
}

// It leaves out the allowances that are too large, and the destination's local fields. Even a count
// of those could tell what a former file has in them.
pub fn blockers(plan: Plan, destination: Rulebook) -> Blockers {
  all = plan.blockers()
  Blockers {
    missing_fields: all.missing_fields.filter(
      name => destination.fields[name].sharing is :shareable
    ),
    unfit_fields: all.unfit_fields.filter(name => destination.fields[name].sharing is :shareable),
    allowances: all.allowances.filter(
      code => plan.allowances[code] is :unmapped | :decision_outdated
    ),
    out_of_numbers: all.out_of_numbers,
  }
}
