// What the coordinators have entered for one transfer, and the form in which it's stored.
import json { Json }
import ./allowance_plan { Decision }
import ./names { AllowanceCode, FieldName }
import ./rulebook { Value }

pub data Choices {
  fields: Map<FieldName, Choice> = Map(),            // by the destination's name
  allowances: Map<AllowanceCode, Decision> = Map(),  // by the source's code
}

// What the destination's coordinator has said about a field. Like a decision about an allowance, it
// only counts while the source has what it was made for.
pub data Choice { action: Action, made_for: MadeFor }

pub type Action = supply(Supply) | leave_empty
pub Action is Json { tag = :member("action") }

pub data Supply { value: Value }

// What the source offered for the field at the time, untranslated. Earlier builds didn't record it,
// so their choices count for any offer.
pub type MadeFor = value(Value) | nothing | unrecorded

// Whether it records this very offer, where none means that nothing is offered.
pub spec fn MadeFor.records(self, offered: Value?) -> Bool {
  match self {
    :value(value) => offered == value
    :nothing => offered is none
    :unrecorded => false
  }
}

// ## Storing

// The form that rows have had since choices were first made for an offer. `made_for` has null for
// `:nothing`, and no entry for `:unrecorded`.
pub data Stored {
  fields: Map<FieldName, Action> = Map(),
  allowances: Map<AllowanceCode, Decision> = Map(),
  made_for: Map<FieldName, Value?> = Map(),
}

pub Stored is Json

spec fn Stored.holds(self, name: FieldName, choice: Choice?) -> Bool {
  made = choice else return not @fields.has(name)
  @fields.get(name) == made.action
    and if @made_for.get(name) is some(offered) {
      made.made_for.records(offered)
    } else {
      made.made_for is :unrecorded
    }
}

pub Choices is StandIn {
  fn stand_in(self) -> Stored {
    claim every name: FieldName { result.holds(name, @fields.get(name)) }
    claim identical(result.allowances, @allowances)

    var stored = Stored { allowances: @allowances }
    for name, choice in @fields {
      stored.fields[name] = choice.action
      match choice.made_for {
        :value(value) => stored.made_for[name] = value
        :nothing => stored.made_for[name] = none
        :unrecorded => {}
      }
    }

    stored
  }

  fn from_stand_in(take stored: Stored) -> Choices? {
    claim result is some(choices)
      and identical(choices.allowances, stored.allowances)
      and every name: FieldName { stored.holds(name, choices.fields.get(name)) }

    var fields = Map<FieldName, Choice>()
    for name, action in stored.fields {
      made_for: MadeFor = match stored.made_for.get(name) {
        some(some(value)) => :value(value)
        some(none) => :nothing
        none => :unrecorded
      }

      fields[name] = Choice { action, made_for }
    }

    Choices { fields, allowances: stored.allowances }
  }
}
