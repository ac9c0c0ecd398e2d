// What a coordinator can set or undo in an open transfer, and what follows from each.
// `transfers.amend` saves them all.
import time { Date }
import ./allowance_plan { Decision }
import ./choices { Action, Choice, Choices }
import ./field_plan { Offer }
import ./names { AllowanceCode, FieldName }
import ./transfers { Transfer }

pub type Amendment =
  | set_start_date(Date?)  // None removes it.
  | choose(FieldName, Action, Offer)
  | undo_choice(FieldName)
  | decide(AllowanceCode, Decision)
  | undo_decision(AllowanceCode)

// Whether the transfer has this already, and it still counts. A repeat withdraws no sign-off, and
// doesn't make a stalled transfer look active.
pub fn Amendment.repeats(self, transfer: Transfer) -> Bool {
  choices = transfer.choices.value
  match self {
    :set_start_date(date) => date == transfer.start_date
    :choose(name, action, offer) => choices.fields.get(name) is some(earlier)
      and earlier.action == action
      and not offer.outdates(earlier)
    :undo_choice(name) => not choices.fields.has(name)
    :decide(code, decision) => decision.repeats(choices.allowances.get(code))
    :undo_decision(code) => not choices.allowances.has(code)
  }
}

// A country that changes the start date or a decision has gone back on what it signed. If its
// sign-off only lapsed, the other could bring it back by undoing the change. Only the destination
// can touch a choice, so there's no such risk with those.
pub fn Amendment.withdraws_sign_off(self) -> Bool {
  match self {
    :set_start_date(_) | :decide(_, _) | :undo_decision(_) => true
    :choose(_, _, _) | :undo_choice(_) => false
  }
}

pub fn Amendment.choices_after(self, transfer: Transfer) -> Choices {
  // A choice is recorded with its offer, and it renews no other.
  claim if self is :choose(name, action, offer) {
    result.fields.get(name) == Choice { action, made_for: offer.as_recorded() }
      and every other: FieldName {
        other == name or result.fields.get(other) == transfer.choices.value.fields.get(other)
      }
  }

  // A decision is recorded with its amount, even if it's taken for a repeat, and it renews no
  // other.
  claim if self is :decide(code, decision) {
    result.allowances.get(code) is some(kept)
      and kept.made_for() == decision.made_for()
      and every other: AllowanceCode {
        other == code
          or result.allowances.get(other) == transfer.choices.value.allowances.get(other)
      }
  }

  var choices = copy transfer.choices.value
  match self {
    :set_start_date(_) => {}

    // Even a repeat records the offer, which an earlier build may not have.
    :choose(name, action, offer) => choices.fields[name] = Choice {
      action,
      made_for: offer.as_recorded(),
    }
    :undo_choice(name) => _ = choices.fields.swap_remove(name)

    // A repeat keeps the first author, whose name is part of both versions.
    :decide(code, decision) => if not @repeats(transfer) { choices.allowances[code] = decision }
    :undo_decision(code) => _ = choices.allowances.swap_remove(code)
  }

  choices
}
