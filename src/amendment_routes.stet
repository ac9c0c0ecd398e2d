// The routes that set an open transfer's start date, and clear what blocks it. Each checks its
// request, and makes an `Amendment` of it.
import error
import json { Json }
import time { Date }
import uuid { Uuid }
import server/db { Tx }
import server/http
import server/verbs { Verbs }
import ./access { Coordinator }
import ./allowance_plan { DecidedRemoval, DecidedReplacement, Decision, Grant }
import ./amendments { Amendment }
import ./choices { Action }
import ./field_plan
import ./lookups { Lookups }
import ./names { AllowanceCode, FieldName }
import ./plans
import ./transfer_routes { show_transfer }
import ./transfer_view { View }
import ./transfers { Held, Transfer }

pub fn add_routes(edit router: http.Router<Text>) {
  router.change("PUT /transfers/:id/start-date", set_start_date)
  router.change("DELETE /transfers/:id/start-date", remove_start_date)
  router.change("PUT /transfers/:id/fields/:name", choose_field)
  router.change("DELETE /transfers/:id/fields/:name", undo_field)
  router.change("PUT /transfers/:id/allowances/:code", decide_allowance)
  router.change("DELETE /transfers/:id/allowances/:code", undo_allowance)
}

fn amend_and_show(me: Coordinator, edit tx: Tx, held: Held, amendment: Amendment) -> View {
  transfers.amend(me, edit tx, held, amendment)
  show_transfer(me, edit tx, held.transfer.id)
}

// ## The start date

data NewStart is Json { start_date: Date }

fn set_start_date(me: Coordinator, edit tx: Tx, id: Uuid, new: NewStart) -> View {
  held = transfers.hold_open(me, edit tx, id)
  transfer_routes.check_is_not_past(new.start_date, held.today)
  amend_and_show(me, edit tx, held, :set_start_date(new.start_date))
}

fn remove_start_date(me: Coordinator, edit tx: Tx, id: Uuid) -> View {
  held = transfers.hold_open(me, edit tx, id)
  amend_and_show(me, edit tx, held, :set_start_date(none))
}

// ## Choices about fields

fn check_is_destination(me: Coordinator, transfer: Transfer) {
  if transfer.side_of(me.payroll.id) is not :destination {
    fail error.forbidden("only the destination's coordinator may do that")
  }
}

fn choose_field(me: Coordinator, edit tx: Tx, id: Uuid, name: FieldName, action: Action) -> View {
  // The choice is for what the source offers now.
  claim before transfers.amend(_, _, amended, amendment) {
    any transfers.facts_of(_, _, planned) returned facts {
      identical(planned, amended.transfer)
        and amendment is :choose(chosen, sent, offer)
        and chosen == name
        and sent == action
        and offer.as_recorded().records(plans.offered_for(facts, name))
    }
  }

  held = transfers.hold_open(me, edit tx, id)
  check_is_destination(me, held.transfer)
  var lookups = Lookups()
  facts = transfers.facts_of(edit tx, edit lookups, held.transfer)
  rule = facts.rules.fields.get(name) else fail error.not_found("that field isn't in the rulebook")
  match action {
    :supply(given) => if not rule.accepts(given.value) {
      fail names.bad_field("value", "doesn't fit its format")
    }
    :leave_empty => if rule.required {
      fail names.bad_field("action", "can't leave a required field empty")
    }
  }

  amend_and_show(me, edit tx, held, :choose(name, action, field_plan.offer_for(facts, name, rule)))
}

fn undo_field(me: Coordinator, edit tx: Tx, id: Uuid, name: FieldName) -> View {
  held = transfers.hold_open(me, edit tx, id)
  check_is_destination(me, held.transfer)
  amend_and_show(me, edit tx, held, :undo_choice(name))
}

// ## Decisions about allowances

type NewDecision = replace(Grant) | drop
NewDecision is Json { tag = :member("action") }

fn decide_allowance(
  me: Coordinator,
  edit tx: Tx,
  id: Uuid,
  code: AllowanceCode,
  new: NewDecision,
) -> View {
  // The decision is for the amount that the worker has now.
  claim before transfers.amend(_, _, amended, amendment) {
    any transfers.facts_of(_, _, planned) returned facts {
      identical(planned, amended.transfer)
        and amendment is :decide(decided, decision)
        and decided == code
        and decision.made_for() == facts.offered.allowances.get(code)
    }
  }

  held = transfers.hold_open(me, edit tx, id)
  var lookups = Lookups()
  facts = transfers.facts_of(edit tx, edit lookups, held.transfer)
  made_for = facts.offered.allowances.get(code)
    else fail error.not_found("the worker doesn't have that allowance")

  decision: Decision = match new {
    :drop => :drop(DecidedRemoval { by: me.name, made_for })
    :replace(grant) => {
      check_is_destination(me, held.transfer)
      if not facts.rules.allowances.has(grant.to) {
        fail names.bad_field("to", "isn't in the rulebook")
      }

      :replace(DecidedReplacement { to: grant.to, amount: grant.amount, by: me.name, made_for })
    }
  }

  amend_and_show(me, edit tx, held, :decide(code, decision))
}

fn undo_allowance(me: Coordinator, edit tx: Tx, id: Uuid, code: AllowanceCode) -> View {
  held = transfers.hold_open(me, edit tx, id)
  amend_and_show(me, edit tx, held, :undo_decision(code))
}
