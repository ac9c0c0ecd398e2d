// What the two countries' coordinators do with a transfer.
import error
import format
import json { Json }
import sql { Row }
import time { Date }
import uuid { Uuid }
import server/db { Page, Tx }
import server/http { Created }
import server/owned
import server/verbs { Verbs }
import ./access { Coordinator }
import ./allowance_plan { DecidedRemoval, DecidedReplacement, Decision, Grant }
import ./amendments { Amendment }
import ./approvals { SignOff, SignOffs }
import ./calendar
import ./choices { Action }
import ./field_plan
import ./files
import ./lookups { Lookups }
import ./names { AllowanceCode, CountryCode, FieldName, WorkerId }
import ./plans
import ./schedule
import ./setup
import ./transfer_view { View }
import ./transfers { Held, State, Transfer }

pub fn add_routes(edit router: http.Router<Text>) {
  router.change("POST /transfers", open_transfer)
  router.query("GET /transfers", list_transfers)
  router.query("GET /transfers/:id", show_transfer)
  router.change("POST /transfers/:id/cancel", cancel)
  router.change("PUT /transfers/:id/start-date", set_start_date)
  router.change("DELETE /transfers/:id/start-date", remove_start_date)
  router.change("PUT /transfers/:id/fields/:name", choose_field)
  router.change("DELETE /transfers/:id/fields/:name", undo_field)
  router.change("PUT /transfers/:id/allowances/:code", decide_allowance)
  router.change("DELETE /transfers/:id/allowances/:code", undo_allowance)
  router.change("POST /transfers/:id/sign-off", sign_off)
}

// ## Looking

data Summary is Json, Row {
  id: Uuid,
  worker: Text,
  source: Text,
  destination: Text,
  state: State,
  opened_at: Moment,
  start_date: Date?,
  effective_date: Date?,
}

data Entry is Json { summary: format.Flat<Summary>, scheduled: Bool? }

fn entry_for(me: Coordinator, edit tx: Tx, edit lookups: Lookups, summary: Summary) -> Entry {
  var entry = Entry { summary: format.Flat(summary), scheduled: none }
  if summary.state is :open {
    entry.scheduled = summary.start_date is not none
      and schedule.look_up_if_scheduled(
        edit tx,
        edit lookups,
        transfers.find(me, edit tx, summary.id),
      )
  }

  entry
}

data Filter is http.Query { state: State?, worker: WorkerId? }

fn list_transfers(
  me: Coordinator,
  edit tx: Tx,
  filter: Filter,
  paging: owned.Wanted<100>,
) -> Page<Entry> {
  var rows = access.transfers_of(me)
  if filter.state is some(state) { rows = rows.where("state = {state}") }
  if filter.worker is some(worker) { rows = rows.where("worker = {worker}") }
  page = tx.page<Summary>(rows, "opened_at, id", paging.page())
  var lookups = Lookups()
  items = page.items.map(summary => entry_for(me, edit tx, edit lookups, summary))
  Page { items, next: page.next }
}

fn show_transfer(me: Coordinator, edit tx: Tx, id: Uuid) -> View {
  // Each side only gets its own part.
  claim if succeeds {
    result.is_only_for(if me.payroll.id == result.source { :source } else { :destination })
  }

  transfer = transfers.find(me, edit tx, id)
  side = transfer.side_of(me.payroll.id)
  if transfer.state is not :open {
    return transfer_view.of_closed(transfer, side, files.name_of(edit tx, transfer.worker))
  }

  var lookups = Lookups()
  proposal = transfers.propose(edit tx, edit lookups, transfer)
  transfer_view.of_open(transfer, side, proposal, transfers.source_fields(edit tx, transfer))
}

// ## Opening and canceling

data NewTransfer is Json { worker: WorkerId, destination: CountryCode, start_date: Date? }

fn open_transfer(me: Coordinator, edit tx: Tx, new: NewTransfer) -> Created<View> {
  today = calendar.hold_today(edit tx)
  files.check_is_home(me, edit tx, new.worker)
  if new.destination == me.payroll.id or not setup.has_rulebook(edit tx, new.destination) {
    fail names.bad_field("destination", "must be another country, which has a rulebook")
  }

  if new.start_date is some(start) { check_is_not_past(start, today) }
  id = transfers.open(me, edit tx, new.worker, new.destination, new.start_date, today)
  Created(show_transfer(me, edit tx, id))
}

// Either side may cancel.
fn cancel(me: Coordinator, edit tx: Tx, id: Uuid) -> View {
  held = transfers.hold_open(me, edit tx, id)
  transfers.cancel(me, edit tx, held)
  show_transfer(me, edit tx, id)
}

fn amend_and_show(me: Coordinator, edit tx: Tx, held: Held, amendment: Amendment) -> View {
  transfers.amend(me, edit tx, held, amendment)
  show_transfer(me, edit tx, held.transfer.id)
}

// ## The start date

fn check_is_not_past(start: Date, today: Date) {
  if start < today { fail names.bad_field("start_date", "can't be before today") }
}

data NewStart is Json { start_date: Date }

fn set_start_date(me: Coordinator, edit tx: Tx, id: Uuid, new: NewStart) -> View {
  held = transfers.hold_open(me, edit tx, id)
  check_is_not_past(new.start_date, held.today)
  amend_and_show(me, edit tx, held, :set_start_date(new.start_date))
}

fn remove_start_date(me: Coordinator, edit tx: Tx, id: Uuid) -> View {
  held = transfers.hold_open(me, edit tx, id)
  amend_and_show(me, edit tx, held, :set_start_date(none))
}

// ## Clearing what blocks it

fn check_is_destination(me: Coordinator, transfer: Transfer) {
  if transfer.side_of(me.payroll.id) is not :destination {
    fail error.forbidden("only the destination's coordinator may do that")
  }
}

fn choose_field(me: Coordinator, edit tx: Tx, id: Uuid, name: FieldName, action: Action) -> View {
  // The choice is for what the source offers now.
  claim before transfers.amend(_, _, amended, amendment) {
    any transfers.facts_of(_, _, planned) returned facts {
      identical(planned, amended.transfer)
        and amendment is :choose(chosen, sent, offer)
        and chosen == name
        and sent == action
        and offer.as_recorded().records(plans.offered_for(facts, name))
    }
  }

  held = transfers.hold_open(me, edit tx, id)
  check_is_destination(me, held.transfer)
  var lookups = Lookups()
  facts = transfers.facts_of(edit tx, edit lookups, held.transfer)
  rule = facts.rules.fields.get(name) else fail error.not_found("that field isn't in the rulebook")
  match action {
    :supply(given) => if not rule.accepts(given.value) {
      fail names.bad_field("value", "doesn't fit its format")
    }
    :leave_empty => if rule.required {
      fail names.bad_field("action", "can't leave a required field empty")
    }
  }

  amend_and_show(me, edit tx, held, :choose(name, action, field_plan.offer_for(facts, name, rule)))
}

fn undo_field(me: Coordinator, edit tx: Tx, id: Uuid, name: FieldName) -> View {
  held = transfers.hold_open(me, edit tx, id)
  check_is_destination(me, held.transfer)
  amend_and_show(me, edit tx, held, :undo_choice(name))
}

type NewDecision = replace(Grant) | drop
NewDecision is Json { tag = :member("action") }

fn decide_allowance(
  me: Coordinator,
  edit tx: Tx,
  id: Uuid,
  code: AllowanceCode,
  new: NewDecision,
) -> View {
  // The decision is for the amount that the worker has now.
  claim before transfers.amend(_, _, amended, amendment) {
    any transfers.facts_of(_, _, planned) returned facts {
      identical(planned, amended.transfer)
        and amendment is :decide(decided, decision)
        and decided == code
        and decision.made_for() == facts.offered.allowances.get(code)
    }
  }

  held = transfers.hold_open(me, edit tx, id)
  var lookups = Lookups()
  facts = transfers.facts_of(edit tx, edit lookups, held.transfer)
  made_for = facts.offered.allowances.get(code)
    else fail error.not_found("the worker doesn't have that allowance")

  decision: Decision = match new {
    :drop => :drop(DecidedRemoval { by: me.name, made_for })
    :replace(grant) => {
      check_is_destination(me, held.transfer)
      if not facts.rules.allowances.has(grant.to) {
        fail names.bad_field("to", "isn't in the rulebook")
      }

      :replace(DecidedReplacement { to: grant.to, amount: grant.amount, by: me.name, made_for })
    }
  }

  amend_and_show(me, edit tx, held, :decide(code, decision))
}

fn undo_allowance(me: Coordinator, edit tx: Tx, id: Uuid, code: AllowanceCode) -> View {
  held = transfers.hold_open(me, edit tx, id)
  amend_and_show(me, edit tx, held, :undo_decision(code))
}

// ## Signing off

data Seen is Json { version: Text }

fn sign_off(me: Coordinator, edit tx: Tx, id: Uuid, seen: Seen) -> View {
  claim before add_sign_off(signer, _, signed, sent) {
    signer.payroll.id == me.payroll.id
      and sent == seen
      and any calendar.hold_today(_) returned day { day == signed.today }
  }

  held = transfers.hold_open(me, edit tx, id)
  add_sign_off(me, edit tx, held, seen)
  show_transfer(me, edit tx, id)
}

// The second sign-off moves the worker, in the same transaction, unless the start date is ahead.
fn add_sign_off(me: Coordinator, edit tx: Tx, held: Held, seen: Seen) {
  // The caller is only held to the version that they sent.
  claim before transfers.complete(_, _, approval, _) {
    seen.version
      == if me.payroll.id == held.transfer.source {
        approval.proposal.source_version
      } else {
        approval.proposal.destination_version
      }
  }

  // The other side's sign-off was stored before this request.
  claim before transfers.complete(_, _, approval, _) {
    if me.payroll.id == held.transfer.source {
      approval.sign_offs.destination == held.transfer.sign_offs.value.destination
    } else {
      approval.sign_offs.source == held.transfer.sign_offs.value.source
    }
  }

  // The new file is checked against the destination's present rulebook.
  claim before files.save(_, keeper, rules, _, _, _) { setup.was_read(keeper.id, rules) }

  // Nothing is backdated.
  claim before transfers.complete(_, completed, _, day) {
    identical(completed, held.transfer) and day == held.today
  }

  Held { transfer, today } = held
  var lookups = Lookups()
  proposal = transfers.propose(edit tx, edit lookups, transfer)
  side = transfer.side_of(me.payroll.id)
  if seen.version != side.version(proposal) {
    fail error.conflict("the transfer has changed since that version", code: "changed")
  }

  if not side.blockers(proposal).is_empty() {
    fail error.conflict("the transfer still has blockers", code: "blocked")
  }

  // A side's first sign-off stands, so repeating it changes nothing.
  standing = transfer.sign_offs.value.standing(proposal)
  mine = SignOff { by: me.name, at: Clock.now(), version: seen.version }
  sign_offs = match side {
    :source => SignOffs { ..standing, source: standing.source else mine }
    :destination => SignOffs { ..standing, destination: standing.destination else mine }
  }

  if not transfers.is_ahead(transfer.start_date, today)
      and approvals.approve(proposal, sign_offs) is some(approval) {
    transfers.complete(edit tx, transfer, approval, today)
  } else if sign_offs != standing {
    transfers.save_sign_offs(me, edit tx, held, sign_offs)
  }
}
