// Stored transfers. This is the one module that writes them, and the one that reaches into both
// countries' payrolls.
import error
import json { Json }
import sql { Row }
import time { Date }
import uuid { Uuid }
import server/db { Tx }
import ./access { Coordinator }
import ./amendments { Amendment }
import ./approvals { Approval, Move, Proposal, SignOffs }
import ./border
import ./calendar
import ./choices { Choices }
import ./facts { Facts }
import ./files
import ./lookups { Lookups }
import ./names { FieldName }
import ./numbers
import ./plans { Blockers, Plan }
import ./rulebook { Details }
import ./setup
import ./source_view { SourceView }

pub type State = open | completed | canceled
pub State is Row

pub data Transfer {
  id: Uuid,
  worker: Text,
  source: Text,
  destination: Text,
  state: State,
  start_date: Date?,
  awaits_start: Bool,  // It's open, and its start date is still ahead.
  choices: json.AsText<Choices>,
  sign_offs: json.AsText<SignOffs>,
  always_listed: List<FieldName> = [],  // See `approvals.destination_terms`.
  as_signed: json.AsText<Views>?,       // once it's completed
  effective_date: Date?,                // once it's completed
  opened_at: Moment,
  acted_at: Moment,  // when a coordinator last moved it along
}

pub Transfer is Row

// A plan as each side sees it.
pub data Views { outgoing: SourceView, incoming: Plan }
pub Views is Json

pub type Side = source | destination

pub fn Transfer.side_of(self, country: Str) -> Side {
  require country == @source or country == @destination

  if country == @source { :source } else { :destination }
}

// Whether it would complete, if its date began now.
pub fn Transfer.is_scheduled(self, proposal: Proposal) -> Bool {
  claim result
    == (@awaits_start and proposal.plan.is_ready() and @sign_offs.value.are_both_on(proposal))

  @awaits_start and approvals.approve(proposal, @sign_offs.value) is not none
}

pub fn Side.version(self, proposal: Proposal) -> Text {
  if self is :source { proposal.source_version } else { proposal.destination_version }
}

// What this side is shown of the blockers, which is also what stops it from signing.
pub fn Side.blockers(self, proposal: Proposal) -> Blockers {
  match self {
    :source => source_view.blockers(proposal.plan, proposal.rules)
    :destination => proposal.plan.blockers()
  }
}

// ## Planning

fn source_file(edit tx: Tx, transfer: Transfer) -> Details {
  files.details_of(edit tx, access.payroll_in_transfer(transfer.source), transfer.worker)
    else panic("a foreign key gives each transfer a file at its source")
}

// An open transfer's plan is never stored. It's made afresh from these, so it follows each change
// to a file, a rulebook or a mapping, such as a field that has just been marked local.
pub fn facts_of(edit tx: Tx, edit lookups: Lookups, transfer: Transfer) -> Facts {
  require transfer.state is :open

  // What's offered is the worker's file at the source, as the source's own rulebook lets it leave.
  claim if succeeds {
    any Lookups.rulebook_of(_, _, author) returned rules {
      author.id == transfer.source and any files.details_of(_, keeper, worker) returned found {
        keeper.id == transfer.source
          and worker == transfer.worker
          and found is some(details)
          and identical(result.offered, border.export_of(rules, details))
      }
    }
  }

  // The rest is the destination's own.
  claim if succeeds {
    any Lookups.rulebook_of(_, _, author) returned rules {
      author.id == transfer.destination and identical(result.rules, rules)
    }
  }

  claim if succeeds {
    any Lookups.mapping_of(_, _, author, source) returned mapping {
      author.id == transfer.destination
        and source == transfer.source
        and identical(result.mapping, mapping)
    }
  }

  claim if succeeds {
    any files.details_of(_, keeper, worker) returned found {
      keeper.id == transfer.destination
        and worker == transfer.worker
        and identical(result.former, found?.fields)
    }
  }

  // A returning worker is never held up for a number, since they have one.
  claim if succeeds and result.out_of_numbers {
    result.former is none and any numbers.have_run_out(_, _, issuer, mask) returned true {
      issuer.id == transfer.destination and mask == result.rules.number_format
    }
  }

  claim if succeeds { identical(result.choices, transfer.choices.value) }
  claim if succeeds { lookups.has_read_since(old lookups) }
  claim if succeeds {
    identical(lookups.rulebooks.get(transfer.destination), some(result.rules))
  }

  source_rules = lookups.rulebook_of(edit tx, access.payroll_in_transfer(transfer.source))
  destination = access.payroll_in_transfer(transfer.destination)
  rules = lookups.rulebook_of(edit tx, destination)
  former = files.details_of(edit tx, destination, transfer.worker)?.fields
  Facts {
    offered: border.export_of(source_rules, source_file(edit tx, transfer)),
    rules,
    mapping: lookups.mapping_of(edit tx, destination, transfer.source),
    former,
    choices: transfer.choices.value,
    out_of_numbers: former is none
      and numbers.have_run_out(edit tx, edit lookups.searches, destination, rules.number_format),
  }
}

pub spec fn Transfer.is_for(self, move: Move) -> Bool {
  move.worker == @worker
    and move.source == @source
    and move.destination == @destination
    and move.start_date == @start_date
}

pub fn propose(edit tx: Tx, edit lookups: Lookups, transfer: Transfer) -> Proposal {
  claim if succeeds { transfer.is_for(result.move) }
  claim if succeeds { lookups.has_read_since(old lookups) }
  claim if succeeds {
    identical(lookups.rulebooks.get(transfer.destination), some(result.rules))
  }

  claim if succeeds {
    any facts_of(_, _, planned) returned facts {
      identical(planned, transfer)
        and identical(result, approvals.propose(result.move, facts, transfer.always_listed))
    }
  }

  Transfer { worker, source, destination, start_date, .. } = transfer
  move = Move { worker, name: files.name_of(edit tx, worker), source, destination, start_date }
  approvals.propose(move, facts_of(edit tx, edit lookups, transfer), transfer.always_listed)
}

// It names the local fields too, so it's only for the source to see.
pub fn source_fields(edit tx: Tx, transfer: Transfer) -> List<FieldName> {
  source_file(edit tx, transfer).fields.keys()
}

// ## Finding

// Another country's transfer gets 404, as if it didn't exist.
pub fn find(me: Coordinator, edit tx: Tx, id: Uuid) -> Transfer {
  error.found(tx.find<Transfer>(access.transfers_of(me), id))
}

// An open transfer, in a transaction that holds the day. A coordinator's change takes one of these,
// so none is made to a transfer that's due to complete.
pub type Held { pub readonly transfer: Transfer, pub readonly today: Date }

pub fn hold_open(me: Coordinator, edit tx: Tx, id: Uuid) -> Held {
  today = calendar.hold_today(edit tx)
  transfer = find(me, edit tx, id)
  if transfer.state is not :open {
    fail error.conflict("that transfer is {transfer.state}", code: "not_open")
  }

  Held { transfer, today }
}

// ## Writing

pub fn is_ahead(start_date: Date?, today: Date) -> Bool {
  start_date is some(start) and start > today
}

// Opens one out of the caller's country, and returns its id.
pub fn open(
  me: Coordinator,
  edit tx: Tx,
  worker: Str,
  destination: Str,
  start_date: Date?,
  today: Date,
) -> Uuid {
  tx.execute_one<Uuid>("""
    insert into {access.transfers_to_write(me)}
      (id, worker, source, destination, start_date, awaits_start, choices)
    values ({uuid.v4(Random.bytes(16))}, {worker}, {me.payroll.id}, {destination},
      {start_date}, {is_ahead(start_date, today)}, {json.AsText(Choices {})})
    on conflict do nothing returning id
    """)
    else fail error.conflict("that worker has an open transfer", code: "transfer_open")
}

pub fn cancel(me: Coordinator, edit tx: Tx, held: Held) {
  tx.must_change("""
    update {access.transfers_to_write(me)}
    set state = 'canceled', awaits_start = false, acted_at = now()
    where id = {held.transfer.id}
    """)
}

fn Side.withdraw(self, given: SignOffs) -> SignOffs {
  match self {
    :source => SignOffs { ..given, source: none }
    :destination => SignOffs { ..given, destination: none }
  }
}

// A repeated choice is saved if what it's for is new, as it is for one that an earlier build
// stored.
fn record_offer(me: Coordinator, edit tx: Tx, transfer: Transfer, repeat: Amendment) {
  choices = json.AsText(repeat.choices_after(transfer))
  if choices != transfer.choices {
    tx.must_change(
      "update {access.transfers_to_write(me)} set choices = {choices} where id = {transfer.id}"
    )
  }
}

pub fn amend(me: Coordinator, edit tx: Tx, held: Held, amendment: Amendment) {
  transfer = held.transfer
  if amendment.repeats(transfer) {
    if amendment is :choose(_, _, _) { record_offer(me, edit tx, transfer, amendment) }
    return
  }

  rows = access.transfers_to_write(me)
  given = transfer.sign_offs.value
  side = transfer.side_of(me.payroll.id)
  sign_offs = json.AsText(if amendment.withdraws_sign_off() { side.withdraw(given) } else { given })
  if amendment is :set_start_date(date) {
    tx.must_change("""
      update {rows} set start_date = {date}, awaits_start = {is_ahead(date, held.today)},
        sign_offs = {sign_offs}, acted_at = now()
      where id = {transfer.id}
      """)
  } else {
    choices = json.AsText(amendment.choices_after(transfer))
    tx.must_change("""
      update {rows} set choices = {choices}, sign_offs = {sign_offs}, acted_at = now()
      where id = {transfer.id}
      """)
  }
}

// For a sign-off that doesn't complete the transfer.
pub fn save_sign_offs(me: Coordinator, edit tx: Tx, held: Held, sign_offs: SignOffs) {
  tx.must_change("""
    update {access.transfers_to_write(me)} set sign_offs = {json.AsText(sign_offs)}, acted_at = now()
    where id = {held.transfer.id}
    """)
}

// For one that wasn't approved as its start date began. It stays open.
pub fn miss_start(edit tx: Tx, transfer: Transfer) {
  rows = access.transfers_to(access.payroll_in_transfer(transfer.destination))
  tx.must_change("update {rows} set awaits_start = false where id = {transfer.id}")
}

pub fn complete(edit tx: Tx, transfer: Transfer, approval: Approval, day: Date) {
  proved require transfer.is_for(approval.proposal.move)
  proved require if transfer.start_date is some(start) { start <= day }

  // Nobody signs for both sides: one's sign-off was stored before this request.
  proved require approval.sign_offs.source == transfer.sign_offs.value.source
    or approval.sign_offs.destination == transfer.sign_offs.value.destination

  plan = approval.proposal.plan
  as_signed = Views {
    outgoing: source_view.of(plan, source_fields(edit tx, transfer)),
    incoming: plan,
  }

  destination = access.payroll_in_transfer(transfer.destination)
  files.move_in(edit tx, destination, approval)
  tx.must_change("""
    update {access.transfers_to(destination)}
    set state = 'completed', awaits_start = false, sign_offs = {json.AsText(approval.sign_offs)},
      as_signed = {json.AsText(as_signed)}, effective_date = {day}, acted_at = now()
    where id = {transfer.id}
    """)
}
