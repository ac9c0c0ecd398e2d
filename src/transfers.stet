// Stored transfers. This is the one module that reaches into both countries' payrolls.
import json { Json }
import sql { Row }
import time { Date }
import uuid { Uuid }
import server/db { Tx }
import ./access { Coordinator }
import ./approvals { Approval, Move, Proposal, SignOffs }
import ./border
import ./choices { Choices }
import ./facts { Facts }
import ./files
import ./lookups { Lookups }
import ./names { FieldName }
import ./numbers
import ./plans { Blockers, Plan }
import ./rulebook { Details }
import ./setup
import ./source_view { SourceView }

pub type State = open | completed | canceled
pub State is Row

pub data Transfer {
  id: Uuid,
  worker: Text,
  source: Text,
  destination: Text,
  state: State,
  start_date: Date?,
  awaits_start: Bool,  // It's open, and its start date is still ahead.
  choices: json.AsText<Choices>,
  sign_offs: json.AsText<SignOffs>,
  always_listed: List<FieldName> = [],  // See `approvals.destination_terms`.
  as_signed: json.AsText<Views>?,       // once it's completed
  effective_date: Date?,                // once it's completed
  opened_at: Moment,
  acted_at: Moment,  // when a coordinator last moved it along
}

pub Transfer is Row

// A plan as each side sees it.
pub data Views { outgoing: SourceView, incoming: Plan }
pub Views is Json

pub type Side = source | destination

pub fn Transfer.side_of(self, country: Str) -> Side {
  require country == @source or country == @destination

  if country == @source { :source } else { :destination }
}

// Whether it would complete, if its date began now.
pub fn Transfer.is_scheduled(self, proposal: Proposal) -> Bool {
  claim result
    == (@awaits_start and proposal.plan.is_ready() and @sign_offs.value.are_both_on(proposal))

  @awaits_start and approvals.approve(proposal, @sign_offs.value) is not none
}

pub fn Side.version(self, proposal: Proposal) -> Text {
  if self is :source { proposal.source_version } else { proposal.destination_version }
}

// What this side is shown of the blockers, which is also what stops it from signing.
pub fn Side.blockers(self, proposal: Proposal) -> Blockers {
  match self {
    :source => source_view.blockers(proposal.plan, proposal.rules)
    :destination => proposal.plan.blockers()
  }
}

fn source_file(edit tx: Tx, transfer: Transfer) -> Details {
  files.details_of(edit tx, access.payroll_in_transfer(transfer.source), transfer.worker)
    else panic("a foreign key gives each transfer a file at its source")
}

// An open transfer's plan is never stored. It's made afresh from these, so it follows each change
// to a file, a rulebook or a mapping, such as a field that has just been marked local.
pub fn facts_of(edit tx: Tx, edit lookups: Lookups, transfer: Transfer) -> Facts {
  require transfer.state is :open

  // What's offered is the worker's file at the source, as the source's own rulebook lets it leave.
  claim if succeeds {
    any Lookups.rulebook_of(_, _, author) returned rules {
      author.id == transfer.source and any files.details_of(_, keeper, worker) returned found {
        keeper.id == transfer.source
          and worker == transfer.worker
          and found is some(details)
          and identical(result.offered, border.export_of(rules, details))
      }
    }
  }

  // The rest is the destination's own.
  claim if succeeds {
    any Lookups.rulebook_of(_, _, author) returned rules {
      author.id == transfer.destination and identical(result.rules, rules)
    }
  }

  claim if succeeds {
    any Lookups.mapping_of(_, _, author, source) returned mapping {
      author.id == transfer.destination
        and source == transfer.source
        and identical(result.mapping, mapping)
    }
  }

  claim if succeeds {
    any files.details_of(_, keeper, worker) returned found {
      keeper.id == transfer.destination
        and worker == transfer.worker
        and identical(result.former, found?.fields)
    }
  }

  // A returning worker is never held up for a number, since they have one.
  claim if succeeds and result.out_of_numbers {
    result.former is none and any numbers.have_run_out(_, _, issuer, mask) returned true {
      issuer.id == transfer.destination and mask == result.rules.number_format
    }
  }

  claim if succeeds { identical(result.choices, transfer.choices.value) }
  claim if succeeds { lookups.has_read_since(old lookups) }
  claim if succeeds {
    identical(lookups.rulebooks.get(transfer.destination), some(result.rules))
  }

  source_rules = lookups.rulebook_of(edit tx, access.payroll_in_transfer(transfer.source))
  destination = access.payroll_in_transfer(transfer.destination)
  rules = lookups.rulebook_of(edit tx, destination)
  former = files.details_of(edit tx, destination, transfer.worker)?.fields
  Facts {
    offered: border.export_of(source_rules, source_file(edit tx, transfer)),
    rules,
    mapping: lookups.mapping_of(edit tx, destination, transfer.source),
    former,
    choices: transfer.choices.value,
    out_of_numbers: former is none
      and numbers.have_run_out(edit tx, edit lookups.searches, destination, rules.number_format),
  }
}

pub spec fn Transfer.is_for(self, move: Move) -> Bool {
  move.worker == @worker
    and move.source == @source
    and move.destination == @destination
    and move.start_date == @start_date
}

pub fn propose(edit tx: Tx, edit lookups: Lookups, transfer: Transfer) -> Proposal {
  claim if succeeds { transfer.is_for(result.move) }
  claim if succeeds { lookups.has_read_since(old lookups) }
  claim if succeeds {
    identical(lookups.rulebooks.get(transfer.destination), some(result.rules))
  }

  claim if succeeds {
    any facts_of(_, _, planned) returned facts {
      identical(planned, transfer)
        and identical(result, approvals.propose(result.move, facts, transfer.always_listed))
    }
  }

  Transfer { worker, source, destination, start_date, .. } = transfer
  move = Move { worker, name: files.name_of(edit tx, worker), source, destination, start_date }
  approvals.propose(move, facts_of(edit tx, edit lookups, transfer), transfer.always_listed)
}

// It names the local fields too, so it's only for the source to see.
pub fn source_fields(edit tx: Tx, transfer: Transfer) -> List<FieldName> {
  source_file(edit tx, transfer).fields.keys()
}

pub fn complete(edit tx: Tx, transfer: Transfer, approval: Approval, day: Date) {
  proved require transfer.is_for(approval.proposal.move)
  proved require if transfer.start_date is some(start) { start <= day }

  // Nobody signs for both sides: one's sign-off was stored before this request.
  proved require approval.sign_offs.source == transfer.sign_offs.value.source
    or approval.sign_offs.destination == transfer.sign_offs.value.destination

  plan = approval.proposal.plan
  as_signed = Views {
    outgoing: source_view.of(plan, source_fields(edit tx, transfer)),
    incoming: plan,
  }

  destination = access.payroll_in_transfer(transfer.destination)
  files.move_in(edit tx, destination, approval)
  tx.must_change("""
    update {access.transfers_to(destination)}
    set state = 'completed', awaits_start = false, sign_offs = {json.AsText(approval.sign_offs)},
      as_signed = {json.AsText(as_signed)}, effective_date = {day}, acted_at = now()
    where id = {transfer.id}
    """)
}
