// What each side is shown of a transfer. It's made from plain values, so that claims can cover it.
import json { Json }
import time { Date }
import uuid { Uuid }
import ./approvals { Proposal, SignOffs }
import ./names { FieldName }
import ./plans { Blockers, Plan }
import ./source_view { SourceView }
import ./transfers { Side, State, Transfer }

pub data Signature { by: Text, at: Moment }
pub data Signatures { source: Signature?, destination: Signature? }

// Leaves out the versions.
fn signatures(sign_offs: SignOffs) -> Signatures {
  Signatures {
    source: sign_offs.source.map(given => Signature { by: given.by, at: given.at }),
    destination: sign_offs.destination.map(given => Signature { by: given.by, at: given.at }),
  }
}

pub data View is Json {
  id: Uuid,
  worker: Text,
  name: Text,
  source: Text,
  destination: Text,
  state: State,
  opened_at: Moment,
  start_date: Date?,
  scheduled: Bool? = none,
  effective_date: Date?,
  version: Text? = none,
  blockers: Blockers? = none,
  sign_offs: Signatures? = none,
  outgoing: SourceView? = none,  // only for the source
  incoming: Plan? = none,        // only for the destination
}

fn heading(transfer: Transfer, name: Text) -> View {
  Transfer { id, worker, source, destination, state, opened_at, start_date, effective_date, .. } =
    transfer
  View { id, worker, name, source, destination, state, opened_at, start_date, effective_date }
}

pub spec fn View.is_only_for(self, side: Side) -> Bool {
  if side is :source { @incoming is none } else { @outgoing is none }
}

// `source_fields` are the names in the source's file, including the local ones.
pub fn of_open(
  transfer: Transfer,
  side: Side,
  proposal: Proposal,
  source_fields: [FieldName],
) -> View {
  claim result.is_only_for(side)

  var view = heading(transfer, proposal.move.name)
  view.scheduled = transfer.is_scheduled(proposal)
  view.version = side.version(proposal)
  view.sign_offs = signatures(transfer.sign_offs.value.standing(proposal))
  view.blockers = side.blockers(proposal)
  match side {
    :source => view.outgoing = source_view.of(proposal.plan, source_fields)
    :destination => view.incoming = proposal.plan
  }

  view
}

pub fn of_closed(transfer: Transfer, side: Side, name: Text) -> View {
  claim result.is_only_for(side)
  claim if transfer.state is :canceled { result.outgoing is none and result.incoming is none }

  var view = heading(transfer, name)
  if transfer.state is :canceled { return view }

  views =
    transfer.as_signed?.value else panic("a constraint gives each completed transfer its record")
  view.sign_offs = signatures(transfer.sign_offs.value)
  match side {
    :source => view.outgoing = views.outgoing
    :destination => view.incoming = views.incoming
  }

  view
}

// The destination can't tell which local fields the source's file has.
pub proof fn destination_sees_no_local_name(
  transfer: Transfer,
  proposal: Proposal,
  a: [FieldName],
  b: [FieldName],
) {
  claim identical(
    of_open(transfer, :destination, proposal, a),
    of_open(transfer, :destination, proposal, b),
  )
}

// Whether two views are the same, apart from who has signed which version, and so whether it's
// scheduled.
spec fn View.has_same_terms(self, other: View) -> Bool {
  View { ..self, version: other.version, sign_offs: other.sign_offs, scheduled: other.scheduled }
    == other
}

// Nothing is left out of the terms that the source's version is a hash of, apart from the names of
// its own local fields. If the terms are the same at a sign-off and at the move, so is the source's
// view, and all of its file that may leave.
pub proof fn source_terms_cover_its_view(
  transfer: Transfer,
  signed: Proposal,
  now: Proposal,
  source_fields: [FieldName],
) {
  require Side.source.blockers(signed).is_empty() and Side.source.blockers(now).is_empty()
  require approvals.source_terms(signed.move, signed.offered, signed.plan)
    == approvals.source_terms(now.move, now.offered, now.plan)

  claim signed.move == now.move and signed.offered == now.offered
  claim if of_open(transfer, :source, signed, source_fields) returns seen
      and of_open(transfer, :source, now, source_fields) returns shown {
    seen.has_same_terms(shown)
  }
}

// The same goes for the file that's saved, and the destination's view, apart from its empty fields.
pub proof fn destination_terms_cover_its_view(
  transfer: Transfer,
  signed: Proposal,
  now: Proposal,
  source_fields: [FieldName],
) {
  require signed.plan.is_ready() and now.plan.is_ready()
  require approvals.destination_terms(signed.move, signed.plan, transfer.always_listed)
    == approvals.destination_terms(now.move, now.plan, transfer.always_listed)

  claim signed.move == now.move and signed.plan.new_file == now.plan.new_file
  claim signed.plan.is_same_but_for_empty_fields(now.plan)
  claim if of_open(transfer, :destination, signed, source_fields) returns seen
      and of_open(transfer, :destination, now, source_fields) returns shown {
    View { ..seen, incoming: shown.incoming }.has_same_terms(shown)
      and seen.incoming == signed.plan
      and shown.incoming == now.plan
  }
}
