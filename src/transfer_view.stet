// What each side is shown of a transfer. It's made from plain values, so that claims can cover it.
import json { Json }
import uuid { Uuid }
import ./approvals { Proposal, SignOffs }
import ./names { FieldName }
import ./plans { Blockers, Plan }
import ./source_view { SourceView }
import ./transfers { Side, State, Transfer }

pub data Signature { by: Text, at: Moment }
pub data Signatures { source: Signature?, destination: Signature? }

// Leaves out the versions.
fn signatures(sign_offs: SignOffs) -> Signatures {
  Signatures {
    source: sign_offs.source.map(given => Signature { by: given.by, at: given.at }),
    destination: sign_offs.destination.map(given => Signature { by: given.by, at: given.at }),
  }
}

pub data View is Json {
  id: Uuid,
  worker: Text,
  name: Text,
  source: Text,
  destination: Text,
  state: State,
  opened_at: Moment,
  version: Text? = none,
  blockers: Blockers? = none,
  sign_offs: Signatures? = none,
  outgoing: SourceView? = none,  // only for the source
  incoming: Plan? = none,        // only for the destination
}

fn heading(transfer: Transfer, name: Text) -> View {
  Transfer { id, worker, source, destination, state, opened_at, .. } = transfer
  View { id, worker, name, source, destination, state, opened_at }
}

pub spec fn View.is_only_for(self, side: Side) -> Bool {
  if side is :source { @incoming is none } else { @outgoing is none }
}

// `source_fields` are the names in the source's file, including the local ones.
pub fn of_open(
  transfer: Transfer,
  side: Side,
  proposal: Proposal,
  source_fields: [FieldName],
) -> View {
  claim result.is_only_for(side)

  var view = heading(transfer, proposal.move.name)
  view.version = side.version(proposal)
  view.sign_offs = signatures(transfer.sign_offs.value.standing(proposal))
  match side {
    :source => {
      view.blockers = source_view.blockers(proposal.plan.blockers(), proposal.rules)
      view.outgoing = source_view.of(proposal.plan, source_fields)
    }
    :destination => {
      view.blockers = proposal.plan.blockers()
      view.incoming = proposal.plan
    }
  }

  view
}

pub fn of_closed(transfer: Transfer, side: Side, name: Text) -> View {
  claim result.is_only_for(side)
  claim if transfer.state is :canceled { result.outgoing is none and result.incoming is none }

  var view = heading(transfer, name)
  if transfer.state is :canceled { return view }

  views =
    transfer.as_signed?.value else panic("a constraint gives each completed transfer its record")
  view.sign_offs = signatures(transfer.sign_offs.value)
  match side {
    :source => view.outgoing = views.outgoing
    :destination => view.incoming = views.incoming
  }

  view
}

// The destination can't tell which local fields the source's file has.
pub proof fn destination_sees_no_local_name(
  transfer: Transfer,
  proposal: Proposal,
  a: [FieldName],
  b: [FieldName],
) {
  claim identical(
    of_open(transfer, :destination, proposal, a),
    of_open(transfer, :destination, proposal, b),
  )
}
