// The route by which each country signs off a transfer.
import error
import json { Json }
import uuid { Uuid }
import server/db { Tx }
import server/http
import server/verbs { Verbs }
import ./access { Coordinator }
import ./approvals { SignOff, SignOffs }
import ./calendar
import ./lookups { Lookups }
import ./transfer_routes { show_transfer }
import ./transfer_view { View }
import ./transfers { Held }

pub fn add_routes(edit router: http.Router<Text>) {
  router.change("POST /transfers/:id/sign-off", sign_off)
}

data Seen is Json { version: Text }

fn sign_off(me: Coordinator, edit tx: Tx, id: Uuid, seen: Seen) -> View {
  claim before add_sign_off(signer, _, signed, sent) {
    signer.payroll.id == me.payroll.id
      and sent == seen
      and any calendar.hold_today(_) returned day { day == signed.today }
  }

  held = transfers.hold_open(me, edit tx, id)
  add_sign_off(me, edit tx, held, seen)
  show_transfer(me, edit tx, id)
}

// The second sign-off moves the worker, in the same transaction, unless the start date is ahead.
fn add_sign_off(me: Coordinator, edit tx: Tx, held: Held, seen: Seen) {
  // The caller is only held to the version that they sent.
  claim before transfers.complete(_, _, approval, _) {
    seen.version
      == if me.payroll.id == held.transfer.source {
        approval.proposal.source_version
      } else {
        approval.proposal.destination_version
      }
  }

  // The other side's sign-off was stored before this request.
  claim before transfers.complete(_, _, approval, _) {
    if me.payroll.id == held.transfer.source {
      approval.sign_offs.destination == held.transfer.sign_offs.value.destination
    } else {
      approval.sign_offs.source == held.transfer.sign_offs.value.source
    }
  }

  // Nothing is backdated.
  claim before transfers.complete(_, completed, _, day) {
    identical(completed, held.transfer) and day == held.today
  }

  Held { transfer, today } = held
  var lookups = Lookups()
  proposal = transfers.propose(edit tx, edit lookups, transfer)
  side = transfer.side_of(me.payroll.id)
  if seen.version != side.version(proposal) {
    fail error.conflict("the transfer has changed since that version", code: "changed")
  }

  if not side.blockers(proposal).is_empty() {
    fail error.conflict("the transfer still has blockers", code: "blocked")
  }

  // A side's first sign-off stands, so repeating it changes nothing.
  standing = transfer.sign_offs.value.standing(proposal)
  mine = SignOff { by: me.name, at: Clock.now(), version: seen.version }
  sign_offs = match side {
    :source => SignOffs { ..standing, source: standing.source else mine }
    :destination => SignOffs { ..standing, destination: standing.destination else mine }
  }

  if not transfers.is_ahead(transfer.start_date, today)
      and approvals.approve(proposal, sign_offs) is some(approval) {
    transfers.complete(edit tx, transfer, approval, today)
  } else if sign_offs != standing {
    transfers.save_sign_offs(me, edit tx, held, sign_offs)
  }
}
