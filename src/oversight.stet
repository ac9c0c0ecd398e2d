// Headquarters sees which transfers are stalled, and on whom. It gets counts of the blockers, since
// even a field's name or an allowance's code can say something private about a worker.
import json { Json }
import uuid { Uuid }
import server/db { Page, Tx }
import server/http
import server/owned
import server/verbs { Verbs }
import ./access { Headquarters }
import ./files
import ./transfers { Side, Transfer }

pub fn add_routes(edit router: http.Router<Text>) {
  router.query("GET /stalled-transfers", list_stalled)
}

data Stalled is Json {
  id: Uuid,
  worker: Text,
  name: Text,
  source: Text,
  destination: Text,
  opened_at: Moment,
  idle_since: Moment,
  waiting_for: List<Text>,  // country codes
  blockers: Counts,
}

data Counts { missing_fields: Int, unfit_fields: Int, allowances: Int, out_of_numbers: Bool }

fn describe(edit tx: Tx, transfer: Transfer) -> Stalled {
  Transfer { id, worker, source, destination, opened_at, .. } = transfer
  proposal = transfers.propose(edit tx, transfer)
  blockers = proposal.plan.blockers()
  signed = transfer.sign_offs.value.standing(proposal)

  // A side can't sign while it's shown a blocker, and it's the destination that can clear them all.
  var waiting_for = List<Text>()
  if Side.source.blockers(proposal).is_empty() and signed.source is none {
    waiting_for.push(source)
  }

  if signed.destination is none { waiting_for.push(destination) }

  Stalled {
    id,
    worker,
    name: files.name_of(edit tx, worker),
    source,
    destination,
    opened_at,
    idle_since: transfer.acted_at,
    waiting_for,
    blockers: Counts {
      missing_fields: blockers.missing_fields.size,
      unfit_fields: blockers.unfit_fields.size,
      allowances: blockers.allowances.size,
      out_of_numbers: blockers.out_of_numbers,
    },
  }
}

type Days = Int where 0 <= it <= 36_500
data Idle is http.Query { days: Days = 7 }

// The oldest come first. Each one's plan is worked out, so a page is smaller than elsewhere.
fn list_stalled(
  hq: Headquarters,
  edit tx: Tx,
  idle: Idle,
  paging: owned.Wanted<25>,
) -> Page<Stalled> {
  rows = access.open_transfers(hq).where("acted_at <= now() - {24h * idle.days}")
  page = tx.page<Transfer>(rows, "opened_at, id", paging.page())
  Page { items: page.items.map(transfer => describe(edit tx, transfer)), next: page.next }
}
