// Headquarters sees which transfers are stalled, and on whom. It gets counts of the blockers, since
// even a field's name or an allowance's code can say something private about a worker.
import json { Json }
import sql
import time { Date }
import uuid { Uuid }
import server/db { Page, PageRequest, Tx }
import server/http
import server/owned
import server/verbs { Verbs }
import ./access { Headquarters }
import ./calendar
import ./files
import ./lookups { Lookups }
import ./transfers { Side, Transfer }

pub fn add_routes(edit router: http.Router<Text>) {
  router.query("GET /stalled-transfers", list_stalled)
}

data Stalled is Json {
  id: Uuid,
  worker: Text,
  name: Text,
  source: Text,
  destination: Text,
  opened_at: Moment,
  start_date: Date?,
  overdue: Bool,
  idle_since: Moment,
  waiting_for: List<Text>,  // country codes
  blockers: Counts,
}

data Counts { missing_fields: Int, unfit_fields: Int, allowances: Int, out_of_numbers: Bool }

// It's none for a scheduled transfer, which waits for nobody.
fn describe(edit tx: Tx, edit lookups: Lookups, transfer: Transfer, today: Date) -> Stalled? {
  Transfer { id, worker, source, destination, opened_at, start_date, .. } = transfer
  proposal = transfers.propose(edit tx, edit lookups, transfer)
  if transfer.is_scheduled(proposal) { return none }

  blockers = proposal.plan.blockers()
  signed = transfer.sign_offs.value.standing(proposal)

  // A side can't sign while it's shown a blocker, and it's the destination that can clear them all.
  var waiting_for = List<Text>()
  if Side.source.blockers(proposal).is_empty() and signed.source is none {
    waiting_for.push(source)
  }

  if signed.destination is none { waiting_for.push(destination) }

  // It has missed its moment, and either side can complete it by signing again.
  if signed.source is not none and signed.destination is not none {
    waiting_for = [source, destination]
  }

  Stalled {
    id,
    worker,
    name: files.name_of(edit tx, worker),
    source,
    destination,
    opened_at,
    start_date,
    overdue: start_date is some(start) and start < today,
    idle_since: transfer.acted_at,
    waiting_for,
    blockers: Counts {
      missing_fields: blockers.missing_fields.size,
      unfit_fields: blockers.unfit_fields.size,
      allowances: blockers.allowances.size,
      out_of_numbers: blockers.out_of_numbers,
    },
  }
}

// Only a plan tells whether a transfer is scheduled, so this reads on until the page is full.
fn fill_page(
  edit tx: Tx,
  edit lookups: Lookups,
  rows: sql.Rows<access.Transfers>,
  today: Date,
  wanted: PageRequest,
) -> Page<Stalled> {
  var items = List<Stalled>(), after = wanted.after
  loop {
    page = tx.page<Transfer>(rows, "opened_at, id", PageRequest {
      after,
      limit: wanted.limit - items.size,
    })

    items += page.items.filter_map(transfer => describe(edit tx, edit lookups, transfer, today))
    after = page.next
    if after is none or items.size == wanted.limit { return Page { items, next: after } }
  }
}

type Days = Int where 0 <= it <= 36_500
data Idle is http.Query { days: Days = 7 }

// The oldest come first. Each one's plan is worked out, so a page is smaller than elsewhere.
fn list_stalled(
  hq: Headquarters,
  edit tx: Tx,
  idle: Idle,
  paging: owned.Wanted<25>,
) -> Page<Stalled> {
  today = calendar.today(edit tx)
  rows =
    access.open_transfers(hq).where("acted_at <= now() - {24h * idle.days} or start_date < {today}")
  var lookups = Lookups()
  var page = fill_page(edit tx, edit lookups, rows, today, paging.page())

  // It's the last page if all the rest are scheduled.
  if page.next is not none
      and fill_page(edit tx, edit lookups, rows, today, PageRequest {
        after: page.next,
        limit: 1,
      }).items.is_empty() {
    page.next = none
  }

  page
}
