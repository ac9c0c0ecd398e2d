// The routes that open, list, show and cancel transfers.
import format
import json { Json }
import sql { Row }
import time { Date }
import uuid { Uuid }
import server/db { Page, Tx }
import server/http { Created }
import server/owned
import server/verbs { Verbs }
import ./access { Coordinator }
import ./calendar
import ./files
import ./lookups { Lookups }
import ./names { CountryCode, WorkerId }
import ./schedule
import ./setup
import ./transfer_view { View }
import ./transfers { State }

pub fn add_routes(edit router: http.Router<Text>) {
  router.change("POST /transfers", open_transfer)
  router.query("GET /transfers", list_transfers)
  router.query("GET /transfers/:id", show_transfer)
  router.change("POST /transfers/:id/cancel", cancel)
}

// ## Looking

data Summary is Json, Row {
  id: Uuid,
  worker: Text,
  source: Text,
  destination: Text,
  state: State,
  opened_at: Moment,
  start_date: Date?,
  effective_date: Date?,
}

data Entry is Json { summary: format.Flat<Summary>, scheduled: Bool? }

// A closed transfer's entry doesn't say.
fn look_up_scheduled(
  me: Coordinator,
  edit tx: Tx,
  edit lookups: Lookups,
  summary: Summary,
) -> Bool? {
  if summary.state is not :open { return none }
  if summary.start_date is none { return false }
  transfer = transfers.find(me, edit tx, summary.id)
  schedule.look_up_if_scheduled(edit tx, edit lookups, transfer)
}

data Filter is http.Query { state: State?, worker: WorkerId? }

fn list_transfers(
  me: Coordinator,
  edit tx: Tx,
  filter: Filter,
  paging: owned.Wanted<100>,
) -> Page<Entry> {
  var rows = access.transfers_of(me)
  if filter.state is some(state) { rows = rows.where("state = {state}") }
  if filter.worker is some(worker) { rows = rows.where("worker = {worker}") }
  page = tx.page<Summary>(rows, "opened_at, id", paging.page())
  var lookups = Lookups()
  items = page.items.map(summary => Entry {
    summary: format.Flat(summary),
    scheduled: look_up_scheduled(me, edit tx, edit lookups, summary),
  })

  Page { items, next: page.next }
}

pub fn show_transfer(me: Coordinator, edit tx: Tx, id: Uuid) -> View {
  // Each side only gets its own part.
  claim if succeeds {
    result.is_only_for(if me.payroll.id == result.source { :source } else { :destination })
  }

  transfer = transfers.find(me, edit tx, id)
  side = transfer.side_of(me.payroll.id)
  if transfer.state is not :open {
    return transfer_view.of_closed(transfer, side, files.name_of(edit tx, transfer.worker))
  }

  var lookups = Lookups()
  proposal = transfers.propose(edit tx, edit lookups, transfer)
  transfer_view.of_open(transfer, side, proposal, transfers.source_fields(edit tx, transfer))
}

// ## Opening and canceling

pub fn check_is_not_past(start: Date, today: Date) {
  if start < today { fail names.bad_field("start_date", "can't be before today") }
}

data NewTransfer is Json { worker: WorkerId, destination: CountryCode, start_date: Date? }

fn open_transfer(me: Coordinator, edit tx: Tx, new: NewTransfer) -> Created<View> {
  today = calendar.hold_today(edit tx)
  files.check_is_home(me, edit tx, new.worker)
  if new.destination == me.payroll.id or not setup.has_rulebook(edit tx, new.destination) {
    fail names.bad_field("destination", "must be another country, which has a rulebook")
  }

  if new.start_date is some(start) { check_is_not_past(start, today) }
  id = transfers.open(me, edit tx, new.worker, new.destination, new.start_date, today)
  Created(show_transfer(me, edit tx, id))
}

// Either side may cancel.
fn cancel(me: Coordinator, edit tx: Tx, id: Uuid) -> View {
  held = transfers.hold_open(me, edit tx, id)
  transfers.cancel(me, edit tx, held)
  show_transfer(me, edit tx, id)
}
