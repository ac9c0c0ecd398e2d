// Who is on a country's payroll in a period, and for which days.
import json { Json }
import sql { Row }
import time { Date }
import server/db { Page, PageRequest, Tx }
import server/http
import server/verbs { Verbs }
import ./access { Coordinator }
import ./lookups { Lookups }
import ./names { WorkerId }
import ./schedule
import ./stays { Run, Stay }
import ./transfers { Transfer }

pub fn add_routes(edit router: http.Router<Text>) { router.query("GET /payroll", list_payroll) }

data Period is http.Query { from: Date, to: Date }

// ## A worker's days

data Candidate is Row {
  worker: Text,
  name: Text,
  local_number: Text?,
  home: Text,
  hired_on: Date?,  // An earlier build didn't record it.
  may_move: Bool,   // An open transfer's start date is still ahead, and isn't after the period.
}

// Postgres can't read a date in the year 0000, but it can count back to one.
fn in_sql(date: Date) -> sql.Fragment<Date> { "(date '1970-01-01' + {date.day_number()}::int)" }

// Everyone who may have a day here in the period, including first arrivals who are still to come.
fn candidates(me: Coordinator, period: Period) -> sql.Rows<Candidate> {
  ours = access.transfers_of(me)
  coming = ours.where("awaits_start and start_date <= {in_sql(period.to)}")
  completed = ours.where("effective_date > {in_sql(period.from)}")
  """
    select worker.id as worker, name, local_number, home, hired_on, coming.id is not null as may_move
    from {access.workers()}
      left join {access.files(me.payroll)} on payroll_file.worker = worker.id
      left join {coming} coming on coming.worker = worker.id and coming.state = 'open'
    where (hired_on is null or hired_on <= {in_sql(period.to)})
      and (home = {me.payroll.id} or coming.id is not null or (local_number is not null
        and exists (select 1 from {completed} where transfer.worker = worker.id)))
    """
}

data Crossing is Row { worker: Text, source: Text, destination: Text, effective_date: Date }

// Each worker's completed transfers into and out of the country, in order.
fn crossings_of(me: Coordinator, edit tx: Tx, workers: [Text]) -> Map<Text, List<Crossing>> {
  tx.all<Crossing>("""
    select worker, source, destination, effective_date from {access.transfers_of(me)}
    where worker = any({workers}) and effective_date is not null
    order by serial, opened_at
    """)
    .group_by(crossing => copy crossing.worker)
}

// The worker's transfer, if it's scheduled.
fn coming_stay(me: Coordinator, edit tx: Tx, edit lookups: Lookups, worker: Str) -> Stay? {
  transfer = try tx.one<Transfer>(
    "select * from {access.transfers_of(me)} where worker = {worker} and state = 'open'"
  )

  start = try transfer.start_date
  if not schedule.look_up_if_scheduled(edit tx, edit lookups, transfer) { return none }
  Stay { country: transfer.destination, since: start.day_number() }
}

const first_of_all_days = Date { year: 0, month: 1, day: 1 }

// Moves between other countries are left out, since none changes which days are this one's.
fn past_stays(candidate: Candidate, crossings: [Crossing]) -> List<Stay> {
  hire = Stay {
    country: crossings.first()?.source else candidate.home,
    since: (candidate.hired_on else first_of_all_days).day_number(),
  }

  [hire] + crossings.map(crossing => Stay {
    country: crossing.destination,
    since: crossing.effective_date.day_number(),
  })
}

// ## The list

data Item is Json {
  worker: Text,
  name: Text,
  local_number: Text?,
  first_day: Date,
  last_day: Date,
  days: Int,
}

fn item_for(candidate: Candidate, run: Run) -> Item {
  Candidate { worker, name, local_number, .. } = candidate
  Item {
    worker,
    name,
    local_number,
    first_day: Date.from_day_number(run.first),
    last_day: Date.from_day_number(run.last),
    days: run.last - run.first + 1,
  }
}

// The last item of a page. Items aren't rows, so the database can't page them.
data Cursor { worker: WorkerId, first_day: Date }

Cursor is Shown {
  fn text(self) -> Text { "{@worker}.{@first_day}" }
}

Cursor is FromText {
  misfit = "has to be the value of next from an earlier page"

  fn read(text: Str) -> Cursor? {
    (worker, first_day) = text.cut('.')
    Cursor { worker: try WorkerId.of(worker), first_day: try Date.parse(try first_day) }
  }
}

const page_size = 100
type Limit = Int where 1 <= it <= page_size
data Paging is http.Query { after: Cursor?, limit: Limit = page_size }

fn list_payroll(me: Coordinator, edit tx: Tx, period: Period, paging: Paging) -> Page<Item> {
  if period.from > period.to { fail names.bad_field("from", "can't be after to") }
  (from, to) = (period.from.day_number(), period.to.day_number())

  var rows = candidates(me, period)
  if paging.after is some(cursor) { rows = rows.where("worker >= {cursor.worker}") }

  var items = List<Item>(), wanted = PageRequest { limit: page_size }, lookups = Lookups()
  loop {
    batch = tx.page<Candidate>(rows, "worker", wanted)
    crossings = crossings_of(me, edit tx, batch.items.map(candidate => candidate.worker))
    for candidate in batch.items {
      var career = past_stays(candidate, crossings.get(candidate.worker) else [])
      if candidate.may_move
          and coming_stay(me, edit tx, edit lookups, candidate.worker) is some(stay) {
        career.push(stay)
      }

      for run in stays.runs_in(career, me.payroll.id, from, to) {
        item = item_for(candidate, run)
        if paging.after is some(cursor)
            and item.worker == cursor.worker
            and item.first_day <= cursor.first_day {
          continue
        }

        if items.get(paging.limit - 1) is some(last) {
          return Page { next: "{Cursor { worker: last.worker, first_day: last.first_day }}", items }
        }

        items.push(item)
      }
    }

    wanted.after = batch.next else return Page { items, next: none }
  }
}
