// Which day it is. That's kept in the database, so all copies agree on it, it never goes back, and
// a day can't end while a change that belongs to it is still being saved.
//
// Nothing runs at midnight. The first requests of a day turn the calendar, and then settle the day
// by starting the transfers that are due. Nothing else is changed until they have.
import sql
import time { Date }
import server/db { Tx }
import server/row
import ./access
import ./files
import ./lookups { Lookups }
import ./schedule
import ./setup

const clock_date: Sql = "(now() at time zone 'UTC')::date"

// It has no row while there's catching up to do.
fn settled_day() -> sql.Writable<access.Calendar, sql.Everyone> {
  access.current_day().where("is_settled and today >= {clock_date}")
}

// A request calls this before its own transaction, which may only read, or be rolled back. Each
// step is saved by itself, so a request that runs out of time leaves less for the next.
pub fn catch_up() {
  while db.one<Date>("select today from {settled_day()}") is none {
    db.beside_the_request(() => db.change(tx => {
      advance(edit tx)
      tx.record(())
    }))
  }
}

// A change begins with this. It returns today, which can't end until the transaction has. Midnight
// may have passed since the request arrived, so it catches up too.
pub fn hold_today(edit tx: Tx) -> Date {
  // Catching up enters no number, and checks each new file against its country's present rulebook.
  // main.stet's rule on `was_read` is proved from this, and so are files.stet's on entered numbers.
  claim before files.save(_, keeper, rules, _, _, number) {
    setup.was_read(keeper.id, rules) and number is none
  }

  loop {
    if tx.one<Date>("select today from {settled_day()} for share") is some(day) { return day }
    advance(edit tx)
  }
}

// For a request that only reads.
pub fn today(edit tx: Tx) -> Date {
  row.required(tx.one<Date>("select today from {access.current_day()}"))
}

// Requests that catch up together conflict at each commit, and each step reads the rulebooks and
// mappings afresh, so it pays to have fewer. A step goes on until it has reached both of these.
const starts_per_step = 25
const time_per_step = 1s

// Takes one step toward a settled day.
fn advance(edit tx: Tx) {
  // The step's moves share their lookups, but none is from before the step. This carries
  // `hold_today`'s claim through the loop below.
  claim before files.save(_, keeper, rules, _, _, number) {
    setup.was_read(keeper.id, rules) and number is none
  }

  calendar = access.current_day()
  day = tx.one<Date>("select today from {calendar} where not is_settled for update")
    else return tx.execute(
      "update {calendar} set today = {clock_date}, is_settled = false where today < {clock_date}"
    )

  began = Clock.monotonic()
  var lookups = Lookups(), starts = 0
  while starts < starts_per_step or Clock.monotonic() - began < time_per_step {
    invariant lookups.has_read_since(Lookups())

    starts += 1
    if not schedule.start_next(edit tx, edit lookups, day) {
      return tx.execute("update {calendar} set is_settled = true")
    }
  }
}
