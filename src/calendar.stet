// Which day it is. That's kept in the database, so all copies agree on it, it never goes back, and
// a day can't end while a change that belongs to it is still being saved.
import sql
import time { Date }
import server/db { Tx }
import ./access

const clock_date: Sql = "(now() at time zone 'UTC')::date"

// A request calls this before its own transaction, which may only read, or be rolled back.
pub fn catch_up() {
  while db.one<Date>("select today from {access.current_day()} where today >= {clock_date}")
      is none {
    db.beside_the_request(() => db.change(tx => {
      advance(edit tx)
      tx.record(())
    }))
  }
}

// A change begins with this. It returns today, which can't end until the transaction has. Midnight
// may have passed since the request arrived, so it catches up too.
pub fn hold_today(edit tx: Tx) -> Date {
  loop {
    held =
      tx.one<Date>("select today from {access.current_day()} where today >= {clock_date} for share")
    if held is some(day) { return day }
    advance(edit tx)
  }
}

fn advance(edit tx: Tx) {
  tx.execute("update {access.current_day()} set today = {clock_date} where today < {clock_date}")
}
