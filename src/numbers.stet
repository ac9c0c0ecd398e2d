// Hands out each country's local numbers, as they're entered or from a count for each series of its
// formats. A number stays with the first worker who's given it.
import error
import server/db { Tx }
import ./access { Payroll }
import ./masks { NumberMask }

const batch_size = 100

fn next_serial(edit tx: Tx, payroll: Payroll, mask: NumberMask) -> Int {
  counter = access.number_counter(payroll)
  tx.one<Int>("select next_serial from {counter} where series = {masks.series_of(mask)}") else 1
}

// The position of the first that's free. Each is looked up by itself, since for `= any`, Postgres
// may read all of the country's numbers if there were few when it last counted them.
fn find_free(edit tx: Tx, payroll: Payroll, candidates: [Text]) -> Int? {
  given = access.given_numbers(payroll)
  tx.one<Int>("""
    select place - 1 from unnest({candidates}::text[]) with ordinality as candidate (number, place)
    where (select worker from {given} where local_number = candidate.number) is null
    order by place limit 1
    """)
}

// The first serial from `start` on whose number the country has never used, or else the first that
// the format is too short for.
fn skip_taken(edit tx: Tx, payroll: Payroll, mask: NumberMask, start: Int) -> Int {
  var first = start
  loop {
    candidates =
      List.filled_by(batch_size, i => first + i).filter_map(serial => masks.fill(mask, serial))
    if candidates.is_empty() { return first }
    if find_free(edit tx, payroll, candidates) is some(at) { return first + at }
    first += candidates.size
  }
}

// A batch of the format's numbers, evenly spread from the serial `first` on.
fn sample_from(mask: NumberMask, first: Int) -> List<Text> {
  end = Int(10).pow(min(mask.count("#"), 16))  // With more digits, the product could overflow.
  List
    .filled_by(batch_size, i => first + (end - first) * i / batch_size)
    .filter_map(serial => masks.fill(mask, serial))
}

// How far one transaction has searched each country's format, so that it needn't go over the same
// numbers for every plan. That can't go out of date, since no number is ever freed.
pub type Searches { reached: Map<(Text, Text), Int> = Map() }

pub fn Searches.new() -> Searches { Searches {} }

pub fn have_run_out(
  edit tx: Tx,
  edit searches: Searches,
  payroll: Payroll,
  mask: NumberMask,
) -> Bool {
  key = (copy payroll.id, copy mask)
  first = max(next_serial(edit tx, payroll, mask), searches.reached.get(key) else 1)
  next = masks.fill(mask, first) else return true

  // The count may have all of the staff's numbers to skip. So it only searches if the next and the
  // last are both taken, and so is a sample of the rest.
  if find_free(edit tx, payroll, [next, mask.replace("#", "9")]) is not none { return false }
  if find_free(edit tx, payroll, sample_from(mask, first)) is not none { return false }

  serial = skip_taken(edit tx, payroll, mask, first)
  searches.reached[key] = serial
  masks.fill(mask, serial) is none
}

// The number was free when this transaction began. If another has taken it since, `on conflict`
// makes this one run again, where a plain insert would fail the request.
fn record(edit tx: Tx, payroll: Payroll, worker: Str, number: Str) {
  tx.execute("""
    insert into {access.given_numbers(payroll)} (local_number, worker) values ({number}, {worker})
    on conflict (country, local_number) do nothing
    """)
}

pub fn issue(edit tx: Tx, payroll: Payroll, worker: Str, mask: NumberMask) -> Text {
  // The count's next numbers may have been entered, or given under another format.
  serial = skip_taken(edit tx, payroll, mask, next_serial(edit tx, payroll, mask))
  number = masks.fill(mask, serial)
    else fail error.conflict("the country's number format has run out", code: "out_of_numbers")
  tx.execute("""
    insert into {access.number_counter(payroll)} (series, next_serial)
    values ({masks.series_of(mask)}, {serial + 1})
    on conflict (country, series) do update set next_serial = excluded.next_serial
    """)
  record(edit tx, payroll, worker, number)
  number
}

// For a number that a coordinator has entered. Fails with 409 if another worker has ever had it.
pub fn reserve(edit tx: Tx, payroll: Payroll, worker: Str, number: Str) {
  holder =
    tx.one<Text>("select worker from {access.given_numbers(payroll)} where local_number = {number}")
  if holder is none {
    record(edit tx, payroll, worker, number)
  } else if holder != worker {
    fail error.conflict("that number has been given to another worker", code: "number_taken")
  }
}
