// Hands out each country's local numbers, as they're entered or from a count for each series of its
// formats. A number stays with the first worker who's given it.
import error
import server/db { Tx }
import ./access { Payroll }
import ./masks { NumberMask }

const batch_size = 100

data Spare { serial: Int, number: Text }

fn next_serial(edit tx: Tx, payroll: Payroll, mask: NumberMask) -> Int {
  counter = access.number_counter(payroll)
  tx.one<Int>("select next_serial from {counter} where series = {masks.series_of(mask)}") else 1
}

fn taken_among(edit tx: Tx, payroll: Payroll, candidates: [Text]) -> List<Text> {
  given = access.given_numbers(payroll)
  tx.all<Text>("select local_number from {given} where local_number = any({candidates})")
}

// The next number that the country has never used. After a change of format, the next serials may
// spell numbers that are taken, so those are skipped.
fn next_spare(edit tx: Tx, payroll: Payroll, mask: NumberMask) -> Spare? {
  var first = next_serial(edit tx, payroll, mask)
  loop {
    candidates =
      List.filled_by(batch_size, i => first + i).filter_map(serial => masks.fill(mask, serial))
    if candidates.is_empty() { return none }

    taken = taken_among(edit tx, payroll, candidates)
    if candidates.find_where(number => not taken.has(number)) is some(at) {
      return Spare { serial: first + at, number: candidates[at] }
    }

    first += batch_size
  }
}

// A batch of the format's numbers, evenly spread from the serial `first` on.
fn sample_from(mask: NumberMask, first: Int) -> List<Text> {
  end = Int(10).pow(min(mask.count("#"), 16))  // With more digits, the product could overflow.
  List
    .filled_by(batch_size, i => first + (end - first) * i / batch_size)
    .filter_map(serial => masks.fill(mask, serial))
}

pub fn have_run_out(edit tx: Tx, payroll: Payroll, mask: NumberMask) -> Bool {
  first = next_serial(edit tx, payroll, mask)
  if masks.fill(mask, first) is none { return true }

  // The count may have all of the staff's numbers to skip, and this is asked for every plan. So it
  // only searches if the format's last number is taken, and so is a sample of the rest.
  if taken_among(edit tx, payroll, [mask.replace("#", "9")]).is_empty() { return false }
  sample = sample_from(mask, first)
  taken = taken_among(edit tx, payroll, sample)
  sample.all(number => taken.has(number)) and next_spare(edit tx, payroll, mask) is none
}

// The number was free when this transaction began. If another has taken it since, `on conflict`
// makes this one run again, where a plain insert would fail the request.
fn record(edit tx: Tx, payroll: Payroll, worker: Str, number: Str) {
  tx.execute("""
    insert into {access.given_numbers(payroll)} (local_number, worker) values ({number}, {worker})
    on conflict (country, local_number) do nothing
    """)
}

pub fn issue(edit tx: Tx, payroll: Payroll, worker: Str, mask: NumberMask) -> Text {
  spare = next_spare(edit tx, payroll, mask)
    else fail error.conflict("the country's number format has run out", code: "out_of_numbers")
  tx.execute("""
    insert into {access.number_counter(payroll)} (series, next_serial)
    values ({masks.series_of(mask)}, {spare.serial + 1})
    on conflict (country, series) do update set next_serial = excluded.next_serial
    """)
  record(edit tx, payroll, worker, spare.number)
  spare.number
}

// For a number that a coordinator has entered. Fails with 409 if another worker has ever had it.
pub fn reserve(edit tx: Tx, payroll: Payroll, worker: Str, number: Str) {
  holder =
    tx.one<Text>("select worker from {access.given_numbers(payroll)} where local_number = {number}")
  if holder is none {
    record(edit tx, payroll, worker, number)
  } else if holder != worker {
    fail error.conflict("that number has been given to another worker", code: "number_taken")
  }
}
