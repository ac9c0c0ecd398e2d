// Hands out each country's local numbers, from a count for each series of its formats.
import error
import server/db { Tx }
import ./access { Payroll }
import ./masks { NumberMask }

const batch_size = 100

data Spare { serial: Int, number: Text }

// The next number that the country has never used. After a change of format, the next serials may
// spell numbers that are taken, so those are skipped.
fn next_spare(edit tx: Tx, payroll: Payroll, mask: NumberMask) -> Spare? {
  var first = tx.one<Int>(
    "select next_serial from {access.number_counter(payroll)} where series = {masks.series_of(mask)}"
  ) else 1
  loop {
    candidates =
      List.filled_by(batch_size, i => first + i).filter_map(serial => masks.fill(mask, serial))
    if candidates.is_empty() { return none }

    taken = tx.all<Text>(
      "select local_number from {access.files(payroll)} where local_number = any({candidates})"
    )

    if candidates.find_where(number => not taken.has(number)) is some(at) {
      return Spare { serial: first + at, number: candidates[at] }
    }

    first += batch_size
  }
}

pub fn have_run_out(edit tx: Tx, payroll: Payroll, mask: NumberMask) -> Bool {
  next_spare(edit tx, payroll, mask) is none
}

pub fn issue(edit tx: Tx, payroll: Payroll, mask: NumberMask) -> Text {
  spare = next_spare(edit tx, payroll, mask)
    else fail error.conflict("the country's number format has run out", code: "out_of_numbers")
  tx.execute("""
    insert into {access.number_counter(payroll)} (series, next_serial)
    values ({masks.series_of(mask)}, {spare.serial + 1})
    on conflict (country, series) do update set next_serial = excluded.next_serial
    """)
  spare.number
}
