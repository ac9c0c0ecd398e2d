// Hands out each country's local numbers.
import error
import server/db { Tx }
import ./access { Payroll }
import ./masks { NumberMask }

const batch_size = 100

// Returns a number that the country has never used. After a change of format, the next serials may
// spell numbers that are taken, so those are skipped.
pub fn issue(edit tx: Tx, payroll: Payroll, mask: NumberMask) -> Text {
  counter = access.number_counter(payroll)
  var first = tx.one<Int>("select next_serial from {counter}") else 1
  loop {
    candidates =
      List.filled_by(batch_size, i => first + i).filter_map(serial => masks.fill(mask, serial))
    if candidates.is_empty() {
      fail error.conflict("the country's number format has run out", code: "out_of_numbers")
    }

    taken = tx.all<Text>(
      "select local_number from {access.files(payroll)} where local_number = any({candidates})"
    )

    if candidates.find_where(number => not taken.has(number)) is some(at) {
      tx.execute("""
        insert into {counter} (next_serial) values ({first + at + 1})
        on conflict (country) do update set next_serial = excluded.next_serial
        """)
      return candidates[at]
    }

    first += batch_size
  }
}
