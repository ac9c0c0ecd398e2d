import sql
import server/db { Db }
import server/scenarios
import server/test_db
import ./helpers { hire, ready_sample_transfer, request_transfer, sign, with_server }

with scenarios

// Sends a statement that no route would, and expects the named rule to refuse it.
fn expect_refused(rule: Str, statement: sql.Statement) {
  with db.Pool = db.new_pool(), Db = test_db.of_scene() {
    expect db.transaction(tx => tx.execute(statement)) fails e
      and e.operator_message().contains(rule)
  }
}

test "the database itself keeps homes, numbers and sign-offs" {
  with_server(() => {
    // W1 has moved to France and is on the way back. W2 has only worked in Germany.
    (de, fr, path) = ready_sample_transfer()
    _ = (sign(de, path), sign(fr, path), hire(de, "W2"))
    expect request_transfer(fr, "W1", "DE").status() == 201

    expect_refused("home_has_a_file", "update worker set home = 'FR' where id = 'W2'")
    expect_refused("open_transfer_is_from_home", "update worker set home = 'DE' where id = 'W1'")
    expect_refused(
      "number_never_changes",
      "update payroll_file set local_number = 'X' where worker = 'W2'",
    )
    expect_refused(
      "number_is_given_once",
      "insert into payroll_file values ('FR', 'W2', 'F001', '\{}')",
    )
    expect_refused(
      "file_is_kept",
      """
        with gone as (delete from worker where id = 'W2') delete from payroll_file where worker = 'W2'
        """,
    )
    expect_refused(
      "completed_is_signed",
      "update transfer set state = 'completed', as_signed = '\{}' where state = 'open'",
    )
    expect_refused(
      "closed_transfer_is_final",
      "update transfer set state = 'canceled' where state = 'completed'",
    )
  })
}
