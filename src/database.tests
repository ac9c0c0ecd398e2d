import sql
import server/db { Db }
import server/scenarios
import server/test_db
import ./helpers {
  add_country, add_headquarters, correct, details_with, drop_allowance, edit_file, empty_file,
  go_to, hire, paid, path_of, ready_sample_transfer, refusal, request_transfer, set_start, sign,
  supply, with_new_token, with_server, with_upgraded_server,
}
import ./samples { german_details }

with scenarios

// Sends a statement that no route would, and expects the named rule to refuse it.
fn expect_refused(rule: Str, statement: sql.Statement) {
  with db.Pool = db.new_pool(), Db = test_db.of_scene() {
    expect db.transaction(tx => tx.execute(statement)) fails e
      and e.operator_message().contains(rule)
  }
}

test "the database itself keeps homes, numbers and sign-offs" {
  with_server(() => {
    // W1 has moved to France and is on the way back. W2 has only worked in Germany.
    (de, fr, path) = ready_sample_transfer()
    _ = (sign(de, path), sign(fr, path), hire(de, "W2"))
    expect request_transfer(fr, "W1", "DE").status() == 201

    expect_refused("home_has_a_file", "update worker set home = 'FR' where id = 'W2'")
    expect_refused("open_transfer_is_from_home", "update worker set home = 'DE' where id = 'W1'")
    expect_refused(
      "number_only_changes_at_home",
      """
        with given as (insert into given_number values ('DE', 'X', 'W1'))
        update payroll_file set local_number = 'X' where country = 'DE' and worker = 'W1'
        """,
    )
    expect_refused(
      "number_is_given_once",
      "insert into payroll_file values ('FR', 'W2', 'F001', '\{}')",
    )
    expect_refused(
      "file_is_kept",
      """
        with gone as (delete from worker where id = 'W2') delete from payroll_file where worker = 'W2'
        """,
    )
    expect_refused(
      "completed_is_signed",
      "update transfer set state = 'completed', as_signed = '\{}' where state = 'open'",
    )
    expect_refused(
      "closed_transfer_is_final",
      "update transfer set state = 'canceled', effective_date = null where state = 'completed'",
    )
  })
}

test "the database keeps each number for the worker who was given it" {
  with_server(() => {
    // W1 had DE-0001.
    (de, _, _) = ready_sample_transfer()
    expect correct(de, "W1", "DE-0417", german_details).status() == 200
    expect hire(de, "W2").status() == 201

    expect_refused(
      "given_number_is_kept",
      "delete from given_number where local_number = 'DE-0001'",
    )
    expect_refused(
      "given_number_is_final",
      "update given_number set worker = 'W2' where local_number = 'DE-0001'",
    )
    expect_refused(
      "number_is_the_workers_own",
      "update payroll_file set local_number = 'DE-0001' where worker = 'W2'",
    )
    expect_refused(
      "number_has_one_worker",
      "insert into given_number values ('DE', 'DE-0001', 'W2')",
    )
    expect_refused(
      "number_is_the_workers_own",
      """
        with given as (insert into given_number values ('FR', 'F001', 'W2'))
        insert into payroll_file values ('FR', 'W1', 'F001', '\{}')
        """,
    )
  })
}

test "the database only lets a home change as its transfer completes" {
  with_server(() => {
    // W1 goes to France and back, so there's a completed transfer in each direction.
    (de, fr, path) = ready_sample_transfer()
    _ = (sign(de, path), sign(fr, path))
    expect_refused("home_changes_by_transfer", "update worker set home = 'DE'")
    back = path_of(request_transfer(fr, "W1", "DE"))
    _ = (drop_allowance(fr, back, "REPAS"), sign(fr, back))
    expect sign(de, back).text_at("state") == "completed"
    expect_refused("home_changes_by_transfer", "update worker set home = 'FR'")

    expect_refused("transfer_is_kept", "delete from transfer")
    expect_refused(
      "transfer_begins_open",
      """
        insert into transfer (id, worker, source, destination, state, choices, sign_offs, as_signed,
          effective_date)
        select md5(id::text)::uuid, worker, source, destination, state, choices, sign_offs, as_signed,
          effective_date
        from transfer
        """,
    )

    _ = add_country("JP", "jun")
    expect request_transfer(de, "W1", "FR").status() == 201
    expect_refused(
      "transfer_keeps_its_parties",
      "update transfer set destination = 'JP' where state = 'open'",
    )
    expect_refused(
      "completion_moves_the_worker",
      """
        update transfer set state = 'completed', as_signed = '\{}', effective_date = '2027-03-01',
          sign_offs = '\{"source": \{}, "destination": \{}}'
        where state = 'open'
        """,
    )
  })
}

test "the database keeps a hire's date" {
  with_server(() => {
    _ = ready_sample_transfer()
    expect_refused("hire_date_never_changes", "update worker set hired_on = hired_on - 1")
    expect_refused(
      "hire_is_dated_today",
      """
        with hired as (insert into worker values ('W2', 'Ada', 'DE', '2027-02-28')),
          given as (insert into given_number values ('DE', 'X', 'W2'))
        insert into payroll_file values ('DE', 'W2', 'X', '\{}')
        """,
    )
  })
}

fn return_on(date: Str) -> sql.Statement {
  """
    with moved as (update worker set home = 'DE')
    update transfer set state = 'completed', awaits_start = false, acted_at = now(), as_signed = '\{}',
      sign_offs = '\{"source": \{}, "destination": \{}}', effective_date = {date}::text::date
    where state = 'open'
    """
}

test "the database doesn't let a move be early or backdated" {
  with_server(() => {
    (de, fr, path) = ready_sample_transfer()
    _ = (sign(de, path), sign(fr, path))
    back = path_of(request_transfer(fr, "W1", "DE"))
    expect_refused("move_is_dated_when_it_happens", return_on("2027-02-28"))
    expect_refused("move_is_dated_when_it_happens", return_on("2027-03-02"))

    expect set_start(fr, back, "2027-03-02").status() == 200
    expect_refused("nobody_moves_early", return_on("2027-03-01"))
    expect_refused("move_is_dated_when_it_happens", return_on("2027-03-02"))
  })
}

// ## Upgrading

// Each file of rows is from an earlier build, which had this many of `Migrations.steps`. A step
// doesn't give out its name, so each count is named after the last step that it includes.
const through_transfer_is_kept = 18
const through_count_by_series = 19
const through_drop_number_never_changes = 31
const through_add_always_listed = 32

const early_rows: Sql = embed "early_rows.sql"

test "an upgrade leaves a completed transfer's decisions alone, and outdates an open one's" {
  with_upgraded_server(through_transfer_is_kept, early_rows, () => {
    (de, fr) = (with_new_token("de"), with_new_token("fr"))
    completed = "/transfers/cfbf1227-917c-45ee-ad0c-797e8c990f6c"
    dropped = `{"AUTO":{"status":"dropped","by":"de"}}`
    expect de.get(completed).json_at("outgoing.allowances") == dropped
    expect fr.get(completed).json_at("incoming.allowances") == dropped

    open = "/transfers/c74c448b-5bd9-4438-bf4f-47a229b1366e"
    expect de.get(open).text_at("outgoing.allowances.AUTO.status") == "decision_outdated"
    expect refusal(sign(fr, open)) == "409 blocked"

    // Germany had signed these very terms, but deciding again withdraws its sign-off.
    again = drop_allowance(de, open, "AUTO")
    expect again.json_at("outgoing.allowances") == dropped
    expect again.text_at("version").starts_with("6e2fc7f120e7089f")
    expect sign(fr, open).text_at("state") == "open"
    expect sign(de, open).text_at("state") == "completed"
  })
}

test "an upgrade gives each country's count to the series of its current format" {
  with_upgraded_server(through_transfer_is_kept, early_rows, () => {
    (de, fr) = (with_new_token("de"), with_new_token("fr"))
    expect hire(de, "W4", empty_file).text_at("local_number") == "DE-004"

    rules = fr.get("/rulebook").body
    _ = fr.put("/rulebook", rules.replace("№##/###", "№#/##"))
    expect hire(fr, "W5", empty_file).text_at("local_number") == "№0/02"
    _ = fr.put("/rulebook", rules.replace("№##/###", "DE-###"))
    expect hire(fr, "W6", empty_file).text_at("local_number") == "DE-001"
  })
}

test "a number that was given before an upgrade is still taken" {
  with_upgraded_server(through_transfer_is_kept, early_rows, () => {
    fr = with_new_token("fr")
    _ = fr.put("/rulebook", fr.get("/rulebook").body.replace("№##/###", "№00/00#"))
    expect hire(fr, "W4", empty_file).text_at("local_number") == "№00/002"
  })
}

const undated_rows: Sql = embed "undated_rows.sql"

test "an upgrade dates a completed transfer by its second sign-off, and keeps an open one's" {
  with_upgraded_server(through_count_by_series, undated_rows, () => {
    go_to("01-08")
    (de, fr) = (with_new_token("de"), with_new_token("fr"))
    ivo = "/transfers/97f50b9e-91d3-4b19-949e-bac8dcc31c5e"
    expect de.get(ivo).text_at("effective_date") == "2026-12-10"
    expect paid(de, "2026-12-01", "2026-12-31")
      == ["IVO DE-001 2026-12-01 2026-12-09 9", "JO DE-002 2026-12-01 2026-12-31 31"]
    expect paid(fr, "2026-12-01", "2026-12-31") == ["IVO F001 2026-12-10 2026-12-31 22"]

    jo = "/transfers/89f609e8-12fb-41e8-84db-0221af7e13f2"
    expect fr.get(jo).text_at("sign_offs.source.by") == "de"
    expect sign(fr, jo).text_at("effective_date") == "2027-01-08"
  })
}

const scheduled_rows: Sql = embed "scheduled_rows.sql"
const eva: Str = "/transfers/668a6b03-b698-4355-8146-12fffc3bbad3"

test "a transfer that was scheduled before an upgrade outlasts that, and changes to empty fields" {
  renamed = each("nothing", "zone", "nickname")
  with_upgraded_server(through_drop_number_never_changes, scheduled_rows, () => {
    go_to("01-08")
    fr = with_new_token("fr")
    expect fr.get(eva).json_at("scheduled") == "true"
    expect fr.put("/rulebook", fr.get("/rulebook").body.replace(renamed, "other")).status() == 200
    expect fr.get(eva).json_at("scheduled") == "true"

    go_to("02-01")
    expect fr.get(eva).text_at("effective_date") == "2027-02-01"
    expect fr.get("/files/EVA").text_at("details.fields.situation") == "marié"
  })
}

test "a choice from before an upgrade counts for any offer, until it's made again" {
  with_upgraded_server(through_drop_number_never_changes, scheduled_rows, () => {
    go_to("01-09")
    (de, fr, hq) = (with_new_token("de"), with_new_token("fr"), add_headquarters())
    married = de.get("/files/EVA").json_at("details")
    _ = edit_file(de, "EVA", married.replace("verheiratet", "ledig"))
    before = (fr.get(eva).body, hq.get("/stalled-transfers?days=0").body)
    expect fr.get(eva).text_at("incoming.fields.situation.status") == "supplied"
    expect fr.get(eva).text_at("sign_offs.destination.by") == "fr"

    // That lapses nothing, and doesn't restart the idle time.
    after = (supply(fr, eva, "situation", "marié").body, hq.get("/stalled-transfers?days=0").body)
    expect after == before

    _ = edit_file(de, "EVA", married)
    expect fr.get(eva).json_at("blockers.unfit_fields") == `["situation"]`
  })
}

const chosen_rows: Sql = embed "chosen_rows.sql"
const kai: Str = "/transfers/0d0ffb91-5bd7-4c29-892c-9322837aea4b"

test "a stored choice keeps what it was made for, and is written back in the same form" {
  with_upgraded_server(through_add_always_listed, chosen_rows, () => {
    go_to("01-09")
    (de, fr) = (with_new_token("de"), with_new_token("fr"))
    expect fr.get(kai).json_at("scheduled") == "true"
    for (fields, outdated) in [
      (`{"town":"Bonn"}`, `["town"]`),
      (`{"town":"Köln","phone":"123"}`, `["phone"]`),
      (`{"town":"Köln"}`, "[]"),
    ] {
      _ = edit_file(de, "KAI", details_with(fields, `{"AUTO":400}`))
      expect fr.get(kai).json_at("blockers.unfit_fields") == outdated
    }

    stored = test_db.rows("select choices::text from transfer")
    _ = (supply(fr, kai, "town", "Bonn"), supply(fr, kai, "town", "Cologne"))
    expect test_db.rows("select choices::text from transfer") == stored
    expect fr.get(kai).json_at("scheduled") == "true"
  })
}
