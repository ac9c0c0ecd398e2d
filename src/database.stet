// The tables, and the rules that the database itself keeps.
import server/db
import server/db_rules

pub type Migrations {}

// At startup the server runs any of these that it hasn't run before. To change a table, add a step
// at the end, and never edit one that has run.
pub Migrations is db.Schema {
  steps = [
    // Another app has another id, so neither starts on the other's database.
    db.app_id("f1bc7e6af7930921"),
    db.step("create_country", "create table country (code text primary key, name text not null)"),
    db.step(
      "create_account",
      """
        create table account (
          name text primary key,
          role text not null check (role in ('coordinator', 'headquarters', 'admin')),
          country text references country,
          token_hash bytea unique,
          check ((role = 'coordinator') = (country is not null)));
        insert into account (name, role) values ('admin', 'admin')
        """,
    ),
    db.step(
      "create_rulebook",
      "create table rulebook (country text primary key references country, rules jsonb not null)",
    ),
    // A worker's `home` is one column that has to name one of their files, so there's exactly one.
    db.step(
      "create_payroll_file",
      """
        create table worker (id text primary key, name text not null, home text not null);
        create table payroll_file (
          country text not null references country,
          worker text not null references worker,
          local_number text not null,
          details jsonb not null,
          primary key (country, worker),
          constraint number_is_given_once unique (country, local_number));
        alter table worker add constraint home_has_a_file foreign key (home, id)
          references payroll_file (country, worker) deferrable initially deferred;
        create table number_counter (
          country text primary key references country,
          next_serial bigint not null)
        """,
    ),
    db_rules.on_update(
      "number_never_changes",
      "payroll_file",
      "new.country = old.country and new.worker = old.worker and new.local_number = old.local_number",
    ),
    db_rules.on_delete("file_is_kept", "payroll_file", "false"),
    db.step(
      "create_mapping",
      """
        create table mapping (
          country text not null references country,
          source text not null references country check (source <> country),
          entries jsonb not null,
          primary key (country, source))
        """,
    ),
    db.step(
      "create_transfer",
      """
        create table transfer (
          id uuid primary key,
          worker text not null,
          source text not null,
          destination text not null references country check (destination <> source),
          state text not null default 'open' check (state in ('open', 'completed', 'canceled')),
          choices jsonb not null,
          opened_at timestamptz not null default now(),
          acted_at timestamptz not null default now(),
          foreign key (source, worker) references payroll_file (country, worker));
        create unique index one_open_transfer on transfer (worker) where state = 'open';
        create index transfer_by_worker on transfer (worker);
        create index transfer_by_source on transfer (source, opened_at, id);
        create index transfer_by_destination on transfer (destination, opened_at, id)
        """,
    ),
    db_rules.on_update("closed_transfer_is_final", "transfer", "old.state = 'open'"),
    db.step(
      "add_sign_offs",
      """
        alter table transfer
          add sign_offs jsonb not null default '\{}',
          add as_signed jsonb,
          add constraint completed_is_signed check (state <> 'completed' or (
            as_signed is not null and sign_offs->>'source' is not null
            and sign_offs->>'destination' is not null))
        """,
    ),
    db_rules.always(
      "open_transfer_is_from_home",
      "transfer",
      "state <> 'open' or source = (select home from worker where id = transfer.worker)",
    ),
    db.step(
      "index_open_transfers",
      "create index open_transfer_by_age on transfer (opened_at, id) where state = 'open'",
    ),
    // A home changes exactly when a transfer completes. now() is the transaction's own time, so
    // an earlier transfer between the same countries can't be used again.
    db_rules.on_update(
      "home_changes_by_transfer",
      "worker",
      """
        new.home = old.home or exists (
          select 1 from transfer
          where worker = new.id and source = old.home and destination = new.home
            and state = 'completed' and acted_at = now())
        """,
    ),
    db_rules.on_update(
      "completion_moves_the_worker",
      "transfer",
      "new.state <> 'completed' or new.destination = (select home from worker where id = new.worker)",
    ),
    db_rules.on_insert("transfer_begins_open", "transfer", "new.state = 'open'"),
    db_rules.on_update(
      "transfer_keeps_its_parties",
      "transfer",
      "new.worker = old.worker and new.source = old.source and new.destination = old.destination",
    ),
    db_rules.on_delete("transfer_is_kept", "transfer", "false"),
    // A stored count goes to the series of its country's format, as `masks.series_of` names it. An
    // older build would mix the counts up, and move workers on outdated decisions.
    db.step(
      "count_by_series",
      """
        alter table number_counter add series text;
        update number_counter set series = (
          select regexp_replace(rules->>'number_format', '#+', '#', 'g')
          from rulebook where rulebook.country = number_counter.country);
        alter table number_counter drop constraint number_counter_pkey,
          add primary key (country, series)
        """,
    ).block_rollback(),
    // The first request brings it up to date.
    db.step(
      "create_calendar",
      """
        create table calendar (id boolean primary key check (id), today date not null);
        insert into calendar values (true, '1970-01-01')
        """,
    ),
    // A closed transfer can't be updated, so a rewrite of the table gives the completed ones their
    // dates. An older build would hire and move workers without any.
    db.step(
      "date_hires_and_moves",
      """
        alter table worker add hired_on date;
        alter table transfer add effective_date date;
        alter table transfer alter effective_date type date using case when state = 'completed' then
          (greatest((sign_offs->'source'->>'at')::timestamptz,
            (sign_offs->'destination'->>'at')::timestamptz) at time zone 'UTC')::date end;
        alter table transfer add constraint completed_takes_effect
          check ((state = 'completed') = (effective_date is not null))
        """,
    ).block_rollback(),
    db_rules.on_insert(
      "hire_is_dated_today",
      "worker",
      "new.hired_on = (select today from calendar)",
    ),
    db_rules.on_update(
      "hire_date_never_changes",
      "worker",
      "new.hired_on is not distinct from old.hired_on",
    ),
    db.step(
      "add_start_date",
      """
        alter table transfer add start_date date,
          add constraint nobody_moves_early check (effective_date >= start_date)
        """,
    ).block_rollback(),
    // `serial` is the order of opening, even if the clock is set back. Earlier transfers have 0.
    db.step(
      "schedule_transfers",
      """
        alter table calendar add is_settled boolean not null default true;
        alter table transfer add serial bigint not null default 0,
          add awaits_start boolean not null default false,
          add constraint only_open_awaits_start
            check (not awaits_start or (state = 'open' and start_date is not null));
        alter table transfer alter serial drop default;
        alter table transfer alter serial add generated always as identity;
        create index transfer_by_start on transfer (start_date, serial) where awaits_start
        """,
    ).block_rollback(),
    db_rules.on_update(
      "move_is_dated_when_it_happens",
      "transfer",
      """
        new.state <> 'completed' or exists (
          select 1 from calendar
          where new.effective_date <= today
            and new.effective_date = case when old.awaits_start then old.start_date else today end)
        """,
    ),
    // Every number that a worker has had in a country. An older build wouldn't record any here.
    db.step(
      "create_given_number",
      """
        create table given_number (
          country text not null references country,
          local_number text not null,
          worker text not null,
          constraint number_has_one_worker primary key (country, local_number),
          unique (country, local_number, worker));
        insert into given_number select country, local_number, worker from payroll_file;
        alter table payroll_file add constraint number_is_the_workers_own
          foreign key (country, local_number, worker)
          references given_number (country, local_number, worker)
        """,
    ).block_rollback(),
    db_rules.on_update("given_number_is_final", "given_number", "false"),
    db_rules.on_delete("given_number_is_kept", "given_number", "false"),
    db_rules.on_update(
      "number_only_changes_at_home",
      "payroll_file",
      """
        new.country = old.country and new.worker = old.worker
          and (new.local_number = old.local_number
            or new.country = (select home from worker where id = new.worker))
        """,
    ),
    db_rules.drop("number_never_changes"),
    // Until now a version listed the destination's empty fields, which could be any optional one.
    // An older build would work out other versions, and so lapse sign-offs.
    db.step(
      "add_always_listed",
      """
        alter table transfer add always_listed text[] not null default '\{}';
        update transfer set always_listed = array(
          select key from rulebook, jsonb_each(rules->'fields')
          where rulebook.country = transfer.destination and not value @> '\{"required": true}')
        where state = 'open'
        """,
    ).block_rollback(),
  ]
}
