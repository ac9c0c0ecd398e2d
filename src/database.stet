// The tables, and the rules that the database itself keeps.
import server/db

pub type Migrations {}

// At startup the server runs any of these that it hasn't run before. To change a table, add a step
// at the end, and never edit one that has run.
pub Migrations is db.Schema {
  steps = [
    // Another app has another id, so neither starts on the other's database.
    db.app_id("f1bc7e6af7930921"),
    db.step("create_country", "create table country (code text primary key, name text not null)"),
    db.step(
      "create_account",
      """
        create table account (
          name text primary key,
          role text not null check (role in ('coordinator', 'headquarters', 'admin')),
          country text references country,
          token_hash bytea unique,
          check ((role = 'coordinator') = (country is not null)));
        insert into account (name, role) values ('admin', 'admin')
        """,
    ),
    db.step(
      "create_rulebook",
      "create table rulebook (country text primary key references country, rules jsonb not null)",
    ),
  ]
}
