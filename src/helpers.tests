// What the scenes share. They run the real server beside an empty database, on a simulated network
// and clock.
import json
import sql
import time
import server/db { Schema }
import server/scenarios { Reply, TestClient, as_user, checkpoint, move_clock }
import server/test_db
import ./database
import ./main
import ./samples { french_rules, german_details, german_rules, german_to_french }

// ## The server and its callers

const admin_token: Str = "the-admin-token-for-tests"

pub fn with_server(scene: fn()) {
  test_db.run(main.main, database.Migrations.steps, settings: ["ADMIN_TOKEN={admin_token}"], scene)
}

// The server starts on a database that has had only the first `steps` migrations, and has `rows`.
pub fn with_upgraded_server(steps: Int, rows: Sql, scene: fn()) {
  test_db.run(
    main.main,
    database.Migrations.steps[..steps],
    settings: ["ADMIN_TOKEN={admin_token}"],
    inserts: [rows],
    scene,
  )
}

pub fn with_token(name: Str, token: Str) -> TestClient {
  as_user(name).with_header("authorization", "Bearer {token}")
}

pub fn admin() -> TestClient { with_token("admin", admin_token) }

pub fn with_new_token(name: Str) -> TestClient {
  with_token(name, admin().post("/accounts/{name}/token", "").text_at("token"))
}

pub fn add_coordinator(code: Str, name: Str) -> TestClient {
  account = json.object().put("name", name).put("role", "coordinator").put("country", code)
  with_token(name, admin().post("/accounts", account.finish()).text_at("token"))
}

pub fn add_headquarters(name: Str = "hq") -> TestClient {
  account = json.object().put("name", name).put("role", "headquarters")
  with_token(name, admin().post("/accounts", account.finish()).text_at("token"))
}

// ## Countries

pub fn rules_with(number_format: Str, fields: Str = `{}`, allowances: Str = `{}`) -> Text {
  rules = json.object().put("number_format", number_format)
  rules.raw("fields", fields).raw("allowances", allowances).finish()
}

// Returns the new country's coordinator.
pub fn add_country(code: Str, coordinator: Str, rules: Str? = none) -> TestClient {
  country = json.object().put("code", code).put("name", "Country {code}")
  expect admin().post("/countries", country.finish()).status() == 201
  client = add_coordinator(code, coordinator)
  if rules is some(body) { expect client.put("/rulebook", body).status() == 200 }
  client
}

// Adds Germany and France, and returns their coordinators. `mapping` is France's, from Germany.
pub fn set_up(
  german: Str = german_rules,
  french: Str = french_rules,
  mapping: Str? = none,
) -> (TestClient, TestClient) {
  (de, fr) = (add_country("DE", "dora", german), add_country("FR", "fred", french))
  if mapping is some(body) { expect fr.put("/mappings/DE", body).status() == 200 }
  (de, fr)
}

// Starts on 8 January, with a Germany whose format is D# and a France whose format is F#.
pub fn with_fields(german: Str, french: Str, scene: fn(TestClient, TestClient)) {
  with_server(() => {
    go_to("01-08")
    (de, fr) = set_up(rules_with("D#", german, `{"AUTO":"Car"}`), rules_with("F#", french))
    scene(de, fr)
  })
}

// ## Files and transfers

pub fn details_with(fields: Str = `{}`, allowances: Str = `{}`) -> Text {
  json.object().raw("fields", fields).raw("allowances", allowances).finish()
}

pub const empty_file = details_with()

pub fn hire(client: TestClient, worker: Str, details: Str = german_details) -> Reply {
  client.post(
    "/files",
    json.object().put("worker", worker).put("name", "Ada").raw("details", details).finish(),
  )
}

pub fn hire_as(
  client: TestClient,
  worker: Str,
  number: Str,
  details: Str = plain_details,
) -> Reply {
  new = json.object().put("worker", worker).put("name", "Ada").put("local_number", number)
  client.post("/files", new.raw("details", details).finish())
}

pub fn edit_file(client: TestClient, worker: Str, details: Str) -> Reply {
  client.put("/files/{worker}", json.object().put("name", "Ada").raw("details", details).finish())
}

pub fn correct(
  client: TestClient,
  worker: Str,
  number: Str,
  details: Str = plain_details,
  name: Str = "Ada",
) -> Reply {
  file = json.object().put("name", name).put("local_number", number)
  client.put("/files/{worker}", file.raw("details", details).finish())
}

pub fn request_transfer(client: TestClient, worker: Str, destination: Str) -> Reply {
  client.post(
    "/transfers",
    json.object().put("worker", worker).put("destination", destination).finish(),
  )
}

pub fn path_of(transfer: Reply) -> Text { "/transfers/{transfer.text_at("id")}" }

// Hires a worker in Germany, and opens their transfer to France. Returns its path.
pub fn hire_and_open(de: TestClient, worker: Str, details: Str = german_details) -> Text {
  expect hire(de, worker, details).status() == 201
  path_of(request_transfer(de, worker, "FR"))
}

// Opens the transfer of the sample worker, W1. Returns both coordinators, and the transfer's path.
pub fn open_sample_transfer() -> (TestClient, TestClient, Text) {
  (de, fr) = set_up(mapping: german_to_french)
  path = hire_and_open(de, "W1")
  (de, fr, path)
}

pub fn supply(client: TestClient, path: Str, field: Str, value: Str) -> Reply {
  client.put(
    "{path}/fields/{field}",
    json.object().put("action", "supply").put("value", value).finish(),
  )
}

pub fn drop_allowance(client: TestClient, path: Str, code: Str) -> Reply {
  client.put("{path}/allowances/{code}", `{"action":"drop"}`)
}

// Like `open_sample_transfer`, and clears what blocks it.
pub fn ready_sample_transfer() -> (TestClient, TestClient, Text) {
  (de, fr, path) = open_sample_transfer()
  expect supply(fr, path, "nir", "2 85 12 2A 118").status() == 200
  expect drop_allowance(de, path, "AUTO").status() == 200
  (de, fr, path)
}

pub fn sign_version(client: TestClient, path: Str, version: Str) -> Reply {
  client.post("{path}/sign-off", json.object().put("version", version).finish())
}

pub fn sign(client: TestClient, path: Str) -> Reply {
  sign_version(client, path, client.get(path).text_at("version"))
}

// Both sides sign, in this order. Returns the completed transfer.
pub fn sign_both(first: TestClient, second: TestClient, path: Str) -> Reply {
  _ = sign(first, path)
  completed = sign(second, path)
  expect completed.text_at("state") == "completed"
  completed
}

// Opens a transfer with no start date, and completes it.
pub fn move_now(source: TestClient, destination: TestClient, worker: Str, to: Str) -> Reply {
  sign_both(source, destination, path_of(request_transfer(source, worker, to)))
}

// The sides whose sign-offs a transfer shows.
pub fn signers(transfer: Reply) -> List<Text> {
  sides: List<Text> = ["source", "destination"]
  sides.filter(side => transfer.json_at("sign_offs").contains(json.quote(side)))
}

// A refusal's status and code, as in "409 country_exists".
pub fn refusal(reply: Reply) -> Text { "{reply.status()} {reply.text_at("code")}" }

// The field that a 400 is about.
pub fn bad_field(reply: Reply) -> Text {
  expect reply.status() == 400
  reply.text_at("field")
}

// ## Scenes about dates

// Sets the clock to a time in 2027, as in `go_to("02-28", "23:59:00")`.
pub fn go_to(month_and_day: Str, clock: Str = "09:00:00") {
  wanted = time.parse("2027-{month_and_day}T{clock}Z") else panic("that isn't a time")
  move_clock(wanted - Moment.from_ms(checkpoint().at))
}

pub const plain_details: Str = `{"fields":{"religion":"keine"},"allowances":{"ESSEN":100}}`

// A destination with these rules and this mapping takes `plain_details` with nothing to settle.
pub fn plain_rules(number_format: Str, fields: Str = `{}`) -> Text {
  rules_with(number_format, fields, allowances: `{"REPAS":"Meals"}`)
}

pub const plain_mapping: Str = `{"allowances":{"ESSEN":{"to":"REPAS","rate":1}}}`

// Starts on 8 January, with the coordinators of a Germany and a France between which nothing blocks
// a transfer.
pub fn in_january(scene: fn(TestClient, TestClient)) {
  with_server(() => {
    go_to("01-08")
    german = rules_with("DE-###", `{"religion":{"sharing":"local"}}`, `{"ESSEN":"Meals"}`)
    (de, fr) = set_up(german, plain_rules("F###"), plain_mapping)
    expect de.put("/mappings/FR", `{"allowances":{"REPAS":{"to":"ESSEN","rate":1}}}`).status()
      == 200
    scene(de, fr)
  })
}

// A second destination for `in_january`.
pub fn add_italy(number_format: Str) -> TestClient {
  italy = add_country("IT", "ines", plain_rules(number_format))
  expect italy.put("/mappings/DE", plain_mapping).status() == 200
  italy
}

pub fn request_transfer_on(client: TestClient, worker: Str, destination: Str, date: Str) -> Reply {
  new = json.object().put("worker", worker).put("destination", destination).put("start_date", date)
  client.post("/transfers", new.finish())
}

pub fn set_start(client: TestClient, path: Str, date: Str) -> Reply {
  client.put("{path}/start-date", json.object().put("start_date", date).finish())
}

// Opens a transfer with a start date, and both sides sign. Returns its path.
pub fn agree_on(
  source: TestClient,
  destination: TestClient,
  worker: Str,
  date: Str,
  to: Str = "FR",
) -> Text {
  path = path_of(request_transfer_on(source, worker, to, date))
  _ = sign(source, path)
  expect sign(destination, path).json_at("scheduled") == "true"
  path
}

pub fn hire_and_schedule(
  source: TestClient,
  destination: TestClient,
  worker: Str,
  date: Str,
  to: Str = "FR",
) -> Text {
  expect hire(source, worker, plain_details).status() == 201
  agree_on(source, destination, worker, date, to)
}

// A country's whole payroll list, with items like "BEN DE-001 2027-02-01 2027-02-14 14".
pub fn paid(country: TestClient, from: Str, to: Str, limit: Int = 100) -> List<Text> {
  var lines = List<Text>(), after = ""
  loop {
    page = json.parse(country.get("/payroll?from={from}&to={to}&limit={limit}&after={after}").body)
    for item in page.at("items").items() {
      who = "{item.at("worker").text()} {item.at("local_number").opt_text() else "-"}"
      lines.push(
        "{who} {item.at("first_day").text()} {item.at("last_day").text()} {item.at("days").int()}"
      )
    }

    after = page.at("next").opt_text() else return lines
    expect lines.size % limit == 0
  }
}
