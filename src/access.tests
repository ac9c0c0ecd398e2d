// These find each route by themselves, so they also cover the ones that are added later.
import json
import server/access_test { Customer }
import server/request_search
import server/scenarios { Reply, TestClient, checkpoint }
import server/two_worlds
import ./helpers {
  add_country, add_headquarters, admin, details_with, drop_allowance, edit_file, hire,
  open_sample_transfer, path_of, ready_sample_transfer, request_transfer, set_start, sign,
  sign_both, supply, with_server,
}
import ./samples { french_details, french_rules, german_details, german_rules, german_to_french }

with scenarios

// A customer is a pair of countries, which only transfer workers to each other.
fn set_up_pair(name: Str) -> Customer {
  letter = if name == access_test.names[0] { "A" } else { "B" }
  (from, to) = ("{letter}S", "{letter}D")
  (source, destination) =
    (add_country(from, "{name}-source"), add_country(to, "{name}-destination"))
  hq = add_headquarters("{name}-hq")
  _ = source.put("/rulebook", german_rules.replace("Meals", "Meals at {name}"))
  _ = destination.put("/rulebook", french_rules.replace("Meals", "Meals at {name}"))
  _ = destination.put("/mappings/{from}", german_to_french)
  _ = destination.get("/mappings/{from}")

  // The first transfer is the one that gets repeated, which only works once it's closed.
  _ = hire(source, "{letter}W0", german_details.replace("ada", name))
  _ = source.post("{path_of(request_transfer(source, "{letter}W0", to))}/cancel", "")

  for n in 1..=2 {
    worker = "{letter}W{n}"
    _ = hire(source, worker, german_details.replace("ada", name))
    _ = edit_file(source, worker, german_details.replace("ada", "{name}.new"))
    path = path_of(request_transfer(source, worker, to))
    _ = destination.delete("{path}/start-date")
    _ = set_start(source, path, "2027-03-0{n}")  // A scene begins on 1 March.
    _ = destination.delete("{path}/fields/nir")
    _ = source.delete("{path}/allowances/AUTO")
    _ = supply(destination, path, "nir", "2 85 12 2A 118")
    _ = destination.put("{path}/fields/religion", `{"action":"leave_empty"}`)
    _ = drop_allowance(source, path, "AUTO")
    _ = sign(source, path)
  }

  _ = hire(source, "{letter}W3", german_details.replace("ada", name))
  for list in ["/files?", "/transfers?", "/payroll?from=2027-03-01&to=2027-03-31&"] {
    _ = source.get("{list}after={source.get("{list}limit=1").text_at("next")}")
  }

  Customer {
    people: [source, destination],
    staff: [admin(), hq],
    staff_only: ["POST /countries", "/accounts/*", "/stalled-transfers"],
    refused: [
      (admin(), "/* except /accounts/* /countries /healthz"),
      (hq, "GET /* except /stalled-transfers /countries /healthz"),
      (hq, "POST PUT DELETE /*"),
    ],
  }
}

test "each route keeps countries apart" {
  set_time_limit(10m)

  // To get a fresh id for a route, the test repeats the set-up's first transfer, and a worker can
  // only have one that's open. So the routes are tried in two halves, on servers of their own.
  other_half: Text = each("PUT /mappings/*", "/* except /mappings/*")
  access_test.run(with_server, set_up_pair, [
    :shared("/countries/*"),
    // Any country can be sent a worker.
    :shared_input("POST /transfers", "destination"),
    :untested(other_half),
  ])
}

// Everyone else is refused before these read anything, as the test above shows.
const for_admin: [Str] = [
  "POST /countries",
  "POST /accounts",
  "POST /accounts/:name/token",
  "DELETE /accounts/:name/token",
]

// Each seed takes about a minute.
type SearchSeed = request_search.Seed where it < 6

test "no request breaks a rule of the database's, or gets a 500" (seed: SearchSeed) {
  set_time_limit(10m)

  // Coordinators send the requests, so the search needn't go on until the admin's have worked.
  request_search.run(with_server, seed, set_up_pair, except: for_admin, requests: 300)
}

// two_worlds only looks once the scene has ended, and can't guess a secret. So at each stage the
// outsiders also look, and try to confirm a guess.
fn pry(outsiders: [TestClient], path: Str, field: Str, guess: Str) {
  guessed_file = details_with(json.object().put(field, guess).finish())
  for outsider in outsiders {
    _ = (outsider.get(path), outsider.get("/files/W1"), outsider.get("/stalled-transfers?days=0"))
    _ = outsider.get("/payroll?from=2027-03-01&to=2027-03-31")
    _ = (supply(outsider, path, field, guess), outsider.delete("{path}/fields/{field}"))
    _ = (edit_file(outsider, "W1", guessed_file), outsider.delete("{path}/allowances/BAHN"))
  }
}

test "nobody abroad can tell whether a worker has a local field" {
  set_time_limit(10m)
  is_completed = each(false, true)
  two_worlds.run(with_server, worlds => {
    (de, fr, path) = ready_sample_transfer()
    outsiders = [fr, add_headquarters()]
    _ = worlds.secretly_either(
      owner: de,
      outsiders: outsiders,
      () => edit_file(de, "W1", german_details),
      () => edit_file(
        de,
        "W1",
        german_details
          .replace(`"86095742719",`, `"11111111111"`)
          .replace(`"religion": "katholisch"`, ""),
      ),
    )

    pry(outsiders, path, "religion", "katholisch")
    _ = sign(fr, path)
    if is_completed { expect sign(de, path).text_at("state") == "completed" }
    worlds.also_get(["/stalled-transfers?days=0"])
  })
}

test "headquarters can't tell a shareable value or an amount" {
  set_time_limit(10m)
  two_worlds.run(with_server, worlds => {
    (de, _, _) = open_sample_transfer()
    _ = worlds.secretly_either(
      owner: de,
      outsiders: [add_headquarters()],
      () => edit_file(de, "W1", german_details),
      () => edit_file(de, "W1", german_details.replace("ada", "eve").replace("120.50", "7")),
    )

    worlds.also_get(["/stalled-transfers?days=0"])
  })
}

// France gives a local value, a shareable one and an amount.
fn fill_in(fr: TestClient, path: Str, nir: Str, religion: Str, car: Int) -> Reply {
  expect supply(fr, path, "nir", nir).status() == 200
  expect supply(fr, path, "religion", religion).status() == 200
  replacement = json.object().put("action", "replace").put("to", "TRANSPORT").put("amount", car)
  fr.put("{path}/allowances/AUTO", replacement.finish())
}

test "neither the source nor headquarters can tell what the destination supplied" {
  set_time_limit(10m)
  is_completed = each(false, true)
  two_worlds.run(with_server, except: for_admin, worlds => {
    (de, fr, path) = open_sample_transfer()
    outsiders = [de, add_headquarters()]
    _ = worlds.secretly_either(
      owner: fr,
      outsiders: outsiders,
      () => fill_in(fr, path, "2 85 12 2A 118", "aucune", 70),
      () => fill_in(fr, path, "1 11 11 11 111", "protestante", 12_345),
    )

    expect sign(fr, path).status() == 200
    pry(outsiders, path, "nir", "2 85 12 2A 118")
    if is_completed { _ = sign_both(fr, de, path) }
    worlds.also_get(["/stalled-transfers?days=0"])
  })
}

test "neither the source nor headquarters can tell what a returning worker's former file holds" {
  set_time_limit(10m)
  is_completed = each(false, true)
  two_worlds.run(with_server, except: for_admin, worlds => {
    (de, fr, path) = ready_sample_transfer()
    _ = sign_both(fr, de, path)

    // Germany keeps its own value in `religion`, so France's stays behind though it's shareable.
    outsiders = [de, add_headquarters()]
    _ = worlds.secretly_either(
      owner: fr,
      outsiders: outsiders,
      () => edit_file(fr, "W1", french_details),
      () => edit_file(fr, "W1", french_details.replace(`118"`, `999", "religion": "aucune"`)),
    )

    back = path_of(request_transfer(fr, "W1", "DE"))
    _ = drop_allowance(fr, back, "REPAS")
    _ = sign_both(de, fr, back)

    _ = de.post("{path_of(request_transfer(de, "W1", "FR"))}/cancel", "")
    again = path_of(request_transfer(de, "W1", "FR"))
    expect sign(fr, again).text_at("incoming.fields.nir.status") == "restored"
    pry(outsiders, again, "nir", "2 85 12 2A 118")
    if is_completed { _ = sign_both(fr, de, again) }
    worlds.also_get(["/stalled-transfers?days=0"])
  })
}

// Japan would take each of the others' local fields, under the same name.
const japanese_rules: Str = `
  {
    "number_format": "J###",
    "fields": {
      "steuer_id": {"sharing": "shareable"},
      "religion": {"sharing": "shareable"},
      "nir": {"sharing": "shareable"}
    },
    "allowances": {}
  }
  `

test "a local field doesn't follow a worker to a third country" {
  set_time_limit(10m)
  is_german = each(true, false)
  two_worlds.run(with_server, except: for_admin, worlds => {
    (de, fr, path) = ready_sample_transfer()
    jp = add_country("JP", "jun", japanese_rules)
    _ = if is_german {
      worlds.secretly_either(
        owner: de,
        outsiders: [fr, jp],
        () => edit_file(de, "W1", german_details),
        () => edit_file(de, "W1", german_details.replace("719", "000").replace("kath", "altkath")),
      )
    } else {
      worlds.secretly_either(
        owner: fr,
        outsiders: [de, jp],
        () => supply(fr, path, "nir", "1 11 11 11 111"),
        () => supply(fr, path, "nir", "2 22 22 22 222"),
      )
    }

    _ = sign_both(fr, de, path)
    onward = path_of(request_transfer(fr, "W1", "JP"))
    _ = drop_allowance(jp, onward, "REPAS")
    _ = sign_both(jp, fr, onward)

    // The secret is now in a former file, which Japan's transfer is planned from.
    if is_german {
      pry([fr, jp], path_of(request_transfer(jp, "W1", "DE")), "steuer_id", "86095742719")
    } else {
      pry([de, jp], path_of(request_transfer(jp, "W1", "FR")), "nir", "1 11 11 11 111")
    }
  })
}

test "a value isn't logged, even if it's refused" {
  with_server(() => {
    since = checkpoint()
    (de, fr, path) = ready_sample_transfer()
    expect edit_file(de, "W1", german_details.replace("verheiratet", "katholisch")).status() == 400
    expect edit_file(de, "W1", german_details.replace("400", `"katholisch"`)).status() == 400
    _ = (sign(de, path), sign(fr, path))
    expect since.places_reached("katholisch") == [:peer("sql")]
  })
}
