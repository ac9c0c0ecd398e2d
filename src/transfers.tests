// Transfers from their sign-offs to the new file.
import json
import tasks
import server/scenarios { TestClient, wait }
import ./helpers {
  admin, details_with, drop_allowance, edit_file, hire, hire_and_open, move_now, path_of,
  ready_sample_transfer, refusal, request_transfer, rules_with, set_up, sign, sign_both,
  sign_version, supply, with_fields, with_new_token, with_server,
}
import ./samples { french_details, french_rules, german_details, german_rules }

with scenarios

test "the second sign-off moves the worker, and a return brings back their number" {
  with_server(() => {
    (de, fr, path) = ready_sample_transfer()
    for _ in 0..2 { expect sign(de, path).text_at("state") == "open" }
    expect fr.get("/files/W1").status() == 404
    expect sign(fr, path).text_at("state") == "completed"

    file = fr.get("/files/W1")
    expect file.text_at("local_number") == "F001" and file.text_at("standing") == "home"
    expect file.json_at("details.fields")
      == `{"nir":"2 85 12 2A 118","email":"ada@example.com","situation":"marié"}`
    expect file.json_at("details.allowances") == `{"REPAS":120.50}`
    expect de.get("/files/W1").text_at("standing") == "former"
    expect de.get(path).text_at("outgoing.allowances.AUTO.by") == "dora"
    expect refusal(edit_file(de, "W1", german_details)) == "409 not_home"
    expect refusal(request_transfer(de, "W1", "FR")) == "409 not_home"
    expect refusal(de.post("{path}/cancel", "")) == "409 not_open"

    expect hire(de, "W2").text_at("local_number") == "DE-0002"
    _ = de.put("/rulebook", german_rules.replace("DE-####", "NEW-#####"))
    _ = edit_file(fr, "W1", french_details.replace(".com", ".fr"))
    back = path_of(request_transfer(fr, "W1", "DE"))
    expect not drop_allowance(fr, back, "REPAS").contains("86095742719")
    expect not sign(de, back).contains("2A 118")
    expect not sign(fr, back).contains("86095742719")

    returned = de.get("/files/W1")
    expect returned.text_at("local_number") == "DE-0001" and returned.text_at("standing") == "home"
    expect returned.text_at("details.fields.steuer_id") == "86095742719"
    expect returned.text_at("details.fields.email") == "ada@example.fr"
    expect returned.json_at("details.allowances") == `{}`
  })
}

test "a former file keeps a field that has left the rulebook, until its worker returns" {
  with_fields(`{"religion":{"sharing":"local"}}`, `{}`, (de, fr) => {
    _ = (hire(de, "FINN", details_with(`{"religion":"keine"}`)), move_now(de, fr, "FINN", "FR"))
    expect de.put("/rulebook", rules_with("D#")).status() == 200
    expect de.get("/files/FINN").json_at("details.fields") == `{"religion":"keine"}`

    _ = move_now(fr, de, "FINN", "DE")
    returned = de.get("/files/FINN")
    expect returned.text_at("standing") == "home" and returned.text_at("local_number") == "D1"
    expect returned.json_at("details.fields") == `{}`
  })
}

// Moves a German worker to France, which gives them a religion, and opens their way back.
fn open_return(de: TestClient, fr: TestClient, worker: Str, details: Str) -> Text {
  path = hire_and_open(de, worker, details)
  _ = (supply(fr, path, "nir", "2 85 12 2A 118"), supply(fr, path, "religion", "aucune"))
  _ = (drop_allowance(de, path, "AUTO"), drop_allowance(de, path, "ESSEN"))
  _ = sign_both(de, fr, path)
  path_of(request_transfer(fr, worker, "DE"))
}

test "France can't tell which returning worker's German file has a religion" {
  religion = each(
    `"religion": {"sharing": "local"}`,
    `"religion": {"sharing": "local", "required": true}`,
    `"religion": {"sharing": "local", "formats": ["@@"]}`,
  )
  with_server(() => {
    (de, fr) = set_up()
    no_religion = german_details.replace(`719",`, `719"`).replace(`"religion": "katholisch"`, "")
    (first, second) =
      (open_return(de, fr, "W1", german_details), open_return(de, fr, "W2", no_religion))
    rules = german_rules.replace(`"religion": {"sharing": "local"}`, religion)
    expect de.put("/rulebook", rules).status() == 200

    for part in ["outgoing", "blockers"] {
      expect fr.get(first).json_at(part) == fr.get(second).json_at(part)
    }

    expect sign(fr, first).status() == sign(fr, second).status()
  })
}

test "the source can't work out a replacement's amount by trying a huge allowance" {
  with_server(() => {
    (de, fr, path) = ready_sample_transfer()
    _ = edit_file(de, "W1", german_details.replace("120.50", "999999999900"))
    replacement = `{"action":"replace","to":"REPAS","amount":100}`
    expect fr.put("{path}/allowances/AUTO", replacement).json_at("blockers.allowances") == "[]"
    seen = de.get(path).body

    // One more cent takes the total over a trillion.
    over = fr.put("{path}/allowances/AUTO", replacement.replace("100", "100.01"))
    expect over.json_at("blockers.allowances") == `["ESSEN"]`
    expect de.get(path).body == seen
    expect sign(de, path).text_at("state") == "open" and refusal(sign(fr, path)) == "409 blocked"

    _ = fr.put("{path}/allowances/AUTO", replacement)
    expect sign(fr, path).text_at("state") == "completed"
  })
}

test "an unmapped allowance blocks both sign-offs" {
  with_server(() => {
    (de, fr, path) = ready_sample_transfer()
    _ = de.delete("{path}/allowances/AUTO")
    expect refusal(sign(de, path)) == "409 blocked" and refusal(sign(fr, path)) == "409 blocked"
  })
}

test "a missing local field only stops the destination from signing" {
  with_server(() => {
    (de, fr, path) = ready_sample_transfer()
    _ = fr.delete("{path}/fields/nir")
    expect sign(de, path).text_at("state") == "open" and refusal(sign(fr, path)) == "409 blocked"

    _ = supply(fr, path, "nir", "2 85 12 2A 118")
    expect sign(fr, path).text_at("state") == "completed"
  })
}

test "a sign-off lapses when the plan changes, and only then" {
  with_server(() => {
    (de, fr, path) = ready_sample_transfer()
    _ = sign(fr, path)
    seen = de.get(path).text_at("version")
    _ = edit_file(de, "W1", german_details.replace("katholisch", "keine"))
    expect de.get(path).text_at("sign_offs.destination.by") == "fred"

    _ = edit_file(de, "W1", german_details.replace("120.50", "9000"))
    expect de.get(path).json_at("sign_offs") == `{}`
    expect refusal(sign_version(de, path, seen)) == "409 changed"
    expect sign(de, path).text_at("state") == "open"
    expect sign(fr, path).text_at("state") == "completed"
  })
}

test "the source's sign-off lapses when another shareable field would stay behind" {
  with_server(() => {
    (de, fr, path) = ready_sample_transfer()
    _ = de.put(
      "/rulebook",
      german_rules.replace(`"email"`, `"iban": {"sharing": "shareable"}, "email"`),
    )
    expect sign(de, path).text_at("sign_offs.source.by") == "dora"

    _ = edit_file(de, "W1", german_details.replace(`"email"`, `"iban": "DE89", "email"`))
    expect de.get(path).json_at("outgoing.stays_behind") == `["iban","religion","steuer_id"]`
    expect sign(fr, path).text_at("state") == "open"
  })
}

test "a sign-off stands when its signer's token is revoked" {
  with_server(() => {
    (de, fr, path) = ready_sample_transfer()
    _ = (sign(de, path), admin().delete("/accounts/dora/token"))
    expect de.get(path).status() == 401
    expect fr.get(path).text_at("sign_offs.source.by") == "dora"
    expect sign(fr, path).text_at("state") == "completed"
  })
}

test "either country can stop a transfer that was signed with a stolen token" {
  is_by_source = each(true, false)
  with_server(() => {
    (thief, fr, path) = ready_sample_transfer()
    _ = sign(thief, path)
    version = fr.get(path).text_at("version")

    de = with_new_token("dora")
    canceler = if is_by_source { de } else { fr }
    expect canceler.post("{path}/cancel", "").text_at("state") == "canceled"
    expect refusal(sign_version(fr, path, version)) == "409 not_open"

    expect request_transfer(thief, "W1", "FR").status() == 401
    again = request_transfer(de, "W1", "FR")
    expect again.json_at("sign_offs") == `{}` and again.json_at("blockers.allowances") == `["AUTO"]`
  })
}

test "a former file and a closed transfer show the worker's current name" {
  with_server(() => {
    (de, fr, path) = ready_sample_transfer()
    _ = (sign(de, path), sign(fr, path))
    back = path_of(request_transfer(fr, "W1", "DE"))
    expect de.post("{back}/cancel", "").text_at("state") == "canceled"

    renamed = json.object().put("name", "Eve").raw("details", french_details).finish()
    expect fr.put("/files/W1", renamed).status() == 200
    for shown in [path, back, "/files/W1"] { expect de.get(shown).text_at("name") == "Eve" }
  })
}

test "a version doesn't sign off a namesake's transfer" {
  with_server(() => {
    (de, fr, path) = ready_sample_transfer()
    _ = hire(de, "W2")
    other = path_of(request_transfer(de, "W2", "FR"))
    _ = (supply(fr, other, "nir", "2 85 12 2A 118"), drop_allowance(de, other, "AUTO"))
    for side in [de, fr] {
      expect refusal(sign_version(side, other, side.get(path).text_at("version"))) == "409 changed"
    }
  })
}

test "a destination that has run out of numbers leaves the worker where they were" {
  with_server(() => {
    (de, fr, path) = ready_sample_transfer()
    _ = fr.put("/rulebook", french_rules.replace("F###", "F#"))
    _ = sign(de, path)
    for n in 1..=9 { expect hire(fr, "F{n}", french_details).status() == 201 }
    expect refusal(sign(fr, path)) == "409 blocked"
    expect de.get("/files/W1").text_at("standing") == "home"

    _ = fr.put("/rulebook", french_rules)
    expect sign(fr, path).text_at("state") == "completed"
  })
}

test "two sign-offs at once complete the transfer" {
  set_time_limit(5m)
  with_server(() => {
    (de, fr, path) = ready_sample_transfer()
    sides = [de, fr]
    versions = sides.map(side => side.get(path).text_at("version"))
    statuses = simulate(
      only: [],
      () => tasks.map_index(2, i => sign_version(sides[i], path, versions[i]).status()),
    )
    expect statuses == [200, 200]
    expect fr.get("/files/W1").text_at("standing") == "home"
  })
}

test "of a last sign-off and a cancel or an edit at the same time, just one wins" {
  set_time_limit(5m)
  is_cancel = each(true, false)
  with_server(() => {
    (de, fr, path) = ready_sample_transfer()
    _ = sign(de, path)
    version = fr.get(path).text_at("version")
    statuses = simulate(only: [], () => tasks.map_index(2, i => {
      if i == 0 { return sign_version(fr, path, version).status() }
      if is_cancel { return de.post("{path}/cancel", "").status() }
      edit_file(de, "W1", german_details.replace("120.50", "9000")).status()
    }))

    expect statuses.sorted() == [200, 409]
    has_moved = statuses[0] == 200
    expect fr.get("/files/W1").status() == if has_moved { 200 } else { 404 }
    expect de.get("/files/W1").text_at("standing") == if has_moved { "former" } else { "home" }
  })
}

test "whatever fails during the last sign-off, the worker moves wholly and once" {
  set_time_limit(5m)
  with_server(() => {
    (de, fr, path) = ready_sample_transfer()
    _ = sign(de, path)
    version = fr.get(path).text_at("version")
    first = simulate(() => sign_version(fr, path, version))
    wait(31s)  // A request that was cut off may go on, until its time limit.

    has_moved = de.get(path).text_at("state") == "completed"
    if first.end is :status(200) { expect has_moved }
    expect fr.get("/files/W1").status() == if has_moved { 200 } else { 404 }
    expect sign_version(fr, path, version).status() == if has_moved { 409 } else { 200 }
    expect fr.get("/files/W1").text_at("local_number") == "F001"
    expect de.get("/files/W1").text_at("standing") == "former"
  })
}
