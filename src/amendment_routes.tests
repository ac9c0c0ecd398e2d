import server/scenarios { Reply, TestClient, move_clock }
import ./helpers {
  add_country, add_headquarters, bad_field, details_with, drop_allowance, edit_file, empty_file,
  go_to, hire, hire_and_open, in_january, move_now, open_sample_transfer, path_of, plain_details,
  plain_mapping, refusal, request_transfer, request_transfer_on, rules_with, set_start, set_up,
  sign, sign_both, sign_version, signers, supply, with_fields, with_server,
}

with scenarios

test "only the destination fills in a field, and the source isn't shown it" {
  with_server(() => {
    (de, fr, path) = open_sample_transfer()
    expect supply(de, path, "nir", "2 85 12 2A 118").status() == 403
    expect bad_field(supply(fr, path, "nir", "123")) == "value"
    expect supply(fr, path, "steuer_id", "86095742719").status() == 404
    expect bad_field(fr.put("{path}/fields/nir", `{"action":"leave_empty"}`)) == "action"

    expect supply(fr, path, "nir", "2 85 12 2A 118").json_at("blockers.missing_fields") == "[]"
    expect fr.get(path).contains("2A 118") and not de.get(path).contains("2A 118")
    expect not fr.put("{path}/fields/situation", `{"action":"leave_empty"}`).contains("marié")

    expect de.delete("{path}/fields/nir").status() == 403
    expect fr.delete("{path}/fields/nir").json_at("blockers.missing_fields") == `["nir"]`
  })
}

test "either side drops an allowance, and only the destination replaces one" {
  with_server(() => {
    (de, fr, path) = open_sample_transfer()
    (car, replacement) =
      ("{path}/allowances/AUTO", `{"action":"replace","to":"TRANSPORT","amount":77.25}`)
    expect de.put(car, replacement).status() == 403
    expect bad_field(fr.put(car, replacement.replace("TRANSPORT", "AUTO"))) == "to"
    expect fr.put(car, replacement).json_at("incoming.new_file.allowances.TRANSPORT") == "77.25"
    expect de.get(path).json_at("outgoing.allowances.AUTO")
      == `{"status":"replaced","to":"TRANSPORT","by":"fred"}`

    expect fr.delete(car).json_at("blockers.allowances") == `["AUTO"]`
    expect drop_allowance(de, path, "AUTO").json_at("blockers.allowances") == "[]"
    expect fr.get(path).text_at("incoming.allowances.AUTO.by") == "dora"
    expect drop_allowance(de, path, "BAHN").status() == 404
  })
}

// ## Allowances that change after a decision

// W1's open transfer from Germany to France, and who can see it.
data Scene { de: TestClient, fr: TestClient, hq: TestClient, path: Text }

// France maps ESSEN, and has nothing for AUTO.
fn open_with(allowances: Str) -> Scene {
  (de, fr) = set_up(
    rules_with("#", allowances: `{"ESSEN":"Meals","AUTO":"Car"}`),
    rules_with("#", allowances: `{"REPAS":"Meals","VOIT":"Car"}`),
    plain_mapping,
  )

  path = hire_and_open(de, "W1", details_with(allowances: allowances))
  Scene { de, fr, hq: add_headquarters(), path }
}

fn Scene.set_allowances(self, allowances: Str) {
  expect edit_file(@de, "W1", details_with(allowances: allowances)).status() == 200
}

// Both sides have to be shown the same one.
fn Scene.status(self, code: Str) -> Text {
  status = @de.get(@path).text_at("outgoing.allowances.{code}.status")
  expect @fr.get(@path).text_at("incoming.allowances.{code}.status") == status
  status
}

// Both sides have to be shown the same ones, and headquarters their count.
fn Scene.blocking(self) -> List<Text> {
  codes = json.decode<List<Text>>(@de.get(@path).json_at("blockers.allowances"))
  expect @fr.get(@path).json_at("blockers.allowances") == json.encode(codes)
  expect @stalled().int_at("items.0.blockers.allowances") == codes.size
  codes
}

fn Scene.stalled(self) -> Reply { @hq.get("/stalled-transfers?days=0") }

fn Scene.idle_since(self) -> Text { @stalled().text_at("items.0.idle_since") }

fn Scene.planned(self) -> Text { @fr.get(@path).json_at("incoming.new_file.allowances") }

fn Scene.arrived_with(self) -> Text { @fr.get("/files/W1").json_at("details.allowances") }

test "a drop doesn't cover an allowance that comes back at another amount" {
  with_server(() => {
    scene = open_with(`{"AUTO":1}`)
    _ = drop_allowance(scene.de, scene.path, "AUTO")
    scene.set_allowances(`{}`)
    expect scene.blocking() == []

    scene.set_allowances(`{"AUTO":9000}`)
    expect scene.blocking() == ["AUTO"] and scene.status("AUTO") == "decision_outdated"
    for side in [scene.de, scene.fr] { expect refusal(sign(side, scene.path)) == "409 blocked" }

    idle_since = scene.idle_since()
    move_clock(1h)
    _ = drop_allowance(scene.de, scene.path, "AUTO")
    expect scene.blocking() == [] and scene.idle_since() > idle_since
    _ = sign_both(scene.de, scene.fr, scene.path)
    expect scene.arrived_with() == `{}`
  })
}

test "a replacement only counts while the allowance has the amount that it was made for" {
  with_server(() => {
    scene = open_with(`{"AUTO":400}`)
    (car, replacement) =
      ("{scene.path}/allowances/AUTO", `{"action":"replace","to":"VOIT","amount":380}`)
    _ = scene.fr.put(car, replacement)
    scene.set_allowances(`{"AUTO":900}`)
    expect scene.status("AUTO") == "decision_outdated" and scene.planned() == `{}`

    scene.set_allowances(`{"AUTO":400.00}`)
    expect scene.status("AUTO") == "replaced" and scene.planned() == `{"VOIT":380.00}`

    scene.set_allowances(`{"AUTO":399.99}`)
    expect scene.de.put(car, replacement).status() == 403
    expect scene.blocking() == ["AUTO"]
    expect scene.fr.put(car, replacement).json_at("incoming.allowances.AUTO")
      == `{"status":"replaced","to":"VOIT","amount":380.00,"by":"fred"}`
    _ = sign_both(scene.de, scene.fr, scene.path)
    expect scene.arrived_with() == `{"VOIT":380.00}`
  })
}

test "an outdated decision blocks a mapped allowance until it's undone" {
  with_server(() => {
    scene = open_with(`{"ESSEN":100}`)
    _ = drop_allowance(scene.de, scene.path, "ESSEN")
    scene.set_allowances(`{"ESSEN":120}`)
    expect scene.status("ESSEN") == "decision_outdated" and scene.blocking() == ["ESSEN"]
    expect scene.planned() == `{}`

    _ = scene.de.delete("{scene.path}/allowances/ESSEN")
    expect scene.status("ESSEN") == "mapped" and scene.planned() == `{"REPAS":120.00}`
  })
}

test "a decision outlasts changes to the rest of the file" {
  with_server(() => {
    scene = open_with(`{"ESSEN":100,"AUTO":400}`)
    _ = drop_allowance(scene.fr, scene.path, "AUTO")
    raised = details_with(allowances: `{"ESSEN":150,"AUTO":400}`)
    changed = json.object().put("name", "Eve").raw("details", raised)
    expect scene.de.put("/files/W1", changed.finish()).status() == 200
    expect scene.status("AUTO") == "dropped" and scene.blocking() == []
    expect scene.planned() == `{"REPAS":150.00}`

    idle_since = scene.idle_since()
    move_clock(1h)
    expect drop_allowance(scene.fr, scene.path, "AUTO").status() == 200
    expect scene.idle_since() == idle_since
  })
}

// ## Values that change after a choice

const marital_rules = rules_with("#", `{"stand":{"sharing":"shareable"}}`)

// France has translated `verheiratet` by hand and signed, and Germany has then saved `ledig`.
fn open_and_unmarry() -> Scene {
  mapping = `{"fields":{"situation":{"from":"stand","values":{"verwitwet":"veuf"}}}}`
  (de, fr) = set_up(marital_rules, marital_rules.replace("stand", "situation"), mapping)
  path = hire_and_open(de, "W1", details_with(`{"stand":"verheiratet"}`))
  _ = supply(fr, path, "situation", "marié")
  expect signers(sign(fr, path)) == ["destination"]
  expect edit_file(de, "W1", details_with(`{"stand":"ledig"}`)).status() == 200
  Scene { de, fr, hq: add_headquarters(), path }
}

test "a supplied value blocks the transfer once the source offers another, until it's chosen again" {
  word = each("célibataire", "marié")
  with_server(() => {
    scene = open_and_unmarry()
    Scene { de, fr, path, .. } = scene
    expect fr.get(path).json_at("incoming.fields.situation")
      == `{"status":"choice_outdated","from":"stand","value":"ledig"}`
    expect fr.get(path).json_at("incoming.new_file.fields") == `{}`
    expect scene.stalled().int_at("items.0.blockers.unfit_fields") == 1
    for side in [de, fr] {
      expect side.get(path).json_at("blockers.unfit_fields") == `["situation"]`
      expect refusal(sign(side, path)) == "409 blocked"
    }

    idle_since = scene.idle_since()
    move_clock(1h)
    _ = (supply(fr, path, "situation", word), sign(fr, path))
    expect scene.idle_since() > idle_since
    expect sign(de, path).text_at("state") == "completed"
    expect fr.get("/files/W1").text_at("details.fields.situation") == word
  })
}

test "a choice counts again with its value, and doesn't show one that has been marked local" {
  with_server(() => {
    Scene { de, fr, path, .. } = open_and_unmarry()
    expect signers(de.get(path)) == []
    _ = edit_file(de, "W1", details_with(`{"stand":"verheiratet"}`))
    expect fr.get(path).json_at("blockers.unfit_fields") == "[]"
    expect signers(fr.get(path)) == ["destination"]

    _ = de.put("/rulebook", marital_rules.replace("shareable", "local"))
    (outdated, chosen) = (fr.get(path), supply(fr, path, "situation", "marié"))
    expect outdated.json_at("incoming.fields.situation") == `{"status":"choice_outdated"}`
    expect chosen.json_at("blockers.unfit_fields") == "[]"
    for reply in [outdated, chosen] { expect not reply.contains("verheiratet") }
  })
}

test "leaving a field empty is outdated by a new value, which is carried once that's undone" {
  phone = `{"phone":{"sharing":"shareable"}}`
  with_fields(phone, phone, (de, fr) => {
    path = hire_and_open(de, "BEN", empty_file)
    expect fr.put("{path}/fields/phone", `{"action":"leave_empty"}`).status() == 200
    _ = edit_file(de, "BEN", details_with(`{"phone":"123"}`))
    expect fr.get(path).json_at("incoming.fields.phone")
      == `{"status":"choice_outdated","from":"phone","value":"123"}`
    for list in ["blockers.unfit_fields", "outgoing.stays_behind"] {
      expect de.get(path).json_at(list) == `["phone"]`
    }

    expect fr.delete("{path}/fields/phone").text_at("incoming.fields.phone.status") == "carried"
    expect de.get(path).json_at("outgoing.stays_behind") == "[]"
  })
}

test "a choice still counts if the same value is offered from another field" {
  german = `{"town":{"sharing":"shareable"},"birthplace":{"sharing":"shareable"}}`
  with_fields(german, `{"town":{"sharing":"shareable"}}`, (de, fr) => {
    path = hire_and_open(de, "CLEO", details_with(`{"town":"Köln","birthplace":"Köln"}`))
    _ = (supply(fr, path, "town", "Cologne"), sign(fr, path))
    expect fr.put("/mappings/DE", `{"fields":{"town":{"from":"birthplace"}}}`).status() == 200
    expect fr.get(path).text_at("incoming.fields.town.status") == "supplied"
    expect sign(de, path).text_at("state") == "completed"
    expect fr.get("/files/CLEO").json_at("details.fields") == `{"town":"Cologne"}`
  })
}

test "an outdated choice in a local field only holds up the destination" {
  tax_id = `{"tax_id":{"sharing":"shareable"}}`
  with_fields(tax_id, tax_id.replace("shareable", "local"), (de, fr) => {
    path = hire_and_open(de, "DAN", details_with(`{"tax_id":"1"}`))
    _ = (supply(fr, path, "tax_id", "9"), edit_file(de, "DAN", details_with(`{"tax_id":"2"}`)))
    expect fr.get(path).json_at("blockers.unfit_fields") == `["tax_id"]`
    expect de.get(path).json_at("blockers.unfit_fields") == "[]"
    expect sign(de, path).status() == 200 and refusal(sign(fr, path)) == "409 blocked"

    stalled = add_headquarters().get("/stalled-transfers?days=0")
    expect stalled.int_at("items.0.blockers.unfit_fields") == 1
    expect stalled.json_at("items.0.waiting_for") == `["FR"]`

    _ = supply(fr, path, "tax_id", "9")
    expect sign(fr, path).text_at("state") == "completed"
  })
}

test "repeating a choice about a returning worker's local field doesn't restart the idle time" {
  phone = `{"phone":{"sharing":"shareable"}}`
  with_fields(phone, phone, (de, fr) => {
    (hq, _) = (add_headquarters(), hire(fr, "IDA", details_with(`{"phone":"1"}`)))
    _ = move_now(fr, de, "IDA", "DE")
    path = path_of(request_transfer(de, "IDA", "FR"))
    _ = supply(fr, path, "phone", "9")
    _ = fr.put("/rulebook", rules_with("F#", phone.replace("shareable", "local")))
    stalled = hq.get("/stalled-transfers?days=0").body

    move_clock(1h)
    expect supply(fr, path, "phone", "9").status() == 200
    expect hq.get("/stalled-transfers?days=0").body == stalled

    // The repeat was made while nothing was offered, and that's what the choice is now for.
    _ = fr.put("/rulebook", rules_with("F#", phone))
    expect fr.get(path).json_at("blockers.unfit_fields") == `["phone"]`
  })
}

// ## The start date

test "either side sets the start date, which is part of what both sign" {
  in_january((de, fr) => {
    hq = add_headquarters()
    _ = hire(de, "DAN", plain_details)
    path = path_of(request_transfer_on(de, "DAN", "FR", "2027-02-01"))
    (signed, seen) = (sign(de, path).text_at("version"), fr.get(path).text_at("version"))
    idle_since = hq.get("/stalled-transfers?days=0").text_at("items.0.idle_since")

    move_clock(1m)
    expect set_start(fr, path, "2027-03-01").json_at("sign_offs") == `{}`
    expect de.get("/transfers").text_at("items.0.start_date") == "2027-03-01"
    stalled = hq.get("/stalled-transfers?days=0")
    expect stalled.text_at("items.0.idle_since") > idle_since
    expect refusal(sign_version(de, path, signed)) == "409 changed"
    expect refusal(sign_version(fr, path, seen)) == "409 changed"

    expect set_start(fr, path, "2027-03-01").status() == 200
    expect hq.get("/stalled-transfers?days=0").body == stalled.body
    jp = add_country("JP", "jun")
    expect set_start(jp, path, "2027-03-02").status() == 404
    expect jp.delete("{path}/start-date").status() == 404

    expect de.delete("{path}/start-date").status() == 200
    expect not fr.get(path).contains("start_date")
    _ = (set_start(de, path, "2027-01-08"), sign(de, path))
    expect sign(fr, path).text_at("effective_date") == "2027-01-08"
    expect refusal(set_start(de, path, "2027-03-01")) == "409 not_open"
    expect refusal(de.delete("{path}/start-date")) == "409 not_open"
  })
}

test "a start date that's malformed or past is refused" {
  in_january((de, _) => {
    _ = (hire(de, "ADA", plain_details), hire(de, "DAN", plain_details))
    path = path_of(request_transfer(de, "DAN", "FR"))
    for date in ["2027-01-07", "2027-02-29", "2027-3-1", "2027-03-01T00:00:00Z", "0000-01-01", ""] {
      expect bad_field(set_start(de, path, date)) == "start_date"
      expect bad_field(request_transfer_on(de, "ADA", "FR", date)) == "start_date"
    }

    expect de.put("{path}/start-date", `{"start_date":null}`).status() == 400
    expect set_start(de, path, "9999-12-31").text_at("start_date") == "9999-12-31"
  })
}

test "nobody moves at a sign-off before the start date" {
  in_january((de, fr) => {
    _ = hire(de, "DAN", plain_details)
    path = path_of(request_transfer_on(de, "DAN", "FR", "2027-01-09"))
    for side in [de, fr, de] { expect sign(side, path).text_at("state") == "open" }

    // Neither side has agreed to move him sooner.
    expect de.delete("{path}/start-date").json_at("sign_offs") == `{}`
    expect sign(de, path).text_at("state") == "open"
  })
}

// ## A country's own changes

test "a country that postpones a transfer isn't held to its earlier sign-off" {
  in_january((de, fr) => {
    _ = hire(de, "ADA", plain_details)
    path = path_of(request_transfer(de, "ADA", "FR"))
    _ = (sign(de, path), set_start(de, path, "2027-03-01"))
    expect fr.delete("{path}/start-date").json_at("sign_offs") == `{}`

    signed = sign(fr, path)
    expect signed.text_at("state") == "open" and signers(signed) == ["destination"]
    expect sign(de, path).text_at("effective_date") == "2027-01-08"
  })
}

test "undoing a change brings back the other country's sign-off, and not the changer's" {
  with_server(() => {
    go_to("01-08")
    Scene { de, fr, path: ben, .. } = open_with(`{"AUTO":400}`)
    _ = fr.put("/mappings/DE", `{"allowances":{"AUTO":{"to":"VOIT","rate":1}}}`)
    bea = hire_and_open(de, "BEA", details_with(allowances: `{"AUTO":400}`))
    for path in [ben, bea] { expect signers(sign(de, path)) == ["source"] }

    _ = (drop_allowance(de, ben, "AUTO"), fr.delete("{ben}/allowances/AUTO"))
    expect sign(fr, ben).text_at("state") == "open"

    _ = set_start(fr, bea, "2027-03-01")
    expect signers(fr.delete("{bea}/start-date")) == ["source"]
    expect sign(fr, bea).text_at("state") == "completed"
  })
}

test "undoing a decision withdraws the undoer's sign-off, even if the allowance has left the file" {
  with_fields(`{}`, `{}`, (de, fr) => {
    _ = hire(de, "ADA", details_with(allowances: `{"AUTO":400}`))
    path = path_of(request_transfer_on(de, "ADA", "FR", "2027-02-01"))
    _ = (drop_allowance(de, path, "AUTO"), edit_file(de, "ADA", empty_file), sign(de, path))
    expect sign(fr, path).json_at("scheduled") == "true"
    versions = [de, fr].map(side => side.get(path).text_at("version"))

    undone = de.delete("{path}/allowances/AUTO")
    expect [de, fr].map(side => side.get(path).text_at("version")) == versions
    expect signers(undone) == ["destination"] and undone.json_at("scheduled") == "false"

    expect sign(de, path).json_at("scheduled") == "true"
    expect de.delete("{path}/allowances/AUTO").json_at("scheduled") == "true"
  })
}

test "changing a choice only lapses the destination's sign-off, which comes back with the value" {
  with_fields(`{}`, `{"nir":{"sharing":"local"}}`, (de, fr) => {
    path = hire_and_open(de, "EVA", empty_file)
    _ = (supply(fr, path, "nir", "1"), sign(fr, path))
    expect signers(supply(fr, path, "nir", "2")) == []
    expect signers(supply(fr, path, "nir", "1")) == ["destination"]
    expect sign(de, path).text_at("state") == "completed"
  })
}

// Something that either side can set, with each of its states. None removes it.
data Setting { route: Text, states: List<Text?> }

const settings: List<Setting> = [
  Setting {
    route: "start-date",
    states: [none, `{"start_date":"2027-04-01"}`, `{"start_date":"2027-05-01"}`],
  },
  Setting {
    route: "allowances/ESSEN",
    states: [
      none,
      `{"action":"drop"}`,
      `{"action":"replace","to":"REPAS","amount":1}`,
      `{"action":"replace","to":"REPAS","amount":2}`,
    ],
  },
]

// Returns false if it's refused, as the source's replacement is.
fn Setting.send(self, by: TestClient, path: Str, state: Text?) -> Bool {
  target = "{path}/{@route}"
  reply = if state is some(body) { by.put(target, body) } else { by.delete(target) }
  expect reply.status() is 200 | 403
  reply.status() == 200
}

test "a sign-off outlasts a change that's undone just if its country took no part in either" {
  set_time_limit(5m)
  (setting, signer, changer, undoer) = (each(settings), each(0..2), each(0..2), each(0..2))
  in_january((de, fr) => {
    sides = [de, fr]
    _ = hire(de, "ADA", plain_details)
    for first in setting.states {
      for second in setting.states {
        path = path_of(request_transfer(de, "ADA", "FR"))
        if setting.send(sides[undoer], path, first) {
          expect signers(sign(sides[signer], path)).size == 1
          is_changed = setting.send(sides[changer], path, second) and second != first
          if is_changed { _ = setting.send(sides[undoer], path, first) }
          took_part = is_changed and (signer == changer or signer == undoer)
          expect signers(de.get(path)).is_empty() == took_part
        }

        _ = de.post("{path}/cancel", "")
      }
    }
  })
}
