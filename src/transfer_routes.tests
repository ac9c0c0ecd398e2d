import tasks
import server/scenarios
import ./helpers {
  add_country, bad_field, open_sample_transfer, refusal, request_transfer, with_server,
}
import ./samples { german_rules }

with scenarios

test "each side sees its own part of a transfer, and a third country sees none" {
  with_server(() => {
    (de, fr, path) = open_sample_transfer()
    (leaving, arriving) = (de.get(path), fr.get(path))
    expect arriving.text_at("incoming.new_file.fields.situation") == "marié"
    expect arriving.json_at("blockers")
      == `{"missing_fields":["nir"],"unfit_fields":[],"allowances":["AUTO"],"out_of_numbers":false}`
    expect not arriving.contains("steuer_id") and not arriving.contains("katholisch")
    expect leaving.json_at("outgoing.stays_behind") == `["religion","steuer_id"]`
    expect not leaving.contains("incoming") and not leaving.contains("nir")
    expect fr.get("/transfers?state=open&worker=W1").int_at("items.size") == 1

    jp = add_country("JP", "jun")
    expect jp.get(path).status() == 404 and jp.post("{path}/cancel", "").status() == 404
    expect jp.get("/transfers").int_at("items.size") == 0
  })
}

test "a field that's marked local during a transfer is taken out of it" {
  with_server(() => {
    (de, fr, path) = open_sample_transfer()
    expect fr.get(path).contains("ada@example.com")
    _ = de.put("/rulebook", german_rules.replace("shareable", "local"))
    expect not fr.get(path).contains("ada@example.com") and not fr.get(path).contains("marié")
  })
}

test "only the home country opens a transfer, and only one at a time" {
  with_server(() => {
    (de, fr, path) = open_sample_transfer()
    _ = add_country("JP", "jun")
    expect request_transfer(fr, "W1", "DE").status() == 404
    for country in ["DE", "JP", "XX"] {
      expect bad_field(request_transfer(de, "W1", country)) == "destination"
    }

    expect refusal(request_transfer(de, "W1", "FR")) == "409 transfer_open"

    expect fr.post("{path}/cancel", "").text_at("state") == "canceled"
    expect refusal(de.post("{path}/cancel", "")) == "409 not_open"
    expect not fr.get(path).contains("ada@example.com")
    expect tasks.map_index(3, _ => request_transfer(de, "W1", "FR").status()).sorted()
      == [201, 409, 409]
  })
}
