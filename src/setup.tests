import server/scenarios
import ./helpers { add_country, add_headquarters, admin, bad_field, refusal, set_up, with_server }
import ./samples { french_rules, german_rules, german_to_french }

with scenarios

test "each country has its own rulebook" {
  with_server(() => {
    (de, fr) = (add_country("DE", "dora"), add_country("FR", "fred"))
    expect de.put("/rulebook", french_rules).status() == 200
    expect refusal(fr.get("/rulebook")) == "409 no_rulebook"

    expect fr.put("/rulebook", french_rules).status() == 200
    expect de.put("/rulebook", german_rules).status() == 200
    expect de.get("/rulebook").text_at("number_format") == "DE-####"
    expect fr.get("/rulebook").text_at("number_format") == "F###"

    expect bad_field(de.put("/rulebook", german_rules.replace("DE-####", "DE"))) == "number_format"
    for other in [admin(), add_headquarters()] {
      expect other.get("/rulebook").status() == 403
      expect other.put("/rulebook", german_rules).status() == 403
    }
  })
}

test "a catalog doesn't even name a local field" {
  with_server(() => {
    (_, fr) = set_up()
    catalog = fr.get("/countries/DE/catalog")
    expect catalog.json_at("fields") == `{"email":[],"familienstand":["ledig","verheiratet"]}`
    expect catalog.text_at("allowances.AUTO") == "Company car"
    expect fr.get("/countries/JP/catalog").status() == 404
  })
}

test "a mapping can only join the source's catalog to the destination's rulebook" {
  with_server(() => {
    (de, fr) = set_up()
    expect fr.put("/mappings/DE", german_to_french).status() == 200
    for (right, wrong, field) in [
      ("familienstand", "religion", "fields.situation.from"),
      ("situation", "etat", "fields.etat"),
      ("ESSEN", "BOOT", "allowances.BOOT"),
      ("REPAS", "BATEAU", "allowances.ESSEN.to"),
    ] {
      expect bad_field(fr.put("/mappings/DE", german_to_french.replace(right, wrong))) == field
    }

    expect fr.put("/mappings/DE", german_to_french.replace("0.5", "0")).status() == 400
    expect fr.put("/mappings/FR", `{}`).status() == 400
    expect fr.get("/mappings/DE").text_at("allowances.ESSEN.to") == "REPAS"
    expect de.get("/mappings/DE").json_at("allowances") == `{}`
  })
}
