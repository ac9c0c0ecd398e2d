import server/scenarios
import ./helpers { add_country, add_headquarters, admin, bad_field, refusal, with_server }
import ./samples { french_rules, german_rules }

with scenarios

test "each country has its own rulebook" {
  with_server(() => {
    (de, fr) = (add_country("DE", "dora"), add_country("FR", "fred"))
    expect de.put("/rulebook", french_rules).status() == 200
    expect refusal(fr.get("/rulebook")) == "409 no_rulebook"

    expect fr.put("/rulebook", french_rules).status() == 200
    expect de.put("/rulebook", german_rules).status() == 200
    expect de.get("/rulebook").text_at("number_format") == "DE-####"
    expect fr.get("/rulebook").text_at("number_format") == "F###"

    expect bad_field(de.put("/rulebook", german_rules.replace("DE-####", "DE"))) == "number_format"
    for other in [admin(), add_headquarters()] {
      expect other.get("/rulebook").status() == 403
      expect other.put("/rulebook", german_rules).status() == 403
    }
  })
}
