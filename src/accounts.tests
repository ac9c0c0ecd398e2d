import server/scenarios { anonymous }
import ./helpers {
  add_country, add_headquarters, admin, bad_field, refusal, with_server, with_token,
}

with scenarios

test "a token stops working once it's replaced or revoked" {
  with_server(() => {
    first = add_country("DE", "dora")
    expect first.get("/countries").text_at("items.0.code") == "DE"
    expect anonymous().get("/countries").status() == 401

    second = with_token("dora", admin().post("/accounts/dora/token", "").text_at("token"))
    expect first.get("/countries").status() == 401 and second.get("/countries").status() == 200

    expect admin().delete("/accounts/dora/token").status() == 204
    expect second.get("/countries").status() == 401
  })
}

test "neither headquarters nor another country can get a coordinator's token" {
  with_server(() => {
    _ = add_country("DE", "dora")
    for other in [add_headquarters(), add_country("FR", "fred")] {
      expect other.post("/accounts/dora/token", "").status() == 403
      expect other.delete("/accounts/dora/token").status() == 403
      expect other.post("/accounts", `{"name":"x","role":"coordinator","country":"DE"}`).status()
        == 403
    }
  })
}

test "an account needs a free name, and a country just if it's a coordinator's" {
  with_server(() => {
    _ = add_country("DE", "dora")
    for (body, field) in [
      (`{"name":"x","role":"coordinator"}`, "country"),
      (`{"name":"x","role":"coordinator","country":"FR"}`, "country"),
      (`{"name":"x","role":"headquarters","country":"DE"}`, "country"),
      (`{"name":"x","role":"admin"}`, "role"),
    ] {
      expect bad_field(admin().post("/accounts", body)) == field
    }

    taken = admin().post("/accounts", `{"name":"admin","role":"headquarters"}`)
    expect refusal(taken) == "409 name_taken"
    expect admin().post("/accounts/admin/token", "").status() == 404
  })
}
