import server/scenarios { anonymous }
import ./helpers { admin, bad_field, refusal, with_server }

with scenarios

test "the admin adds each country once" {
  with_server(() => {
    germany = `{"code":"DE","name":"Germany"}`
    expect anonymous().post("/countries", germany).status() == 401
    expect helpers.add_country("FR", "fred").post("/countries", germany).status() == 403
    expect admin().post("/countries", germany).status() == 201
    expect refusal(admin().post("/countries", germany)) == "409 country_exists"
    expect bad_field(admin().post("/countries", `{"code":"de","name":"Germany"}`)) == "code"
  })
}
