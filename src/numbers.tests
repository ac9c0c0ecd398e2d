import json
import server/scenarios { TestClient }
import ./helpers { add_country, hire, path_of, refusal, request_transfer, sign, with_server }

with scenarios

const empty_file: Str = `{"fields":{},"allowances":{}}`

fn set_format(country: TestClient, format: Str) {
  rules = json.object().put("number_format", format).raw("fields", `{}`).raw("allowances", `{}`)
  expect country.put("/rulebook", rules.finish()).status() == 200
}

fn country_with_format(code: Str, format: Str) -> TestClient {
  country = add_country(code, code.lower_ascii())
  set_format(country, format)
  country
}

// Returns the worker's number, or the refusal.
fn hired(country: TestClient, worker: Str) -> Text {
  reply = hire(country, worker, empty_file)
  if reply.status() == 201 { reply.text_at("local_number") } else { refusal(reply) }
}

// Both sides sign. Returns the worker's number at the destination.
fn moved(source: TestClient, destination: TestClient, path: Str) -> Text {
  _ = sign(source, path)
  transfer = sign(destination, path)
  expect transfer.text_at("state") == "completed"
  destination.get("/files/{transfer.text_at("worker")}").text_at("local_number")
}

test "each series of formats has a count of its own" {
  with_server(() => {
    jp = country_with_format("JP", "2027-#")
    for n in 1..=9 { expect hired(jp, "W{n}") == "2027-{n}" }

    steps: List<(Text, Text)> = [
      ("2028-#", "2028-1"),
      ("2028-##", "2028-02"),
      ("2027-#", "409 out_of_numbers"),
      ("2027-##", "2027-10"),
      ("2028-0#", "2028-01"),
      ("2028-0#", "2028-03"),
    ]

    for at, (format, number) in steps {
      set_format(jp, format)
      expect hired(jp, "X{at}") == number
    }
  })
}

test "a new series unblocks a first arrival, and a return doesn't use it" {
  with_server(() => {
    (de, italy) = (country_with_format("DE", "#"), country_with_format("IT", "A#"))
    for n in 1..=9 { expect hired(italy, "W{n}") == "A{n}" }
    _ = hired(de, "X")
    path = path_of(request_transfer(de, "X", "IT"))
    for side in [de, italy] {
      expect side.get(path).json_at("blockers.out_of_numbers") == "true"
    }

    set_format(italy, "B#")
    for side in [de, italy] {
      expect side.get(path).json_at("blockers.out_of_numbers") == "false"
    }

    expect moved(de, italy, path) == "B1"

    _ = moved(italy, de, path_of(request_transfer(italy, "W3", "DE")))
    expect moved(de, italy, path_of(request_transfer(de, "W3", "IT"))) == "A3"
    expect hired(italy, "Y") == "B2"
  })
}
