import tasks
import server/scenarios { TestClient }
import ./helpers {
  bad_field, edit_file, empty_file, hire, hire_as, in_january, move_now, plain_details, plain_rules,
  refusal, set_up, with_server,
}
import ./samples { french_details, german_details, german_rules }

with scenarios

test "a hire gets the next local number, and a file that meets the rulebook" {
  with_server(() => {
    (de, _) = set_up()
    expect hire(de, "W1").text_at("local_number") == "DE-0001"
    unfit = german_details.replace("86095742719", "8")
    expect bad_field(hire(de, "W2", unfit)) == "details.fields.steuer_id"
    expect hire(de, "W2").text_at("local_number") == "DE-0002"

    expect bad_field(edit_file(de, "W1", unfit)) == "details.fields.steuer_id"
    expect edit_file(de, "W1", german_details.replace("400", "450")).status() == 200
    file = de.get("/files/W1")
    expect file.json_at("details.allowances.AUTO") == "450.00"
    expect file.text_at("local_number") == "DE-0001" and file.text_at("standing") == "home"
    expect de.get("/files?local_number=DE-0002").text_at("items.0.worker") == "W2"
    expect de.get("/files?standing=former").int_at("items.size") == 0
  })
}

test "a value is saved just if each character is in its symbol's range" {
  with_server(() => {
    (de, _) = set_up()
    _ = (hire(de, "W1"), de.put("/rulebook", german_rules.replace("###########", "#@*")))
    for value in ["0A0", "9Z9", "0AA", "9ZZ"] {
      saved = edit_file(de, "W1", german_details.replace("86095742719", value))
      expect saved.text_at("details.fields.steuer_id") == value
    }

    for value in ["0Aa", "0A-", "0A/", "0A:", "0A@", "0A[", "0@0", "0[0", "/A0", ":A0"] {
      refused = edit_file(de, "W1", german_details.replace("86095742719", value))
      expect bad_field(refused) == "details.fields.steuer_id"
    }
  })
}

test "another country can't see, change or hire a worker" {
  with_server(() => {
    (de, fr) = set_up()
    _ = hire(de, "W1")
    expect fr.get("/files/W1").status() == 404 and fr.get("/files").int_at("items.size") == 0
    expect edit_file(fr, "W1", french_details).status() == 404
    expect refusal(hire(fr, "W1", french_details)) == "409 worker_exists"
  })
}

test "a new format skips the numbers that are taken, and a full one refuses a hire" {
  with_server(() => {
    (de, _) = set_up()
    _ = de.put("/rulebook", german_rules.replace("DE-####", "#0"))
    for n in 1..=9 { expect hire(de, "W{n}").text_at("local_number") == "{n}0" }
    expect refusal(hire(de, "W10")) == "409 out_of_numbers"

    _ = de.put("/rulebook", german_rules.replace("DE-####", "##"))
    for n in 1..=9 { expect hire(de, "X{n}").text_at("local_number") == "0{n}" }
    expect hire(de, "W10").text_at("local_number") == "11"
  })
}

test "hires at the same time get different numbers, and a worker gets one home" {
  with_server(() => {
    (de, fr) = set_up()
    issued = tasks.map_index(4, i => hire(de, "W{i}").text_at("local_number"))
    expect Set.of(issued).size == 4

    statuses = tasks.map_index(2, i => {
      reply = if i == 0 { hire(de, "X") } else { hire(fr, "X", french_details) }
      reply.status()
    })

    expect statuses.sorted() == [201, 409]
  })
}

// ## Entering a number

fn found_by(country: TestClient, number: Str) -> List<Text> {
  page = country.get("/files?local_number={number}")
  List.filled_by(page.int_at("items.size"), at => page.text_at("items.{at}.worker"))
}

test "a hire takes the number that's entered, and the count stays" {
  in_january((de, _) => {
    ada = hire_as(de, "ADA", "DE-417")
    expect ada.status() == 201 and ada.text_at("local_number") == "DE-417"
    expect hire(de, "BEN", plain_details).text_at("local_number") == "DE-001"
    expect found_by(de, "DE-417") == ["ADA"]
  })
}

test "a hire whose number doesn't fit the format is refused" {
  in_january((de, _) => {
    for number in ["DE-41", "DE-4170", "de-417", "DE-41A", "F417", "", "DE-###", "DE-41\0"] {
      expect bad_field(hire_as(de, "CLEO", number)) == "local_number"
    }

    expect de.get("/files/CLEO").status() == 404
    expect hire(de, "CLEO", plain_details).text_at("local_number") == "DE-001"
  })
}

test "a number has to be a string, and null is the same as none" {
  in_january((_, fr) => {
    _ = fr.put("/rulebook", plain_rules("###"))
    new = `{"worker":"W1","name":"Ada","local_number":417,"details":{"fields":{},"allowances":{}}}`
    expect bad_field(fr.post("/files", new)) == "local_number"
    expect fr.post("/files", new.replace("417", "null")).text_at("local_number") == "001"
  })
}

test "a hire can't take the number of anyone who has worked in the country" {
  in_january((de, fr) => {
    _ = (hire_as(de, "ADA", "DE-417"), hire(de, "BEN", plain_details))
    _ = move_now(de, fr, "BEN", "FR")
    for number in ["DE-417", "DE-001"] {
      expect refusal(hire_as(de, "CLEO", number)) == "409 number_taken"
    }

    for number in ["DE-417", "DE-001", "DE-002"] {
      expect refusal(hire_as(de, "ADA", number)) == "409 worker_exists"
    }

    expect hire(de, "CLEO", plain_details).text_at("local_number") == "DE-002"

    // Another country's numbers make no difference.
    _ = fr.put("/rulebook", plain_rules("DE-###"))
    expect hire_as(fr, "DAN", "DE-417", empty_file).status() == 201
  })
}
