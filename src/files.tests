import tasks
import server/scenarios { TestClient }
import ./helpers {
  add_headquarters, admin, bad_field, correct, edit_file, go_to, hire_and_schedule, paid, path_of,
  request_transfer, sign, empty_file, hire, hire_as, in_january, move_now, plain_details,
  plain_rules, refusal, set_up, with_server,
}
import ./samples { french_details, german_details, german_rules }

with scenarios

test "a hire gets the next local number, and a file that meets the rulebook" {
  with_server(() => {
    (de, _) = set_up()
    expect hire(de, "W1").text_at("local_number") == "DE-0001"
    unfit = german_details.replace("86095742719", "8")
    expect bad_field(hire(de, "W2", unfit)) == "details.fields.steuer_id"
    expect hire(de, "W2").text_at("local_number") == "DE-0002"

    expect bad_field(edit_file(de, "W1", unfit)) == "details.fields.steuer_id"
    expect edit_file(de, "W1", german_details.replace("400", "450")).status() == 200
    file = de.get("/files/W1")
    expect file.json_at("details.allowances.AUTO") == "450.00"
    expect file.text_at("local_number") == "DE-0001" and file.text_at("standing") == "home"
    expect de.get("/files?local_number=DE-0002").text_at("items.0.worker") == "W2"
    expect de.get("/files?standing=former").int_at("items.size") == 0
  })
}

test "a value is saved just if each character is in its symbol's range" {
  with_server(() => {
    (de, _) = set_up()
    _ = (hire(de, "W1"), de.put("/rulebook", german_rules.replace("###########", "#@*")))
    for value in ["0A0", "9Z9", "0AA", "9ZZ"] {
      saved = edit_file(de, "W1", german_details.replace("86095742719", value))
      expect saved.text_at("details.fields.steuer_id") == value
    }

    for value in ["0Aa", "0A-", "0A/", "0A:", "0A@", "0A[", "0@0", "0[0", "/A0", ":A0"] {
      refused = edit_file(de, "W1", german_details.replace("86095742719", value))
      expect bad_field(refused) == "details.fields.steuer_id"
    }
  })
}

test "another country can't see, change or hire a worker" {
  with_server(() => {
    (de, fr) = set_up()
    _ = hire(de, "W1")
    expect fr.get("/files/W1").status() == 404 and fr.get("/files").int_at("items.size") == 0
    expect edit_file(fr, "W1", french_details).status() == 404
    expect refusal(hire(fr, "W1", french_details)) == "409 worker_exists"
  })
}

test "a new format skips the numbers that are taken, and a full one refuses a hire" {
  with_server(() => {
    (de, _) = set_up()
    _ = de.put("/rulebook", german_rules.replace("DE-####", "#0"))
    for n in 1..=9 { expect hire(de, "W{n}").text_at("local_number") == "{n}0" }
    expect refusal(hire(de, "W10")) == "409 out_of_numbers"

    _ = de.put("/rulebook", german_rules.replace("DE-####", "##"))
    for n in 1..=9 { expect hire(de, "X{n}").text_at("local_number") == "0{n}" }
    expect hire(de, "W10").text_at("local_number") == "11"
  })
}

test "hires at the same time get different numbers, and a worker gets one home" {
  with_server(() => {
    (de, fr) = set_up()
    issued = tasks.map_index(4, i => hire(de, "W{i}").text_at("local_number"))
    expect Set.of(issued).size == 4

    statuses = tasks.map_index(2, i => {
      reply = if i == 0 { hire(de, "X") } else { hire(fr, "X", french_details) }
      reply.status()
    })

    expect statuses.sorted() == [201, 409]
  })
}

// ## Entering a number

fn found_by(country: TestClient, number: Str) -> List<Text> {
  page = country.get("/files?local_number={number}")
  List.filled_by(page.int_at("items.size"), at => page.text_at("items.{at}.worker"))
}

test "a hire takes the number that's entered, and the count stays" {
  in_january((de, _) => {
    ada = hire_as(de, "ADA", "DE-417")
    expect ada.status() == 201 and ada.text_at("local_number") == "DE-417"
    expect hire(de, "BEN", plain_details).text_at("local_number") == "DE-001"
    expect found_by(de, "DE-417") == ["ADA"]
  })
}

test "a hire whose number doesn't fit the format is refused" {
  in_january((de, _) => {
    for number in ["DE-41", "DE-4170", "de-417", "DE-41A", "F417", "", "DE-###", "DE-41\0"] {
      expect bad_field(hire_as(de, "CLEO", number)) == "local_number"
    }

    expect de.get("/files/CLEO").status() == 404
    expect hire(de, "CLEO", plain_details).text_at("local_number") == "DE-001"
  })
}

test "a number has to be a string, and null is the same as none" {
  in_january((_, fr) => {
    _ = fr.put("/rulebook", plain_rules("###"))
    numeric = json.object().put("worker", "W1").put("name", "Ada").put("local_number", 417)
    new = numeric.raw("details", empty_file).finish()
    expect bad_field(fr.post("/files", new)) == "local_number"
    expect fr.post("/files", new.replace("417", "null")).text_at("local_number") == "001"
  })
}

test "a hire can't take the number of anyone who has worked in the country" {
  in_january((de, fr) => {
    _ = (hire_as(de, "ADA", "DE-417"), hire(de, "BEN", plain_details))
    _ = move_now(de, fr, "BEN", "FR")
    for number in ["DE-417", "DE-001"] {
      expect refusal(hire_as(de, "CLEO", number)) == "409 number_taken"
    }

    for number in ["DE-417", "DE-001", "DE-002"] {
      expect refusal(hire_as(de, "ADA", number)) == "409 worker_exists"
    }

    expect hire(de, "CLEO", plain_details).text_at("local_number") == "DE-002"

    // Another country's numbers make no difference.
    _ = fr.put("/rulebook", plain_rules("DE-###"))
    expect hire_as(fr, "DAN", "DE-417", empty_file).status() == 201
  })
}

// ## Correcting a number

test "a corrected number replaces the old one, even in a past period" {
  in_january((de, _) => {
    _ = hire_as(de, "DAN", "DE-471")
    go_to("02-03")
    expect correct(de, "DAN", "DE-417").status() == 200
    expect de.get("/files/DAN").text_at("local_number") == "DE-417"
    expect de.get("/files").text_at("items.0.local_number") == "DE-417"
    expect paid(de, "2027-01-01", "2027-01-31") == ["DAN DE-417 2027-01-08 2027-01-31 24"]
    expect found_by(de, "DE-471").is_empty() and found_by(de, "DE-417") == ["DAN"]
    expect edit_file(de, "DAN", plain_details).text_at("local_number") == "DE-417"
    expect hire(de, "BEN", plain_details).text_at("local_number") == "DE-001"
  })
}

test "a correction has to fit the present format, unless it's the number that the file has" {
  in_january((de, _) => {
    expect hire(de, "EVA", plain_details).text_at("local_number") == "DE-001"
    _ = de.put("/rulebook", de.get("/rulebook").body.replace("DE-###", "D####"))
    expect correct(de, "EVA", "DE-001", name: "Eva").status() == 200

    for number in ["DE-005", ""] {
      expect bad_field(correct(de, "EVA", number, name: "Eve")) == "local_number"
    }

    file = de.get("/files/EVA")
    expect file.text_at("local_number") == "DE-001" and file.text_at("name") == "Eva"

    expect correct(de, "EVA", "D0005").status() == 200
    expect bad_field(correct(de, "EVA", "DE-001")) == "local_number"
    expect de.get("/files/EVA").text_at("local_number") == "D0005"
  })
}

test "a correction leaves a transfer scheduled, and it's the number that the worker comes back to" {
  in_january((de, fr) => {
    path = hire_and_schedule(de, fr, "FINN", "2027-02-01")
    views = (de.get(path).body, fr.get(path).body)
    expect correct(fr, "FINN", "F250", empty_file).status() == 404
    expect correct(de, "FINN", "DE-250").status() == 200
    expect (de.get(path).body, fr.get(path).body) == views
    expect de.get(path).json_at("scheduled") == "true"

    go_to("02-01")
    expect refusal(correct(de, "FINN", "DE-251")) == "409 not_home"
    expect fr.get("/files/FINN").text_at("local_number") == "F001"
    expect correct(fr, "FINN", "F250", empty_file).status() == 200
    expect de.get("/files/FINN").text_at("local_number") == "DE-250"

    _ = move_now(fr, de, "FINN", "DE")
    expect de.get("/files/FINN").text_at("local_number") == "DE-250"
    expect fr.get("/files/FINN").text_at("local_number") == "F250"
  })
}

test "a correction doesn't restart a transfer's idle time" {
  in_january((de, _) => {
    (hq, _) = (add_headquarters(), hire(de, "GUS", plain_details))
    _ = sign(de, path_of(request_transfer(de, "GUS", "FR")))
    go_to("01-20")
    stalled = hq.get("/stalled-transfers")
    expect stalled.json_at("items.0.waiting_for") == `["FR"]`
    expect correct(de, "GUS", "DE-250").status() == 200
    expect hq.get("/stalled-transfers").body == stalled.body
  })
}

test "a number that's corrected away goes to nobody else, but its worker can have it back" {
  in_january((de, _) => {
    _ = (hire_as(de, "DAN", "DE-001"), correct(de, "DAN", "DE-417"))
    expect refusal(hire_as(de, "BEN", "DE-001")) == "409 number_taken"
    expect hire(de, "BEN", plain_details).text_at("local_number") == "DE-002"
    expect refusal(correct(de, "BEN", "DE-001")) == "409 number_taken"
    expect correct(de, "DAN", "DE-001").text_at("local_number") == "DE-001"
  })
}

test "nobody but the home country's coordinator can correct a number" {
  in_january((de, fr) => {
    _ = (hire(de, "ADA", plain_details), fr.put("/rulebook", de.get("/rulebook").body))
    expect correct(fr, "ADA", "DE-417").status() == 404
    for outsider in [add_headquarters(), admin()] {
      expect correct(outsider, "ADA", "DE-417").status() == 403
    }

    expect de.get("/files/ADA").text_at("local_number") == "DE-001"
  })
}

test "a refused hire or correction changes no file, and takes no number" {
  in_january((de, _) => {
    _ = (hire_as(de, "ADA", "DE-417"), hire(de, "BEN", plain_details))
    before = (de.get("/files").body, de.get("/files/BEN").body)
    (raised, unfit) = (plain_details.replace("100", "200"), plain_details.replace("ESSEN", "X"))
    expect refusal(correct(de, "BEN", "DE-417", raised, name: "Ben")) == "409 number_taken"
    expect bad_field(correct(de, "BEN", "DE-002", unfit)) == "details.allowances.X"
    expect bad_field(hire_as(de, "CLEO", "DE-002", unfit)) == "details.allowances.X"
    expect (de.get("/files").body, de.get("/files/BEN").body) == before
    expect hire(de, "DAN", plain_details).text_at("local_number") == "DE-002"
  })
}
