import json
import server/scenarios { kill, start }
import ./helpers {
  add_coordinator, add_headquarters, add_italy, agree_on, correct, drop_allowance, edit_file,
  empty_file, go_to, hire, hire_and_schedule, in_january, move_now, paid, path_of, plain_details,
  plain_rules, refusal, request_transfer_on, rules_with, set_start, sign, with_fields,
}

with scenarios

test "a scheduled transfer completes as its date begins, even if the service is down" {
  is_down = each(false, true)
  in_january((de, fr) => {
    path = hire_and_schedule(de, fr, "ADA", "2027-03-01")
    hq = add_headquarters()
    for date in ["01-08", "02-28"] {
      go_to(date, "23:59:00")
      expect de.get(path).text_at("state") == "open" and de.get(path).json_at("scheduled") == "true"
      expect fr.get("/transfers").json_at("items.0.scheduled") == "true"
      expect de.get("/files/ADA").text_at("standing") == "home"
      expect fr.get("/files/ADA").status() == 404
      expect hq.get("/stalled-transfers?days=0").int_at("items.size") == 0
    }

    if is_down { kill() }
    go_to("03-03")
    if is_down { start([]) }
    expect refusal(edit_file(de, "ADA", plain_details)) == "409 not_home"
    for (reply, at) in [(de.get(path), ""), (fr.get("/transfers"), "items.0.")] {
      expect reply.text_at("{at}state") == "completed" and not reply.contains("scheduled")
      expect reply.text_at("{at}effective_date") == "2027-03-01"
    }

    expect fr.get("/files/ADA").text_at("local_number") == "F001"
  })
}

test "a transfer whose sign-offs have lapsed misses its date, and isn't backdated" {
  in_january((de, fr) => {
    path = hire_and_schedule(de, fr, "CLEO", "2027-02-01")
    go_to("01-20")
    expect edit_file(de, "CLEO", plain_details.replace("keine", "katholisch")).status() == 200
    expect fr.get(path).json_at("scheduled") == "true"

    go_to("01-30")
    _ = edit_file(de, "CLEO", plain_details.replace("100", "120"))
    expect de.get(path).json_at("sign_offs") == `{}`
      and de.get(path).json_at("scheduled") == "false"
    expect de.get("/transfers").json_at("items.0.scheduled") == "false"
    _ = sign(de, path)

    hq = add_headquarters()
    go_to("02-01")
    expect hq.get("/stalled-transfers").int_at("items.size") == 0
    expect hq.get("/stalled-transfers?days=0").json_at("items.0.overdue") == "false"
    go_to("02-02")
    for query in ["", "?days=36500"] {
      stalled = hq.get("/stalled-transfers{query}")
      expect stalled.text_at("items.0.start_date") == "2027-02-01"
      expect stalled.json_at("items.0.overdue") == "true"
      expect stalled.json_at("items.0.waiting_for") == `["FR"]`
    }

    go_to("02-03")
    completed = sign(fr, path)
    expect completed.text_at("start_date") == "2027-02-01"
    expect completed.text_at("effective_date") == "2027-02-03"
    expect fr.get("/files/CLEO").json_at("details.allowances") == `{"REPAS":120.00}`
    expect paid(de, "2027-02-01", "2027-02-28") == ["CLEO DE-001 2027-02-01 2027-02-02 2"]
    expect paid(fr, "2027-02-01", "2027-02-28") == ["CLEO F001 2027-02-03 2027-02-28 26"]
  })
}

test "the last number goes to the transfer that was opened first, and the other stays open" {
  in_january((de, _) => {
    italy = add_italy("A#")
    for n in 1..=8 { _ = hire(italy, "W{n}", empty_file) }
    _ = hire(de, "EVA", plain_details)
    eva = path_of(request_transfer_on(de, "EVA", "IT", "2027-02-01"))
    finn = hire_and_schedule(de, italy, "FINN", "2027-02-01", to: "IT")
    _ = (sign(de, eva), sign(italy, eva))

    go_to("02-01")
    expect refusal(hire(italy, "W9", empty_file)) == "409 out_of_numbers"
    expect italy.get("/files/EVA").text_at("local_number") == "A9"
    expect de.get(finn).json_at("blockers.out_of_numbers") == "true"

    go_to("02-02")
    _ = italy.put("/rulebook", plain_rules("A##"))
    missed = de.get(finn)
    expect missed.text_at("sign_offs.source.by") == "dora"
    expect missed.text_at("sign_offs.destination.by") == "ines"
    expect missed.text_at("state") == "open" and missed.json_at("scheduled") == "false"
    expect add_headquarters().get("/stalled-transfers").json_at("items.0.waiting_for")
      == `["DE","IT"]`
    expect sign(de, finn).text_at("effective_date") == "2027-02-02"
    expect italy.get("/files/FINN").text_at("local_number") == "A10"
  })
}

test "a correction that takes the last number unschedules an arrival, until the format is widened" {
  with_fields(`{}`, `{}`, (de, fr) => {
    for n in 1..=8 {
      expect hire(fr, "W{n}", empty_file).text_at("local_number") == "F{n}"
    }

    _ = hire(de, "GUS", empty_file)
    path = agree_on(de, fr, "GUS", "2027-02-01")

    expect correct(fr, "W8", "F9", empty_file).status() == 200
    expect de.get(path).json_at("blockers.out_of_numbers") == "true"
    expect de.get(path).json_at("scheduled") == "false"
    expect paid(de, "2027-02-01", "2027-02-28") == ["GUS D1 2027-02-01 2027-02-28 28"]
    expect not paid(fr, "2027-02-01", "2027-02-28").any(item => item.starts_with("GUS"))

    _ = fr.put("/rulebook", rules_with("F##"))
    expect de.get(path).json_at("scheduled") == "true"
    go_to("02-01")
    expect fr.get("/files/GUS").text_at("local_number") == "F09"
  })
}

test "after days without a request, first arrivals still take their numbers by start date" {
  in_january((de, fr) => {
    for n, date in ["02-03", "02-01", "02-05", "02-02", "02-01"] {
      _ = hire_and_schedule(de, fr, "W{n}", "2027-{date}")
    }

    go_to("02-04")
    for n, worker in ["W1", "W4", "W3", "W0"] {
      expect fr.get("/files/{worker}").text_at("local_number") == "F00{n + 1}"
    }

    expect fr.get("/files/W2").status() == 404
  })
}

test "a rulebook that comes after midnight is too late to stop a transfer" {
  in_january((de, fr) => {
    _ = hire(de, "HANA", plain_details)
    _ = (move_now(de, fr, "HANA", "FR"), move_now(fr, de, "HANA", "DE"))
    path = agree_on(de, fr, "HANA", "2027-02-01")
    signed = fr.get(path).json_at("incoming.new_file")
    expect paid(fr, "2027-02-01", "2027-02-28") == ["HANA F001 2027-02-01 2027-02-28 28"]

    go_to("02-01", "00:00:00")
    stricter = plain_rules("F###", `{"nir":{"sharing":"local","required":true}}`)
    expect fr.put("/rulebook", stricter).status() == 200
    expect fr.get(path).text_at("state") == "completed"
    expect fr.get("/files/HANA").json_at("details") == signed
  })
}

test "a change is too late to stop a transfer if its body arrives after midnight" {
  change = each("rulebook", "mapping", "file", "cancel", "date", "drop")
  in_january((de, fr) => {
    path = hire_and_schedule(de, fr, "ADA", "2027-02-01")
    go_to("01-31", "23:59:58")
    (slow_de, slow_fr) = (de.with_slow_body(5s), fr.with_slow_body(5s))
    match change {
      "rulebook" =>
        expect slow_fr.put("/rulebook", plain_rules("#").replace("REPAS", "X")).status() == 200
      "mapping" => expect slow_fr.put("/mappings/DE", `{"allowances":{}}`).status() == 200
      "file" => expect refusal(edit_file(slow_de, "ADA", plain_details.replace("100", "1")))
        == "409 not_home"
      "cancel" => expect refusal(slow_de.post("{path}/cancel", `{        }`)) == "409 not_open"
      "date" => expect refusal(set_start(slow_de, path, "2027-03-01")) == "409 not_open"
      else => expect refusal(drop_allowance(slow_de, path, "ESSEN")) == "409 not_open"
    }

    expect fr.get(path).text_at("effective_date") == "2027-02-01"
  })
}

test "undoing a change on the day doesn't complete a transfer that has missed its moment" {
  (changes_date, is_by_source) = (each(false, true), each(false, true))
  in_january((de, fr) => {
    path = hire_and_schedule(de, fr, "ADA", "2027-02-01")
    _ = if changes_date {
      set_start(fr, path, "2027-02-02")
    } else {
      edit_file(de, "ADA", plain_details.replace("100", "120"))
    }

    go_to("02-01")
    _ = (set_start(fr, path, "2027-02-01"), edit_file(de, "ADA", plain_details))
    go_to("02-03")
    expect de.get(path).json_at("scheduled") == "false"

    // By changing the date, France has withdrawn its own sign-off.
    if changes_date and is_by_source {
      expect sign(de, path).text_at("state") == "open"
      expect sign(fr, path).text_at("effective_date") == "2027-02-03"
      return
    }

    expect sign(if is_by_source { de } else { fr }, path).text_at("effective_date") == "2027-02-03"
  })
}

test "a transfer that has missed its moment can be scheduled again" {
  in_january((de, fr) => {
    path = hire_and_schedule(de, fr, "ADA", "2027-02-01")
    _ = edit_file(de, "ADA", plain_details.replace("100", "120"))
    go_to("02-02")
    _ = (set_start(fr, path, "2027-03-01"), sign(de, path), sign(fr, path))
    go_to("03-02")
    expect de.get(path).text_at("effective_date") == "2027-03-01"
  })
}

test "a scheduled transfer that's canceled moves nobody" {
  in_january((de, fr) => {
    path = hire_and_schedule(de, fr, "ADA", "2027-02-01")
    expect not fr.post("{path}/cancel", "").contains("scheduled")
    go_to("02-01")
    expect de.get(path).text_at("state") == "canceled" and fr.get("/files/ADA").status() == 404
  })
}

test "an empty optional field or a repeated drop doesn't cost a worker their start date" {
  is_required = each(false, true)
  in_january((de, fr) => {
    _ = hire(de, "CLEO", plain_details)
    path = path_of(request_transfer_on(de, "CLEO", "FR", "2027-02-01"))
    _ = (drop_allowance(fr, path, "ESSEN"), sign(de, path), sign(fr, path))
    (leaving, version) = (de.get(path).body, fr.get(path).text_at("version"))

    nickname = json.object().put("sharing", "shareable").put("required", is_required)
    rules = plain_rules("F###", json.object().object("nickname", nickname).finish())
    expect fr.put("/rulebook", rules).status() == 200
    if is_required {
      expect de.get(path).json_at("blockers.missing_fields") == `["nickname"]`
      expect de.get(path).json_at("scheduled") == "false"
      return
    }

    colleague = add_coordinator("FR", "fanny")
    for step in 0..4 {
      reply = match step {
        0 => fr.get(path)
        1 => drop_allowance(colleague, path, "ESSEN")
        2 => drop_allowance(de, path, "ESSEN")
        else => set_start(de, path, "2027-02-01")
      }

      expect reply.json_at("scheduled") == "true"
      expect de.get(path).body == leaving and fr.get(path).text_at("version") == version
      expect fr.get(path).text_at("incoming.allowances.ESSEN.by") == "fred"
    }

    go_to("02-01")
    expect fr.get(path).text_at("effective_date") == "2027-02-01"
  })
}
