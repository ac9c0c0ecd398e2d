import server/scenarios { day, move_clock }
import ./helpers {
  add_headquarters, admin, drop_allowance, hire, open_sample_transfer, ready_sample_transfer,
  request_transfer, sign, supply, with_server, go_to, in_january, hire_and_schedule, plain_details,
}
import ./samples { french_details, french_rules }

with scenarios

test "a transfer is stalled after a week in which nobody has moved it along" {
  with_server(() => {
    (de, fr, path) = open_sample_transfer()
    hq = add_headquarters()
    move_clock(day * 7 - 1m)
    expect hq.get("/stalled-transfers").int_at("items.size") == 0
    move_clock(2m)
    blocked = hq.get("/stalled-transfers")
    expect blocked.json_at("items.0.blockers")
      == `{"missing_fields":1,"unfit_fields":0,"allowances":1,"out_of_numbers":false}`
    expect blocked.json_at("items.0.waiting_for") == `["FR"]`
    for private in ["example.com", "katholisch", "AUTO", "120.50", "nir"] {
      expect not blocked.contains(private)
    }

    _ = supply(fr, path, "nir", "2 85 12 2A 118")
    _ = drop_allowance(de, path, "AUTO")
    expect hq.get("/stalled-transfers").int_at("items.size") == 0
    expect hq.get("/stalled-transfers?days=0").json_at("items.0.waiting_for") == `["DE","FR"]`

    // Repeating a step doesn't hide it.
    _ = sign(fr, path)
    move_clock(day * 8)
    _ = sign(fr, path)
    _ = drop_allowance(de, path, "AUTO")
    expect hq.get("/stalled-transfers").json_at("items.0.waiting_for") == `["DE"]`

    _ = sign(de, path)
    expect hq.get("/stalled-transfers?days=0").int_at("items.size") == 0
  })
}

test "a transfer waits for a destination that has run out of numbers, even if it has signed" {
  with_server(() => {
    (de, fr, path) = ready_sample_transfer()
    hq = add_headquarters()
    _ = (fr.put("/rulebook", french_rules.replace("F###", "F#")), sign(fr, path))
    for n in 1..=9 { expect hire(fr, "F{n}", french_details).status() == 201 }

    stalled = hq.get("/stalled-transfers?days=0")
    expect stalled.json_at("items.0.waiting_for") == `["FR"]`
    expect stalled.json_at("items.0.blockers.out_of_numbers") == "true"
    for side in [de, fr] {
      expect side.get(path).json_at("blockers.out_of_numbers") == "true"
    }

    _ = fr.put("/rulebook", french_rules)
    expect hq.get("/stalled-transfers?days=0").json_at("items.0.waiting_for") == `["DE"]`
    expect sign(de, path).text_at("state") == "completed"
  })
}

test "the list of stalled transfers is paged, and is all that headquarters sees" {
  with_server(() => {
    (de, _, path) = open_sample_transfer()
    _ = hire(de, "W2")
    _ = request_transfer(de, "W2", "FR")
    hq = add_headquarters()
    first = hq.get("/stalled-transfers?days=0&limit=1")
    second = hq.get("/stalled-transfers?days=0&after={first.text_at("next")}")
    expect first.text_at("items.0.worker") == "W1" and second.text_at("items.0.worker") == "W2"

    for other in [de, admin()] { expect other.get("/stalled-transfers").status() == 403 }
    for outsider in [hq, admin()] {
      expect outsider.get(path).status() == 403 and outsider.get("/files/W1").status() == 403
    }
  })
}

test "scheduled transfers leave no gaps in the stalled list, and aren't overdue after their date" {
  in_january((de, fr) => {
    hq = add_headquarters()
    for n in 0..8 {
      if n is 2 | 4 | 5 {
        _ = (hire(de, "W{n}", plain_details), request_transfer(de, "W{n}", "FR"))
      } else {
        _ = hire_and_schedule(de, fr, "W{n}", "2027-02-01")
      }
    }

    for date in ["01-31", "02-02"] {
      go_to(date)
      first = hq.get("/stalled-transfers?limit=2")
      expect first.text_at("items.0.worker") == "W2" and first.text_at("items.1.worker") == "W4"
      expect first.json_at("items.0.overdue") == "false" and not first.contains("start_date")
      last = hq.get("/stalled-transfers?limit=1&after={first.text_at("next")}")
      expect last.text_at("items.0.worker") == "W5" and not last.contains("next")
    }
  })
}
