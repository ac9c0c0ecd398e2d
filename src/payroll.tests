import server/scenarios
import ./helpers {
  add_destination, add_headquarters, admin, bad_field, edit_file, go_to, hire, hire_and_schedule,
  in_january, move_now, paid, plain_details,
}

with scenarios

test "the list assumes that a scheduled transfer will complete, for as long as it's scheduled" {
  is_canceled = each(true, false)
  in_january((de, fr) => {
    path = hire_and_schedule(de, fr, "BEN", "2027-02-15")
    expect paid(de, "2027-01-01", "2027-01-31") == ["BEN DE-001 2027-01-08 2027-01-31 24"]
    expect paid(de, "2027-02-01", "2027-02-28") == ["BEN DE-001 2027-02-01 2027-02-14 14"]
    expect fr.get("/payroll?from=2027-02-01&to=2027-02-28").body
      == `{"items":[{"worker":"BEN","name":"Ada","first_day":"2027-02-15","last_day":"2027-02-28","days":14}]}`
    expect paid(de, "2027-02-15", "2027-02-15").is_empty()
    expect paid(fr, "2027-02-15", "2027-02-15") == ["BEN - 2027-02-15 2027-02-15 1"]

    _ = if is_canceled {
      fr.post("{path}/cancel", "")
    } else {
      edit_file(de, "BEN", plain_details.replace("100", "120"))
    }

    expect paid(de, "2027-02-01", "2027-02-28") == ["BEN DE-001 2027-02-01 2027-02-28 28"]
    expect paid(fr, "2027-02-01", "2027-02-28").is_empty()
  })
}

test "there's an item for each run of days, and a return on the same day is no break" {
  in_january((de, fr) => {
    _ = hire(de, "GUS", plain_details)
    for (there, back) in [("01-10", "01-20"), ("01-25", "01-25")] {
      go_to(there)
      _ = move_now(de, fr, "GUS", "FR")
      go_to(back, "08:00:00")  // On the 25th, that sets the clock back.
      _ = move_now(fr, de, "GUS", "DE")
    }

    expect paid(de, "2027-01-01", "2027-01-31")
      == ["GUS DE-001 2027-01-08 2027-01-09 2", "GUS DE-001 2027-01-20 2027-01-31 12"]
    expect paid(fr, "2027-01-01", "2027-01-31") == ["GUS F001 2027-01-10 2027-01-19 10"]

    by_ones = "/payroll?from=2027-01-01&to=2027-01-31&limit=1"
    first = de.get(by_ones)
    second = de.get("{by_ones}&after={first.text_at("next")}")
    expect first.int_at("items.size") == 1 and first.int_at("items.0.days") == 2
    expect second.int_at("items.0.days") == 12 and not second.contains("next")
  })
}

test "a country that a worker passes through within a day pays nothing" {
  in_january((de, fr) => {
    italy = add_destination("IT", "A#")
    _ = hire(de, "ADA", `{"fields":{},"allowances":{}}`)
    _ = (move_now(de, fr, "ADA", "FR"), move_now(fr, italy, "ADA", "IT"))
    for country in [de, fr] { expect paid(country, "0000-01-01", "9999-12-31").is_empty() }
    expect paid(italy, "0000-01-01", "9999-12-31") == ["ADA A1 2027-01-08 9999-12-31 2912071"]
    expect paid(italy, "0000-01-01", "0000-02-29").is_empty()
  })
}

test "only a coordinator gets the list, and only for a period that makes sense" {
  in_january((de, _) => {
    january = "/payroll?from=2027-01-01&to=2027-01-31"
    for outsider in [add_headquarters(), admin()] { expect outsider.get(january).status() == 403 }
    expect bad_field(de.get("/payroll?from=2027-01-01")) == "to"
    expect bad_field(de.get("/payroll?from=2027-02-01&to=2027-02-29")) == "to"
    expect bad_field(de.get("/payroll?from=2027-1-1&to=2027-01-31")) == "from"
    expect bad_field(de.get("/payroll?from=2027-02-01&to=2027-01-31")) == "from"
    for paging in ["limit=0", "limit=101", "after=GUS", "after=%00.2027-01-01"] {
      expect de.get("{january}&{paging}").status() == 400
    }
  })
}
