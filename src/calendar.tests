import tasks
import server/scenarios { move_clock, set_peer, wait }
import server/test_db
import ./helpers {
  edit_file, empty_file, go_to, hire, hire_and_schedule, in_january, move_now, paid, path_of,
  plain_details, plain_rules, request_transfer, sign, sign_version,
}

with scenarios

test "a transfer takes effect on the UTC day of its second sign-off" {
  in_january((de, fr) => {
    _ = hire(de, "GUS", plain_details)
    go_to("01-09", "23:59:00")
    expect move_now(de, fr, "GUS", "FR").text_at("effective_date") == "2027-01-09"
    go_to("01-10", "00:00:00")
    expect move_now(fr, de, "GUS", "DE").text_at("effective_date") == "2027-01-10"
    expect fr.get("/transfers").text_at("items.0.effective_date") == "2027-01-09"
    expect not request_transfer(de, "GUS", "FR").contains("effective_date")
  })
}

test "a day stays over if the clock is set back" {
  in_january((de, fr) => {
    _ = hire(de, "GUS", plain_details)
    go_to("01-10")
    expect de.get("/files").status() == 200
    go_to("01-09")
    expect move_now(de, fr, "GUS", "FR").text_at("effective_date") == "2027-01-10"
  })
}

test "requests that come together after midnight all find the moves done, in order" {
  set_time_limit(5m)
  in_january((de, fr) => {
    paths = List.filled_by(3, n => hire_and_schedule(de, fr, "W{n + 1}", "2027-02-01"))
    go_to("02-01")
    answers = simulate(only: [], () => tasks.map_index(3, i => match i {
      0 => fr.get("/files/W3").text_at("local_number")
      1 => hire(fr, "X", empty_file).text_at("local_number")
      else => de.post("{paths[2]}/cancel", "").text_at("code")
    }))

    expect answers == ["F003", "F004", "not_open"]
  })
}

test "whatever fails while a day is being settled, each worker moves once, on their date" {
  set_time_limit(5m)
  in_january((de, fr) => {
    paths = List.filled_by(2, n => hire_and_schedule(de, fr, "W{n + 1}", "2027-02-01"))
    go_to("02-01")
    _ = simulate(() => fr.put("/mappings/DE", `{"allowances":{}}`))
    wait(31s)  // A request that was cut off may go on, until its time limit.

    go_to("02-03")
    for n, path in paths {
      expect de.get(path).text_at("effective_date") == "2027-02-01"
      expect fr.get("/files/W{n + 1}").text_at("local_number") == "F00{n + 1}"
    }
  })
}

test "a day that takes several steps to settle moves everyone, in order" {
  in_january((de, fr) => {
    for n in 1..=30 { _ = hire_and_schedule(de, fr, "W{n}", "2027-02-01") }
    set_peer("sql", :slow(10ms))
    go_to("02-01")
    for n in reverse 1..=30 {
      expect fr.get("/files/W{n}").text_at("local_number") == "F{n.zero_pad(3)}"
    }

    expect test_db.rows("select distinct acted_at from transfer").size == 2
  })
}

test "a cancel that arrives just before midnight is too late if its transaction begins after" {
  in_january((de, fr) => {
    var statuses = Set<Int>()
    for day in 10..=28 {
      path = hire_and_schedule(de, fr, "W{day}", "2027-02-{day}")
      set_peer("sql", :slow(100ms))
      go_to("02-{day}", "00:00:00")
      move_clock(40ms * (10 - day))
      statuses.add(de.post("{path}/cancel", "").status())
      set_peer("sql", :ok)
    }

    expect statuses == Set.of([200, 409])
    expect test_db.rows("""
      select worker from transfer
      where state = 'canceled' and acted_at at time zone 'UTC' >= start_date
      """)
      .is_empty()
  })
}

test "a file, rulebook or mapping is too late for a start date if its saving begins after midnight" {
  change = each("file", "rulebook", "mapping")
  in_january((de, fr) => {
    mapping = fr.get("/mappings/DE").body
    var states = Set<Text>()
    for day in 10..=28 {
      _ = (fr.put("/rulebook", plain_rules("F###")), fr.put("/mappings/DE", mapping))
      path = hire_and_schedule(de, fr, "W{day}", "2027-02-{day}")
      head_start = 40ms * (day - 10)
      set_peer("sql", :slow(100ms))
      go_to("02-{day}", "00:00:00")
      move_clock(-head_start)
      _ = match change {
        "file" => edit_file(de, "W{day}", plain_details.replace("100", "1"))
        "rulebook" => fr.put("/rulebook", plain_rules("F###").replace("REPAS", "X"))
        else => fr.put("/mappings/DE", `{"allowances":{}}`)
      }

      // Signing in and catching up take two trips to the database, and beginning takes a third.
      set_peer("sql", :ok)
      state = de.get(path).text_at("state")
      if head_start < 300ms { expect state == "completed" }
      states.add(state)
    }

    expect states.size == 2
  })
}

test "a sign-off that's still being saved at midnight doesn't change a day that was listed as over" {
  in_january((de, fr) => {
    _ = hire(de, "GUS", plain_details)
    var payers = Set<Bool>()
    for day in 10..=27 {
      path = path_of(request_transfer(de, "GUS", "FR"))
      _ = sign(de, path)
      (version, yesterday) = (fr.get(path).text_at("version"), "2027-02-{day}")
      head_start = 50ms * (day - 10)
      go_to("02-{day}")
      _ = de.get(path)
      set_peer("sql", :slow(100ms))
      go_to("02-{day + 1}", "00:00:00")
      move_clock(-head_start)
      lists = tasks.map_index(2, i => {
        if i == 0 {
          expect sign_version(fr, path, version).status() == 200
        } else {
          wait(head_start)
        }

        paid(de, yesterday, yesterday)
      })

      set_peer("sql", :ok)
      expect lists[0] == lists[1]
      payers.add(lists[0].is_empty())
      _ = move_now(fr, de, "GUS", "DE")
    }

    expect payers.size == 2
  })
}
