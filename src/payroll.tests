import json
import random { Rng }
import server/scenarios { TestClient, move_clock }
import ./helpers {
  add_headquarters, add_italy, admin, bad_field, edit_file, empty_file, go_to, hire,
  hire_and_schedule, in_january, move_now, paid, path_of, plain_details, request_transfer,
  set_start, sign,
}
import ./model { Company, Trip, Worker }

with scenarios

test "the payroll list assumes that a transfer will complete, for as long as it's scheduled" {
  is_canceled = each(true, false)
  in_january((de, fr) => {
    path = hire_and_schedule(de, fr, "BEN", "2027-02-15")
    expect paid(de, "2027-01-01", "2027-01-31") == ["BEN DE-001 2027-01-08 2027-01-31 24"]
    expect paid(de, "2027-02-01", "2027-02-28") == ["BEN DE-001 2027-02-01 2027-02-14 14"]
    expect fr.get("/payroll?from=2027-02-01&to=2027-02-28").body
      == `{"items":[{"worker":"BEN","name":"Ada","first_day":"2027-02-15","last_day":"2027-02-28","days":14}]}`
    expect paid(de, "2027-02-15", "2027-02-15").is_empty()
    expect paid(fr, "2027-02-15", "2027-02-15") == ["BEN - 2027-02-15 2027-02-15 1"]

    _ = if is_canceled {
      fr.post("{path}/cancel", "")
    } else {
      edit_file(de, "BEN", plain_details.replace("100", "120"))
    }

    expect paid(de, "2027-02-01", "2027-02-28") == ["BEN DE-001 2027-02-01 2027-02-28 28"]
    expect paid(fr, "2027-02-01", "2027-02-28").is_empty()
  })
}

test "the payroll list has an item for each run of days, and a return on the same day is no break" {
  in_january((de, fr) => {
    _ = hire(de, "GUS", plain_details)
    for (there, back) in [("01-10", "01-20"), ("01-25", "01-25")] {
      go_to(there)
      _ = move_now(de, fr, "GUS", "FR")
      go_to(back, "08:00:00")  // On the 25th, that sets the clock back.
      _ = move_now(fr, de, "GUS", "DE")
    }

    expect paid(de, "2027-01-01", "2027-01-31")
      == ["GUS DE-001 2027-01-08 2027-01-09 2", "GUS DE-001 2027-01-20 2027-01-31 12"]
    expect paid(fr, "2027-01-01", "2027-01-31") == ["GUS F001 2027-01-10 2027-01-19 10"]

    by_ones = "/payroll?from=2027-01-01&to=2027-01-31&limit=1"
    first = de.get(by_ones)
    second = de.get("{by_ones}&after={first.text_at("next")}")
    expect first.int_at("items.size") == 1 and first.int_at("items.0.days") == 2
    expect second.int_at("items.0.days") == 12 and not second.contains("next")
  })
}

test "a country that a worker passes through within a day pays nothing" {
  in_january((de, fr) => {
    italy = add_italy("A#")
    _ = hire(de, "ADA", empty_file)
    _ = (move_now(de, fr, "ADA", "FR"), move_now(fr, italy, "ADA", "IT"))
    for country in [de, fr] { expect paid(country, "0000-01-01", "9999-12-31").is_empty() }
    expect paid(italy, "0000-01-01", "9999-12-31") == ["ADA A1 2027-01-08 9999-12-31 2912071"]
    expect paid(italy, "0000-01-01", "0000-02-29").is_empty()
  })
}

test "only a coordinator gets the payroll list, and only for a period that makes sense" {
  in_january((de, _) => {
    january = "/payroll?from=2027-01-01&to=2027-01-31"
    for outsider in [add_headquarters(), admin()] { expect outsider.get(january).status() == 403 }
    expect bad_field(de.get("/payroll?from=2027-01-01")) == "to"
    expect bad_field(de.get("/payroll?from=2027-02-01&to=2027-02-29")) == "to"
    expect bad_field(de.get("/payroll?from=2027-1-1&to=2027-01-31")) == "from"
    expect bad_field(de.get("/payroll?from=2027-02-01&to=2027-01-31")) == "from"
    for paging in ["limit=0", "limit=101", "after=GUS", "after=%00.2027-01-01"] {
      expect de.get("{january}&{paging}").status() == 400
    }
  })
}

// ## Random weeks, against model.tests

const codes: List<Text> = ["DE", "FR", "IT"]
const prefixes: List<Text> = ["DE-", "F", "A"]

fn date_of(day: Int) -> Text {
  "{Date.from_day_number(Date { year: 2027, month: 1, day: 8 }.day_number() + day)}"
}

data Weeks {
  rng: Rng,
  clients: List<TestClient>,
  company: Company,
  paths: Map<Int, Text> = Map(),  // each worker's latest transfer
  reached: Set<Text> = Set(),
}

fn Weeks.act(edit self, step: Int) {
  who = @rng.below(@company.workers.size)
  (id, worker) = ("W{who}", copy @company.workers[who])
  home = worker.home else {
    by = @rng.below(3)
    expect hire(@clients[by], id, empty_file).status() == 201
    return @company.arrive(who, by)
  }

  trip = worker.trip else {
    to = (home + 1 + @rng.below(2)) % 3
    @paths[who] = path_of(request_transfer(@clients[home], id, codes[to]))
    return @set_start(who, home, Trip { to, start: none, opened: step })
  }

  by = if @rng.chance(0.5) { home } else { trip.to }

  // A new name lapses both sign-offs, and the old one brings them back.
  is_renamed = trip.signed.size == 2 and @rng.chance(0.6)
  match if is_renamed { 3 } else { @rng.below(20) } {
    0 => {
      expect @clients[by].post("{@paths[who]}/cancel", "").status() == 200
      @company.workers[who].trip = none
    }
    1..=2 => @set_start(who, by, trip)
    3..=4 => {
      name: Text = if worker.name == "Ada" { "Eve" } else { "Ada" }
      renamed = json.object().put("name", name).raw("details", empty_file).finish()
      expect @clients[home].put("/files/{id}", renamed).status() == 200
      @company.workers[who].name = name
    }
    else => {
      @company.sign(who, by)
      is_open = @company.workers[who].trip is not none
      expect (sign(@clients[by], @paths[who]).text_at("state") == "open") == is_open
    }
  }
}

fn Weeks.set_start(edit self, who: Int, by: Int, trip: Trip) {
  start: Int? = if @rng.chance(0.8) { @company.today() + @rng.below(6) } else { none }
  reply = if start is some(day) {
    set_start(@clients[by], @paths[who], date_of(day))
  } else {
    @clients[by].delete("{@paths[who]}/start-date")
  }

  expect reply.status() == 200
  var changed = Trip { ..trip, start }
  if start != trip.start { _ = changed.signed.swap_remove(by) }
  @company.workers[who].trip = changed
}

fn Weeks.check_list(edit self, country: Int) {
  from = @rng.below(@company.today() + 3)
  to = from + @rng.below(@company.today() + 8 - from)
  var lines = List<Text>()
  for who, worker in @company.workers {
    number = worker.numbers.get(country).map(n => prefixes[country] + n.zero_pad(3)) else "-"
    var days = 0
    for day in from..=to + 1 {
      if day <= to and worker.payer(day) == country {
        days += 1
      } else if days > 0 {
        lines.push("W{who} {number} {date_of(day - days)} {date_of(day - 1)} {days}")
        days = 0
      }
    }
  }

  expect paid(@clients[country], date_of(from), date_of(to), limit: 1 + @rng.below(8)) == lines
}

fn Weeks.check_stalled(edit self, hq: TestClient) {
  var expected = List<(Int, Text, Bool)>()
  for who, worker in @company.workers {
    trip = worker.trip else continue
    if worker.is_agreed() {
      @reached.add(if worker.is_scheduled() { "scheduled" } else { "missed" })
    }

    is_overdue = trip.start is some(start) and start < @company.today()
    if not worker.is_scheduled() { expected.push((trip.opened, "W{who}", is_overdue)) }
  }

  stalled = hq.get("/stalled-transfers?days=0")
  expect stalled.int_at("items.size") == expected.size
  for at, (_, id, is_overdue) in expected.sorted() {
    expect stalled.text_at("items.{at}.worker") == id
    expect stalled.json_at("items.{at}.overdue") == "{is_overdue}"
  }
}

test "through random weeks, each day is on the list of the country that the model gives it to" {
  set_time_limit(5m)
  seed = each(1..=2)
  in_january((de, fr) => {
    hq = add_headquarters()
    var weeks = Weeks {
      rng: random.new(seed),
      clients: [de, fr, add_italy("A###")],
      company: Company { workers: List.filled(5, Worker {}) },
    }

    for step in 0..3000 {
      if step >= 800 and weeks.reached.size == 2 { break }
      if weeks.rng.chance(0.04) {
        for _ in 0..=weeks.rng.below(3) {
          move_clock(24h)
          weeks.company.pass_midnight()
        }
      } else {
        weeks.act(step)
      }

      // It doesn't always look, so that a day's first request may be of any kind.
      if weeks.rng.chance(0.3) { weeks.check_list(weeks.rng.below(3)) }
      if weeks.rng.chance(0.3) { weeks.check_stalled(hq) }
    }

    expect weeks.reached.keys().sorted() == ["missed", "scheduled"]
  })
}
