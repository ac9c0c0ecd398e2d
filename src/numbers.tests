import json
import random
import tasks
import server/scenarios { Reply, TestClient }
import ./helpers {
  add_country, bad_field, correct, edit_file, empty_file, hire, hire_as, move_now, path_of, refusal,
  request_transfer, rules_with, set_up, sign_both, with_server,
}
import ./model { Numbers, Staff }

with scenarios

fn set_format(country: TestClient, format: Str) {
  expect country.put("/rulebook", rules_with(format)).status() == 200
}

// Returns the worker's number, or the refusal.
fn outcome(reply: Reply) -> Text {
  match reply.status() {
    200 | 201 => reply.text_at("local_number")
    400 => "400 {bad_field(reply)}"
    else => refusal(reply)
  }
}

fn hired(country: TestClient, worker: Str) -> Text { outcome(hire(country, worker, empty_file)) }

fn number_of(country: TestClient, worker: Str) -> Text { outcome(country.get("/files/{worker}")) }

test "each series of formats has a count of its own" {
  with_server(() => {
    jp = add_country("JP", "jun", rules_with("2027-#"))
    for n in 1..=9 { expect hired(jp, "W{n}") == "2027-{n}" }

    steps: List<(Text, Text)> = [
      ("2028-#", "2028-1"),
      ("2028-##", "2028-02"),
      ("2027-#", "409 out_of_numbers"),
      ("2027-##", "2027-10"),
      ("2028-0#", "2028-01"),
      ("2028-0#", "2028-03"),
    ]

    for at, (format, number) in steps {
      set_format(jp, format)
      expect hired(jp, "X{at}") == number
    }
  })
}

test "a new series unblocks a first arrival, and a return doesn't use it" {
  with_server(() => {
    (de, fr) = set_up(rules_with("#"), rules_with("A#"))
    for n in 1..=9 { expect hired(fr, "W{n}") == "A{n}" }
    _ = hired(de, "X")
    path = path_of(request_transfer(de, "X", "FR"))
    for side in [de, fr] {
      expect side.get(path).json_at("blockers.out_of_numbers") == "true"
    }

    set_format(fr, "B#")
    for side in [de, fr] {
      expect side.get(path).json_at("blockers.out_of_numbers") == "false"
    }

    _ = sign_both(de, fr, path)
    expect number_of(fr, "X") == "B1"

    _ = move_now(fr, de, "W3", "DE")
    expect number_of(de, "W3") == "2"
    _ = move_now(de, fr, "W3", "FR")
    expect number_of(fr, "W3") == "A3"
    expect hired(fr, "Y") == "B2"
  })
}

test "a format has run out just when every number from its count on is taken" {
  with_server(() => {
    (de, fr) = set_up(rules_with("#"), rules_with("##"))
    for n in 1..=9 { expect hired(fr, "V{n}") == "0{n}" }
    set_format(fr, "#9")
    expect hired(fr, "W") == "19"
    _ = hired(de, "X")
    path = path_of(request_transfer(de, "X", "FR"))

    // The count is past all of the first's numbers. Other series took all of the second's, and
    // just the last of the third's.
    for (format, has_run_out) in [("#", true), ("0#", true), ("1#", false), ("2#", false)] {
      set_format(fr, format)
      expect fr.get(path).json_at("blockers.out_of_numbers") == "{has_run_out}"
    }
  })
}

test "the count skips an entered number, and one can be entered after the format has run out" {
  with_server(() => {
    de = add_country("DE", "dora", rules_with("##"))
    expect hire_as(de, "A", "02", empty_file).status() == 201
    expect hired(de, "W1") == "01"
    for n in 3..=9 { expect hired(de, "W{n}") == "0{n}" }

    set_format(de, "#")
    expect hired(de, "B") == "409 out_of_numbers"
    expect hire_as(de, "B", "5", empty_file).text_at("local_number") == "5"
  })
}

test "a first arrival gets the one number that wasn't entered, and the next is blocked" {
  set_time_limit(5m)
  with_server(() => {
    (de, fr) = set_up(rules_with("#"), rules_with("###"))
    for n in 1..=999 {
      if n != 555 {
        expect hire_as(fr, "W{n}", n.zero_pad(3), empty_file).status() == 201
      }
    }

    _ = (hired(de, "X"), hired(de, "Y"), move_now(de, fr, "X", "FR"))
    expect number_of(fr, "X") == "555"
    expect request_transfer(de, "Y", "FR").json_at("blockers.out_of_numbers") == "true"
  })
}

// Short ones with digits in them, so that they run out, and spell each other's numbers.
fn random_format(edit rng: random.Rng) -> Text {
  pieces: List<Text> = ["", "", "", "#", "0", "1", "#é", "é#"]
  "{pieces[rng.below(pieces.size)]}#{pieces[rng.below(pieces.size)]}"
}

test "through random formats, each worker gets the model's number and keeps it" {
  set_time_limit(5m)
  seed = each(1..=3)
  with_server(() => {
    (de, fr) = set_up(rules_with("###"), rules_with("#"))
    var rng = random.new(seed), numbers = Numbers {}, format = "#", refusals = 0
    var staff = List<(Text, Text)>()
    for step in 0..200 {
      if rng.chance(0.25) {
        format = random_format(edit rng)
        set_format(fr, format)
      }

      worker = "W{step}"
      due = numbers.give(format)
      if rng.chance(0.8) {
        expect hired(fr, worker) == (due else "409 out_of_numbers")
      } else {
        _ = hired(de, worker)
        arrival = request_transfer(de, worker, "FR")
        expect arrival.json_at("blockers.out_of_numbers") == "{due is none}"
        if due is some(number) {
          _ = sign_both(de, fr, path_of(arrival))
          expect number_of(fr, worker) == number
        }
      }

      if due is some(number) { staff.push((worker, number)) } else { refusals += 1 }

      if rng.chance(0.1) and rng.choice(staff) is some((traveler, number)) {
        _ = move_now(fr, de, traveler, "DE")
        expect de.get("/files/{traveler}").status() == 200
        _ = move_now(de, fr, traveler, "FR")
        expect number_of(fr, traveler) == number
      }
    }

    expect refusals > 0
    expect Set.of(staff.map(((_, number)) => number)).size == staff.size
  })
}

test "through random hires and corrections, each worker has the model's number" {
  set_time_limit(5m)
  seed = each(1..=3)
  with_server(() => {
    (de, fr) = set_up(rules_with("#"), rules_with("1#"))
    _ = hired(de, "X")
    arrival = path_of(request_transfer(de, "X", "FR"))

    formats: List<Text> = ["0#", "1#", "#9", "##"]
    var rng = random.new(seed), staff = Staff {}, format = "1#", outcomes = Set<Text>()
    for step in 0..200 {
      if rng.chance(0.1) {
        format = formats[rng.below(formats.size)]
        set_format(fr, format)
      }

      worker = "W{rng.below(step / 4 + 1)}"
      entered: Text? = if rng.chance(0.7) { rng.below(20).zero_pad(2) } else { none }
      reply = match (staff.number_of(worker), entered) {
        (none, none) => hire(fr, worker, empty_file)
        (none, some(number)) => hire_as(fr, worker, number, empty_file)
        (some(_), none) => edit_file(fr, worker, empty_file)
        (some(_), some(number)) => correct(fr, worker, number, empty_file)
      }

      expect outcome(reply) == staff.save(format, worker, entered)
      outcomes.add(outcome(reply))

      var numbers = copy staff.numbers
      expect fr.get(arrival).json_at("blockers.out_of_numbers") == "{numbers.give(format) is none}"
    }

    files = json.parse(fr.get("/files").body)
    expect files.at("items").items().count() == staff.histories.size
    for file in files.at("items").items() {
      expect file.at("local_number").text() == staff.number_of(file.at("worker").text())
    }

    for refused in ["400 local_number", "409 number_taken", "409 out_of_numbers"] {
      expect outcomes.has(refused)
    }
  })
}

test "of the requests that want a number at the same time, just one gets it" {
  set_time_limit(5m)
  with_server(() => {
    de = add_country("DE", "dora", rules_with("#"))
    _ = (hired(de, "A"), hired(de, "B"))
    outcomes = simulate(only: [], () => tasks.map_index(4, i => match i {
      0 => outcome(correct(de, "A", "3", empty_file))
      1 => outcome(correct(de, "B", "3", empty_file))
      2 => outcome(hire_as(de, "C", "3", empty_file))
      else => hired(de, "D")
    }))

    winner = outcomes.find("3") else panic("nobody got the number")
    var expected: List<Text> = ["409 number_taken", "409 number_taken", "409 number_taken", "4"]
    expected[winner] = "3"
    expect outcomes == expected
    expect de.get("/files?local_number=3").text_at("items.0.worker") == ["A", "B", "C", "D"][winner]
  })
}
