// What a list or a start date costs when many transfers have the same things in common.
import server/db { Db }
import server/scenarios { checkpoint }
import server/test_db
import ./helpers {
  add_headquarters, add_italy, go_to, hire, hire_and_schedule, in_january, paid, plain_details,
  plain_rules, request_transfer,
}

with scenarios

// From now on, a transaction fails if it reads the same rulebook or mapping twice.
fn forbid_rereading() {
  with db.Pool = db.new_pool(), Db = test_db.of_scene() {
    db.transaction(tx => tx.execute("""
      do $do$ begin
      create function once(name text, content jsonb) returns jsonb stable language plpgsql as $$
        begin
          if current_setting('was_read.' || name, true) = 'yes' then raise '% was reread', name; end if;
          perform set_config('was_read.' || name, 'yes', true);
          return content;
        end $$;
      alter table rulebook rename to stored_rulebook;
      create view rulebook as
        select country, once('rules_' || country, rules) as rules from stored_rulebook;
      alter table mapping rename to stored_mapping;
      create view mapping as
        select country, source, once('map_' || country || source, entries) as entries
        from stored_mapping;
      end $do$
      """))
  }
}

test "no list or start date reads a rulebook or a mapping twice, however transfers are mixed" {
  in_january((de, fr) => {
    (italy, hq) = (add_italy("A###"), add_headquarters())
    _ = italy.put("/mappings/DE", `{"allowances":{"ESSEN":{"to":"REPAS","rate":2}}}`)
    for n in 0..3 {
      _ = hire_and_schedule(de, fr, "F{n}", "2027-06-01")
      _ = hire_and_schedule(de, italy, "I{n}", "2027-06-01", to: "IT")
      _ = (hire(de, "X{n}", plain_details), request_transfer(de, "X{n}", "FR"))
    }

    forbid_rereading()
    expect hq.get("/stalled-transfers?days=0&limit=1").text_at("items.0.worker") == "X0"
    for (country, listed) in [(de, 9), (fr, 6), (italy, 3)] {
      expect country.get("/transfers").int_at("items.size") == listed
      expect paid(country, "2027-06-01", "2027-06-30").size == 3
    }

    go_to("06-01")
    expect fr.get("/files/F2").json_at("details.allowances") == `{"REPAS":100.00}`
    expect italy.get("/files/I2").json_at("details.allowances") == `{"REPAS":200.00}`
  })
}

// Takes all of France's numbers F#### but these.
fn take_numbers_except(free: [Int]) {
  with db.Pool = db.new_pool(), Db = test_db.of_scene() {
    db.transaction(tx => tx.execute("""
      insert into given_number
      select 'FR', 'F' || lpad(n::text, 4, '0'), 'Z' || n from generate_series(1, 9999) n
      where n <> all({free})
      """))
  }
}

// How many requests the database gets for each list, and then for the start date.
fn costs(arrivals: Int, free: [Int]) -> List<Int> {
  var counts = List<Int>()
  in_january((de, fr) => {
    hq = add_headquarters()
    _ = fr.put("/rulebook", plain_rules("F####"))
    for n in 0..arrivals { _ = hire_and_schedule(de, fr, "W{n}", "2027-06-01") }
    take_numbers_except(free)

    june = "/payroll?from=2027-06-01&to=2027-06-30"
    for (client, path) in [
      (hq, "/stalled-transfers?days=0"),
      (de, "/transfers"),
      (de, june),
      (fr, june),
    ] {
      _ = client.get(path)
      before = checkpoint().requests
      expect client.get(path).status() == 200
      counts.push(checkpoint().requests - before)
    }

    go_to("06-01")
    before = checkpoint().requests
    expect fr.get("/files").int_at("items.size") == min(arrivals, free.size)
    counts.push(checkpoint().requests - before)
  })

  counts
}

test "a further arrival costs about the same, whichever numbers are taken" {
  set_time_limit(5m)
  free: List<Int> =
    each([], [9999], [9998], [1, 9998], [5001, 5002, 9990], List.filled_by(49, n => 9950 + n))
  all_free = List.filled_by(9999, n => n + 1)
  (arrivals, further) = (4, 4)
  (few, more) = (costs(arrivals, free), costs(arrivals + further, free))
  (usual_few, usual_more) = (costs(arrivals, all_free), costs(arrivals + further, all_free))

  // If the next number and the last are taken, `numbers.have_run_out` also asks about a sample, and
  // then about the batch where its search left off.
  extra_requests_each = 2
  for at in 0..few.size {
    expect more[at] - few[at] <= usual_more[at] - usual_few[at] + further * extra_requests_each
  }
}
