// One worker's career across three countries, against a model that's written from the spec's words.
import random
import server/scenarios { TestClient }
import ./helpers {
  add_country, drop_allowance, edit_file, hire, path_of, request_transfer, sign_version,
  with_server,
}

with scenarios

const codes: [Str] = ["DE", "FR", "JP"]

// Countries are positions in `codes`.
data Move { path: Text, to: Int, dropper: Int? = none, signers: Set<Int> = Set() }

data Career {
  home: Int = 0,
  visited: Set<Int> = Set.of([0]),
  has_car: Bool = true,
  move: Move? = none,
}

// Every country has a local field of the same name, and nobody maps the car.
fn details_in(country: Int, car: Int) -> Text {
  `{"fields":{"tax_id":"secret-CODE"},"allowances":{"CAR":AMOUNT}}`
    .replace("CODE", codes[country])
    .replace("AMOUNT", "{car}")
}

type Action = request | give_raise | drop_car | sign | cancel

// Takes the action on both the server and the model, which have to agree on whether it's allowed.
fn Career.act(edit self, client: TestClient, by: Int, action: Action, other: Int, turn: Int) {
  if action is :request {
    reply = request_transfer(client, "W", codes[other])
    expect (reply.status() == 201) == (by == @home and other != @home and @move is none)
    if reply.status() == 201 { @move = Move { path: path_of(reply), to: other } }
    return
  }

  if action is :give_raise {
    expect (edit_file(client, "W", details_in(by, turn)).status() == 200) == (by == @home)
    if by == @home { @has_car = true }
    if by == @home and edit @move is some(changed) { changed.signers = Set() }
    return
  }

  var move = @move else return
  is_party = by == @home or by == move.to
  if action is :cancel {
    expect (client.post("{move.path}/cancel", "").status() == 200) == is_party
    if is_party { @move = none }
    return
  }

  if action is :drop_car {
    expect (drop_allowance(client, move.path, "CAR").status() == 200) == (is_party and @has_car)
    if is_party and @has_car and move.dropper != by {
      move = Move { ..move, dropper: by, signers: Set() }
    }
  } else {
    version: Text = if is_party { client.get(move.path).text_at("version") } else { "" }
    may_sign = is_party and (move.dropper is not none or not @has_car)
    expect (sign_version(client, move.path, version).status() == 200) == may_sign
    if may_sign { move.signers.add(by) }
  }

  if move.signers.size < 2 {
    @move = move
  } else {
    @visited.add(move.to)
    self = Career { home: move.to, visited: @visited, has_car: false }
  }
}

test "a random career agrees with the model" {
  set_time_limit(10m)
  seed = each(1..=3)
  with_server(() => {
    clients = codes.map(code => add_country(code, code.lower_ascii()))
    rules = `{"number_format":"CODE-#","fields":{"tax_id":{"sharing":"local"}},"allowances":{"CAR":"Car"}}`
    for at, client in clients {
      _ = client.put("/rulebook", rules.replace("CODE", codes[at]))
    }

    _ = hire(clients[0], "W", details_in(0, 0))

    // Sign-offs are the commonest, so that many transfers complete.
    actions: List<Action> = [
      :request,
      :request,
      :request,
      :give_raise,
      :drop_car,
      :drop_car,
      :cancel,
    ]
    var career = Career {}, rng = random.new(u64(seed)), moves = 0
    for turn in 1..=250 {
      (by, home) = (rng.below(3), career.home)
      action = actions.get(rng.below(actions.size * 2)) else Action.sign
      career.act(clients[by], by, action, rng.below(3), turn)
      if career.home != home { moves += 1 }

      if career.move is some(move) {
        expect not clients[move.to].get(move.path).contains("secret-{codes[career.home]}")
        expect not clients[career.home].get(move.path).contains("secret-{codes[move.to]}")
      }

      for at, client in clients {
        file = client.get("/files/W")
        expect file.status() == if career.visited.has(at) { 200 } else { 404 }
        if not career.visited.has(at) { continue }
        expect (file.text_at("standing") == "home") == (at == career.home)
        expect file.text_at("local_number") == "{codes[at]}-1"
        expect codes.all(code => code == codes[at] or not file.contains("secret-{code}"))
      }
    }

    expect moves >= 3  // So the worker has returned somewhere.
  })
}
