// One worker's career across three countries, whose rulebooks and mappings keep changing. After
// each step, all that anyone can see has to agree with model.tests.
import json
import random { Rng }
import server/scenarios { Reply, TestClient }
import ./helpers {
  add_country, add_headquarters, drop_allowance, edit_file, hire, path_of, request_transfer,
  sign_version, supply, with_server,
}
import ./model {
  Choice, Choices, Country, Decision, Exchange, File, Mapping, Money, Plan, Reading, Rule, Rules,
}

with scenarios

// A country is a position in `codes`. They all use the same names for fields and allowances.
const codes: List<Text> = ["DE", "FR", "JP"]
const field_names: List<Text> = ["bank", "grade", "tax_id"]
const allowance_codes: List<Text> = ["CAR", "MEALS"]

// A version, and the terms that the model had for that side at the time.
data Seen { version: Text, terms: Set<Text> }

data Move {
  path: Text,
  to: Int,
  choices: Choices = Choices {},
  seen: Map<Int, Seen> = Map(),
  signed: Map<Int, Set<Text>> = Map(),
  versions: Map<(Int, List<Text>), Text> = Map(),  // by a side, and the terms that it could sign
}

data Career {
  rng: Rng,
  clients: List<TestClient>,
  countries: List<Country>,
  home: Int = 0,
  move: Move? = none,
  knowers: Map<Text, Set<Int>> = Map(),  // each value, and the countries that may know it
  reached: Set<Text> = Set(),            // what has happened, to show that the career tests it
}

// ## Making things up

fn Career.pick(edit self, names: [Text]) -> Text { names[@rng.below(names.size)] }

// Half are nothing or a cent, so that an amount often comes back, or changes by the least it can.
fn Career.new_amount(edit self) -> Money {
  limit = if @rng.chance(0.5) { 2 } else { 100_000 }
  Money.units(@rng.below(limit))
}

// No two are alike, so each can be traced.
fn Career.new_value(edit self, by: Int) -> Text {
  value = "{codes[by]}-{@knowers.size.zero_pad(4)}"
  @knowers[value] = Set.of([by])
  value
}

// ## What a country does at home

fn Career.hire_colleagues(edit self, by: Int, count: Int) {
  expect @clients[by].put("/rulebook", json.encode(@countries[by].rules)).status() == 200
  for n in 0..count {
    expect hire(@clients[by], "{codes[by]}{n}", json.encode(File {})).status() == 201
    _ = @countries[by].colleagues.give(@countries[by].rules.number_format)
  }
}

fn Career.write_rulebook(edit self, by: Int) {
  // With no prefix, it's the series that the colleagues were hired under.
  prefix: Text = if @rng.chance(0.7) { "" } else { "{codes[by]}{@rng.below(100)}/" }
  var number_format = prefix + @pick(["#", "##"])

  // A career has only two first arrivals, which is too few to leave running out to chance.
  if by != @home and not @reached.has("numberless") { number_format = "#" }

  var rules = Rules { number_format, fields: Map(), allowances: Map() }
  for name in field_names {
    if @rng.chance(0.1) { continue }
    rules.fields[name] = Rule {
      sharing: if @rng.chance(0.35) { "local" } else { "shareable" },
      required: @rng.chance(0.2),
      formats: if @rng.chance(0.2) { ["{codes[by]}-####"] } else { [] },
    }
  }

  for code in allowance_codes {
    if @rng.chance(0.85) { rules.allowances[code] = code }
  }

  expect @clients[by].put("/rulebook", json.encode(rules)).status() == 200
  @countries[by].rules = rules
}

// Adds or removes one optional field, which often leaves the plan as it was.
fn Career.toggle_field(edit self, by: Int) {
  name = @pick(field_names + ["memo"])
  edit rules = @countries[by].rules
  if rules.fields.swap_remove(name) is none { rules.fields[name] = Rule { sharing: "shareable" } }
  expect @clients[by].put("/rulebook", json.encode(rules)).status() == 200
}

fn Career.write_mapping(edit self, by: Int, source: Int) {
  (ours, theirs) = (copy @countries[by].rules, copy @countries[source])
  var mapping = Mapping {}
  for name, _ in ours.fields {
    from = @pick(field_names)
    if not theirs.shares(from) or @rng.chance(0.3) { continue }
    mapping.fields[name] = Reading { from }
    if theirs.file.fields.get(from) is some(value) and @rng.chance(0.6) {
      mapping.fields[name] = Reading { from, values: Map.of_pairs([(value, @new_value(by))]) }
    }
  }

  for code, _ in theirs.rules.allowances {
    to = @pick(allowance_codes)
    if ours.allowances.has(to) and @rng.chance(0.7) {
      mapping.allowances[code] = Exchange { to, rate: 1 + @rng.below(3) }
    }
  }

  expect @clients[by].put("/mappings/{codes[source]}", json.encode(mapping)).status() == 200
  @countries[by].mappings[source] = mapping
}

// It often changes just one thing, so that a version which left that out would be noticed.
fn Career.edited_file(edit self, by: Int) -> File {
  rules = copy @countries[by].rules
  var file = copy @countries[by].file
  file.fields.retain((name, value) => rules.fields.get(name) is some(rule) and rule.fits(value))
  file.allowances.retain((code, _) => rules.allowances.has(code))

  changed = @pick(field_names + allowance_codes)
  _ = (file.fields.swap_remove(changed), file.allowances.swap_remove(changed))
  for name, rule in rules.fields {
    if not file.fields.has(name) and (rule.required or @rng.chance(0.7)) {
      file.fields[name] = @new_value(by)
    }
  }

  for code, _ in rules.allowances {
    if not file.allowances.has(code) and @rng.chance(0.8) { file.allowances[code] = @new_amount() }
  }

  file
}

fn Career.write_file(edit self, by: Int) {
  file = @edited_file(by)
  expect edit_file(@clients[by], "W", json.encode(file)).status() == (@not_home(by) else 200)
  if by == @home { @countries[by].file = file }
}

// The status that refuses a country because the worker's home is elsewhere.
fn Career.not_home(self, by: Int) -> Int? {
  if by == @home { return none }
  if @countries[by].number is none { 404 } else { 409 }
}

fn Career.request(edit self, by: Int, to: Int) {
  reply = request_transfer(@clients[by], "W", codes[to])
  at_home = if to == by { 400 } else if @move is none { 201 } else { 409 }
  expect reply.status() == (@not_home(by) else at_home)
  if reply.status() == 201 { @move = Move { path: path_of(reply), to } }
}

// ## What a country does with the open transfer

fn Career.mapping(self, move: Move) -> Mapping {
  @countries[move.to].mappings.get(@home) else Mapping {}
}

fn Career.plan(self, move: Move) -> Plan {
  model.plan(@countries[@home], @countries[move.to], @mapping(move), move.choices)
}

fn Career.terms(self, move: Move, side: Int) -> Set<Text> {
  if side == @home { @plan(move).source_terms } else { @plan(move).destination_terms }
}

fn Career.has_signed(self, move: Move, side: Int) -> Bool {
  move.signed.get(side) == @terms(move, side)
}

fn Career.choose_field(edit self, edit move: Move, by: Int) {
  plan = @plan(move)
  name = (plan.missing + plan.unfit).first() else @pick(field_names)
  value: Text? = if @rng.chance(0.8) { @new_value(by) } else { none }
  reply = if value is some(text) {
    supply(@clients[by], move.path, name, text)
  } else {
    @clients[by].put("{move.path}/fields/{name}", `{"action":"leave_empty"}`)
  }

  is_allowed = by == move.to
    and @countries[by].rules.fields.get(name) is some(rule)
    and (value is not none or not rule.required)
  expect (reply.status() == 200) == is_allowed
  offer = model.offer(@countries[@home], @countries[move.to], @mapping(move), name)
  if is_allowed { move.choices.fields[name] = Choice { value, offer } }
}

fn Career.decide_allowance(edit self, edit move: Move, by: Int) {
  code = @plan(move).blocking_allowances().first() else @pick(allowance_codes)
  held = @countries[@home].file.allowances.get(code)
  var is_allowed = (by == @home or by == move.to) and held is not none
  var decision = Decision { by, held }
  if @rng.chance(0.4) {
    expect (drop_allowance(@clients[by], move.path, code).status() == 200) == is_allowed
  } else {
    (to, amount) = (@pick(allowance_codes), @new_amount())
    decision = Decision { by, held, to, amount }
    is_allowed = is_allowed and by == move.to and @countries[by].rules.allowances.has(to)
    body = json.object().put("action", "replace").put("to", to).put("amount", amount).finish()
    expect (@clients[by].put("{move.path}/allowances/{code}", body).status() == 200) == is_allowed
  }

  if is_allowed and not decision.repeats(move.choices.allowances.get(code)) {
    move.choices.allowances[code] = decision
    _ = move.signed.swap_remove(by)
  }
}

fn Career.undo(edit self, edit move: Move, by: Int) {
  (name, code) = (@pick(field_names), @pick(allowance_codes))
  is_party = by == @home or by == move.to
  expect (@clients[by].delete("{move.path}/fields/{name}").status() == 200) == (by == move.to)
  expect (@clients[by].delete("{move.path}/allowances/{code}").status() == 200) == is_party
  if by == move.to { _ = move.choices.fields.swap_remove(name) }
  if is_party and move.choices.allowances.swap_remove(code) is not none {
    _ = move.signed.swap_remove(by)
  }
}

// Sometimes it's of the version that the side saw when it last tried.
fn Career.sign(edit self, edit move: Move, by: Int) {
  if by != @home and by != move.to {
    expect sign_version(@clients[by], move.path, "").status() == 404
    return
  }

  terms = @terms(move, by)
  if not move.seen.has(by) or @rng.chance(0.7) {
    move.seen[by] = Seen { version: @clients[by].get(move.path).text_at("version"), terms }
  }

  seen = move.seen[by]
  reply = sign_version(@clients[by], move.path, seen.version)
  plan = @plan(move)
  is_blocked = if by == @home { plan.blocks_source(@countries[move.to]) } else { plan.is_blocked() }
  if is_blocked or seen.terms != terms {
    expect reply.status() == 409
    @reached.add(if is_blocked { "blocked" } else { "stale" })
    return
  }

  expect reply.status() == 200
  other = if by == @home { move.to } else { @home }
  if not @has_signed(move, by) and not @has_signed(move, other) {
    if move.signed.swap_remove(other) is not none { @reached.add("lapsed") }
  }

  move.signed[by] = terms
  expect reply.text_at("state") == if @has_signed(move, other) { "completed" } else { "open" }
}

fn Career.complete(edit self, move: Move) {
  plan = @plan(move)
  @reached.add_all(plan.statuses)
  edit destination = @countries[move.to]
  destination.file = plan.file
  destination.number = destination.number_on_arrival()
  for side in [@home, move.to] { _ = @look(side, move.path) }
  @home = move.to
  @move = none
}

// Sign-offs are the commonest, so that many transfers complete.
table Action       | weight: F64 {
  write_rulebook   | 1.5
  toggle_field     | 1.0
  write_mapping    | 3.0
  write_file       | 3.0
  request          | 1.0
  choose_field     | 2.5
  decide_allowance | 3.0
  undo             | 0.7
  cancel           | 0.2
  sign             | 8.0
}

// Takes an action on both the server and the model, which have to agree on whether it's allowed.
fn Career.act(edit self) {
  (by, other) = (@rng.below(3), @rng.below(3))
  drawn = @rng.weighted(Action.all.map(action => action.weight)) else panic("there are weights")
  action = Action.all[drawn]
  match action {
    :write_rulebook => return @write_rulebook(by)
    :toggle_field => return @toggle_field(by)
    :write_mapping => return @write_mapping(by, if by == @home { (by + 1) % 3 } else { @home })
    :write_file => return @write_file(if @rng.chance(0.5) { @home } else { by })
    :request => return @request(by, other)
    else => {}
  }

  var move = @move else return @request(@home, other)
  chooser = if @rng.chance(0.5) { move.to } else { by }
  match action {
    :choose_field => @choose_field(edit move, chooser)
    :decide_allowance => @decide_allowance(edit move, chooser)
    :undo => @undo(edit move, by)
    :cancel => {
      is_party = by == @home or by == move.to
      expect (@clients[by].post("{move.path}/cancel", "").status() == 200) == is_party
      if is_party { @move = none }
      return
    }
    else => @sign(edit move, by)
  }

  if @has_signed(move, @home) and @has_signed(move, move.to) {
    @complete(move)
  } else {
    @move = move
  }
}

// ## What everyone sees

// Whatever the plan is, a country is only shown a value that it wrote, or that was in a shareable
// field while a transfer to it was open.
fn Career.look(self, by: Int, path: Str) -> Reply {
  reply = @clients[by].get(path)
  for word in reply.body.split('"') {
    if @knowers.get(word) is some(knowers) { expect knowers.has(by) }
  }

  reply
}

fn Career.check_files(self) {
  for at, country in @countries {
    file = @look(at, "/files/W")
    expect file.status() == if country.number is none { 404 } else { 200 }
    number = country.number else continue
    expect file.text_at("local_number") == number
    expect (file.text_at("standing") == "home") == (at == @home)
    expect json.decode<File>(file.json_at("details")) == country.file
  }
}

fn names_at(reply: Reply, path: Str) -> List<Text> {
  json.decode<List<Text>>(reply.json_at(path)).sorted()
}

// The same terms always have the same version, whatever has changed meanwhile.
fn Career.check_version(edit self, side: Int, view: Reply) {
  var move = @move else panic("there's a transfer to look at")
  version = view.text_at("version")
  expect move.versions.get_or_insert((side, @terms(move, side).keys().sorted()), version) == version
  @move = move
}

fn Career.check_transfer(edit self, hq: TestClient) {
  stalled = hq.get("/stalled-transfers?days=0")
  expect stalled.int_at("items.size") == if @move is none { 0 } else { 1 }
  expect not stalled.body.split('"').any(word => @knowers.has(word))

  move = copy @move else return
  source = copy @countries[@home]
  for name, value in source.file.fields {
    if source.shares(name) { @knowers.get_or_insert(value, Set()).add(move.to) }
  }

  // Headquarters is only told to chase a side whose sign-off is needed, and which can get it done.
  plan = @plan(move)
  var awaited = List<Text>()
  if not @has_signed(move, @home) and not plan.blocks_source(@countries[move.to]) {
    awaited.push(codes[@home])
  }

  if not @has_signed(move, move.to) { awaited.push(codes[move.to]) }
  expect names_at(stalled, "items.0.waiting_for") == awaited.sorted()
  if plan.out_of_numbers { @reached.add("numberless") }

  (leaving, arriving) = (@look(@home, move.path), @look(move.to, move.path))
  if not plan.blocks_source(@countries[move.to]) { @check_version(@home, leaving) }
  if not plan.is_blocked() { @check_version(move.to, arriving) }
  expect json.decode<File>(arriving.json_at("incoming.new_file")) == plan.file
  expect names_at(arriving, "blockers.missing_fields") == plan.missing.sorted()
  expect names_at(arriving, "blockers.unfit_fields") == plan.unfit.sorted()
  for view in [leaving, arriving] {
    expect names_at(view, "blockers.allowances") == plan.blocking_allowances()
    expect view.json_at("blockers.out_of_numbers") == "{plan.out_of_numbers}"
    expect view.json_at("sign_offs").contains("source") == @has_signed(move, @home)
    expect view.json_at("sign_offs").contains("destination") == @has_signed(move, move.to)
  }

  for code, _ in source.file.allowances {
    status = leaving.text_at("outgoing.allowances.{code}.status")
    expect arriving.text_at("incoming.allowances.{code}.status") == status
    expect (status == "decision_outdated") == plan.outdated.has(code)
  }

  for name in plan.outdated_choices {
    offer = model.offer(source, @countries[move.to], @mapping(move), name)
    shown = json.parse(arriving.json_at("incoming.fields.{name}"))
    expect shown.at("status").text() == "choice_outdated" and shown.at("value").opt_text() == offer
    @reached.add("outdated choice")
  }

  shown_to_source = plan.unfit.filter(name => @countries[move.to].shares(name))
  expect names_at(leaving, "blockers.unfit_fields") == shown_to_source.sorted()

  for code in plan.outdated {
    is_drop = move.choices.allowances[code].to is none
    @reached.add(if is_drop { "outdated drop" } else { "outdated replacement" })
  }

  expect stalled.int_at("items.0.blockers.missing_fields") == plan.missing.size
  expect stalled.int_at("items.0.blockers.unfit_fields") == plan.unfit.size
  expect stalled.int_at("items.0.blockers.allowances") == plan.blocking_allowances().size
}

// A career goes on until it has had all of these. "restored" means that the worker has returned.
const milestones: List<Text> = [
  "blocked",
  "carried",
  "dropped",
  "lapsed",
  "mapped",
  "numberless",
  "outdated choice",
  "outdated drop",
  "outdated replacement",
  "replaced",
  "restored",
  "stale",
  "supplied",
  "translated",
]

test "a random career agrees with the model" {
  set_time_limit(10m)
  seed = each(1..=3)
  with_server(() => {
    blank = Country { rules: Rules { number_format: "#", fields: Map(), allowances: Map() } }
    var career = Career {
      rng: random.new(seed),
      clients: codes.map(code => add_country(code, code.lower_ascii())),
      countries: List.filled(3, blank),
    }

    hq = add_headquarters()

    // Once the worker is hired, no country has a one-digit number left.
    for at in 0..3 {
      career.hire_colleagues(at, if at == 0 { 8 } else { 9 })
      career.write_rulebook(at)
    }

    file = career.edited_file(0)
    expect hire(career.clients[0], "W", json.encode(file)).status() == 201
    career.countries[0].file = file
    career.countries[0].number = career.countries[0].number_on_arrival()

    for step in 0..3000 {
      if step >= 600 and career.reached.size == milestones.size { break }
      career.act()
      career.check_transfer(hq)
      career.check_files()
    }

    expect career.reached.keys().sorted() == milestones
  })
}
