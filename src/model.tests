// What a transfer should come to, written from SPEC.md and NOTES.md. It shares no code with the
// server. Its records have the API's shapes, so that they can be sent and compared as they are.
import json { Json }

pub type Money = Decimal(2)

pub data Rule { sharing: Text, required: Bool = false, formats: List<Text> = [] }
pub data Rules is Json { number_format: Text, fields: Map<Text, Rule>, allowances: Map<Text, Text> }
pub data File is Json { fields: Map<Text, Text> = Map(), allowances: Map<Text, Money> = Map() }

pub data Reading { from: Text, values: Map<Text, Text>? = none }
pub data Exchange { to: Text, rate: Int }

pub data Mapping is Json {
  fields: Map<Text, Reading> = Map(),
  allowances: Map<Text, Exchange> = Map(),
}

// Each format is a country's own, as in DE-####, and each value is like DE-0017.
pub fn Rule.fits(self, value: Str) -> Bool { @formats.is_empty() or @formats[0][..2] == value[..2] }

// The local numbers that a country has given out, and how far it has counted in each series.
pub data Numbers { given: Set<Text> = Set(), counts: Map<Text, Int> = Map() }

fn shortest_form(format: Str) -> Text {
  if format.contains("##") { shortest_form(format.replace("##", "#")) } else { format }
}

fn spell(format: Str, count: Int) -> Text? {
  (before, rest) = format.cut_last('#')
  after = rest else return if count == 0 { format } else { none }
  "{try spell(before, count / 10)}{count % 10}{after}"
}

// Returns none, and changes nothing, if the format has run out.
pub fn Numbers.give(edit self, format: Str) -> Text? {
  var count = @counts.get(shortest_form(format)) else 0
  loop {
    count += 1
    number = try spell(format, count)
    if @given.has(number) { continue }
    @given.add(number)
    @counts[shortest_form(format)] = count
    return number
  }
}

// A country's workers, each with all the numbers that they've had there, in order.
pub data Staff { numbers: Numbers = Numbers {}, histories: Map<Text, List<Text>> = Map() }

pub fn Staff.number_of(self, worker: Str) -> Text? { (try @histories.get(worker)).last() }

fn is_spelling(format: Str, number: Str) -> Bool {
  any count in 0..Int(10).pow(format.count("#")) { spell(format, count) == number }
}

// Hires the worker, or saves their file. Returns their number, or the refusal.
pub fn Staff.save(edit self, format: Str, worker: Str, entered: Text?) -> Text {
  if @number_of(worker) is some(present) and (entered is none or entered == present) {
    return present
  }

  number = entered else @numbers.give(format) else return "409 out_of_numbers"
  if not is_spelling(format, number) { return "400 local_number" }
  if @histories.any((other, had) => other != worker and had.has(number)) {
    return "409 number_taken"
  }

  @numbers.given.add(number)
  @histories.get_or_insert(worker, []).push(number)
  number
}

pub data Country {
  rules: Rules,
  mappings: Map<Int, Mapping> = Map(),
  file: File = File {},
  number: Text? = none,              // once the worker has been here
  colleagues: Numbers = Numbers {},  // They were all hired before the worker.
}

// The number that the worker would have here.
pub fn Country.number_on_arrival(self) -> Text? {
  var numbers = copy @colleagues
  @number else numbers.give(@rules.number_format)
}

pub fn Country.shares(self, name: Str) -> Bool {
  @rules.fields.get(name) is some(rule) and rule.sharing == "shareable"
}

// With no `to`, it's a drop. `held` is what the worker had when it was made.
pub data Decision { by: Int, held: Money?, to: Text? = none, amount: Money = 0 }

pub fn Decision.repeats(self, earlier: Decision?) -> Bool {
  earlier is some(first) and Decision { ..self, by: first.by } == first
}

// With no `value`, the field is to be left empty. `offer` is what it was offered when it was made.
pub data Choice { value: Text?, offer: Text? }

pub data Choices { fields: Map<Text, Choice> = Map(), allowances: Map<Text, Decision> = Map() }

pub data Plan {
  file: File = File {},
  missing: List<Text> = [],
  unfit: List<Text> = [],
  unmapped: List<Text> = [],
  outdated: List<Text> = [],
  outdated_choices: List<Text> = [],
  out_of_numbers: Bool = false,
  statuses: Set<Text> = Set(),
  // What the source and the destination would be agreeing to, as a line for each fact.
  source_terms: Set<Text> = Set(),
  destination_terms: Set<Text> = Set(),
}

pub fn Plan.blocking_allowances(self) -> List<Text> { (@unmapped + @outdated).sorted() }

pub fn Plan.is_blocked(self) -> Bool {
  @missing.size + @unfit.size + @blocking_allowances().size > 0 or @out_of_numbers
}

pub fn Plan.blocks_source(self, to: Country) -> Bool {
  (@missing + @unfit).any(name => to.shares(name))
    or not @blocking_allowances().is_empty()
    or @out_of_numbers
}

fn Plan.fill(edit self, name: Str, rule: Rule, status: Str, value: Text?) {
  @statuses.add(status)
  if value is some(text) and rule.fits(text) {
    @file.fields[name] = text
    @destination_terms.add("{name} is {status} as {text}")
  } else {
    @unfit.push(name)
  }
}

fn Plan.tell_both(edit self, fact: Str) {
  @source_terms.add(fact)
  @destination_terms.add(fact)
}

fn Country.takes_offers_for(self, name: Str) -> Bool { @shares(name) or @number is none }

pub fn offer(from: Country, to: Country, mapping: Mapping, name: Str) -> Text? {
  reading = mapping.fields.get(name) else Reading { from: name }
  if not from.shares(reading.from) or not to.takes_offers_for(name) { return none }
  from.file.fields.get(reading.from)
}

fn Plan.add_fields(edit self, from: Country, to: Country, mapping: Mapping, choices: Choices) {
  for name, value in from.file.fields {
    if from.shares(name) { @source_terms.add("{name} may leave as {value}") }
  }

  for name, rule in to.rules.fields {
    reading = mapping.fields.get(name) else Reading { from: name }
    former = to.file.fields.get(name)
    choice = choices.fields.get(name)
    offered = offer(from, to, mapping, name)
    if choice is some(made) and made.offer != offered and to.takes_offers_for(name) {
      @unfit.push(name)
      @outdated_choices.push(name)
    } else if choice?.value is some(value) {
      @fill(name, rule, "supplied", value)
    } else if choice is none and offered is some(value) {
      status = if reading.values is none { "carried" } else { "translated" }
      @fill(
        name,
        rule,
        status,
        if reading.values is some(words) { words.get(value) } else { value },
      )
      @tell_both(
        "{name} is {if @file.fields.has(name) { status } else { "unfit" }} from {reading.from}"
      )
    } else if choice is none and former is some(value) {
      @fill(name, rule, "restored", value)
    } else if rule.required {
      @missing.push(name)
    }
  }
}

fn Plan.grant(edit self, code: Str, status: Str, rules: Rules, to: Str, amount: Money) {
  if not rules.allowances.has(to) { return @unmapped.push(code) }
  @statuses.add(status)
  @tell_both("{code} is {status} to {to}")
  @destination_terms.add("{code} gives {amount}")
  @file.allowances.get_or_insert(to, 0) += amount
}

fn Plan.add_allowances(edit self, from: Country, to: Country, mapping: Mapping, choices: Choices) {
  for code, amount in from.file.allowances {
    @tell_both("{code} is {amount}")
    if choices.allowances.get(code) is some(decision) {
      if decision.held != amount {
        @outdated.push(code)
        continue
      }

      @tell_both("{code} is decided by {decision.by}")
      if decision.to is some(replacement) {
        @grant(code, "replaced", to.rules, replacement, decision.amount)
      } else {
        @statuses.add("dropped")
      }
    } else if mapping.allowances.get(code) is some(exchange) {
      @grant(code, "mapped", to.rules, exchange.to, amount * exchange.rate)
    } else {
      @unmapped.push(code)
    }
  }
}

pub fn plan(from: Country, to: Country, mapping: Mapping, choices: Choices) -> Plan {
  var planned = Plan { out_of_numbers: to.number_on_arrival() is none }
  planned.add_fields(from, to, mapping, choices)
  planned.add_allowances(from, to, mapping, choices)
  if planned.is_blocked() { planned.destination_terms.add("it's blocked") }
  planned
}

// ## Start dates and payroll lists
// This lives through every midnight, and writes down whose each day was. A day is a position in
// `Worker.days`, and a country is a position in a list.

// All that both sides sign, for a worker whose file is empty.
pub data Terms { name: Text, start: Int? }

pub data Trip { to: Int, start: Int?, opened: Int, signed: Map<Int, Terms> = Map() }

pub data Worker {
  name: Text = "Ada",
  home: Int? = none,  // once they're hired
  numbers: Map<Int, Int> = Map(),
  trip: Trip? = none,
  days: List<Int?> = [],
}

pub fn Worker.has_signed(self, country: Int?) -> Bool {
  @trip is some(trip)
    and country is some(side)
    and trip.signed.get(side) == Terms { name: @name, start: trip.start }
}

pub fn Worker.is_agreed(self) -> Bool { @has_signed(@home) and @has_signed(@trip?.to) }

pub fn Worker.is_scheduled(self) -> Bool {
  @is_agreed() and @trip is some(trip) and trip.start is some(start) and start > @days.size
}

pub fn Worker.payer(self, day: Int) -> Int? {
  if day < @days.size { return @days[day] }
  if @is_scheduled() and @trip is some(trip) and trip.start is some(start) and day >= start {
    trip.to
  } else {
    @home
  }
}

pub data Company { workers: List<Worker>, counts: Map<Int, Int> = Map() }

pub fn Company.today(self) -> Int { @workers[0].days.size }

pub fn Company.arrive(edit self, who: Int, country: Int) {
  edit worker = @workers[who]
  worker.home = country
  worker.trip = none
  if not worker.numbers.has(country) {
    @counts.increment(country)
    worker.numbers[country] = @counts[country]
  }
}

pub fn Company.sign(edit self, who: Int, by: Int) {
  edit worker = @workers[who]
  var trip = worker.trip else panic("there's a transfer to sign")
  if not worker.has_signed(by) {
    terms = Terms { name: worker.name, start: trip.start }
    trip.signed.retain((_, signed) => signed == terms)
    trip.signed[by] = terms
  }

  worker.trip = trip
  if worker.is_agreed() and not worker.is_scheduled() { @arrive(who, trip.to) }
}

pub fn Company.pass_midnight(edit self) {
  var leaving = List<(Int, Int, Int)>()
  for who, worker in @workers {
    if worker.is_scheduled() and worker.trip is some(trip) and trip.start == @today() + 1 {
      leaving.push((trip.opened, who, trip.to))
    }
  }

  for edit worker in @workers { worker.days.push(worker.home) }
  for (_, who, to) in leaving.sorted() { @arrive(who, to) }
}
