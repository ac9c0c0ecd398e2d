// When a transfer may go ahead. A plan follows the files and rules that it's made from, so a
// sign-off names the version that was seen, and only counts while that's the current one.
import codec
import json { Json }
import sha256
import time { Date }
import ./border { Export }
import ./facts { Facts }
import ./field_plan
import ./names { AllowanceCode, FieldName }
import ./plans { Plan }
import ./rulebook { Amount, Rulebook, Value }
import ./source_view { Departure, Fate }

// Who moves, between which countries, and from when. A missing date isn't written, so the versions
// that were signed before there were dates still hold.
pub data Move {
  worker: Text,
  name: Text,
  source: Text,
  destination: Text,
  start_date: Date? = none,
}

// A plan as it's put to the coordinators.
pub type Proposal {
  pub readonly move: Move,
  pub readonly offered: Export,
  pub readonly rules: Frozen<Rulebook>,
  pub readonly plan: Plan,
  pub readonly source_version: Text,
  pub readonly destination_version: Text,
}
  claim if @plan.is_ready() { @rules.is_met_by(@plan.new_file) }

// What each side agrees to by signing, whose hash is its version. One version for both would tell
// the source about the destination's local fields. The source's own are left out too, or the
// destination would see a sign-off lapse when one changed.
pub data SourceTerms is Json {
  move: Move,
  fields: Map<FieldName, Value>,
  allowances: Map<AllowanceCode, Amount>,
  departures: List<Departure>,
  fates: Map<AllowanceCode, Fate>,
}

pub data DestinationTerms is Json { move: Move, plan: Plan }

pub fn source_terms(move: Move, offered: Export, plan: Plan) -> SourceTerms {
  SourceTerms {
    move,
    fields: offered.fields,
    allowances: offered.allowances,
    departures: source_view.departures(plan),
    fates: source_view.fates(plan),
  }
}

// A field that's empty is no part of the terms, so it can come and go. But an earlier build's
// versions listed those too, in the order in which Postgres keeps a rulebook's. So that they still
// hold, a transfer that it opened goes on listing the same ones, even if they leave the rulebook.
pub fn destination_terms(move: Move, plan: Plan, always_listed: [FieldName]) -> DestinationTerms {
  claim result.move == move and result.plan.is_same_but_for_empty_fields(plan)
  claim identical(result.plan, Plan { ..plan, fields: result.plan.fields })

  filled = plan.fields.keys().filter(name => plan.fields[name] is not :empty)
  var fields = Map<FieldName, field_plan.Outcome>()
  listed = (filled + always_listed).sorted_by(name => (name.size, name[..]))
  prove every name, outcome in plan.fields { outcome is :empty or listed.has(name) }
  for at, name in listed {
    invariant every done in listed[..at] { fields.has(done) }
    invariant every done, outcome in fields { outcome == (plan.fields.get(done) else :empty) }

    fields[name] = plan.fields.get(name) else :empty
  }

  DestinationTerms { move, plan: Plan { ..plan, fields } }
}

// Different terms are never written alike, since each reads back as it was.
pub proof fn source_terms_are_unambiguous(a: SourceTerms, b: SourceTerms) {
  claim if json.encode(a) == json.encode(b) {
    json.try_decode<SourceTerms>(json.encode(a)) == a and a == b
  }
}

pub proof fn destination_terms_are_unambiguous(a: DestinationTerms, b: DestinationTerms) {
  claim if json.encode(a) == json.encode(b) {
    json.try_decode<DestinationTerms>(json.encode(a)) == a and a == b
  }
}

fn hash(text: Str) -> Text { codec.hex(sha256.sha256(text)) }

pub fn propose(move: Move, facts: Facts, always_listed: [FieldName] = []) -> Proposal {
  claim result.move == move
    and identical(result.rules, facts.rules)
    and identical(result.offered, facts.offered)
  claim identical(result.plan, plans.build(facts))
  claim result.source_version == hash(json.encode(source_terms(move, facts.offered, result.plan)))
  claim result.destination_version
    == hash(json.encode(destination_terms(move, result.plan, always_listed)))

  plan = plans.build(facts)
  Proposal {
    move,
    offered: facts.offered,
    rules: facts.rules,
    source_version: hash(json.encode(source_terms(move, facts.offered, plan))),
    destination_version: hash(json.encode(destination_terms(move, plan, always_listed))),
    plan,
  }
}

// `version` is only for the side that signed.
pub data SignOff { by: Text, at: Moment, version: Text }
pub data SignOffs { source: SignOff? = none, destination: SignOff? = none }
pub SignOffs is Json

fn unless_lapsed(sign_off: SignOff?, version: Text) -> SignOff? {
  if sign_off is some(given) and given.version == version { given } else { none }
}

pub fn SignOffs.standing(self, proposal: Proposal) -> SignOffs {
  SignOffs {
    source: unless_lapsed(@source, proposal.source_version),
    destination: unless_lapsed(@destination, proposal.destination_version),
  }
}

pub spec fn SignOffs.are_both_on(self, proposal: Proposal) -> Bool {
  @source is some(first)
    and first.version == proposal.source_version
    and @destination is some(second)
    and second.version == proposal.destination_version
}

// Moving a worker takes one of these.
pub type Approval { pub readonly proposal: Proposal, pub readonly sign_offs: SignOffs }
  claim @proposal.plan.is_ready()
  claim @sign_offs.are_both_on(@proposal)

pub fn approve(proposal: Proposal, sign_offs: SignOffs) -> Approval? {
  claim (result is not none) == (proposal.plan.is_ready() and sign_offs.are_both_on(proposal))
  claim if result is some(approval) {
    identical(approval.proposal, proposal) and approval.sign_offs == sign_offs
  }

  standing = sign_offs.standing(proposal)
  if standing.source is none or standing.destination is none { return none }
  if not proposal.plan.blockers().is_empty() { return none }
  Approval { proposal, sign_offs }
}
