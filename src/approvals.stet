// When a transfer may go ahead. A plan follows the files and rules that it's made from, so a
// sign-off names the version that was seen, and only counts while that's the current one.
import codec
import json { Json }
import sha256
import ./plans { Facts, Plan }
import ./rulebook { Rulebook }
import ./source_view

// Who moves, and between which countries.
pub data Move { worker: Text, name: Text, source: Text, destination: Text }

// A plan as it's put to the coordinators.
pub type Proposal {
  pub readonly move: Move,
  pub readonly rules: Rulebook,
  pub readonly plan: Plan,
  pub readonly source_version: Text,
  pub readonly destination_version: Text,
}
  claim if @plan.is_ready() { @rules.is_met_by(@plan.new_file) }

fn version_of(parts: [Text]) -> Text { codec.hex(sha256.sha256(json.encode(parts))) }

// Each side's version is a hash of what that side can see, apart from what stays behind. One
// version for both would tell the source about the destination's local fields.
pub fn propose(move: Move, facts: Facts) -> Proposal {
  claim result.move == move and identical(result.rules, facts.rules)
  claim identical(result.plan, plans.build(facts))

  plan = plans.build(facts)
  outgoing = source_view.of(plan, [])
  leaving = outgoing.fields.map(field => facts.offered.fields[field.from])
  Proposal {
    move,
    rules: facts.rules,
    source_version: version_of([
      move.name,
      json.encode(outgoing),
      json.encode(leaving),
      json.encode(plan.source_amounts),
    ]),
    destination_version: version_of([move.name, json.encode(plan)]),
    plan,
  }
}

// `version` is only for the side that signed.
pub data SignOff { by: Text, at: Moment, version: Text }
pub data SignOffs { source: SignOff? = none, destination: SignOff? = none }
pub SignOffs is Json

fn unless_lapsed(sign_off: SignOff?, version: Text) -> SignOff? {
  if sign_off is some(given) and given.version == version { given } else { none }
}

pub fn SignOffs.standing(self, proposal: Proposal) -> SignOffs {
  SignOffs {
    source: unless_lapsed(@source, proposal.source_version),
    destination: unless_lapsed(@destination, proposal.destination_version),
  }
}

pub spec fn SignOffs.are_both_on(self, proposal: Proposal) -> Bool {
  @source is some(first)
    and first.version == proposal.source_version
    and @destination is some(second)
    and second.version == proposal.destination_version
}

// Moving a worker takes one of these.
pub type Approval { pub readonly proposal: Proposal, pub readonly sign_offs: SignOffs }
  claim @proposal.plan.is_ready()
  claim @sign_offs.are_both_on(@proposal)

pub fn approve(proposal: Proposal, sign_offs: SignOffs) -> Approval? {
  claim (result is not none) == (proposal.plan.is_ready() and sign_offs.are_both_on(proposal))
  claim if result is some(approval) {
    identical(approval.proposal, proposal) and approval.sign_offs == sign_offs
  }

  standing = sign_offs.standing(proposal)
  if standing.source is none or standing.destination is none { return none }
  if not proposal.plan.blockers().is_empty() { return none }
  Approval { proposal, sign_offs }
}
