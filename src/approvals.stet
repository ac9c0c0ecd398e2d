// When a transfer may go ahead. A plan follows the files and rules that it's made from, so a
// sign-off names the version that was seen, and only counts while that's the current one.
import codec
import json { Json }
import sha256
import ./plans { Facts, Plan }
import ./rulebook { Rulebook }

// A plan as it's put to the coordinators.
pub type Proposal {
  pub readonly rules: Rulebook,
  pub readonly plan: Plan,
  pub readonly version: Text,
}
  claim if @plan.is_ready() { @rules.is_met_by(@plan.new_file) }

// The source is shown the version, so without a secret it could test guesses at the new file.
pub fn propose(facts: Facts, worker_name: Text, secret: [u8]) -> Proposal {
  plan = plans.build(facts)
  version = codec.hex(sha256.hmac(secret, json.encode(worker_name) + json.encode(plan)).to_send())
  Proposal { rules: facts.rules, plan, version }
}

pub data SignOff { by: Text, at: Moment, version: Text }
pub data SignOffs { source: SignOff? = none, destination: SignOff? = none }
pub SignOffs is Json

fn unless_lapsed(sign_off: SignOff?, proposal: Proposal) -> SignOff? {
  if sign_off is some(given) and given.version == proposal.version { given } else { none }
}

pub fn SignOffs.standing(self, proposal: Proposal) -> SignOffs {
  SignOffs {
    source: unless_lapsed(@source, proposal),
    destination: unless_lapsed(@destination, proposal),
  }
}

pub spec fn SignOffs.are_both_on(self, version: Text) -> Bool {
  @source is some(first)
    and first.version == version
    and @destination is some(second)
    and second.version == version
}

// Moving a worker takes one of these.
pub type Approval { pub readonly proposal: Proposal, pub readonly sign_offs: SignOffs }
  claim @proposal.plan.is_ready()
  claim @sign_offs.are_both_on(@proposal.version)

pub fn approve(proposal: Proposal, sign_offs: SignOffs) -> Approval? {
  claim (result is not none)
    == (proposal.plan.is_ready() and sign_offs.are_both_on(proposal.version))
  claim if result is some(approval) { identical(approval.proposal, proposal) }

  standing = sign_offs.standing(proposal)
  if standing.source is none or standing.destination is none { return none }
  if not proposal.plan.blockers().is_empty() { return none }
  Approval { proposal, sign_offs }
}
