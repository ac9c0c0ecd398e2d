import ./samples { facts_for_france, french_choices, german_details, to_france }

fn proposal_for(choices: Str = french_choices, details: Str = german_details) -> Proposal {
  propose(to_france, facts_for_france(choices, details))
}

fn signed(proposal: Proposal) -> SignOffs {
  SignOffs {
    source: SignOff { by: "dora", at: Moment.epoch(), version: proposal.source_version },
    destination: SignOff { by: "fred", at: Moment.epoch(), version: proposal.destination_version },
  }
}

test "an approval takes both sign-offs on the current version" {
  now = proposal_for()
  (fresh, stale) =
    (signed(now), signed(proposal_for(details: german_details.replace("120.50", "99"))))
  source: SignOff? = each(none, stale.source, fresh.destination, fresh.source)
  destination: SignOff? = each(none, stale.destination, fresh.source, fresh.destination)
  given = SignOffs { source, destination }
  expect (approve(now, given) is not none) == (given == fresh)
}

test "sign-offs don't approve a blocked plan" {
  blocked = proposal_for(`{}`)
  expect approve(blocked, signed(blocked)) is none
}

// Whether the source's and the destination's sign-offs lapse, when the sample changes to this.
fn lapses(changed: Proposal) -> (Bool, Bool) {
  left = signed(proposal_for()).standing(changed)
  (left.source is none, left.destination is none)
}

test "both sign-offs lapse when something that crosses the border changes" {
  expect lapses(proposal_for(details: german_details.replace("400", "4000"))) == (true, true)
  expect lapses(proposal_for(details: german_details.replace("ada@", "eve@"))) == (true, true)
  expect lapses(
    proposal_for(french_choices.replace(`"drop"`, `"replace", "to": "REPAS", "amount": 1`))
  ) == (true, true)
  expect lapses(propose(Move { ..to_france, name: "Eve" }, facts_for_france(french_choices)))
    == (true, true)
}

test "neither side's version follows the other's local fields" {
  expect lapses(proposal_for(details: german_details.replace("katholisch", "keine")))
    == (false, false)
  expect lapses(proposal_for(french_choices.replace("118", "119"))) == (false, true)
}
