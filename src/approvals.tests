import ./samples { facts_for_france, french_choices, german_details }

fn proposal_for(choices: Str = french_choices, details: Str = german_details) -> Proposal {
  propose(facts_for_france(choices, details), "Ada", "secret")
}

fn signed(proposal: Proposal) -> SignOff {
  SignOff { by: "someone", at: Moment.epoch(), version: proposal.version }
}

test "an approval takes both sign-offs on the current version" {
  now = proposal_for()
  earlier = proposal_for(details: german_details.replace("120.50", "99"))
  source: SignOff? = each(none, some(signed(earlier)), some(signed(now)))
  destination: SignOff? = each(none, some(signed(earlier)), some(signed(now)))
  is_approved = approve(now, SignOffs { source, destination }) is not none
  expect is_approved == (source == signed(now) and destination == signed(now))
}

test "sign-offs don't approve a blocked plan" {
  blocked = proposal_for(`{}`)
  expect approve(blocked, SignOffs { source: signed(blocked), destination: signed(blocked) })
    is none
}

test "the version follows all that was shown, and no local field" {
  version = proposal_for().version
  expect proposal_for(details: german_details.replace("400", "4000")).version != version
  expect proposal_for(french_choices.replace("118", "119")).version != version
  expect propose(facts_for_france(french_choices), "Eve", "secret").version != version
  expect propose(facts_for_france(french_choices), "Ada", "another").version != version
  expect proposal_for(details: german_details.replace("katholisch", "keine")).version == version
}
