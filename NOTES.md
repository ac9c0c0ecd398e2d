# Notes

## Open questions
There are none.

## Rules that must always hold
1. A worker has exactly one home payroll at a time, and it only changes as their transfer completes.
2. Whatever formats a country goes through, no local number is given to two workers, even one after the other, and a returning worker gets theirs back.
3. A field that's marked local never reaches another country.
4. No allowance is lost silently. One without a mapping blocks the transfer until someone replaces or drops it. No worker moves on a drop or a replacement that was decided for another amount than their allowance now has.
5. Nobody moves until the new file meets its country's rules, and both coordinators have signed off. Nobody is held to a sign-off after what they saw has changed.
6. A coordinator sees only their own country's files, and headquarters sees no private value.
7. Nobody moves before their start date, or on a sign-off that no longer counts at the moment of the move.
8. Each of a worker's days since their hire is on exactly one country's payroll list.
9. A day that's over never changes country.
10. A worker's number in a country changes only when that country's coordinator corrects it.
11. A refused hire or correction changes nothing.
12. No country is held to a sign-off that it gave before its own change to the start date or a decision. An upgrade withdraws no sign-off, even one that had lapsed, since earlier builds didn't record who made a change. So this rule covers the changes made since the upgrade.
13. A change that leaves the terms as they were never costs a worker their start date. Rule 12 comes first, though: undoing a decision withdraws the undoer's sign-off, even if the allowance has left the file. A missed date can be mended, and a move can't.
14. Nobody moves on a field's choice that was made for another value than the source now offers.

## Other rules
- A field of the new file takes the destination's choice, or else what the source offers, or else a returning worker's former value. A returning worker's local fields never take the source's value, even one that was empty, so the destination supplies that by hand.
- A field's choice is for the untranslated value that the source offers for it when it's made, whichever of the source's fields that comes from, or for there being none. While the offer differs, the field is `choice_outdated`: it's one of the `unfit_fields`, adds nothing to the new file, and the source sees its own field as staying behind. Choosing again, undoing the choice or putting the value back clears that. A returning worker's local field is offered nothing, and is never outdated.
- A choice that an earlier build stored without its offer counts for any offer, until it's made again.
- A field with no mapping is offered the source's shareable field of the same name. An allowance always needs a mapping, even if both countries use its code.
- A value that doesn't fit its format, or isn't in its mapping's table, blocks the transfer even in an optional field.
- A returning worker's former allowances don't come back, and the new file replaces the former one.
- Either side may drop an allowance, and only the destination may replace one.
- A decision about an allowance overrides its mapping, and either side can undo it. A mapping or a replacement stops counting when its code leaves the destination's rulebook.
- A decision is for the amount that the source's file has when it's made. While the file has that allowance at any other amount, it's `decision_outdated`: it blocks both sides, even if it has a mapping, and adds nothing to the new file. Deciding again, undoing the decision or putting the amount back clears that. An allowance that isn't in the file blocks nothing.
- An open transfer's decision that an earlier build stored without its amount is outdated.
- An allowance is never local. The destination sees the code and amount of each, even one that's dropped.
- Each allowance has an amount in its country's currency, and a mapping has to give the rate that converts it. Amounts have two decimal places, and a half rounds to even. Allowances that end up under one code are added. An amount over a trillion blocks the transfer.
- An open transfer follows every change to the file, the rulebooks and the mapping. A side's sign-off counts only while its version is the one that it signed. A version is for one worker, one pair of countries and one start date or none, and the source's covers every shareable value, even one that the destination doesn't take. Changing a local value never changes the other side's version, unless it changes which of the source's fields are used.
- Adding or removing an optional field that's `empty` in the plan changes neither version.
- Repeating a decision that isn't outdated changes nothing, and it keeps its first author. The source still gets 403 for a replacement.
- The source's sign-off doesn't lapse when one of its own local fields is added, changed or removed, though its list of what stays behind may change.
- A sign-off is the country's, and stands when its signer's token is revoked or replaced.
- A lapsed sign-off counts again if the change is undone before either side signs anew. But a country that sets, changes or removes the start date or a decision withdraws its own until it signs again. That includes making an outdated decision again, and undoing one whose allowance has left the file. A request that changes nothing withdraws nothing.
- The source isn't shown the new file's values or amounts, a replacement's amount or a mapping's rates. Of the destination's local fields, it only learns which of them take one of its own, at a first arrival.
- Headquarters sees a worker's id and name, any start date, and counts of what blocks their transfer. It sees no value, amount, field name or allowance code.
- A side can sign once it's shown no blockers. The source isn't shown those in the destination's local fields, or an amount that's too large, so it may sign while the destination still can't.
- Days are UTC, by the database's clock. If that's set back, today stays the latest day on which a coordinator or headquarters has called.
- Either side may set or remove an open transfer's start date. One before today is refused, even if the transfer already has it.
- With no start date, or one that has come, a transfer takes effect on the day of the sign-off that completes it.
- A transfer is scheduled while both sign-offs count and its date is ahead. It's still open, so it can change, lapse or be canceled, and no local number is kept for it.
- One that's scheduled as its date begins takes effect on that date, on the terms that it had then, even if the service was down. First arrivals take their numbers by start date and then in the order of opening, and one for whom none is left stays open.
- One that misses that moment only completes at a sign-off, unless it's given a later date and scheduled again. If both sign-offs count again, it waits for both countries, and either completes it by repeating theirs.
- A day belongs to the worker's home at its end, and days before the hire are nobody's. Today and later days go by the present home and the transfers that are scheduled now, even if there aren't numbers for all of those.
- A transfer that an earlier build completed took effect on the day of its second sign-off. A worker whom it hired has no hire date, so all their days before any transfer are the hiring country's.
- A completed transfer keeps what was signed, apart from the worker's name. A canceled one shows no values.
- A transfer is stalled once it has been idle for 7 days, unless headquarters asks for another number. But a scheduled one never is, and an open one whose start date is before today always is. Opening it, changing a choice, a decision or the start date, making an outdated choice or decision again, and a new sign-off restart its idle time. Nothing else does.
- A new rulebook leaves stored files alone until they're next saved. A field that it no longer lists is treated as local.
- A coordinator may enter a local number at a hire, and correct it in a home file. It has to fit the country's present format, unless the file has it now. Neither moves a count. A `local_number` of null is the same as none.
- A number is taken once any worker has had it in that country, even if they've left or it has been corrected, so two workers can't swap. Entering it for another worker gets 409 `number_taken`, after any other refusal. Its own worker can be given it again.
- A correction shows in past periods' payroll lists too, and it's the corrected number that a returning worker gets back. It lapses no sign-off on that worker's transfer.
- The service assigns a local number to each first arrival, and to a hire who's entered without one. Formats that differ only in the lengths of their runs of `#` are one series, and a country has a count for each. It starts at 1, carries on if the country comes back to that series, and skips numbers that are taken.
- A count that an earlier build stored belongs to the series of the format that its country had at the upgrade.
- If a format runs out, a hire without a number is refused and a first arrival is blocked until it's widened or changed. An entered or corrected number can use up the last one, and so block another worker's scheduled arrival. A returning worker keeps their number even if the format has changed.
- A worker's id and current name are company-wide, so a former file and a closed transfer show that name, even to a destination whose transfer was canceled. Any coordinator can learn that an id is taken. The service can't tell if one person is entered under two ids.
- Nothing ends an employment or deletes a file.
- A `PUT` replaces the whole rulebook, mapping or file, and the last one wins.
- There are no idempotency keys. Repeating a hire, a cancel, a final sign-off or the opening of a transfer that's still open gets 409.
- A rulebook has at most 200 fields, 50 formats for each and 500 allowance codes. A value has at most 1,000 bytes, and a request 1 MiB.
