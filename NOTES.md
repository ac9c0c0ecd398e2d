# Notes

## Open questions
There are none.

## Rules that must always hold
1. A worker has exactly one home payroll at a time, and it only changes as their transfer completes.
2. Whatever formats a country goes through, no local number is given to two workers, even one after the other, and a returning worker gets theirs back.
3. A field that's marked local never reaches another country.
4. No allowance is lost silently. One without a mapping blocks the transfer until someone replaces or drops it. No worker moves on a drop or a replacement that was decided for another amount than their allowance now has.
5. Nobody moves until the new file meets its country's rules, and both coordinators have signed off. Nobody is held to a sign-off after what they saw has changed.
6. A coordinator sees only their own country's files, and headquarters sees no private value.
7. Nobody moves before their start date, or on a sign-off that no longer counts at the moment of the move.
8. Each of a worker's days since their hire is on exactly one country's payroll list.
9. A day that's over never changes country.
10. A worker's number in a country changes only when that country's coordinator corrects it.
11. A refused hire or correction changes nothing.
12. No country is held to a sign-off that it gave before its own change to the start date or a decision. An upgrade withdraws no sign-off, even one that had lapsed, since earlier builds didn't record who made a change. So this rule covers the changes made since the upgrade.
13. A change that leaves the terms as they were never costs a worker their start date. Rule 12 comes first, though: undoing a decision withdraws the undoer's sign-off, even if the allowance has left the file. A missed date can be mended, and a move can't.
14. Nobody moves on a field's choice that was made for another value than the source now offers.

## Other rules

### Fields
- A field of the new file takes the destination's choice, or else what the source offers, or else a returning worker's former value. A returning worker's local field is offered nothing, even if it was empty, so a choice about it is never outdated.
- A value that doesn't fit its format, or isn't in its mapping's table, blocks the transfer even in an optional field.
- A choice is for the untranslated value that's offered when it's made, whichever of the source's fields that comes from, or for there being none. An outdated choice is one of the `unfit_fields`, and the source sees its own field as staying behind.
- A new rulebook leaves stored files alone until they're next saved. A field that it no longer lists is treated as local.

### Allowances
- An allowance always needs a mapping, even if both countries use its code. It's never local, so the destination sees the code and amount of each, even one that's dropped. A returning worker's former allowances don't come back.
- Amounts are in their country's currency, with two decimal places, and a mapping has to give the rate that converts them.
- Either side can undo a decision. An outdated one blocks both sides, even if the allowance has a mapping, but one whose allowance isn't in the file blocks nothing. A mapping or a replacement stops counting when its code leaves the destination's rulebook.

### Choices, decisions and repeats
- An outdated choice or decision adds nothing to the new file. Making it again, undoing it or putting the value or the amount back clears it. Making it again counts as a change.
- Sending the start date that a transfer has, or a choice or a decision that still counts, is a repeat, and so is removing what isn't there. A repeat withdraws no sign-off, and a repeated decision keeps its first author. It's still checked, so a date before today gets 400, and the source gets 403 for a replacement.
- There are no idempotency keys. Repeating a hire, a cancel, a final sign-off or the opening of a transfer that's still open gets 409.

### Versions and sign-offs
- The source's version covers every shareable value, even one that the destination doesn't take, and none of its own local fields. The destination's local values only change it by changing which of the source's fields are used. An optional field that's `empty` changes neither version.
- A lapsed sign-off counts again if the change is undone before either side signs anew.
- A transfer that misses its start date only completes at a sign-off, unless it's given a later date and scheduled again. If both sign-offs count again, it waits for both countries, and either completes it by repeating theirs.

### Who sees what
- The source isn't shown the new file's values or amounts, a replacement's amount or a mapping's rates. Of the destination's local fields, it only learns which of them take one of its own, at a first arrival. Nor is it shown the blockers in those fields, or an amount that's too large, so it may sign while the destination still can't.
- Headquarters sees a worker's id and name, but no field's name or allowance's code.
- A completed transfer goes on showing what was signed.
- A worker's id and current name are company-wide, so a former file and a closed transfer show that name, even to a destination whose transfer was canceled. Any coordinator can learn that an id is taken. The service can't tell if one person is entered under two ids.

### Days
- A transfer with no start date, or one that has come, takes effect on the day of the sign-off that completes it.
- A transfer is stalled once it has been idle for 7 days, unless headquarters asks for another number. An open one whose start date is before today always is. Opening it, a new sign-off, and a start date, a choice or a decision that isn't a repeat restart its idle time. Nothing else does.
- If the database's clock is set back, today stays the latest day on which a coordinator or headquarters has called.
- Days before a worker's hire are on nobody's payroll list.

### Local numbers
- The service picks a number for each first arrival, and for a hire who's entered without one. Formats that differ only in the lengths of their runs of `#` are one series, and a country has a count for each. It starts at 1, and carries on if the country comes back to that series. A count that an earlier build stored belongs to the series of the format that its country had at the upgrade.
- If a format runs out, a hire without a number is refused and a first arrival is blocked until it's widened or changed. First arrivals that are due take their numbers by start date, and then in the order of opening. A returning worker gets their latest number back, even if the format has changed.
- `number_taken` comes after any other refusal. A `local_number` of null is the same as none.

### Requests
- A `PUT` replaces the whole rulebook, mapping or file, and the last one wins.
- A rulebook has at most 200 fields, 50 formats for each and 500 allowance codes. A value has at most 1,000 bytes, and a request 1 MiB.
