# Notes

## Open questions
- **Do allowances have amounts, and in what currency?** The spec only names codes. Here each has an amount in its country's currency, and a mapping has to give the rate that converts it.
- **Who is the "someone" who replaces or drops an allowance?** Here either of the transfer's coordinators may drop one. Only the destination's may replace one, since it's their code and their money.
- **What is private from headquarters?** Here it's every value, amount, field name and allowance code, since a code such as DISABILITY says enough by itself. Headquarters sees the worker's id and name, and counts of what blocks the transfer.
- **When is a transfer stalled?** Here it's after 7 days in which nobody has acted on it. Headquarters can ask for another number of days.
- **When does a transfer take effect?** Here it's at the second sign-off. There are no future dates.
- **What about a worker who leaves the company?** The spec gives each worker exactly one home, so nothing ends an employment or deletes a file.

## Rules that must always hold
1. A worker has exactly one home payroll at a time.
2. A returning worker gets their former local number back, and nobody else is ever given it.
3. A field that's marked local never reaches another country.
4. No allowance is lost silently. One without a mapping blocks the transfer until someone replaces or drops it.
5. Nobody moves until the new file meets its country's rules, and both coordinators have signed off. Nobody is held to a sign-off after what they saw has changed.
6. A coordinator sees only their own country's files, and headquarters sees no private value.
