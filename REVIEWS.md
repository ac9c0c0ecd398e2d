# Reviews

## 2027-01-08, at 9baa06c

**Tried,** on two copies that shared one Postgres, with a database clock that could be moved:
- Odd text, amounts, dates, formats and cursors, and calls by strangers and the wrong roles.
- Up to 48 hires at once, races for one id, number or transfer, and a last sign-off against a cancel, an edit or a repeat.
- Midnight, missed dates, returns through a third country, corrections, and a clock that's set back or ahead.
- 50,000 entered numbers, and 5,000 transfers due on one date, with a copy killed while it moved them.

No wrong number, amount or day turned up, and no leak. Upgrades from older builds weren't tried.

### Bug

**Headquarters can't list stalled transfers while many are scheduled under a large mapping.** It takes a big company to meet this, but every input is within the limits.
- Input: two countries with 20 shareable fields each. The destination's mapping has one `values` table of 35,000 entries like `"00000001": "J0000001"`, which is about 770 kB, as a table of towns might be. 5,000 transfers are scheduled for 1 June. One more is opened after them, and nobody signs it. Twelve days later, headquarters calls `GET /stalled-transfers`.
- Right answer: 200, with that one transfer. SPEC.md has headquarters see stalled transfers, and NOTES.md says that a scheduled one never is.
- What it did: 504 after 30 s, and again with `limit=1`. There's no `next` to go on from. With 10,000 entries it answers in 10 s, and with 2 entries in 1.5 s.

### For the owner to decide

Each of these was seen, and follows README.md or NOTES.md, but could hurt someone.

1. **A value that was translated by hand can go stale.** The source's `verheiratet` needed translating, so the destination supplied `married` and signed. The source then changed it to `ledig`, and signed. The destination was never shown that, its sign-off stood, and the worker arrived as `married`. Should that lapse, as a decision about an allowance does?
2. **A value that was deleted abroad comes back.** A worker left with the shareable `iban` `OLD`. The new home removed it. On their return, the new file had `OLD` again, with no blocker. Should a shareable field that's restored need confirming?
3. **A mistyped or service-picked number is lost to its real owner.** The service picked C004 for one worker, who was corrected to C417. Hiring the colleague whose badge says C004 got 409 `number_taken`, and nothing can free it. This is the open question in NOTES.md.
4. **A scheduled arrival can fail for lack of a number.** Two were scheduled for 1 February, with one number left. Both were on the destination's February payroll list, and headquarters saw neither. On the day, the second stayed with the source. Correcting another worker to the last number also unschedules an arrival. Should scheduling keep a number?
5. **A return erases former values that the rulebook no longer lists.** A former file had the local field `rel`, which was then left out of the rulebook. The plan for the worker's return didn't mention it, and afterwards it was gone. Should it be kept, or shown first?
6. **The destination can cut an allowance to nothing after the source has signed.** It changed a replacement from 100 to 0. The source's sign-off stood, and the worker moved with 0. A drop would have lapsed that sign-off.
7. **A hire under a clock that's ahead can't be put right.** With the clock a year ahead, a worker was hired. After the repair that README.md gives, they were on no payroll list until that date next year, and the database refused to change the date.
8. **A revoked token's sign-off still moves a worker.** The other side completed the transfer after the signer's token was revoked. README.md says how to stop that, but someone has to do it in time.

## 2027-01-08, at bdaaa34

**Tried** what the review above didn't. Days were turned in the table `calendar`, as test/load.py does.
- Upgrades from five earlier builds (3b7a2fe, 859a6d8, 979a08c, 6092d0b and edf4917), each with 46 careers that it had written itself. Three new copies started at once, and the old one was left running.
- 400 transfers while 2,700 database connections were cut, on a database with another time zone and date style. Also kills during the first start, an outage, and a dump and restore.
- Repeated and misspelled JSON keys, a worker called `NULL`, and a token that's revoked while its request is still arriving.
- 400,000 workers, a nearly full number format, the largest plans falling due, and 200 callers as 2,000 transfers fell due.

No wrong number, amount or day turned up, and no leak.

### Bugs

The first three take a big company, but every input is within the limits, and was sent through the API.

1. **The source can't read its payroll list while many are scheduled to leave under a large mapping.** The setting is that of the bug above, but this one holds up pay.
   - Input: two countries with 20 shareable fields each, and a `values` table of 35,000 entries in France's mapping. Germany's W00000 to W04999 are scheduled to go there on 1 June, and X stays. Before then, Germany calls `GET /payroll?from=2027-06-01&to=2027-06-30&limit=1`.
   - Right answer: 200, with X. README.md says that later days assume that the scheduled transfers will complete.
   - What it did: 504 after 30 s, with no `next` to go on from. With 10,000 entries it took 14 s, and with 2 entries 2.5 s.
   - On 1 June itself, a third country couldn't read a file for 63 s. Of its first eight calls, seven got 504, and one got 500 after 20 s, where README.md has it wait for its 30 s.
2. **Entering a nearly full format's last number takes down the list of stalled transfers.**
   - Input: France has `F#####`, and enters its staff as F00001 to F99500. 150 first arrivals from Germany are scheduled, and one more transfer is opened after them and not signed. France enters one more hire, as F99999. Headquarters calls `GET /stalled-transfers?days=0&limit=1`.
   - Right answer: 200, with the unsigned transfer. There are still 498 free numbers, and just before that hire the call took 0.06 s.
   - What it did: 504 after 30 s. The first page of Germany's `GET /transfers` went from 0.04 s to 22 s, and that of its payroll list from 0.03 s to 10 s.
3. **Listing a large country's files takes minutes, since the pages get slower as they go on.**
   - Input: Germany has 300,000 workers and France 99,500, with interleaved ids, hired in random order. The tables are analyzed. Germany follows `next` through `GET /files`.
   - Right answer: the list in seconds. Its payroll list, of the same workers on as many pages, took 12 s.
   - What it did: it took 287 s. A page took 2 ms at the start, 64 ms at page 1,000 and 133 ms at page 2,000.
4. **An upgrade from the first build lapses the sign-offs of open transfers.** This only matters if that build is still in use, and signing again mends it.
   - Input: under 3b7a2fe, open a transfer that has no drop or replacement, and have one side sign it. Then upgrade.
   - Right answer: the sign-off stands. README.md says of a build without start dates that "their sign-offs still count".
   - What it did: both versions changed, and the sign-off was no longer shown. From the other four builds it stood.

### For the owner to decide

Each of these was seen, and follows README.md or NOTES.md, but could hurt someone. They're numbered on from the list above.

9. **One side can undo the other's postponement, and move the worker at once.** Germany signed with no date, and then set 1 March, after which no sign-off was shown. France removed the date and signed, and the worker moved on 8 January, on Germany's old sign-off. Should a side's own change withdraw its sign-off for good?
10. **A change that leaves the new file as it was can make a worker miss their start date.** France added an optional field to its rulebook, which lapsed its sign-off on a scheduled arrival. A second French coordinator repeated a colleague's drop, which lapsed both sides'. Headquarters' default list showed neither, even on the start date. Should these lapse anything, or should an unscheduled transfer be listed at once?
11. **A foreign value fills a local field of the same name.** Germany's shareable `tax_id` became France's local `tax_id`, with no mapping for it and no blocker. A mapping has no way to say "take nothing". Should a local field need a mapping?
12. **A value that changed abroad is put back on a return.** This is 2 again, with nothing deleted. `verheiratet` left as `marié`, and became `divorcé` in France. Germany had no mapping from France, so the worker came back as `verheiratet`, with no blocker.
13. **A worker who was entered by mistake, or who quits, is on the payroll list for ever.** Hiring W17, and then W71 as a slip for it, left both on the list for January 2030, and nothing removes either.
14. **Correcting a number means saving the whole file.** One coordinator read a file, a colleague raised an allowance from 100 to 150, and the first one's correction put back 100, with no warning. And once an allowance's code had left the rulebook, correcting its holder's number got 400. Should a number be correctable alone?
15. **`GET /healthz` says `ok` while the database can't be reached,** though `GET /files` gets 503. README.md calls it a readiness check, so a balancer would keep sending calls to that copy.
