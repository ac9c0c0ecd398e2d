# Reviews

## 2027-01-08, at 9baa06c

**Tried,** on two copies that shared one Postgres, with a database clock that could be moved:
- Odd text, amounts, dates, formats and cursors, and calls by strangers and the wrong roles.
- Up to 48 hires at once, races for one id, number or transfer, and a last sign-off against a cancel, an edit or a repeat.
- Midnight, missed dates, returns through a third country, corrections, and a clock that's set back or ahead.
- 50,000 entered numbers, and 5,000 transfers due on one date, with a copy killed while it moved them.

No wrong number, amount or day turned up, and no leak. Upgrades from older builds weren't tried.

### Bug

**Headquarters can't list stalled transfers while many are scheduled under a large mapping.** It takes a big company to meet this, but every input is within the limits.
- Input: two countries with 20 shareable fields each. The destination's mapping has one `values` table of 35,000 entries like `"00000001": "J0000001"`, which is about 770 kB, as a table of towns might be. 5,000 transfers are scheduled for 1 June. One more is opened after them, and nobody signs it. Twelve days later, headquarters calls `GET /stalled-transfers`.
- Right answer: 200, with that one transfer. SPEC.md has headquarters see stalled transfers, and NOTES.md says that a scheduled one never is.
- What it did: 504 after 30 s, and again with `limit=1`. There's no `next` to go on from. With 10,000 entries it answers in 10 s, and with 2 entries in 1.5 s.

### For the owner to decide

Each of these was seen, and follows README.md or NOTES.md, but could hurt someone.

1. **A value that was translated by hand can go stale.** The source's `verheiratet` needed translating, so the destination supplied `married` and signed. The source then changed it to `ledig`, and signed. The destination was never shown that, its sign-off stood, and the worker arrived as `married`. Should that lapse, as a decision about an allowance does?
2. **A value that was deleted abroad comes back.** A worker left with the shareable `iban` `OLD`. The new home removed it. On their return, the new file had `OLD` again, with no blocker. Should a shareable field that's restored need confirming?
3. **A mistyped or service-picked number is lost to its real owner.** The service picked C004 for one worker, who was corrected to C417. Hiring the colleague whose badge says C004 got 409 `number_taken`, and nothing can free it. This is the open question in NOTES.md.
4. **A scheduled arrival can fail for lack of a number.** Two were scheduled for 1 February, with one number left. Both were on the destination's February payroll list, and headquarters saw neither. On the day, the second stayed with the source. Correcting another worker to the last number also unschedules an arrival. Should scheduling keep a number?
5. **A return erases former values that the rulebook no longer lists.** A former file had the local field `rel`, which was then left out of the rulebook. The plan for the worker's return didn't mention it, and afterwards it was gone. Should it be kept, or shown first?
6. **The destination can cut an allowance to nothing after the source has signed.** It changed a replacement from 100 to 0. The source's sign-off stood, and the worker moved with 0. A drop would have lapsed that sign-off.
7. **A hire under a clock that's ahead can't be put right.** With the clock a year ahead, a worker was hired. After the repair that README.md gives, they were on no payroll list until that date next year, and the database refused to change the date.
8. **A revoked token's sign-off still moves a worker.** The other side completed the transfer after the signer's token was revoked. README.md says how to stop that, but someone has to do it in time.
