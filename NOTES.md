# Notes

## Open questions about the spec
The spec is a brief, so these are our answers until the lender gives its own.

- **When does a backup gauge become necessary?** A village's own gauge may still send what it missed, and that could overturn a result that rested on a backup. So the terms name a cutoff date for readings, and backups are used only after it.
- **What does a backup say about an outage whose total is known?** The village's own total stands, and the backup only says how to share it among the days. A backup that saw very little rain can therefore put a large total on one day: 0.1 mm at the backup can place 80 mm, and make the other days a final dry spell. The terms could instead name the least rain that a backup needs.
- **What if gaps still matter after the cutoff and every backup?** The season stays `undecided`, with its best and worst cases. The server never guesses, so the lender has to settle it.
- **What is "rain failing"?** Either the planting rains never come, or a stage of the crop has a dry spell as long as the terms name. A stage's total rain isn't judged.
- **What if a gauge reports, but wrongly?** A signed reading is believed, so a blocked funnel looks like a drought. Staff can stop a gauge by replacing its key, but can't withdraw what it has sent, since that could change a final result.
- **What if a late reading shows a reset inside a known total?** That takes a gauge that restarted and kept or reused its boot number. The reading is refused as a conflict and logged, and the total stands, since a final result may rest on it. So the same three readings can give `final relief 100%` in one order, and `open` in another. The alternative is to let such a reading reopen a final result.
- **Should a backup's total count if it reaches outside the gap or the season?** It's ignored unless it's zero. So a backup that saw 0.1 mm from the day before the sowing window to its end leaves the season `undecided`, where the village's own gauge would have shown a failed start. It could be used as an upper limit, but that could change seasons that are already closed.
- **What if the server's clock jumps ahead?** It's believed. Reading a season then closes it for good if its cutoff seems past. A reading that arrives then gets `OK`, but never counts for such a season, even if it's sent again once the clock is right. Closing could instead be a command that staff give.
- **Can the network between a gauge and the server be trusted?** Replies aren't signed, so someone on it can drop a reading and forge its `OK`, which leaves a gap. They can also replay a refused reading, which adds a line to the log each time. Signing the replies would need a change to the gauges.

## Rules that must always hold
1. A silent gauge never counts as a dry day.
2. A counter reset never counts as rain.
3. Daily amounts agree exactly with the known totals.
4. A result is final only when the remaining gaps can't change it, and then it never changes.
5. The best and the worst case are both still possible, and the true result is between them.
6. A reading or terms that were acknowledged are never lost or altered.
7. Only a gauge can report its rain, and only staff can agree terms or read results.
8. A gauge's key is never shown or logged. It only affects whether a signature, or a repeated `GAUGE`, is accepted.

## Other rules
- Every member of staff may use every command. The log says who added a gauge, replaced a key or agreed terms. That line is written just before the change is saved, so if a crash or a disk failure follows it, the change may not have been made.
- Once `REKEY` has returned `OK`, nothing more is saved under the old key, even a reading that had already arrived.
- The connection is closed after a wrong token, an unknown command, a line of over 4,096 bytes, or five idle minutes.
- Terms can only name gauges that have been added. They may be agreed at any time, even after their cutoff, and are then judged on the readings that had arrived by it.
- A season is closed for good when it's first read after its cutoff, by the server's clock. Setting the clock back doesn't reopen it.
- A reading that arrives after a season's cutoff is still saved, and counts for other terms whose cutoff is later. It adds no amount to that season, but no total is counted across a reset that it shows.
- A total that crosses the season's edge only limits the rain inside, since any of it may have fallen outside. `RAIN` lists it whole.
- A backup's total is used only if all of its days are in the gap, or if it's zero.
- A backup shares out a total only if it measured all of that total's days, and saw some rain. A tenth of a millimeter that's left over goes to the day with the largest remainder, and in a tie to the earlier one.
- A later backup may share out a share again, and `shared-by` then names only that one.
