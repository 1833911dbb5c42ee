# Notes

## Rules that must always hold
1. A silent gauge never counts as a dry day.
2. A counter reset never counts as rain.
3. Daily amounts agree exactly with the known totals.
4. A result is final only when the remaining gaps can't change it.
5. The best and the worst case are both still possible, and the true result is between them.
6. A reading, terms or an extension that got `OK` is never lost, even in a crash, and a reading or terms are never altered.
7. Only a gauge can report its rain, and only staff can agree terms, extend a cutoff or read results.
8. A gauge's key is never shown or logged. It only affects whether a signature, or a repeated `GAUGE`, is accepted.
9. No amount is shared out by a backup that saw less of it than the terms ask.
10. A season that's already saved reads the same under a later version of the program.
11. However many datagrams arrive, they add at most one line a minute to the log for each gauge and error word. The only exception is the reports of a panic that rule 19 allows.
12. A gap that `GAPS` leaves out can't change the relief. Two rainfalls that fit the record, and agree on every day of the listed gaps, earn the same.
13. `VISITS` lists every silent gauge that a village needs, and no other.
14. A final relief never changes, even by an extension.
15. Extending one village changes nothing for another, even if they share their gauges.
16. A village's cutoff only moves later, and never to more than 60 days after the one that was agreed.
17. A gauge is never told to resend a reading whose day hasn't begun.
18. New terms never have a cutoff more than 180 days after their latest possible season.
19. Damaged data never gives a wrong answer or no answer. Stet's runtime adds a report of a panic, of about 30 lines, for each read that meets damage. Those reports stand, and standard error stays open, so that real crashes show too. A gauge causes at most two reports in the first minute and one a minute after that, and a staff request causes one. Beyond them, damage makes datagrams add no more log lines than rule 11 allows.

## Other rules
SPEC.md and README.md give the rest.

**Staff and terms**
- Staff are trusted, and each may use every command.
- A connection is closed after a wrong token, an unknown command, a line of over 4,096 bytes, or five idle minutes.
- Terms can only name gauges that have been added, but a cutoff that's too late is `ERR bad` even if a gauge is unknown or the village has other terms.
- Terms may be agreed at any time, even once the rain is known or their cutoff has passed. They're judged on the readings that had arrived by that cutoff.

**Readings**
- Replies to gauges aren't signed, so someone on the network can drop a reading and forge its `OK`, which leaves a gap.
- A reading that arrives after a season's cutoff, by the server's clock, still gets `OK`, and counts for terms whose cutoff is later. It adds no amount to that season, even if it's sent again once a wrong clock is right, unless the season is extended to the day on which it first arrived. But no total is counted across a reset that it shows.
- A total that crosses the season's edge only limits the rain inside, since any of it may have fallen outside. `RAIN` lists it whole.

**Backups**
- A backup's total that reaches outside the gap is ignored unless it's zero, even if that leaves the season `undecided`.
- A backup shares out a total only if it measured all of that total's days, even those outside the season, and saw some rain. So one reading from a mended gauge can leave `undecided` a season that its backup would have settled.
- A tenth of a millimeter that's left over goes to the day with the largest remainder, and in a tie to the earlier one.
- A later backup may share out a share again, and `shared-by` then names only that one.
- `backup-min` is compared exactly, and applies to the village's own total, an earlier backup's total and a share. A backup that it passes over still shares out other amounts, and still supplies unknown days, however much it disagrees with the village's gauge.

**Closing, gaps and visits**
- A read closes a season that's past its cutoff even if damage then makes it `ERR down`.
- `EXTEND` closes no season. So one that nobody has read since its cutoff can be extended, even if its backups would have settled it.
- A gap may be listed although filling it alone wouldn't settle the result.
- A reply to `VISITS` goes by the date and the saved data as they were when it began. A gauge's last day comes from all of those readings, whichever season they're in and whenever they arrived.

**The log and damage**
- The log says who added a gauge, replaced a key, agreed terms or extended a cutoff. That line is written just before the change is saved, so if a crash or a disk failure follows it, the change may not have been made. A repeated `GAUGE`, `AGREE` or `EXTEND` isn't logged, but every `REKEY` that gets `OK` is, even with the same key.
- Under rule 11, it's the first refused reading that's logged, with its gauge and date, or `no date` if none could be read. Setting the clock doesn't change the 60 seconds that follow, and a restart forgets them.
- A write that fails is logged with its cause, under the gauge or the member of staff that asked for it. The store's own three lines about each such write are left out, so the log doesn't say when the store has recovered.
- The store's other reports begin with `store:` and come at its own pace, however many datagrams arrive. That's about 20 a minute on a full disk, and one every few seconds once it has tried to merge a damaged file.
- A gauge and date whose reading needed damaged data stay `ERR down` until a restart, and cause one report of a panic however often it's sent. If the gauge has more such dates, then after each one is found all of its readings are `ERR down` for 60 seconds, even sound ones.
