# Notes

## Rules that must always hold
1. A silent gauge never counts as a dry day.
2. A counter reset never counts as rain.
3. Daily amounts agree exactly with the known totals.
4. A result is final only when the remaining gaps can't change it, and then it never changes, even by an extension.
5. The best and the worst case are both still possible, and the true result is between them.
6. A reading or terms that were acknowledged are never lost or altered.
7. Only a gauge can report its rain, and only staff can agree terms, extend a cutoff or read results.
8. A gauge's key is never shown or logged. It only affects whether a signature, or a repeated `GAUGE`, is accepted.
9. No amount is shared out by a backup that saw less of it than the terms ask.
10. A season that's already saved reads the same under a later version of the program.
11. However many datagrams arrive, they add at most one line a minute to the log for each gauge and error word. The only exception is the reports of a panic that rule 19 allows.
12. A gap that `GAPS` leaves out can't change the relief. Two rainfalls that fit the record, and agree on every day of the listed gaps, earn the same.
13. `VISITS` lists every silent gauge that a village needs, and no other.
14. An extension that got `OK` is never lost, even in a crash.
15. A village that was never extended reads as before, even if it shares its gauges with one that was.
16. A village's cutoff only moves later, and never to more than 60 days after the one that was agreed.
17. A gauge is never told to resend a reading whose day hasn't begun.
18. New terms never have a cutoff more than 180 days after their latest possible season.
19. Damaged data never gives a wrong answer or no answer. Stet's runtime adds a report of a panic, of about 30 lines, for each read that meets damage. Those reports stand, and standard error stays open, so that real crashes show too. A gauge causes at most two reports in the first minute and one a minute after that, and a staff request causes one. Beyond them, damage makes datagrams add no more log lines than rule 11 allows.

## Other rules
- Staff are trusted. Each may use every command, though after `REKEY` they could sign a gauge's readings, and they may agree terms once the rain is known.
- The log says who added a gauge, replaced a key, agreed terms or extended a cutoff. That line is written just before the change is saved, so if a crash or a disk failure follows it, the change may not have been made. A repeated `GAUGE`, `AGREE` or `EXTEND` changes nothing and isn't logged, but every `REKEY` that gets `OK` is, even with the same key.
- For each gauge and error word, the first reading that gets it is logged, with the gauge and the date, and then no other for 60 seconds. That includes `bad`, whose line says `no date` if none could be read. Setting the clock doesn't change the waits, and a restart forgets them.
- A write that fails is logged with its cause, under the gauge or the member of staff that asked for it. The store's own three lines about each such write are left out, for staff's writes too, so the log doesn't say when the store has recovered. Its other reports on the disk begin with `store:` and come at its own pace, which on a full disk is about 20 a minute, however many datagrams arrive.
- A gauge and date whose reading needed damaged data stay `ERR down` until a restart, and cause one report of a panic however often it's sent. If the gauge has more such dates, then after each one is found all of its readings are `ERR down` for 60 seconds, even sound ones.
- Once the store has tried to merge a damaged file, it logs that failure every few seconds, however many datagrams arrive.
- `RESULT`, `RESULTS`, `RAIN` and `GAPS` close a season that's past its cutoff even if damage then makes them `ERR down`.
- Once `REKEY` has returned `OK`, nothing more is saved under the old key, even a reading that had already arrived.
- The connection is closed after a wrong token, an unknown command, a line of over 4,096 bytes, or five idle minutes.
- Terms can only name gauges that have been added. They may be agreed at any time, even after their cutoff, and are then judged on the readings that had arrived by it.
- Terms whose cutoff is too late are `ERR bad`, even if they name an unknown gauge or the village has other terms. A late cutoff that's already saved can't be corrected.
- Only the start of the season and its dry spells are judged, and not a stage's total rain.
- The server doesn't settle an `undecided` season. It keeps its best and worst cases, and the lender has to extend it or settle it.
- A season is closed when `RESULT`, `RESULTS`, `RAIN` or `GAPS` first reads it after its cutoff, by the server's clock. Only an extension reopens it, and setting the clock back doesn't. `VISITS` saves nothing, and closes no season.
- A closed season that's final can only be extended if the village's own gauge, with the readings that would then count, already settles it at the same relief. Otherwise `EXTEND` is `ERR conflict`, by rule 4. If it's allowed, the season is reopened, so its rain, start and spells may change, but not its relief.
- `EXTEND` closes no season. One that nobody has read since its cutoff has given no result from its backups, so it can be extended even if they would have settled it.
- The server's clock is believed. If it's set ahead, reading a season can close it early. A reading that arrives then gets `OK`, but never counts for a season whose cutoff seemed past, even if it's sent again once the clock is right, unless the season is extended to the day on which it seemed to arrive.
- A signed reading is believed, so a blocked funnel looks like a drought, even at a backup. Staff can stop a gauge by replacing its key, but can't withdraw what it has sent.
- Gauges have no limit on their pace, so one captured datagram that's replayed fast enough can crowd out the rest.
- Replies to gauges aren't signed, so someone on the network can drop a reading and forge its `OK`, which leaves a gap.
- A late reading that shows a reset inside a known total is refused as a conflict, and the total stands, since a final result may rest on it. So the order in which such readings arrive can change the result.
- A reading that arrives after a season's cutoff is still saved, and counts for other terms whose cutoff is later. Unless that season is extended, it adds no amount to it, but no total is counted across a reset that it shows.
- A total that crosses the season's edge only limits the rain inside, since any of it may have fallen outside. `RAIN` lists it whole.
- Backups are used only after the cutoff, since until then the village's own gauge may still send what it missed.
- A backup's total that reaches outside the gap is ignored unless it's zero, even if that leaves the season `undecided`.
- A backup shares out a total only if it measured all of that total's days, even those outside the season, and saw some rain. So one reading from a mended gauge can leave `undecided` a season that its backup would have settled. A tenth of a millimeter that's left over goes to the day with the largest remainder, and in a tie to the earlier one.
- If the terms have `backup-min`, a backup's own rain over an amount's days also has to be at least that percentage of the amount, compared exactly. That goes for the village's own total, an earlier backup's total and a share. Otherwise the amount stays as it was for the next backup, and the one that was passed over still supplies unknown days and shares out other amounts.
- `backup-min` doesn't guard unknown days. A backup supplies them even if it disagrees with the village's gauge on other days.
- Terms needn't have `backup-min`, even if they name a backup. Without it, any rain at all is enough, so 0.1 mm at a backup can put a large total on one day.
- A later backup may share out a share again, and `shared-by` then names only that one.
- `none` counts as a possible start, but has no days of its own that are added up. So a gap in the sowing window only holds up the start if it's added up for a date that's possible.
- A gap may be listed although filling it alone wouldn't settle the result.
- A gauge's last day comes from all of its saved readings, whichever season they're in and whenever they arrived.
- One reply to `VISITS` is worked out from what was saved when it began, and by that day's date. Readings that arrive meanwhile count for the next one.
