# Reviews

## 2027-01-09, at 6d4bc44
**No bug found.**

### What was tried
- **The rules.** A separate model, written from README.md and NOTES.md, tries every rainfall. It agreed with every reply in 698 random histories (about 70,000 steps) on the simulated clock and disk. Each had three villages that share three gauges, with resets, late and contradictory readings, totals across the season's edge, backups with and without `backup-min`, extensions, a clock set back and power failures. That covers `RESULT`, `RESULTS`, `RAIN`, `GAPS`, `VISITS` and `EXTEND`, but only for seasons of up to nine days.
- **Odd input,** in the built server: empty, 60 KB, forged and malformed datagrams, the years 0000 and 9999, the largest totals and boot numbers, odd terms, a line cut off by a closed connection, and a command before `AUTH`. README.md's bash example gives what it says.
- **Stored data.** The server was killed or stopped 12 times while four gauges and four staff wrote, and none of about 100,000 acknowledged readings or 9,000 extended villages was found missing. It also met `DATA` through a link, a second server on it (exit 3), each file halved or removed (exit 4, or nothing found missing), and the folder replaced while in use (`ERR down`).
- **Size.** For 2,000 villages with no readings, `VISITS` took 0.3 s with four-month seasons and 10 s with 18-month ones, and a gauge waited at most 0.01 s meanwhile. A page of `RESULTS` on the longest seasons took 1.4 s.

### For the owner to decide
README.md or NOTES.md allows each of these, but each can give a village the wrong relief, or none. All were seen. They use the terms in TICKET.md's cases, where `school` has missed March 13 to 16 and the result is `open best 0% worst 50%`, unless they say otherwise.

1. **Whether anyone has looked decides the relief.** The backup `clinic` saw rain every day. On April 1, `school`'s reading for March 16 arrives, and shows four dry days. If `EXTEND` comes first, it's `final relief 50%`. If someone first runs `RESULTS`, which closes up to 100 villages, it's `final relief 0%` for good, and `EXTEND` is `ERR conflict`. Should a result that rests on a backup be open to an extension until it's paid? This is NOTES.md's open question.
2. **A clock that's briefly ahead does lasting harm.** With the clock a month ahead on March 25, one `RESULT` made the backup's 0% final. With the clock right again, `school`'s dry reading arrived in time and didn't count, and `EXTEND` was `ERR conflict`. With the clock a year ahead, the readings for March 14 and 15 got `OK`, but never counted, even when sent again in time and after the longest extension. Should the server refuse to go on after a large jump?
3. **Any member of staff can make up a village's rain.** After `REKEY`, two readings signed with the new key, with the same total on February 28 and March 3, gave `final relief 100%`. Once the old key was put back, the gauge's real reading was `ERR conflict`. The log has only the two `REKEY` lines and that refusal. Should `REKEY` be limited to some staff?
4. **A faulty gauge is believed, and its readings can't be withdrawn.** A gauge that counted nothing gave `final relief 100%`, though its backup saw 115 mm. One that jumped by 100 km of rain in a day started the season. Should staff be able to set a gauge aside, or be warned?
5. **A reset that's reported late counts as a dry spell.** `school`'s total is 80 mm on both March 12 and 16, and 10 mm on March 14, all under one boot number. If March 14 arrives before March 16, it's `open best 0% worst 50%`. If it arrives after, even before the cutoff, it's `ERR conflict`, and the result is `final relief 50%`. Should it count while the season is open?
6. **Without `backup-min`, drizzle decides.** 0.2 mm at the backup put the outage's 25 mm on one day, for `final relief 50%`. With `backup-min=25` it was `undecided`. Should new terms that name a backup have to give it?
