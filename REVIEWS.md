# Reviews

## 2027-01-09, at 6d4bc44
**No bug found.**

### What was tried
- **The rules.** A separate model, written from README.md and NOTES.md, tries every rainfall. It agreed with every reply in 698 random histories (about 70,000 steps) on the simulated clock and disk. Each had three villages that share three gauges, with resets, late and contradictory readings, totals across the season's edge, backups with and without `backup-min`, extensions, a clock set back and power failures. That covers `RESULT`, `RESULTS`, `RAIN`, `GAPS`, `VISITS` and `EXTEND`, but only for seasons of up to nine days.
- **Odd input,** in the built server: empty, 60 KB, forged and malformed datagrams, the years 0000 and 9999, the largest totals and boot numbers, odd terms, a line cut off by a closed connection, and a command before `AUTH`. README.md's bash example gives what it says.
- **Stored data.** The server was killed or stopped 12 times while four gauges and four staff wrote, and none of about 100,000 acknowledged readings or 9,000 extended villages was found missing. It also met `DATA` through a link, a second server on it (exit 3), each file halved or removed (exit 4, or nothing found missing), and the folder replaced while in use (`ERR down`).
- **Size.** For 2,000 villages with no readings, `VISITS` took 0.3 s with four-month seasons and 10 s with 18-month ones, and a gauge waited at most 0.01 s meanwhile. A page of `RESULTS` on the longest seasons took 1.4 s.

### For the owner to decide
README.md or NOTES.md allows each of these, but each can give a village the wrong relief, or none. All were seen. They use the terms in TICKET.md's cases, where `school` has missed March 13 to 16 and the result is `open best 0% worst 50%`, unless they say otherwise.

1. **Whether anyone has looked decides the relief.** The backup `clinic` saw rain every day. On April 1, `school`'s reading for March 16 arrives, and shows four dry days. If `EXTEND` comes first, it's `final relief 50%`. If someone first runs `RESULTS`, which closes up to 100 villages, it's `final relief 0%` for good, and `EXTEND` is `ERR conflict`. Should a result that rests on a backup be open to an extension until it's paid? This is NOTES.md's open question.
2. **A clock that's briefly ahead does lasting harm.** With the clock a month ahead on March 25, one `RESULT` made the backup's 0% final. With the clock right again, `school`'s dry reading arrived in time and didn't count, and `EXTEND` was `ERR conflict`. With the clock a year ahead, the readings for March 14 and 15 got `OK`, but never counted, even when sent again in time and after the longest extension. Should the server refuse to go on after a large jump?
3. **Any member of staff can make up a village's rain.** After `REKEY`, two readings signed with the new key, with the same total on February 28 and March 3, gave `final relief 100%`. Once the old key was put back, the gauge's real reading was `ERR conflict`. The log has only the two `REKEY` lines and that refusal. Should `REKEY` be limited to some staff?
4. **A faulty gauge is believed, and its readings can't be withdrawn.** A gauge that counted nothing gave `final relief 100%`, though its backup saw 115 mm. One that jumped by 100 km of rain in a day started the season. Should staff be able to set a gauge aside, or be warned?
5. **A reset that's reported late counts as a dry spell.** `school`'s total is 80 mm on both March 12 and 16, and 10 mm on March 14, all under one boot number. If March 14 arrives before March 16, it's `open best 0% worst 50%`. If it arrives after, even before the cutoff, it's `ERR conflict`, and the result is `final relief 50%`. Should it count while the season is open?
6. **Without `backup-min`, drizzle decides.** 0.2 mm at the backup put the outage's 25 mm on one day, for `final relief 50%`. With `backup-min=25` it was `undecided`. Should new terms that name a backup have to give it?

## 2027-01-09, at fca5651
**One bug found.** It needs a damaged disk, and gave no wrong result.

### Bug: a damaged reading makes requests panic, with no reply and a flood in the log
**Input.** In the built server, add 4,500 gauges, `g0000` to `g4499`, and send each one's readings for November 1 to December 30, 2026, under boot 1 with totals 0 to 59. It takes about that many for `DATA/store` to get a `.table` file. Stop the server, flip one bit in the middle of that file, and start it again, which succeeds. Send each gauge's next reading, `2026-12-31 1 400`. All get `OK` but one, here `g2195`. Send that one again, as README.md tells a gauge to.

**The right answer** is `ERR down 2026-12-31`, and one line a minute in the log, with the gauge, the date and the cause. README.md gives that reply for a reading that may not have been saved. NOTES.md says that a failed write is logged under its gauge, and rule 11 allows one line a minute however many datagrams arrive.

**What it did.**
- The gauge got no reply, as if its key were wrong, and nor did its readings for the next five days.
- Sent once a second for a minute, the reading added 60 reports of `Panic … "the task gave up", with code damaged_row`, or 1,740 lines. Sent 10,000 times in 12 seconds, it added 7,552 lines, or 300 KB. At that rate, one replayed datagram adds 2 GB a day. No line names the gauge or the date.
- Staff meet it too. Agree `gauges=g2195 sowing=2026-11-01..2026-11-30 start=20/2 no-start=100 wet=2.5 stages=a:30:3:30 cutoff=2027-01-05`. After that cutoff, `RESULT` is rightly `ERR down`, but `EXTEND` to January 20 then panics, and the connection is reset with no reply. It should be `ERR down` too.

### What else was tried
- **Long seasons.** A separate model followed 1,800 villages through 400 days, with up to six stages and eight backups, resets, late readings, extensions, and a stop or kill every 16 days. Some seasons crossed 1970 or a leap day. In about 22,000 reads, `RAIN` matched line for line, real and sampled rainfalls earned a relief within the range, and no final result changed. `VISITS` matched too. This ran on the real store, in a copy whose only change was a setting that shifts today's date.
- **Years of data.** With 1.6 million readings from 2,000 gauges, and 2,000 villages with eight backups each, `VISITS` took 2 s and a restart 0.1 s. With 20 bits flipped in the largest file, each village's `RAIN` was either unchanged or `ERR down`. On the longest terms with random gaps, `GAPS` took at most 0.04 s, and reopening one closed season took 0.2 s.
- **Crowds.** With 20 `VISITS` or 300 `RESULTS` at once, every one was answered, and an `AGREE` waited at most 0.7 s. With 3,000 idle strangers under a limit of 1,024 files, staff and gauges were still served.
- **Clients.** CRLF, 1,000 requests sent at once and followed by a half-close, IPv6, keys of 32 to 129 characters, and 19 ways to write an amount.

### For the owner to decide
These are in addition to the six above, and the documents allow each. The first six were seen on the simulated clock, with the terms and rain of TICKET.md's cases, and the last two in the built server.

1. **`ERR early` only puts off a misdated reading.** On March 13, `school`'s clock jumps, and it sends March 12's total dated March 16. That's `ERR early`, so it sends it again, as could anyone who captured it. On March 17 it's `OK`, and four days that had rain count as dry, for `final relief 50%` in place of 0%. The real readings for those days are then `ERR conflict`. Should a reading that came days early be refused for good?
2. **Mending a gauge can stop its backup from settling the season.** The village's gauge stops after March 12, and `clinic` reports every day through March 25, past the season's end. If the gauge stays silent, it's `final relief 0%`. If it sends one reading, for March 29, it's `undecided best 0% worst 50%`, since `clinic` didn't cover all of that total. `VISITS` does list `clinic`. Should a backup's days inside the season be enough?
3. **`backup-min` doesn't guard unknown days.** `school` resets in its outage. Its backup has counted nothing all season, even while `school` saw 80 mm. With `backup-min=100`, it's still `final relief 50%`. Should a backup have to agree with the village's gauge on the days that both measured?
4. **A slip in `AGREE` can't be mended.** With `cutoff=2062-03-31` for 2026, the village stays `open`, and its backup isn't used for 36 years. The right terms are then `ERR exists`, and `EXTEND` can't move a cutoff earlier. Should the agreed cutoff have a limit, as an extension does?
5. **Terms can be chosen once the rain is known.** On September 1, new terms for March with `wet=5.1` gave `final relief 80%` at once, though it had rained 5 mm a day. No reply shows when terms were agreed. Should terms whose window has begun be refused, or marked?
6. **A backup that shows a drought can be ignored.** `school`'s March 13 to 16 are unknown, and `clinic` measured 0.1 mm in all from March 12 to 16. Every one of those days was dry there, but it's `undecided best 0% worst 50%`. The lender has accepted this rule, but should a total below `wet` be an exception, as zero is?
7. **The log credits a repeat to whoever sent it.** When a second member of staff repeats an `AGREE` or a `GAUGE`, nothing changes, but the log says that they agreed the terms or added the gauge. Should repeats be left out, as they are for `EXTEND`?
8. **One captured datagram can crowd out the gauges.** While two local senders replayed a saved reading as fast as they could, 18 of another gauge's 19 readings got no reply within 0.5 s. With a forged signature in the flood, only 2 of 96 went unanswered. Should each gauge have a limit on its pace?
