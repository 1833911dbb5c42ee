# Did the Rains Fail
A farm lender in Kenya grants *relief*, as a percentage of the loan, when the rain fails at an important stage of a crop. This server works out how much relief each village is due.

The *villages* are where the lender's farmers grow their crops. Each goes by a rain *gauge*, which it may share with others, and which sends the server a running total of its rain every night. The lender's *staff* connect to the server to set up each village's season and to read its result.

Gauges break down and lose their signal. When one comes back, its total shows how much rain fell meanwhile, but not on which days, and if its counter was reset then even the amount is lost. The server never guesses at these *gaps*. It only calls a result final when nothing that could have happened in them would change the relief.

## How a season goes
1. **Staff agree the village's terms.** The terms say how much rain starts the season, how long each stage of the crop lasts, and what relief a dry spell in each stage earns. They also give the relief if the season never starts. Only the start and the dry spells are judged, and not a stage's total rain. The terms name the village's own gauge and a *cutoff*, which is the last day on which a reading can arrive and count. They may also name *backups*, which are other gauges that can stand in for the village's own.
2. **The gauges report.** While the gaps still matter, the result is *open*, and staff see the best and the worst case. They can also list the gaps that matter and the gauges that need mending.
3. **The result becomes *final*** as soon as the best and the worst case are the same, which may be well before the cutoff. From then on, the relief never changes.
4. **The season *closes*** the first time that staff read it after its cutoff. If the village's own gauge hasn't settled it, the backups are now used to fill the gaps. If the gaps still matter after that, the result is *undecided*, and the server doesn't settle it. The lender can settle it by other means, or *extend* the cutoff so that late readings count.

## Running it
Build the server with `stet build`, and then start it:

    STAFF_TOKENS=wanjiru:0123456789abcdef0123456789abcdef DATA=data \
      tmp/main --listen 127.0.0.1:7000 --gauges 127.0.0.1:7001

Staff connect by TCP to the `--listen` address, and gauges send UDP datagrams to the `--gauges` address. `STAFF_TOKENS` says who may sign in, as a list of `name:token` pairs with commas between them. `DATA` is the folder in which everything is saved.

The first start logs that it has made a new, empty folder, and asks for two more settings. You need neither of them for the example below.

- **`DATA_THERE`.** Once the folder has real data, set `DATA_THERE=1` on every start. The server then refuses to start if the data is missing, as after a mistyped path, where it would otherwise begin again with none.
- **`BACKUP_SENT`.** This line is about copies of `DATA`, and has nothing to do with backup gauges. It asks you to keep a copy on another machine, and comes at every start. If you send copies with the tool that `stet deploy backup` writes, set `BACKUP_SENT` to the folder where that tool leaves its receipt. If you [copy `DATA` by hand](#keep-copies-of-the-data), you can leave it unset and take the line as a reminder. `BACKUP_SENT=none` says that the data needs no copy, which suits a trial.

### An example
Leave the server running, and paste this into bash in a second terminal. It needs `openssl`, GNU's `date` and a new `DATA` folder. It plays both a member of staff, with `ask`, and the gauge at a school, with `report`. Each comment shows a line of the reply.

The village is Kitui, the season is called `long`, for the long rains, and its day 1 was 20 days ago. The terms grant 30% for three dry days in a row while the crop sprouts, and 50% for three while it flowers. The gauge sees 25 mm on day 1, which starts the season, and then only 1.5 mm in an outage of eight days. That could have saved either stage, but not both. Two late readings then show that it fell on day 2, too early to save either, so the relief is final at 80%.

```bash
key=ffeeddccbbaa99887766554433221100
eve=$(date -ud "21 days ago" +%F)
day() { date -ud "$eve $1 days" +%F; }
exec 3<>/dev/tcp/127.0.0.1/7000 4<>/dev/udp/127.0.0.1/7001
ask() { echo "$*" >&3; timeout 0.5 cat <&3; }
report() {
  echo "$* $(printf %s "$*" | openssl dgst -sha256 -hmac $key -r | cut -c1-64)" >&4
  head -n1 <&4
}

ask AUTH 0123456789abcdef0123456789abcdef
ask GAUGE school $key
ask AGREE long kitui gauges=school sowing=$(day 1)..$(day 3) start=20/2 no-start=100 \
  wet=1 stages=sprouting:4:3:30,flowering:4:3:50 cutoff=$(day 30)
report school $(day 0) 1 0
report school $(day 1) 1 250
ask VISITS long 2       # school last=<day 1> cutoff=<day 30> own=kitui
report school $(day 9) 1 265
ask RESULT long kitui   # open best 30% worst 80%
report school $(day 5) 1 265
ask RESULT long kitui   # open best 50% worst 80%
ask GAPS long kitui     # spell sprouting <day 2>..<day 5>
ask EXTEND long kitui $(day 45)
ask TERMS long kitui    # … cutoff=<day 30> extended=<day 45>
report school $(day 2) 1 265
ask RESULT long kitui   # final relief 80%
```

## What gauges send
At each midnight in Kenya, a gauge notes its running total. It sends that as one datagram, and sends it again until it gets `OK`, `ERR conflict` or `ERR bad`. Readings may arrive in any order.

    GAUGE DATE BOOT TOTAL SIGNATURE

- `DATE` is the day that ended, and `TOTAL` is in tenths of a millimeter, up to 1,000,000,000.
- `BOOT` is a number below 2^63 that the gauge hasn't used before, chosen each time that its counter restarts. The rain between two readings is unknown if their boot numbers differ or the total fell.
- `SIGNATURE` is the HMAC-SHA-256, in hex, of all that's before its space, under the gauge's key. Without it, there's no reply.

| Reply | Meaning |
|-|-|
| `OK DATE` | The reading is on disk. |
| `ERR down DATE` | It may not have been saved, so send it again. |
| `ERR early DATE` | That's today in Kenya by the server's clock, so send it again in a few minutes. If it's still early, check the gauge's clock. |
| `ERR conflict DATE` | It contradicts readings that are already saved, which stand, or it's dated later than today. |
| `ERR bad` | It's malformed. |

A refusal isn't saved, so a misdated reading that arrives after its date is believed, even if it was refused before.

The log gets at most one refused reading a minute for each gauge and error word, so it doesn't list them all.

## What staff can ask
A request is one line over TCP, and the first must be `AUTH token`. The reply is `OK`, or `ERR` and a word, and a listing is `OK n` followed by n lines. The words are `denied` (a wrong token), `down` (a disk failure or damaged data) and those in src/rejection.stet. Any request is safe to send again. Names have up to 64 of `a-z`, `0-9` and `-`.

| Request | What it does |
|-|-|
| `GAUGE name key` | Adds a gauge. Its key has 32 to 128 printable ASCII characters. |
| `REKEY name key` | Replaces a gauge's key. |
| `AGREE season village terms` | Saves a village's terms, which can't be changed afterward. |
| `EXTEND season village DATE` | Moves a village's cutoff to a later date. |
| `TERMS season village` | Gives the terms back as they were agreed, after the `OK`, and then `extended=DATE` with the latest extension, if there is one. |
| `RESULT season village` | Lists the relief, the possible start dates, and each stage's longest dry spell in days. |
| `RAIN season village` | Lists the rain behind that result, in millimeters, with the gauge that measured it. A line with a range of dates is their total, or is `unknown`. |
| `RESULTS season [after]` | Lists the relief of up to 100 villages by name. For more, pass the last name. |
| `GAPS season village` | Lists the gaps that hold up the result. |
| `VISITS season days` | Lists the gauges that have been silent for more than `days` days, from 1 to 365, and that a village needs. |

### Terms
`AGREE` takes these fields, in this order, and needs all but the last.

| Field | Meaning |
|-|-|
| `gauges=school,clinic` | The village's own gauge, and then up to 8 backups. |
| `sowing=2026-03-01..2026-04-15` | The window, of up to 180 days, in which the season can start. |
| `start=20/3` | It starts on the first day on which the last 3 days add up to 20 mm or more. Days before the window don't count. |
| `no-start=100` | The relief, as a percentage of the loan, if it never starts. |
| `wet=2.5` | A day with less than 2.5 mm is dry. |
| `stages=sprouting:20:10:30,…` | Up to 8 stages, which follow one another from the day after the start. This one lasts 20 days (180 at most), and earns 30% if 10 of its own days in a row are dry. The stages' shares add up, and may total 100% at most. |
| `cutoff=2026-07-31` | The last day on which a reading can arrive and count, unless it's extended. It must be 1 to 180 days after the last day of the latest possible season, though terms that were saved with a later one stand. |
| `backup-min=25` | A backup only shares out an amount if its own rain over those days is at least 25% of it. It's a whole number from 1 to 100. |

**Use `backup-min` in any terms that name a backup,** since it can't be added later. Without it, 0.2 mm at a backup can put an outage's 120 mm on one day, and make the rest a final dry spell. Even with it, a backup's pattern is an agreed stand-in, and may not be what fell in the village.

### Results
| First line | Meaning |
|-|-|
| `final relief 30%` | However the gaps were filled, this would be the relief. The start and the spells may still be ranges. |
| `open best 0% worst 30%` | The gaps matter, and readings may still come. The best case is the crop's, so it has the least relief. |
| `undecided best 0% worst 30%` | They still matter after the cutoff and every backup. |

If the village's own gauge hasn't settled it by the cutoff, the backups are used in order until one does. A backup supplies the rain of unknown days. Where only a total is known, the total stands, and is shared among its days in proportion to the backup's rain. `RAIN` marks those lines `shared-by`. If the backup saw less than `backup-min` asks, the total is left for the next one.

`RESULT`, `RESULTS`, `RAIN` and `GAPS` each close a season that's past its cutoff before they read it. Only an extension reopens it.

### Gaps
A gap is a line of `RAIN` that's `unknown`, or has several days and a total above zero. `GAPS` has a line for each gap and each thing that it holds up, with the whole gap's dates, even days that are still to come. A final result has none. For a closed season, it lists what the backups left.

    GAPS long kitui
    OK 3
    start 2026-03-01..2026-03-12
    spell sprouting 2026-03-01..2026-03-12
    spell flowering 2026-03-01..2026-03-12

- A gap holds up the `start` if more than one is possible, counting `none`, and it has one of the days that are added up for a possible start date.
- It holds up a stage if the stage has a share, its `spell` range in `RESULT` has a length that earns the share and one that doesn't, and in some rainfall that fits the record, a day of the gap is in a dry spell that earns it.

The start comes first, then the stages in order, and within each the gaps by date.

### Visits
`VISITS` is the morning's list for whoever mends the gauges. It saves nothing and closes no season, so a script can run it daily. A season with no terms is `ERR missing`.

    VISITS long 2
    OK 3
    farm last=2026-03-07 cutoff=2026-03-25 own=tulia
    school last=2026-03-05 cutoff=2026-03-31 own=kitui backup=mwingi
    market last=never cutoff=2026-03-25 backup=mwingi,tulia

- `last` is the latest day whose rain the gauge measured, alone or in a total. A first reading, one just after a reset and a refused one don't move it. The gauge is silent if that's `never`, or more than `days` days before today in Kenya.
- A village needs a gauge if its terms name it, and a gap that `GAPS` would list ends after `last`. One that's final, closed or past its cutoff needs none.
- `own` and `backup` are the villages that need it, and `cutoff` is the earliest of theirs.

Gauges with `own` come first, and after that the order is by `cutoff`, oldest `last` and name.

### Extensions
If a gauge is mended too late, `EXTEND` lets the readings that it kept count. Here they arrived on April 2, after a cutoff of March 31, and today is April 3.

    RESULTS long
    OK 2
    kitui undecided best 0% worst 50%
    mwingi undecided best 0% worst 50%
    EXTEND long kitui 2026-04-10
    OK
    RESULTS long
    OK 2
    kitui final relief 0%
    mwingi undecided best 0% worst 50%

The date becomes that village's cutoff everywhere, including `VISITS`. Every reading that arrives by it counts, even one that's already there, and backups wait until it has passed. A closed season reopens, and closes again after the date. The log says who extended it.

- The date must be later than the present cutoff, no earlier than today in Kenya, and at most 60 days after the cutoff that was agreed. Otherwise it's `ERR bad`, but repeating the latest extension is always `OK`, and changes nothing.
- A village with no terms for that season is `ERR missing`.
- **A final result is never taken back.** If the season has closed and a backup made it final, `EXTEND` is `ERR conflict`, unless the village's own readings now give the same relief. In that case it reopens, and its rain, start and spells may change. Reading a season after its cutoff closes it, so if a gauge is being mended, extend its villages before then.

## Looking after the server
### Keep it private
Make real tokens and gauge keys with `openssl rand -hex 16`. Staff's connections aren't encrypted and `DATA` holds the gauges' keys, so keep both private. Only `--gauges` needs to face the internet. Nothing limits the pace of datagrams, so a heavy flood of them can crowd out the gauges, even if it only replays one that was captured.

### Keep its clock right
The server believes its clock. While that's set ahead, reading a season whose cutoff seems past closes that season, and readings that arrive don't count for it. Setting the clock back undoes neither, and `EXTEND` only helps within its limits. While the clock is a day or more behind, good readings get `ERR conflict`, and the gauges drop them.

### Keep copies of the data
Copy the `DATA` folder often, while the server is stopped, and keep the copies on another machine. A copy is the only cure for damage.

### If the saved data is damaged
The server may still start. A reading or a request that needs the damaged part gets `ERR down`, as does a whole page of `RESULTS` or list of `VISITS` if one of its villages does. The log has a line like `store: 10138195903.table is damaged`, and a report of a panic with the code `damaged_row`. Act that day, since the log warns that in time no more readings will be saved.

1. Stop the server, and set aside all of the damaged `DATA` folder as it is, by copying it.
2. Take the file of that name from an earlier copy of `DATA`, and put it in `DATA/store`. Don't just delete the damaged one.
3. Start the server. The gauges resend what got `ERR down`. If a cutoff passed meanwhile, `EXTEND` those villages before anyone reads them.

The server can't mend the file itself. If no copy has it, the only cure is to go back to a whole older copy. That loses all that was saved since, and so may change results that were final.

### Going back to an older version
Once any terms have `backup-min`, a version from before that field won't start on `DATA`. Nor will a version from before `EXTEND`, once any village has been extended.

## What's proved, and what's only tested
A proof shows that a rule holds for every possible input, where a test only tries some. It's proved that the server only counts rain that a gauge measured, so a silent gauge never makes a dry day. It's proved that whatever fell in the gaps, the relief is between the best and the worst case, and that a final relief never changes. It's also proved that no request can alter a saved reading or a village's terms.

The proofs can't show that a gauge measured truly, or that a backup saw the same rain as the village. They take the server's date, and the library that saves its data, on trust. Reading each request, writing each reply, trying the backups in order and surviving a crash or a damaged disk are only tested. The rest of this section gives the details.

### What's proved
These hold for any terms and any readings, in any order and whatever the clock does. A village's *record* is the lines that `RAIN` lists, and its season is *closed* once it has been read after its cutoff. src/truth.stet says what a rainfall earns, and src/saved_facts.stet says what the saved readings show.

**The rain** (src/evidence.stet and src/results.stet)
- A gauge's total is used only if it reported in time at both ends, and none of its saved readings shows a reset in between. The amount is the difference between those two readings. None of the village's own totals for the season is left out.
- Each day of the season is in exactly one line of the record. It's `unknown` unless the gauges that the line names measured it, so silence never becomes an amount, and nor does a reset that the saved readings show.
- The lines add up exactly to each of the village's own totals, even after backups have shared them out. Each time that a backup shares an amount out, each share is within 0.1 mm of its proportion of that backup's rain.
- Under `backup-min`, a backup only shares out an amount if it measured at least that percentage of it over the same days. So for each `shared-by` line, the backup that it names saw that percentage of the line's rain on the line's own days, give or take the 0.1 mm of rounding.

**The result** (src/results.stet and src/proofs/finality.stet)
- However the record's gaps are filled, the relief is between the best and the worst case, and some way of filling them gives each of the two. A result is final exactly when the best and the worst are equal, so a season with every day known is always final.
- No way of filling them gives a start that `RESULT` doesn't list, or a longest spell outside its range.
- **A final result stays final, at the same relief, whatever is saved afterward,** even an extension. Once a season is closed, its rain and the rest of its result don't change either, unless that village is extended.
- No backup is used before the season is closed, and none is ever used if the village's own gauge settles it.

**Gaps and visits** (src/gaps.stet and src/visits.stet)
- **A gap that `GAPS` leaves out can't change the relief.** Two rainfalls that fit the record, and agree on every day of the listed gaps, earn the same. `GAPS` only lists lines of the record, and none for a final result.
- **`VISITS` lists every silent gauge that a village needs, and no other,** going by the gaps that `GAPS` would list. Each has its true last day, and names just the villages that need it.

**Extensions** (src/extensions.stet and src/deadlines.stet)
- Unless the disk fails, `EXTEND` is refused exactly when the village has no terms, the date breaks the rules above, or it would undo a final result. Otherwise that date decides which readings count and when the season closes. A repeat or a refusal changes nothing.
- No village's cutoff is ever more than 60 days after the one that it agreed.
- Extending one village changes no other's cutoff, readings or result, whatever gauges they share.

**The saved data** (src/store_rules.stet, src/saved_readings.stet, src/saved_terms.stet and src/collector.stet)
- No command or reading changes or removes a saved reading or terms, removes a gauge, or removes or shortens an extension. Only a village's own extension reopens its season. That's also checked on every write.
- No new terms have a cutoff more than 180 days after their latest possible season, and repeating saved terms is never refused. The limit is also checked on every write.
- A well-formed, signed reading is only refused as `early` if it's dated today, and as `conflict` if it's dated later or contradicts saved ones. One that's accepted leaves every known total standing.
- If a well-formed reading's day hasn't begun, the only reply that it can get is `ERR conflict`, even when the disk has failed.
- A gauge is only told `OK` after its reading has been added, and the store has reported the write as on disk.

**Access and keys** (src/main.stet, src/collector.stet and src/key_secrecy.stet)
- A datagram is only saved or answered if it has the signature of the gauge that it names. To be saved, it has to be signed with the key that the gauge has at that moment.
- A command only runs after a staff token has been accepted on its connection.
- A gauge's key is only used to check a signature or a repeated `GAUGE`. Someone who doesn't have the key gets the same answers and refusals from the saved data, whatever the key is.

**The log** (src/refusal_log.stet and src/collector.stet)
- A datagram only reaches the log through one limit. It lets a line through exactly when it has let none through for that gauge and error word in the last 60 seconds. That it's given the right time is only tested. The store's own lines, and the report of a panic, aren't covered.

### Where the proofs stop
- **They're about the record, which may not be what fell in the village.** An amount that a backup supplied or shared out counts as known, so a result that rests on one is final even if the village's own late readings would give another.
- Every signed reading is believed, even from a faulty gauge, or from a member of staff who has replaced its key. So a blocked funnel looks like a drought, even at a backup.
- A reset is missed if the readings on each side have the same boot number, and no saved reading shows it. A late reading that would show it is refused as `conflict`, and the total stands, so the order in which such readings arrive can change the result.
- They take today's date as given, and leave out parsing, the text of replies, and the code that hands each staff request to the proved functions (src/commands.stet).
- They cover the calls that return. A panic would end one request, with `ERR down` in a write and otherwise perhaps with no reply, and only tests look for those.
- They take the store, sha256 and the library's token check on trust, and assume that only this program has written to `DATA`.
- Results aren't saved, but are worked out each time. So no proof stops a later version from judging a final result differently. Tests only notice that for the seasons in src/old_data and src/old_far_cutoff.
- The proof about keys says nothing of timing or the log. It covers a list of calls, and only a script checks that the list is complete.

### What's only tested
- Each start date that `RESULT` lists is possible, and so are both ends of each spell's range. They're compared with trying every rainfall in 10,000 small seasons, and with the real rain in 200 seasons of up to eight long stages.
- `GAPS` lists no more than it should, under the right start or stage and in order. It's compared with trying every rainfall in 10,000 small seasons.
- `VISITS` lists a gauge once, in order, with the right cutoff and each village under `own` or `backup`, and it closes no season. For 2,000 villages with seasons of four months, it answers within 10 seconds, and gauges get their replies meanwhile.
- Backups are tried in order until one settles it, and share out a total whenever they can and `backup-min` allows it.
- That `EXTEND` is only answered `OK` once it's on disk, and that `TERMS` shows it. An extended village is compared with one that agreed that cutoff, in 200 random seasons.
- Today's date in Kenya, and that `RESULT`, `RESULTS`, `RAIN` and `GAPS` first close a season that's past its cutoff, even while readings arrive or the disk is full.
- That a correct signature or token is accepted, and that `GAUGE` and `REKEY` save the key that was given.
- That each command acts on the season and village that it names, and that the pages of `RESULTS` list every village once.
- Parsing, the text of replies, that the log names who made each change and nobody who only repeated one, and that no key is logged.
- That every refused reading goes to the log's limit, under its own gauge and word, that its 60 seconds ignore changes to the clock, and that a flood doesn't make the store add more lines about a failing disk.
- A season that the version before `backup-min` saved, closed or not, gives the same terms, result and rain as it did. So does one that was saved with a cutoff in 2062.
- With a bit flipped in the saved readings, each request gets its right answer or `ERR down`, resending a reading adds no more reports of a panic, and putting the file back cures it.
- What was acknowledged survives a crash or a power failure.
