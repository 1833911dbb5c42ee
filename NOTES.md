# Notes

## Open questions about the spec
The spec is a brief, so these are our answers until the lender gives its own.

- **When does a backup gauge become necessary?** A village's own gauge may still send what it missed, and that could overturn a result that rested on a backup. So the terms name a cutoff date for readings, and backups are used only after it.
- **What does a backup say about an outage whose total is known?** The village's own total stands, and the backup only says how to share it among the days. A backup that saw very little rain can therefore put a large total on one day.
- **What if gaps still matter after the cutoff and every backup?** The season stays `undecided`, with its best and worst cases. The server never guesses, so the lender has to settle it.
- **What is "rain failing"?** Either the planting rains never come, or a stage of the crop has a dry spell as long as the terms name. A stage's total rain isn't judged.

## Rules that must always hold
1. A silent gauge never counts as a dry day.
2. A counter reset never counts as rain.
3. Daily amounts agree exactly with the known totals.
4. A result is final only when the remaining gaps can't change it, and then it never changes.
5. The best and the worst case are both still possible, and the true result is between them.
6. A reading or terms that were acknowledged are never lost or altered.
7. Only a gauge can report its rain, and only staff can agree terms or read results.
