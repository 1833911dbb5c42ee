// Lemmas for the claims in record.stet and results.stet.
part of record

proof fn lengths_add_up(parts: [Measure], after: Int, through: Int) {
  decreases parts.size
  claim if parts.size > 0
      and are_in_order(parts)
      and after <= parts[0].after
      and parts[parts.size - 1].through <= through {
    days = parts.sum(part => part.through - part.after)
    days < through - after or (days == through - after and leave_no_gap(parts, after, through))
  }

  if parts.size > 1 {
    lengths_add_up(parts[..parts.size - 1], after, parts[parts.size - 1].after)
  }
}

proof fn parts_keep_total(parts: [Entry], entry: Entry, total: Measure) {
  require splits(parts, entry), lines_up([entry], total)
  claim lines_up(parts, total) and rain_in(parts, total) == rain_in([entry], total)
}

// A measure that's in a record is a total that the record adds up to.
pub proof fn own_totals_add_up(entries: [Entry], total: Measure) {
  require is_record(entries), measures_in(entries).has(total)
  claim adds_up_to(entries, total)
}

pub proof fn measures_are_in_order(entries: [Entry]) {
  claim if is_record(entries) { are_in_order(measures_in(entries)) }
}

// If a backup saw that percentage of the whole amount, it also saw it of each share.
proof fn share_is_backed(
  share: Measure,
  seen: Measure,
  measures: [Measure],
  amount: Int,
  whole: Int,
  percent: BackupMin,
) {
  require seen.after == share.after, seen.through == share.through, is_given_by(seen, measures)
  require whole > 0, whole * 100 >= amount * percent
  require share.rain * whole - amount * seen.rain < whole
  claim is_backed_by(share, measures, percent)
}
