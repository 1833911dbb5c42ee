// Lemmas for the claims in record.stet and results.stet.
part of record

proof fn lengths_add_up(parts: [Measure], after: Int, through: Int) {
  decreases parts.size
  claim if parts.size > 0
      and are_in_order(parts)
      and after <= parts[0].after
      and parts[parts.size - 1].through <= through {
    days = parts.sum(part => part.through - part.after)
    days < through - after or (days == through - after and leave_no_gap(parts, after, through))
  }

  if parts.size > 1 {
    lengths_add_up(parts[..parts.size - 1], after, parts[parts.size - 1].after)
  }
}

proof fn fills_join(first: [Entry], second: [Entry], after: Int, middle: Int, through: Int) {
  require fills(first, after, middle), fills(second, middle, through)
  claim fills(first + second, after, through)
}

proof fn parts_keep_total(parts: [Entry], entry: Entry, total: Measure) {
  require splits(parts, entry), lines_up([entry], total)
  claim lines_up(parts, total) and rain_in(parts, total) == rain_in([entry], total)
}

// A measure that's in a record is a total that the record adds up to.
pub proof fn own_totals_add_up(entries: [Entry], total: Measure) {
  require is_record(entries), measures_in(entries).has(total)
  claim adds_up_to(entries, total)

  if entries.find_where(entry => entry is :measured(measure, _, _) and measure == total)
      is some(at) {
    prove rain_in(entries[..at], total) == 0 and rain_in(entries[at + 1..], total) == 0
    prove entries == entries[..at] + [entries[at]] + entries[at + 1..]
  }
}

pub proof fn measures_are_in_order(entries: [Entry]) {
  claim if is_record(entries) { are_in_order(measures_in(entries)) }
}
