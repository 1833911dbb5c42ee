// What claims say of a record. None of it is built into the program.
part of record

// Whether each day after `after`, up to `through`, is in exactly one entry, and no other day is.
pub spec fn fills(entries: [Entry], after: Int, through: Int) -> Bool {
  entries.size > 0
    and entries[0].after() == after
    and entries[entries.size - 1].through() == through
    and (every entry in entries { after <= entry.after() < entry.through() <= through })
    and (every at in 1..entries.size { entries[at - 1].through() == entries[at].after() })
    and every later in 0..entries.size {
      every earlier in 0..later { entries[earlier].through() <= entries[later].after() }
    }
}

pub spec fn is_record(entries: [Entry]) -> Bool {
  entries.size > 0 and fills(entries, entries[0].after(), entries[entries.size - 1].through())
}

// Whether the record has an entry for each day after `after`, up to `through`.
pub spec fn spans(entries: [Entry], after: Int, through: Int) -> Bool {
  is_record(entries)
    and entries[0].after() <= after
    and through <= entries[entries.size - 1].through()
}

// ## Totals

// Whether each of the total's days has an amount, and those add up to exactly the total.
pub spec fn adds_up_to(entries: [Entry], total: Measure) -> Bool {
  spans(entries, total.after, total.through)
    and lines_up(entries, total)
    and rain_in(entries, total) == total.rain
}

spec fn is_inside(entry: Entry, total: Measure) -> Bool {
  total.after <= entry.after() and entry.through() <= total.through
}

// Whether each entry that shares a day with the total is measured, and has no other days.
spec fn lines_up(entries: [Entry], total: Measure) -> Bool {
  every entry in entries {
    entry.through() <= total.after
      or total.through <= entry.after()
      or (entry is :measured(_, _, _) and is_inside(entry, total))
  }
}

spec fn rain_of(entry: Entry) -> Int {
  if entry is :measured(measure, _, _) { measure.rain } else { 0 }
}

spec fn rain_in(entries: [Entry], total: Measure) -> Int {
  entries.sum(entry => if is_inside(entry, total) { rain_of(entry) } else { 0 })
}

// Whether `finer` has the same days as `entries`, and keeps every total that they add up to.
pub spec fn refines(finer: [Entry], entries: [Entry]) -> Bool {
  entries.size > 0
    and fills(finer, entries[0].after(), entries[entries.size - 1].through())
    and every total: Measure {
      if adds_up_to(entries, total) { adds_up_to(finer, total) }
    }
}

// ## Where an amount comes from

// Whether one of the measures is just this, or had no rain and includes its days.
pub spec fn is_given_by(part: Measure, measures: [Measure]) -> Bool {
  any measure in measures {
    measure == part
      or (measure.rain == 0
        and part.rain == 0
        and measure.after <= part.after
        and part.through <= measure.through)
  }
}

// Whether one of the measures includes all of its days.
pub spec fn is_watched_by(part: Measure, measures: [Measure]) -> Bool {
  any measure in measures {
    measure.after <= part.after and part.through <= measure.through
  }
}

// Whether the share is within a tenth of a millimeter of its days' proportion of the pattern.
spec fn is_in_proportion(share: Measure, total: Measure, pattern: [Measure]) -> Bool {
  whole = pattern.sum(part => part.rain)
  any part in pattern {
    part.after == share.after
      and part.through == share.through
      and -whole < share.rain * whole - total.rain * part.rain < whole
  }
}

// Whether the pattern has as much of the total as the terms ask.
spec fn saw_enough(total: Measure, pattern: [Measure], backup_min: BackupMin?) -> Bool {
  if backup_min is some(percent) { pattern.sum(part => part.rain) * 100 >= total.rain * percent }
}

// Whether the measures have this percentage of the share on just its days, but for the tenth of a
// millimeter that rounding may have added.
pub spec fn is_backed_by(share: Measure, measures: [Measure], percent: Int) -> Bool {
  any seen: Measure {
    seen.after == share.after
      and seen.through == share.through
      and is_given_by(seen, measures)
      and (share.rain - 1) * percent < seen.rain * 100
  }
}

// Whether the backup can have turned `entry` into `part`, among others.
pub spec fn comes_from(
  part: Entry,
  entry: Entry,
  backup: GaugeName,
  measures: [Measure],
  backup_min: BackupMin?,
) -> Bool {
  part == entry or match (entry, part) {
    (:unknown(_, _), :unknown(_, _)) => true
    (:unknown(_, _), :measured(measure, gauge, none)) =>
      gauge == backup and is_given_by(measure, measures)
    (:measured(total, owner, _), :measured(share, gauge, some(sharer))) => gauge == owner
      and sharer == backup
      and is_inside(part, total)
      and is_watched_by(share, measures)
      and is_in_proportion(share, total, within(measures, total.after, total.through))
      and saw_enough(total, within(measures, total.after, total.through), backup_min)
      and if backup_min is some(percent) { is_backed_by(share, measures, percent) }
    else => false
  }
}

// Whether the parts have each of the backup's measures that's wholly inside this entry, if it's a
// gap.
pub spec fn takes_all_within(
  parts: [Entry],
  entry: Entry,
  backup: GaugeName,
  measures: [Measure],
) -> Bool {
  every measure in measures {
    if entry is :unknown(after, through) and after <= measure.after and measure.through <= through {
      parts.has(:measured(measure, backup, none))
    }
  }
}

// ## Splitting an entry

// Whether the parts have just the entry's days, and any amount that it has.
spec fn splits(parts: [Entry], entry: Entry) -> Bool {
  fills(parts, entry.after(), entry.through())
    and if entry is :measured(total, _, _) {
      parts.all(part => part is :measured(_, _, _))
        and parts.sum(part => rain_of(part)) == total.rain
    }
}

spec fn leave_no_gap(parts: [Measure], after: Int, through: Int) -> Bool {
  parts.size > 0
    and parts[0].after == after
    and parts[parts.size - 1].through == through
    and every at in 1..parts.size { parts[at - 1].through == parts[at].after }
}
