// A village's record of rain for a season: what its own gauge measured, and what backups add to it.
part proofs/record, record_facts

import ./names { GaugeName }
import ./readings { are_in_order, Measure, Millimeters }
import ./terms { BackupMin }

// A record is a list of entries, in order of day, with each day of the season in exactly one.
pub type Entry =
  | unknown(after: Int, through: Int)
  | measured(measure: Measure, gauge: GaugeName, shared_by: GaugeName?)

pub fn Entry.after(self) -> Int {
  match self {
    :unknown(after, _) => after
    :measured(measure, _, _) => measure.after
  }
}

pub fn Entry.through(self) -> Int {
  match self {
    :unknown(_, through) => through
    :measured(measure, _, _) => measure.through
  }
}

// Returns a record for the days after `after` up to `through`. Each of the measures, which are in
// order, covers some of those days.
pub fn lay_out(after: Int, through: Int, gauge: GaugeName, measures: [Measure]) -> List<Entry> {
  claim measures_in(result) == measures
  claim every entry in result {
    if entry is :measured(measure, by, shared_by) {
      measures.has(measure) and by == gauge and shared_by is none
    }
  }

  claim if after < through
      and are_in_order(measures)
      and measures.all(each => each.after < through and after < each.through) {
    fills(
      result,
      min(after, measures.first()?.after else after),
      max(through, measures.last()?.through else through),
    )
  }

  var entries = List<Entry>(), covered = after
  for at, measure in measures {
    invariant covered == if at == 0 { after } else { measures[at - 1].through }
    invariant at > 0 or entries.is_empty()
    invariant if at > 0 and are_in_order(measures) {
      fills(entries, min(after, measures[0].after), covered)
    }

    if covered < measure.after { entries.push(:unknown(covered, measure.after)) }
    entries.push(:measured(measure, gauge, none))
    covered = measure.through
  }

  if covered < through { entries.push(:unknown(covered, through)) }
  entries
}

pub fn measures_in(entries: [Entry]) -> List<Measure> {
  // The claims on a result call this too, so only this one would notice a measure that's left out.
  claim every entry in entries {
    if entry is :measured(measure, _, _) { result.has(measure) }
  }

  entries.filter_map(entry => if entry is :measured(measure, _, _) { measure } else { none })
}

// A backup supplies the rain of days that are unknown, and shares a total among its days. It never
// changes an amount that the record already has.
pub fn with_backup(
  entries: [Entry],
  backup: GaugeName,
  measures: [Measure],
  backup_min: BackupMin?,
) -> List<Entry> {
  claim every part in result {
    any entry in entries { comes_from(part, entry, backup, measures, backup_min) }
  }

  claim every entry in entries { takes_all_within(result, entry, backup, measures) }
  claim if are_in_order(measures) and is_record(entries) { refines(result, entries) }

  var refined = List<Entry>()
  for at, entry in entries {
    invariant every whole in entries[..at] { takes_all_within(refined, whole, backup, measures) }
    invariant at > 0 or refined.is_empty()
    invariant if are_in_order(measures) and is_record(entries) and at > 0 {
      fills(refined, entries[0].after(), entries[at - 1].through())
    }

    invariant every total: Measure {
      if are_in_order(measures) and is_record(entries) and lines_up(entries, total) {
        lines_up(refined, total) and rain_in(refined, total) == rain_in(entries[..at], total)
      }
    }

    parts = refine(entry, backup, measures, backup_min)
    proof if are_in_order(measures) and is_record(entries) {
      prove every total: Measure {
        if lines_up(entries, total) {
          lines_up(parts, total) and rain_in(parts, total) == rain_in([entry], total)
        }
      } by {
        parts_keep_total(parts, entry, total)
      }
    }

    refined.append(parts)
  }

  refined
}

fn refine(
  entry: Entry,
  backup: GaugeName,
  measures: [Measure],
  backup_min: BackupMin?,
) -> List<Entry> {
  claim if are_in_order(measures) and entry.after() < entry.through() { splits(result, entry) }
  claim every part in result { comes_from(part, entry, backup, measures, backup_min) }
  claim takes_all_within(result, entry, backup, measures)

  match entry {
    :unknown(after, through) => lay_out(after, through, backup, within(measures, after, through))
    :measured(total, gauge, _) => {
      pattern = within(measures, total.after, total.through)
      shares = share_out(total, pattern, backup_min) else return [entry]
      prove every at, share in shares {
        if backup_min is some(percent) { is_backed_by(share, measures, percent) }
      } by {
        if backup_min is some(percent) {
          share_is_backed(
            share,
            pattern[at],
            measures,
            total.rain,
            pattern.sum(part => part.rain),
            percent,
          )
        }
      }

      shares.map(share => Entry.measured(share, gauge, backup))
    }
  }
}

// Returns what the measures say about just these days. One that reaches beyond them says nothing,
// unless it had no rain at all.
fn within(measures: [Measure], after: Int, through: Int) -> List<Measure> {
  claim every part in result {
    after <= part.after and part.through <= through and is_given_by(part, measures)
  }

  claim every measure in measures {
    if after <= measure.after and measure.through <= through { result.has(measure) }
  }

  claim if are_in_order(measures) { are_in_order(result) }

  measures.filter_map(measure => {
    (from, to) = (max(measure.after, after), min(measure.through, through))
    is_cut = from != measure.after or to != measure.through
    if from >= to or (is_cut and measure.rain > 0) { return none }
    Measure { after: from, through: to, rain: measure.rain }
  })
}

// Shares a total in proportion to what a backup measured. Returns none if that would be a guess,
// because the backup missed some of the days, can't tell them apart either, or saw too little rain.
fn share_out(total: Measure, pattern: [Measure], backup_min: BackupMin?) -> List<Measure>? {
  // **Totals.** The shares add up to exactly the known total.
  claim if result is some(shares) { shares.sum(share => share.rain) == total.rain }
  claim if result is some(shares) {
    shares.size == pattern.size and every at, share in shares {
      share.after == pattern[at].after and share.through == pattern[at].through
    }
  }

  // It's shared whenever the backup can tell its days apart and saw enough, and never otherwise.
  claim (result is not none)
    == (total.rain > 0
      and pattern.size >= 2
      and pattern.sum(part => part.through - part.after) == total.through - total.after
      and pattern.sum(part => part.rain) > 0
      and saw_enough(total, pattern, backup_min))

  // Each is within a tenth of a millimeter of its exact proportion.
  claim if result is some(shares) {
    whole = pattern.sum(part => part.rain)
    every at, share in shares {
      -whole < share.rain * whole - total.rain * pattern[at].rain < whole
    }
  }

  claim if result is some(shares)
      and are_in_order(pattern)
      and pattern.all(part => total.after <= part.after and part.through <= total.through) {
    leave_no_gap(shares, total.after, total.through)
  }

  is_complete = pattern.sum(part => part.through - part.after) == total.through - total.after
  if total.rain == 0 or pattern.size < 2 or not is_complete { return none }
  if backup_min is some(percent)
      and 100 * pattern.sum(part => Int(part.rain)) < percent * total.rain {
    return none
  }

  proof lengths_add_up(pattern, total.after, total.through)
  amounts = try Millimeters.units(total.rain).split_by_weights(pattern.map(part => Int(part.rain)))
  List.filled_by(pattern.size, at => Measure { ..pattern[at], rain: amounts[at].units })
}
