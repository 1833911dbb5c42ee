// A village's record of rain for a season: what its own gauge measured, and what backups add to it.
import ./names { GaugeName }
import ./readings { Measure, Millimeters }

// A record is a list of entries, in order of day, with each day of the season in exactly one.
pub type Entry =
  | unknown(after: Int, through: Int)
  | measured(measure: Measure, gauge: GaugeName, shared_by: GaugeName?)

pub fn Entry.after(self) -> Int {
  match self {
    :unknown(after, _) => after
    :measured(measure, _, _) => measure.after
  }
}

pub fn Entry.through(self) -> Int {
  match self {
    :unknown(_, through) => through
    :measured(measure, _, _) => measure.through
  }
}

// Returns a record for the days after `after` up to `through`. Each of the measures, which are in
// order, covers some of those days.
pub fn lay_out(after: Int, through: Int, gauge: GaugeName, measures: [Measure]) -> List<Entry> {
  var entries = List<Entry>(), covered = after
  for measure in measures {
    if covered < measure.after { entries.push(:unknown(covered, measure.after)) }
    entries.push(:measured(measure, gauge, none))
    covered = measure.through
  }

  if covered < through { entries.push(:unknown(covered, through)) }
  entries
}

pub fn measures_in(entries: [Entry]) -> List<Measure> {
  entries.filter_map(entry => if entry is :measured(measure, _, _) { measure } else { none })
}

// A backup supplies the rain of days that are unknown, and shares a total among its days. It never
// changes an amount that the record already has.
pub fn with_backup(entries: [Entry], backup: GaugeName, measures: [Measure]) -> List<Entry> {
  entries.flat_map(entry => refine(entry, backup, measures))
}

fn refine(entry: Entry, backup: GaugeName, measures: [Measure]) -> List<Entry> {
  match entry {
    :unknown(after, through) => lay_out(after, through, backup, within(measures, after, through))
    :measured(total, gauge, _) => {
      shares = share_out(total, within(measures, total.after, total.through)) else return [entry]
      shares.map(share => Entry.measured(share, gauge, backup))
    }
  }
}

// Returns what the measures say about just these days. One that reaches beyond them says nothing,
// unless it had no rain at all.
fn within(measures: [Measure], after: Int, through: Int) -> List<Measure> {
  measures.filter_map(measure => {
    (from, to) = (max(measure.after, after), min(measure.through, through))
    is_cut = from != measure.after or to != measure.through
    if from >= to or (is_cut and measure.rain > 0) { return none }
    Measure { after: from, through: to, rain: measure.rain }
  })
}

// Shares a total in proportion to what a backup measured. Returns none if that would be a guess,
// because the backup missed some of the days, can't tell them apart either, or saw no rain.
fn share_out(total: Measure, pattern: [Measure]) -> List<Measure>? {
  // **Totals.** The shares add up to exactly the known total.
  claim if result is some(shares) { shares.sum(share => share.rain) == total.rain }

  is_complete = pattern.sum(part => part.through - part.after) == total.through - total.after
  if total.rain == 0 or pattern.size < 2 or not is_complete { return none }
  amounts = try Millimeters.units(total.rain).split_by_weights(pattern.map(part => Int(part.rain)))
  List.filled_by(pattern.size, at => Measure { ..pattern[at], rain: amounts[at].units })
}
