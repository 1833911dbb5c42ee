// Decides what to tell staff about a village's season, and when to turn to its backup gauges.
import ./names { GaugeName }
import ./outlook { Outlook }
import ./rainfall { Rainfall, Range }
import ./readings { are_in_order, Measure }
import ./record { adds_up_to, Entry, is_backed_by, is_given_by, is_watched_by, spans }
import ./terms { Terms }
import ./truth { agrees, earns, earns_exactly, fits, is_possible }

pub data Backup { gauge: GaugeName, measures: List<Measure> }

// All that a result depends on. While the season is closed, none of it changes.
pub data Evidence { agreed: Terms, own: List<Measure>, backups: List<Backup>, is_closed: Bool }

pub type Status =
  | final      // The gaps can't change the relief.
  | open       // They can, and readings may still come.
  | undecided  // They can, but the cutoff has passed and every backup has been tried.

pub data Assessment { status: Status, outlook: Outlook, entries: List<Entry> }

pub fn assess(evidence: Evidence) -> Assessment {
  claim (result.status is :final) == (result.outlook.relief.least == result.outlook.relief.most)

  // **Finality.** Whatever really fell, if it agrees with the record that staff are shown, then it
  // earns no less than the best case and no more than the worst.
  claim holds_the_truth(result.outlook, evidence.agreed, result.entries)

  // **Best and worst.** Each is what some rain that fits the record would earn.
  claim if evidence.is_in_order() {
    is_exact(result.outlook.relief, evidence.agreed, record.measures_in(result.entries))
  }

  // No such rain has a start or a spell that isn't listed.
  claim if evidence.is_in_order() { allows_all(result.outlook, evidence.agreed, result.entries) }

  // If the village's own gauge settles it, that's the result, and no backup is asked.
  claim every relief: Int {
    if evidence.is_in_order() and settles(evidence.agreed, evidence.own, relief) {
      result.status is :final
        and result.outlook.relief.least == relief
        and result.entries == own_record(evidence)
    }
  }

  // Until the season is closed, nothing else makes it final.
  claim if evidence.is_in_order() and not evidence.is_closed and result.status is :final {
    settles(evidence.agreed, evidence.own, result.outlook.relief.least)
  }

  claim (result.status is :open) == (not evidence.is_closed and result.status is not :final)

  // A backup isn't used while the village's own gauge could still contradict it.
  claim if not evidence.is_closed { result.entries == own_record(evidence) }

  // **Silence.** The record has no amount that a gauge didn't measure.
  claim every entry in result.entries { evidence.supports(entry) }

  // **Drizzle.** Each backup is held to the terms' own minimum, so no line that it shared has far
  // more rain than it saw on those days.
  claim before record.with_backup(_, _, _, backup_min) { backup_min == evidence.agreed.backup_min }
  claim every entry in result.entries { evidence.bears_out(entry) }

  // **Totals.** Each day has one entry, and they add up to each of the village's own totals.
  claim if evidence.is_in_order() { evidence.is_kept_by(result.entries) }

  agreed = evidence.agreed
  var entries = own_record(evidence)
  var outlook = outlook_for(agreed, entries)

  if evidence.is_closed {
    for backup in evidence.backups {
      invariant every entry in entries { evidence.supports(entry) }
      invariant every entry in entries { evidence.bears_out(entry) }
      invariant if evidence.is_in_order() { evidence.is_kept_by(entries) }

      if outlook.is_decided() { break }
      entries = record.with_backup(entries, backup.gauge, backup.measures, agreed.backup_min)
      outlook = outlook_for(agreed, entries)
    }
  }

  status: Status = if outlook.is_decided() {
    :final
  } else if evidence.is_closed {
    :undecided
  } else {
    :open
  }

  Assessment { status, outlook, entries }
}

fn own_record(evidence: Evidence) -> List<Entry> {
  claim record.measures_in(result) == evidence.own
  claim every entry in result { evidence.supports(entry) }
  claim if evidence.is_in_order() { evidence.is_kept_by(result) }

  agreed = evidence.agreed
  entries = record.lay_out(agreed.first_day - 1, agreed.last_day(), agreed.gauge, evidence.own)
  prove every total in evidence.own {
    if evidence.is_in_order() { adds_up_to(entries, total) }
  } by {
    record.own_totals_add_up(entries, total)
  }

  entries
}

fn outlook_for(agreed: Terms, entries: [Entry]) -> Outlook {
  claim holds_the_truth(result, agreed, entries)
  claim if record.is_record(entries) {
    is_exact(result.relief, agreed, record.measures_in(entries))
      and allows_all(result, agreed, entries)
  }

  Outlook(agreed.cover, known_rainfall(agreed, entries))
}

// Returns what the record says of each day of the season.
pub fn known_rainfall(agreed: Terms, entries: [Entry]) -> Rainfall {
  claim every totals: List<Int> {
    if record.is_record(entries) {
      is_possible(totals, result)
        == fits(totals, agreed.first_day, agreed.cover.days(), record.measures_in(entries))
    }
  }

  proof record.measures_are_in_order(entries)
  Rainfall(record.measures_in(entries), agreed.first_day, agreed.cover.days())
}

// The history has `lead` days before the season, and lasts at least to its end.
pub spec fn holds_the_truth(outlook: Outlook, agreed: Terms, entries: [Entry]) -> Bool {
  every history: List<Int> {
    every lead in 0..history.size - agreed.cover.days() {
      if agrees(history, agreed.first_day - lead, record.measures_in(entries)) {
        earns(history[lead..], agreed.cover, outlook.relief)
      }
    }
  }
}

// Whether any rain that fits the measures earns a relief in the range, and some earns each end.
pub spec fn is_exact(relief: Range, agreed: Terms, measures: [Measure]) -> Bool {
  Terms { first_day, cover, .. } = agreed
  (every totals: List<Int> {
    if fits(totals, first_day, cover.days(), measures) { earns(totals, cover, relief) }
  })
    and (any totals: List<Int> {
      fits(totals, first_day, cover.days(), measures) and earns_exactly(totals, cover, relief.least)
    })
    and any totals: List<Int> {
      fits(totals, first_day, cover.days(), measures) and earns_exactly(totals, cover, relief.most)
    }
}

pub spec fn allows_all(outlook: Outlook, agreed: Terms, entries: [Entry]) -> Bool {
  every totals: List<Int> {
    if fits(totals, agreed.first_day, agreed.cover.days(), record.measures_in(entries)) {
      outlook.allows(totals, agreed.cover)
    }
  }
}

// Whether all the rain that fits the measures earns this same relief.
pub spec fn settles(agreed: Terms, measures: [Measure], relief: Int) -> Bool {
  every totals: List<Int> {
    if fits(totals, agreed.first_day, agreed.cover.days(), measures) {
      earns(totals, agreed.cover, Range { least: relief, most: relief })
    }
  }
}

// Whether each gauge's measures are in order, and the village's own all touch the season.
pub spec fn Evidence.is_in_order(self) -> Bool {
  are_in_order(@own)
    and @own.all(each => each.after < @agreed.last_day() and @agreed.first_day <= each.through)
    and @backups.all(backup => are_in_order(backup.measures))
}

spec fn Evidence.is_kept_by(self, entries: [Entry]) -> Bool {
  spans(entries, @agreed.first_day - 1, @agreed.last_day())
    and every total in @own { adds_up_to(entries, total) }
}

// Whether the gauges that an entry names measured its amount. For a share, one of them has a total
// that includes its days, and the other reported throughout them.
spec fn Evidence.supports(self, entry: Entry) -> Bool {
  match entry {
    :unknown(_, _) => true
    :measured(measure, gauge, none) => (gauge == @agreed.gauge and @own.has(measure))
      or @backups.any(backup => backup.gauge == gauge and is_given_by(measure, backup.measures))
    :measured(share, gauge, some(sharer)) => ((gauge == @agreed.gauge
          and is_watched_by(share, @own))
        or @backup_watched(gauge, share))
      and @backup_watched(sharer, share)
  }
}

spec fn Evidence.bears_out(self, entry: Entry) -> Bool {
  if entry is :measured(share, _, some(sharer)) and @agreed.backup_min is some(percent) {
    @backups.any(backup => backup.gauge == sharer and is_backed_by(share, backup.measures, percent))
  }
}

spec fn Evidence.backup_watched(self, gauge: GaugeName, share: Measure) -> Bool {
  @backups.any(backup => backup.gauge == gauge and is_watched_by(share, backup.measures))
}
