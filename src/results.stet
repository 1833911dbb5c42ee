// Decides what to tell staff about a village's season, and when to turn to its backup gauges.
import ./names { GaugeName }
import ./outlook { Outlook }
import ./rainfall { Rainfall }
import ./readings { Measure }
import ./record { Entry }
import ./terms { Terms }
import ./truth { agrees, earns }

pub data Backup { gauge: GaugeName, measures: List<Measure> }

// All that a result depends on. Once the season is closed, none of it changes.
pub data Evidence { agreed: Terms, own: List<Measure>, backups: List<Backup>, is_closed: Bool }

pub type Status =
  | final      // The gaps can't change the relief.
  | open       // They can, and readings may still come.
  | undecided  // They can, but the cutoff has passed and every backup has been tried.

pub data Assessment { status: Status, outlook: Outlook, entries: List<Entry> }

pub fn assess(evidence: Evidence) -> Assessment {
  claim (result.status is :final) == (result.outlook.relief.least == result.outlook.relief.most)

  // **Finality.** Whatever really fell, if it agrees with the record that staff are shown, then it
  // earns no less than the best case and no more than the worst.
  claim holds_the_truth(result.outlook, evidence.agreed, result.entries)

  // A backup isn't used while the village's own gauge could still contradict it.
  claim if not evidence.is_closed { result.entries == own_record(evidence) }

  agreed = evidence.agreed
  var entries = own_record(evidence)
  var outlook = outlook_for(agreed, entries)

  if evidence.is_closed {
    for backup in evidence.backups {
      if outlook.is_decided() { break }
      entries = record.with_backup(entries, backup.gauge, backup.measures)
      outlook = outlook_for(agreed, entries)
    }
  }

  status: Status = if outlook.is_decided() {
    :final
  } else if evidence.is_closed {
    :undecided
  } else {
    :open
  }

  Assessment { status, outlook, entries }
}

fn own_record(evidence: Evidence) -> List<Entry> {
  agreed = evidence.agreed
  record.lay_out(agreed.first_day - 1, agreed.last_day(), agreed.gauge, evidence.own)
}

fn outlook_for(agreed: Terms, entries: [Entry]) -> Outlook {
  claim holds_the_truth(result, agreed, entries)

  known = Rainfall(record.measures_in(entries), agreed.first_day, agreed.cover.days())
  Outlook(agreed.cover, known)
}

// The history has `lead` days before the season, and lasts at least to its end.
pub spec fn holds_the_truth(outlook: Outlook, agreed: Terms, entries: [Entry]) -> Bool {
  every history: List<Int> {
    every lead in 0..history.size - agreed.cover.days() {
      if agrees(history, agreed.first_day - lead, record.measures_in(entries)) {
        earns(history[lead..], agreed.cover, outlook.relief)
      }
    }
  }
}
