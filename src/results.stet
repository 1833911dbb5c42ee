// Decides what to tell staff about a village's season, and when to turn to its backup gauges.
import ./names { GaugeName }
import ./outlook { Outlook }
import ./rainfall { Rainfall }
import ./readings { Measure }
import ./record { Entry }
import ./terms { Terms }

pub data Backup { gauge: GaugeName, measures: List<Measure> }

// All that a result depends on. Once the season is closed, none of it changes.
pub data Evidence { agreed: Terms, own: List<Measure>, backups: List<Backup>, is_closed: Bool }

pub type Status =
  | final      // The gaps can't change the relief.
  | open       // They can, and readings may still come.
  | undecided  // They can, but the cutoff has passed and every backup has been tried.

pub data Assessment { status: Status, outlook: Outlook, entries: List<Entry> }

pub fn assess(evidence: Evidence) -> Assessment {
  claim (result.status is :final) == (result.outlook.relief.least == result.outlook.relief.most)

  agreed = evidence.agreed
  var entries = record.lay_out(agreed.first_day - 1, agreed.last_day(), agreed.gauge, evidence.own)
  var outlook = outlook_for(agreed, entries)

  // While the season is open, the village's own gauge could still contradict a backup.
  if evidence.is_closed {
    for backup in evidence.backups {
      if outlook.is_decided() { break }
      entries = record.with_backup(entries, backup.gauge, backup.measures)
      outlook = outlook_for(agreed, entries)
    }
  }

  status: Status = if outlook.is_decided() {
    :final
  } else if evidence.is_closed {
    :undecided
  } else {
    :open
  }

  Assessment { status, outlook, entries }
}

fn outlook_for(agreed: Terms, entries: [Entry]) -> Outlook {
  known = Rainfall(record.measures_in(entries), agreed.first_day, agreed.cover.days())
  Outlook(agreed.cover, known)
}
