// Decides what to tell staff about a village's season.
import ./outlook { Outlook }
import ./rainfall { Rainfall }
import ./readings { Measure }
import ./terms { Terms }

// All that a result depends on.
pub data Evidence { agreed: Terms, own: List<Measure> }

pub type Status =
  | final  // The gaps can't change the relief.
  | open   // They can, and readings may still come.

pub data Assessment { status: Status, outlook: Outlook }

pub fn assess(evidence: Evidence) -> Assessment {
  claim (result.status is :final) == (result.outlook.relief.least == result.outlook.relief.most)

  agreed = evidence.agreed
  outlook = Outlook(agreed.cover, Rainfall(evidence.own, agreed.first_day, agreed.cover.days()))
  Assessment { status: if outlook.is_decided() { :final } else { :open }, outlook }
}
