// Lists the gauges that have stopped reporting, and that a village's result is waiting for.
import ./gaps
import ./names { GaugeName, PolicyId, SeasonName, VillageName }
import ./readings { Day }
import ./rejection { Rejection }
import ./state { State }

// A gauge is silent once its last day is more than this many days before today.
pub type Patience = Int where 1 <= it <= 365

// `own` and `backup` are the villages that need the gauge, by name, and `cutoff` is their earliest.
pub data Visit {
  gauge: GaugeName,
  last_day: Day?,
  cutoff: Day,
  own: List<VillageName>,
  backup: List<VillageName>,
}

// Returns the most urgent visit first.
pub fn plan(state: State, season: SeasonName, patience: Patience, today: Day) -> List<Visit> {
  ids = state.all_policies_in(season)
  if ids.is_empty() { fail Rejection.missing }

  var waits = Map<GaugeName, List<Wait>>()
  for id in ids {
    until = waits_until(state, id, today) else continue
    agreed = state.terms_of(id)
    for gauge in agreed.gauges() {
      wait = Wait { village: id.1, is_own: gauge == agreed.gauge, cutoff: agreed.cutoff, until }
      waits.get_or_insert(gauge, []).push(wait)
    }
  }

  var visits = List<Visit>()
  for gauge, villages in waits {
    last_day = state.last_day_of(gauge)
    if not is_silent(last_day, patience, today) { continue }
    if visit_for(gauge, last_day, villages) is some(visit) { visits.push(visit) }
  }

  visits.sort_by(visit => urgency(visit))
  visits
}

// A village that names a gauge, and is held up by gaps. The latest of them ends on `until`.
data Wait { village: VillageName, is_own: Bool, cutoff: Day, until: Int }

// Returns the day on which the village's latest holdup ends, or none if no reading can help it.
fn waits_until(state: State, id: PolicyId, today: Day) -> Int? {
  if today > state.terms_of(id).cutoff { return none }
  evidence = state.evidence(id)
  if evidence.is_closed { return none }
  gaps.holdups(evidence).map(holdup => holdup.gap.through()).max()
}

fn is_silent(last_day: Day?, patience: Patience, today: Day) -> Bool {
  last = last_day else return true
  today - last > patience
}

// Returns none if the gauge has already measured all that these villages are waiting for.
fn visit_for(gauge: GaugeName, last_day: Day?, waits: [Wait]) -> Visit? {
  needs = waits.filter(wait => not (last_day is some(last) and wait.until <= last))
  Visit {
    gauge,
    last_day,
    cutoff: try needs.map(need => need.cutoff).min(),
    own: needs.filter(need => need.is_own).map(need => need.village),
    backup: needs.filter(need => not need.is_own).map(need => need.village),
  }
}

// A gauge with no last day sorts as the oldest.
fn urgency(visit: Visit) -> (Bool, Int, Int, Str) {
  (visit.own.is_empty(), visit.cutoff, visit.last_day else Int.min_value(), visit.gauge)
}
