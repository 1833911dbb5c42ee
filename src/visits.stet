// Lists the gauges that have stopped reporting, and that a village needs.
part visit_facts

import ./gaps
import ./names { GaugeName, SeasonName, TermsId, VillageName }
import ./readings { Day }
import ./rejection { Rejection }
import ./results { Evidence }
import ./state { State }
import ./terms { Terms }

// A gauge is silent once its last day is more than this many days before today.
pub type Patience = Int where 1 <= it <= 365

// `own` and `backup` are the villages that need the gauge, by name, and `cutoff` is their earliest.
pub data Visit {
  gauge: GaugeName,
  last_day: Day?,
  cutoff: Day,
  own: List<VillageName>,
  backup: List<VillageName>,
}

// Returns the most urgent visit first.
pub fn plan(saved: State, season: SeasonName, patience: Patience, today: Day) -> List<Visit> {
  claim if is_known(saved, season) { succeeds } else { fails :missing }

  // **Every silent gauge that a village needs** is listed.
  claim every gauge: GaugeName {
    if succeeds and saved.is_valid() {
      lists_if_needed(result, gauge, saved, season, patience, today)
    }
  }

  // **No other** is listed, and each has just the villages that need it.
  claim if succeeds and saved.is_valid() {
    every visit in result { is_called_for(visit, saved, season, patience, today) }
  }

  by_gauge = needs_by_gauge(saved, season, today)
  var visits = List<Visit>()
  for gauge, needs in by_gauge {
    invariant if saved.is_valid() {
      every visit in visits { is_called_for(visit, saved, season, patience, today) }
    }

    invariant every done: GaugeName {
      if saved.is_valid() and not _rest.has(done) {
        lists_if_needed(visits, done, saved, season, patience, today)
      }
    }

    last_day = saved.last_day_of(gauge)
    if not is_silent(last_day, patience, today) { continue }
    if visit_for(gauge, last_day, needs) is some(visit) { visits.push(visit) }
  }

  visits.sort_by(visit => urgency(visit))
  visits
}

// A village that names a gauge and is held up by gaps, of which the latest ends on `until`. It
// needs the gauge unless that has already measured that day.
data Need { village: VillageName, is_own: Bool, cutoff: Day, until: Int }

// Returns the villages that are held up, in order of name, under each gauge that they name.
fn needs_by_gauge(saved: State, season: SeasonName, today: Day) -> Map<GaugeName, List<Need>> {
  claim if is_known(saved, season) { succeeds } else { fails :missing }
  claim every gauge: GaugeName {
    every village: VillageName {
      every last_day: Day? {
        if succeeds and saved.is_valid() {
          has_need_under(result, gauge, village, last_day)
            == needs_gauge(saved, (season, village), gauge, last_day, today)
        }
      }
    }
  }

  ids = saved.all_villages_in(season)
  if ids.is_empty() { fail Rejection.missing }

  var by_gauge = Map<GaugeName, List<Need>>()
  for at, id in ids {
    invariant if saved.is_valid() { has_needs_of(by_gauge, saved, season, ids[..at], today) }

    until = held_up_until(saved, id, today) else continue
    add_needs(edit by_gauge, id.1, saved.terms_of(id), saved.cutoff_of(id), until)
  }

  by_gauge
}

fn add_needs(
  edit by_gauge: Map<GaugeName, List<Need>>,
  village: VillageName,
  agreed: Terms,
  cutoff: Day,
  until: Int,
) {
  claim adds_village(by_gauge, old by_gauge, village, agreed.gauges(), until)

  gauges = agreed.gauges()
  for at, gauge in gauges {
    invariant adds_village(by_gauge, old by_gauge, village, gauges[..at], until)

    need = Need { village, is_own: gauge == agreed.gauge, cutoff, until }
    by_gauge.get_or_insert(gauge, []).push(need)
  }
}

// Returns the day on which the village's latest holdup ends, or none if no reading can help it.
fn held_up_until(saved: State, id: TermsId, today: Day) -> Int? {
  claim if saved.has_terms(id) { succeeds }
  claim every last_day: Day? {
    if succeeds and saved.is_valid() {
      is_held_up_after(saved, id, last_day, today)
        == (result is some(until) and is_after(until, last_day))
    }
  }

  if today > saved.cutoff_of(id) { return none }
  evidence = saved.evidence(id)
  if evidence.is_closed { return none }
  gaps.holdups(evidence).map(holdup => holdup.gap.through()).max()
}

fn is_silent(last_day: Day?, patience: Patience, today: Day) -> Bool {
  last = last_day else return true
  today - last > patience
}

// Returns none if the gauge has already measured all that these villages need.
fn visit_for(gauge: GaugeName, last_day: Day?, needs: [Need]) -> Visit? {
  claim if result is some(visit) {
    visit.gauge == gauge and visit.last_day == last_day and visit.own.size + visit.backup.size > 0
  }

  claim every village: VillageName {
    has_need(needs, village, last_day)
      == (result is some(visit) and (visit.own.has(village) or visit.backup.has(village)))
  }

  in_need = needs.filter(need => not (last_day is some(last) and need.until <= last))
  Visit {
    gauge,
    last_day,
    cutoff: try in_need.map(need => need.cutoff).min(),
    own: in_need.filter(need => need.is_own).map(need => need.village),
    backup: in_need.filter(need => not need.is_own).map(need => need.village),
  }
}

// A gauge with no last day sorts as the oldest.
fn urgency(visit: Visit) -> (Bool, Int, Int, Str) {
  (visit.own.is_empty(), visit.cutoff, visit.last_day else Int.min_value(), visit.gauge)
}
