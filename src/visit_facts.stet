// What claims say of the list of visits. None of it is built into the program.
part of visits

spec fn is_known(saved: State, season: SeasonName) -> Bool {
  any village: VillageName { saved.has_terms((season, village)) }
}

// Whether the gauge is listed, if it's silent and any of the season's villages needs it.
spec fn lists_if_needed(
  visits: [Visit],
  gauge: GaugeName,
  saved: State,
  season: SeasonName,
  patience: Patience,
  today: Day,
) -> Bool {
  every last_day: Day? {
    every village: VillageName {
      if saved.is_last_day(gauge, last_day)
          and has_stopped(last_day, patience, today)
          and needs_gauge(saved, (season, village), gauge, last_day, today) {
        any visit in visits { visit.gauge == gauge }
      }
    }
  }
}

// Whether its gauge is silent and needed, and it names just the villages that need it.
spec fn is_called_for(
  visit: Visit,
  saved: State,
  season: SeasonName,
  patience: Patience,
  today: Day,
) -> Bool {
  saved.is_last_day(visit.gauge, visit.last_day)
    and has_stopped(visit.last_day, patience, today)
    and visit.own.size + visit.backup.size > 0
    and every village: VillageName {
      (visit.own.has(village) or visit.backup.has(village))
        == needs_gauge(saved, (season, village), visit.gauge, visit.last_day, today)
    }
}

spec fn has_stopped(last_day: Day?, patience: Patience, today: Day) -> Bool {
  if last_day is some(last) { last + patience < today }
}

spec fn needs_gauge(
  saved: State,
  id: TermsId,
  gauge: GaugeName,
  last_day: Day?,
  today: Day,
) -> Bool {
  saved.names(id, gauge) and is_held_up_after(saved, id, last_day, today)
}

// Whether the season can still take readings, and `GAPS` would list a gap that ends after that day.
spec fn is_held_up_after(saved: State, id: TermsId, last_day: Day?, today: Day) -> Bool {
  any evidence: Evidence {
    saved.shows(id, evidence)
      and not evidence.is_closed
      and not saved.is_past_cutoff(id, today)
      and gaps.holdups(evidence) returns _
      and any holdup in gaps.holdups(evidence) { is_after(holdup.gap.through(), last_day) }
  }
}

spec fn is_after(day: Int, last_day: Day?) -> Bool {
  if last_day is some(last) { day > last }
}

// ## The villages that may need each gauge

spec fn has_need(needs: [Need], village: VillageName, last_day: Day?) -> Bool {
  any need in needs { need.village == village and is_after(need.until, last_day) }
}

spec fn has_need_under(
  by_gauge: Map<GaugeName, List<Need>>,
  gauge: GaugeName,
  village: VillageName,
  last_day: Day?,
) -> Bool {
  by_gauge.get(gauge) is some(named) and has_need(named, village, last_day)
}

// Whether the map has the needs of these villages, and no others.
spec fn has_needs_of(
  by_gauge: Map<GaugeName, List<Need>>,
  saved: State,
  season: SeasonName,
  ids: [TermsId],
  today: Day,
) -> Bool {
  every gauge: GaugeName {
    every village: VillageName {
      every last_day: Day? {
        has_need_under(by_gauge, gauge, village, last_day)
          == (ids.has((season, village))
            and needs_gauge(saved, (season, village), gauge, last_day, today))
      }
    }
  }
}

// Whether the only change is that the village now has a need under each of these gauges.
spec fn adds_village(
  after: Map<GaugeName, List<Need>>,
  before: Map<GaugeName, List<Need>>,
  village: VillageName,
  gauges: [GaugeName],
  until: Int,
) -> Bool {
  every gauge: GaugeName {
    every other: VillageName {
      every last_day: Day? {
        has_need_under(after, gauge, other, last_day)
          == (has_need_under(before, gauge, other, last_day)
            or (other == village and gauges.has(gauge) and is_after(until, last_day)))
      }
    }
  }
}
