// What claims say of the list of visits. None of it is built into the program.
part of visits

spec fn is_known(saved: State, season: SeasonName) -> Bool {
  any village: VillageName { saved.has_terms((season, village)) }
}

// Whether the gauge is listed, if it's silent and any of the season's villages needs it.
spec fn lists_if_needed(
  visits: [Visit],
  gauge: GaugeName,
  saved: State,
  season: SeasonName,
  patience: Patience,
  today: Day,
) -> Bool {
  every last_day: Day? {
    every village: VillageName {
      if saved.is_last_day(gauge, last_day)
          and has_stopped(last_day, patience, today)
          and needs(saved, (season, village), gauge, last_day, today) {
        any visit in visits { visit.gauge == gauge }
      }
    }
  }
}

// Whether its gauge is silent and needed, and it names just the villages that need it.
spec fn is_called_for(
  visit: Visit,
  saved: State,
  season: SeasonName,
  patience: Patience,
  today: Day,
) -> Bool {
  saved.is_last_day(visit.gauge, visit.last_day)
    and has_stopped(visit.last_day, patience, today)
    and visit.own.size + visit.backup.size > 0
    and every village: VillageName {
      (visit.own.has(village) or visit.backup.has(village))
        == needs(saved, (season, village), visit.gauge, visit.last_day, today)
    }
}

spec fn has_stopped(last_day: Day?, patience: Patience, today: Day) -> Bool {
  if last_day is some(last) { last + patience < today }
}

spec fn needs(saved: State, id: PolicyId, gauge: GaugeName, last_day: Day?, today: Day) -> Bool {
  saved.names(id, gauge) and is_held_up_after(saved, id, last_day, today)
}

// Whether the season can still take readings, and `GAPS` would list a gap that ends after that day.
spec fn is_held_up_after(saved: State, id: PolicyId, last_day: Day?, today: Day) -> Bool {
  any evidence: Evidence {
    saved.shows(id, evidence)
      and not evidence.is_closed
      and not saved.is_past_cutoff(id, today)
      and gaps.holdups(evidence) returns _
      and any holdup in gaps.holdups(evidence) { is_after(holdup.gap.through(), last_day) }
  }
}

spec fn is_after(day: Int, last_day: Day?) -> Bool {
  if last_day is some(last) { day > last }
}

// ## The villages that wait for each gauge

spec fn is_waiting(waits: [Wait], village: VillageName, last_day: Day?) -> Bool {
  any wait in waits { wait.village == village and is_after(wait.until, last_day) }
}

spec fn is_waiting_for(
  waits: Map<GaugeName, List<Wait>>,
  gauge: GaugeName,
  village: VillageName,
  last_day: Day?,
) -> Bool {
  waits.get(gauge) is some(named) and is_waiting(named, village, last_day)
}

// Whether the waits are just those of these villages.
spec fn has_needs(
  waits: Map<GaugeName, List<Wait>>,
  saved: State,
  season: SeasonName,
  ids: [PolicyId],
  today: Day,
) -> Bool {
  every gauge: GaugeName {
    every village: VillageName {
      every last_day: Day? {
        is_waiting_for(waits, gauge, village, last_day)
          == (ids.has((season, village))
            and needs(saved, (season, village), gauge, last_day, today))
      }
    }
  }
}

// Whether the only change is that the village now waits for each of these gauges.
spec fn adds_village(
  after: Map<GaugeName, List<Wait>>,
  before: Map<GaugeName, List<Wait>>,
  village: VillageName,
  gauges: [GaugeName],
  until: Int,
) -> Bool {
  every gauge: GaugeName {
    every other: VillageName {
      every last_day: Day? {
        is_waiting_for(after, gauge, other, last_day)
          == (is_waiting_for(before, gauge, other, last_day)
            or (other == village and gauges.has(gauge) and is_after(until, last_day)))
      }
    }
  }
}
